import browser
import ./art/colors
import ./art/lettering
import ./art/pen

fn letter_title(canvas: HTMLCanvasElement) {
  nib = pen.for_canvas(canvas, 600.0) else return
  nib.at(
    180.0,
    32.0,
    turn: -0.015,
    () => lettering.shout(nib, "Over the Fence to", 26.0, colors.yellow),
  )
  nib.at(480.0, 30.0, turn: -0.05, () => lettering.shout(nib, "Tuesday", 37.0, colors.red))
}

view Page() {
  <main class="light">
    <header class="masthead">
      <h1>
        <canvas
          width="1200"
          height="128"
          role="img"
          aria-label="Over the Fence to Tuesday"
          on.mount={letter_title(element)}
        ></canvas>
      </h1>
    </header>
  </main>
}
