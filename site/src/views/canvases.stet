// The page's canvases, and when they're painted.
import browser
import ../art/clipping
import ../art/conditions
import ../art/faces
import ../art/painter
import ../art/pen
import ../comic/panel { Panel }
import ../story/cast { Mood, Person }
import ../story/things { Condition, Thing }

// Once the action is over, flames and drips only need a few frames a second.
const idle_frame_time = 0.08

// A panel stays in pencil for `delay` seconds, so that a punchline doesn't come before its joke.
pub view PanelCanvas(panel: Panel, delay: F64 = 0.0) {
  var is_printing = false
  var shown_time = 0.0

  // On paper a panel is finished. The browser prints as soon as its listeners have returned, so
  // this can't wait for a frame.
  fn finish_for_print(canvas: HTMLCanvasElement) {
    window.on_beforeprint(_ => {
      @is_printing = true
      paint(canvas, panel, delay, painter.settled)
    })

    window.on_afterprint(_ => {
      @is_printing = false
      paint(canvas, panel, delay, @shown_time)
    })
  }

  // A panel's clock waits until its middle has been scrolled to, so that nobody misses a landing.
  fn animate(canvas: HTMLCanvasElement) {
    var seen_at: F64? = none, painted_at = 0.0
    paint(canvas, panel, delay, 0)
    finish_for_print(canvas)
    loop {
      now = (await Window.next_frame()) / 1000.0
      (edges, fold) = (canvas.get_bounding_client_rect(), F64(Window.size().1))
      if @is_printing or edges.bottom < 0.0 or edges.top > fold { continue }
      if seen_at is none and edges.top + edges.height / 2.0 < fold { seen_at = now }
      time = now - (seen_at else now)
      if 0.0 < time < painter.action_time(panel) or now - painted_at >= idle_frame_time {
        paint(canvas, panel, delay, time)
        painted_at = now
        @shown_time = time
      }
    }
  }

  <canvas
    class="panel"
    class.broad={panel.is_wide()}
    role="img"
    aria-label={panel.transcript()}
    on.mount={await animate(element)}
  ></canvas>
}

fn paint(canvas: HTMLCanvasElement, panel: Panel, delay: F64, elapsed: F64) {
  time = if Window.matches_media("(prefers-reduced-motion: reduce)") {
    painter.settled
  } else {
    elapsed
  }

  width = painter.width(panel)
  across = (F64(canvas.client_width) * window.device_pixel_ratio).to_int_clamped(1, 2400)
  down = (F64(across) * painter.height / width).to_int_clamped(1, 2400)
  if canvas.width != across or canvas.height != down {
    canvas.width = across
    canvas.height = down
  }

  nib = pen.for_canvas(canvas, width) else return
  is_shrunk = panel.is_wide() and canvas.client_width < 480
  painter.paint(if time < delay { nib.in_pencil() } else { nib }, panel, time, is_shrunk: is_shrunk)
}

pub view Title() {
  <canvas
    width="1200"
    height="128"
    role="img"
    aria-label="Over the Fence to Tuesday"
    on.mount={letter_title(element)}
  ></canvas>
}

fn letter_title(canvas: HTMLCanvasElement) {
  nib = pen.for_canvas(canvas, 600.0) else return
  clipping.title(nib)
}

pub view ThingIcon(thing: Thing, condition: Condition) {
  <canvas
    class="thing-icon"
    width="180"
    height="180"
    aria-hidden="true"
    key={(thing, condition)}
    on.mount={draw_icon(element, thing, condition)}
  ></canvas>
}

fn draw_icon(canvas: HTMLCanvasElement, thing: Thing, condition: Condition) {
  nib = pen.for_canvas(canvas, 94.0) else return
  nib.at(47, 52, () => conditions.draw(nib, thing, condition, 0))
}

pub view FaceIcon(person: Person, mood: Mood, has_wig: Bool, label: Str) {
  <canvas
    class="face-icon"
    width="180"
    height="180"
    role="img"
    aria-label={label}
    key={(person, mood, has_wig)}
    on.mount={draw_face(element, person, mood, has_wig)}
  ></canvas>
}

fn draw_face(canvas: HTMLCanvasElement, person: Person, mood: Mood, has_wig: Bool) {
  nib = pen.for_canvas(canvas, 90.0) else return
  nib.at(45, 52, () => faces.head(nib, person, mood, has_wig))
}
