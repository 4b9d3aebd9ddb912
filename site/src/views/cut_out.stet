// The button that saves a strip as a picture.
import browser
import icons { Icon }
import ../art/clipping
import ../art/pen
import ../comic/panel { Panel }
import ../comic/strip { Tier }

// The picture has this many pixels to a unit.
const sharpness = 1.5

pub view CutOut(day: Int, tiers: [Tier]) {
  live rows = tiers.filter_map(tier => if tier is :panels(panels) { some(panels) } else { none })

  <button class="ghost small" disabled={@rows.is_empty()} on.click={await download(day, @rows)}>
    <Icon name={icons.scissors}/>"Save strip"
  </button>
}

fn download(day: Int, rows: [List<Panel>]) {
  canvas = document.create_element("canvas")
  canvas.width = clipping.width * sharpness
  canvas.height = clipping.height(rows) * sharpness
  nib = pen.for_canvas(canvas, clipping.width) else panic("the browser wouldn't make a canvas")
  clipping.paint(nib, strip.heading(day), rows)
  picture = (await canvas.blob("image/png")) else panic("the browser wouldn't make a picture")
  Files.download(File([picture], "over-the-fence-{day}.png", type: "image/png"))
}
