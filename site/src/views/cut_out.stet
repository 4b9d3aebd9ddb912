// The button that saves a strip as a picture.
import browser
import icons { Icon }
import ../art/clipping
import ../art/pen
import ../comic/headings
import ../comic/tier { Tier }

// The picture has this many pixels to a unit.
const sharpness = 1.5

pub view CutOut(day: Int, tiers: [Tier]) {
  live has_panels = tiers.any(tier => tier is :panels(_))

  <button class="ghost small" disabled={not @has_panels} on.click={await download(day, tiers)}>
    <Icon name={icons.scissors}/>"Save strip"
  </button>
}

fn download(day: Int, tiers: [Tier]) {
  canvas = document.create_element("canvas")
  canvas.width = clipping.width * sharpness
  canvas.height = clipping.height(tiers) * sharpness
  nib = pen.for_canvas(canvas, clipping.width) else panic("the browser wouldn't make a canvas")
  clipping.paint(nib, headings.heading(day), tiers)
  picture = (await canvas.blob("image/png")) else panic("the browser wouldn't make a picture")
  Files.download(File([picture], "over-the-fence-{day}.png", type: "image/png"))
}
