// Reads the page's canvases back, in the units that they're drawn in.
import test_tabs { BrowserTab, TestColor, css }

// `origin` is where (0, 0) is, and `scale` is how large a unit is, both in the page's pixels. So
// find a canvas again after the window has been resized.
pub data Canvas { tab: BrowserTab, target: Text, width: F64, origin: (F64, F64), scale: F64 }

// The canvas that a selector finds, taken to be `width` units across.
pub fn canvas(tab: BrowserTab, selector: Str, width: F64) -> Canvas {
  target = css(selector)
  Canvas { tab, target, width, origin: (0.0, 0.0), scale: tab.bounding_box(target).width / width }
}

// Every panel is 300 units high. A small one is 360 across, and a wide one 732.
pub fn panel_at(tab: BrowserTab, selector: Str) -> Canvas {
  canvas(tab, selector, if tab.count(css("{selector}.broad")) == 1 { 732.0 } else { 360.0 })
}

// The one panel that has these words in its transcript.
pub fn panel(tab: BrowserTab, words: Str) -> Canvas {
  panel_at(tab, "canvas[aria-label*='{words}']")
}

// The picture of the whole garden in which the day's things land.
pub fn big_picture(tab: BrowserTab) -> Canvas { panel_at(tab, ".tier .broad") }

pub fn forecast(tab: BrowserTab) -> Canvas { panel_at(tab, ".forecast .panel") }

// A thing's icon, measured from the middle of the thing.
pub fn icon(tab: BrowserTab, selector: Str) -> Canvas { canvas(tab, selector, 94).around(47, 52) }

// Measures from (x, y), in the units of something that's drawn there at `scale`.
pub fn Canvas.around(self, x: F64, y: F64, scale: F64 = 1.0) -> Canvas {
  Canvas { ..self, origin: @pixel(x, y), scale: @scale * scale }
}

fn Canvas.pixel(self, x: F64, y: F64) -> (F64, F64) {
  (@origin.0 + @scale * x, @origin.1 + @scale * y)
}

pub fn Canvas.at(self, x: F64, y: F64) -> TestColor {
  (across, down) = @pixel(x, y)
  @tab.color_at(@target, across, down)
}

// The colors at `count` points on a level line that starts at (x, y).
pub fn Canvas.across(self, x: F64, y: F64, count: Int, step: F64 = 1.0) -> List<TestColor> {
  List.filled_by(count, i => @at(x + step * F64(i), y))
}

// The same, on an upright line.
pub fn Canvas.down(self, x: F64, y: F64, count: Int, step: F64 = 1.0) -> List<TestColor> {
  List.filled_by(count, i => @at(x, y + step * F64(i)))
}
