// The page and its canvases, in windows of any size.
import test_tabs { BrowserTab, css }
import ./rules/games { june, morning_of }
import ./testing/palette { floorboards }
import ./testing/pixels { panel_at }
import ./testing/player { Screen, open, open_still }

with test_tabs

test "the busiest pages fit a phone" {
  set_time_limit(120s)
  for day in [22, 29, 30] {
    tab = open(morning_of(day, [june(15, :wig, :lawn), june(21, :report_card, :pond)]))
    tab.resize(360, 740)
    expect not tab.overflows_horizontally(css("html"))
    tab.close()
  }
}

// The point is on the floor, under the table.
test "a scrape is drawn down to its floor in a window that's 956 pixels wide" {
  tab = open_still(morning_of(9), screen: Screen { width: 956, height: 900 })
  expect panel_at(tab, ".chooser > .panel").at(180, 286) == floorboards
}

// Whether a canvas has as many pixels each way as its place on the screen, but for rounding.
fn fits_its_box(tab: BrowserTab, selector: Str, pixel_ratio: F64) -> Bool {
  box = tab.bounding_box(css(selector))

  // A canvas is 300 by 150 until it's told otherwise.
  across = tab.attribute(css(selector), "width")?.to_float() else 300.0
  down = tab.attribute(css(selector), "height")?.to_float() else 150.0
  (across / pixel_ratio - box.width).abs() < 2.0 and (down / pixel_ratio - box.height).abs() < 2.0
}

// On a phone, each pixel of the window is one of the panels'. Turning the page makes new canvases.
test "a panel of either shape fits its box, on any phone and on common screens" {
  set_time_limit(5m)
  tab = open_still(morning_of(10, [june(1, :phone, :pond), june(2, :ball, :pond)]))
  phones = List.filled_by(133, i => (320 + i, 1.0))
  others = [(390, 3.0), (720, 2.0), (776, 1.25), (956, 1.0), (1280, 1.5), (1920, 1.0)]
  var misfits = List<(Int, Text)>()
  for i, (width, pixel_ratio) in phones + others {
    tab.resize(width, 300, pixel_ratio: pixel_ratio)
    tab.click(css(".archive button:nth-child({8 + i % 2})"))
    for selector in [".tier .broad", ".tier .broad + canvas"] {
      if not fits_its_box(tab, selector, pixel_ratio) { misfits.push((width, selector)) }
    }
  }

  expect misfits == []
}
