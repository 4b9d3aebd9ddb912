// These tests read the canvases back while the page is being printed.
import test_tabs { BrowserTab, TestColor, css, wait }
import ./player { open_on }
import ./story/things { Spot, Thing }

with test_tabs

const paper = TestColor { r: 0xff, g: 0xfd, b: 0xf6, a: 255 }

// Most of a strip is below the fold of this window.
fn open_short(today: Int, throws: [(Int, Thing, Spot)]) -> BrowserTab {
  tab = open_on(today, throws)
  tab.resize(1280, 600)
  tab.reload()
  tab
}

// The color of the coat of the sitter in the top hat, in the close-up of the wedding photo.
fn coat(tab: BrowserTab) -> TestColor {
  close_up = css("canvas[aria-label^='The wedding photo']")
  scale = tab.bounding_box(close_up).width / 360.0
  tab.color_at(close_up, 216.0 * scale, 256.0 * scale)
}

test "a close-up that hasn't been scrolled to is inked on paper, and still waits on the screen" {
  set_time_limit(120s)
  tab = open_short(29, [(21, :goose, :pond)])
  wait(2s)
  expect coat(tab) == paper
  tab.set_printing(true)
  expect coat(tab) != paper
  tab.set_printing(false)
  wait(2s)
  expect coat(tab) == paper
}
