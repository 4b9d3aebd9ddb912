// These tests read the canvases back while the page is being printed.
import test_tabs { BrowserTab, TestColor, css, wait }
import ./story/things { Spot, Thing }
import ./testing/player { open_on, throw }

with test_tabs

const paper = TestColor { r: 0xff, g: 0xfd, b: 0xf6, a: 255 }

// Most of a strip is below the fold of this window.
fn open_short(today: Int, throws: [(Int, Thing, Spot)]) -> BrowserTab {
  tab = open_on(today, throws)
  tab.resize(1280, 600)
  tab.reload()
  tab
}

// `x` and `y` are in the close-up's own units, of which it has 360 across.
fn in_photo(tab: BrowserTab, x: F64, y: F64) -> TestColor {
  close_up = css("canvas[aria-label^='The wedding photo']")
  scale = tab.bounding_box(close_up).width / 360.0
  tab.color_at(close_up, x * scale, y * scale)
}

// This is on the coat of the sitter in the top hat.
fn coat(tab: BrowserTab) -> TestColor { in_photo(tab, 216, 256) }

test "a close-up that hasn't been scrolled to is inked on paper, and still waits on the screen" {
  set_time_limit(120s)
  tab = open_short(29, [(21, :goose, :pond)])
  wait(2s)
  expect coat(tab) == paper
  tab.set_printing(true)
  expect coat(tab) != paper
  tab.set_printing(false)
  wait(2s)
  expect coat(tab) == paper
}

test "that close-up has both sitters' faces whole" {
  set_time_limit(120s)
  tab = open_short(29, [(21, :goose, :pond)])
  tab.set_printing(true)
  open_mouth = TestColor { r: 0x8a, g: 0x23, b: 0x30, a: 255 }
  for (x, skin) in [
    (224.6, TestColor { r: 0xa5, g: 0x6e, b: 0x48, a: 255 }),
    (268.9, TestColor { r: 0xfb, g: 0xd0, b: 0xac, a: 255 }),
  ] {
    expect in_photo(tab, x - 6.0, 189.5) == open_mouth
    expect in_photo(tab, x - 19.0, 182) == skin and in_photo(tab, x + 7.0, 190) == skin
  }
}

// A selector for each panel on the page, including those of the open scrape.
fn panels(tab: BrowserTab) -> List<Text> {
  var found: List<Text> = []
  for row in 1..=tab.count(css(".tier")) {
    tier = ":nth-child({row} of .tier)"
    for i in 1..=tab.count(css("{tier} > canvas")) { found.push("{tier} > :nth-child({i})") }
  }

  if tab.is_visible(css(".chooser")) { found.extend([".chooser > .panel", ".forecast .panel"]) }
  expect found.size == tab.count(css(".panel"))
  found
}

fn grid(tab: BrowserTab, panel: Str) -> List<TestColor> {
  box = tab.bounding_box(css(panel))
  List.filled_by(48, cell => {
    (across, down) = ((F64(cell % 8) + 0.5) / 8.0, (F64(cell / 8) + 0.5) / 6.0)
    tab.color_at(css(panel), across * box.width, down * box.height)
  })
}

// With reduced motion every panel is finished, whether or not it has been seen.
test "every kind of panel is printed as it looks once it's finished" {
  set_time_limit(5m)
  days: List<(Int, List<(Int, Thing, Spot)>)> = [
    (9, [(1, :ball, :pond), (4, :diary, :lawn)]),
    (22, [(14, :wig, :lawn)]),
    (30, [(24, :veil, :pond), (30, :bouquet, :patio)]),
  ]
  for (day, throws) in days {
    tab = open_short(day, throws)
    if day < 30 {
      throw(tab, if day == 9 { :sausage } else { :goose }, :pond)
    }

    tab.reload()
    tab.set_printing(true)

    // A print dialog may stay open, and ask for the page again.
    wait(300ms)
    printed = panels(tab).map(panel => grid(tab, panel))
    tab.set_printing(false)
    tab.set_reduced_motion(true)
    tab.reload()
    tab.set_printing(true)
    var unfinished = List<Text>()
    for i, panel in panels(tab) {
      if printed[i] != grid(tab, panel) { unfinished.push(panel) }
    }

    expect unfinished == []
    tab.close()
  }
}

test "the forecast is printed in pencil, with the throw that Pip is aiming now" {
  set_time_limit(120s)
  tab = open_short(5, [])
  tab.click(css("input[value=patio]"))
  tab.set_printing(true)
  forecast = css(".forecast .panel")
  scale = tab.bounding_box(forecast).width / 732.0

  // These are the open sky, the lawn and the diary's cover.
  expect tab.color_at(forecast, 366.0 * scale, 100.0 * scale) == paper
  expect tab.color_at(forecast, 366.0 * scale, 280.0 * scale) == paper
  expect tab.color_at(forecast, 672.0 * scale, 254.0 * scale)
    == TestColor { r: 0x8f, g: 0x5b, b: 0xb5, a: 255 }
}

test "a favour's row is printed, with its talk in ink and its plan in pencil" {
  set_time_limit(120s)
  tab = open_short(14, [(0, :phone, :patio), (12, :rocket, :roses)])
  tab.click(css(".offer button"))
  tab.set_printing(true)
  [question, answer, plan, ..] = panels(tab) else panic("the favour has three panels")
  expect tab.attribute(css(plan), "aria-label")
    == "New plan for the roses: Rory's band, on 20 June."
  for panel in [question, answer] { expect grid(tab, panel).count(it => it == paper) < 12 }
  expect 24 < grid(tab, plan).count(it => it == paper) < 48

  // These are the two diaries' covers, and the caption's corner.
  scale = tab.bounding_box(css(question)).width / 360.0
  for panel in [question, answer] {
    expect tab.color_at(css(panel), 182.0 * scale, 238.0 * scale)
      == TestColor { r: 0x8f, g: 0x5b, b: 0xb5, a: 255 }
  }

  expect tab.color_at(css(question), 6.0 * scale, 24.0 * scale)
    == TestColor { r: 0xff, g: 0xe9, b: 0x8f, a: 255 }
}
