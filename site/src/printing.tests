// These tests read the canvases back while the page is being printed.
import test_tabs { BrowserTab, TestColor, css, wait }
import ./rules/games { Throw, june, morning_of, rocket_for_the_bonfire }
import ./testing/palette { caption_yellow, guests_skin, open_mouth, peach, purple, white }
import ./testing/pixels { forecast, panel, panel_at }
import ./testing/player { Screen, open, throw }

with test_tabs

// Most of a strip is below the fold of this screen.
const short = Screen { height: 600 }

// This is on the coat of the sitter in the top hat.
fn coat(tab: BrowserTab) -> TestColor { panel(tab, "The wedding photo").at(216, 256) }

test "a close-up that hasn't been scrolled to is inked on paper, and still waits on the screen" {
  set_time_limit(120s)
  tab = open(morning_of(29, [june(22, :goose, :pond)]), screen: short)
  wait(2s)
  expect coat(tab) == white
  tab.set_printing(true)
  expect coat(tab) != white
  tab.set_printing(false)
  wait(2s)
  expect coat(tab) == white
}

test "that close-up has both sitters' faces whole" {
  set_time_limit(120s)
  tab = open(morning_of(29, [june(22, :goose, :pond)]), screen: short)
  tab.set_printing(true)
  photo = panel(tab, "The wedding photo")
  for (x, skin) in [(224.6, guests_skin), (268.9, peach)] {
    expect photo.at(x - 6.0, 189.5) == open_mouth
    expect photo.at(x - 19.0, 182) == skin and photo.at(x + 7.0, 190) == skin
  }
}

// A selector for each panel on the page, including those of the open scrape.
fn panels(tab: BrowserTab) -> List<Text> {
  var found: List<Text> = []
  for row in 1..=tab.count(css(".tier")) {
    tier = ":nth-child({row} of .tier)"
    for i in 1..=tab.count(css("{tier} > canvas")) { found.push("{tier} > :nth-child({i})") }
  }

  if tab.is_visible(css(".chooser")) { found.extend([".chooser > .panel", ".forecast .panel"]) }
  expect found.size == tab.count(css(".panel"))
  found
}

// The colors in the middle of each of 8 by 6 cells.
fn grid(tab: BrowserTab, selector: Str) -> List<TestColor> {
  whole = panel_at(tab, selector)
  step = whole.width / 8.0
  List
    .filled_by(6, row => whole.across(step / 2.0, 25.0 + 50.0 * F64(row), 8, step: step))
    .flat_map(row => row)
}

// With reduced motion every panel is finished, whether or not it has been seen.
test "every kind of panel is printed as it looks once it's finished" {
  set_time_limit(5m)
  days: List<(Int, List<Throw>)> = [
    (9, [june(2, :ball, :pond), june(5, :diary, :lawn)]),
    (22, [june(15, :wig, :lawn)]),
    (30, [june(23, :veil, :pond), june(29, :bouquet, :patio)]),
  ]
  for (day, throws) in days {
    tab = open(morning_of(day, throws), screen: short)
    if day < 30 {
      throw(tab, if day == 9 { :sausage } else { :goose }, :pond)
    }

    tab.reload()
    tab.set_printing(true)

    // A print dialog may stay open, and ask for the page again.
    wait(300ms)
    printed = panels(tab).map(selector => grid(tab, selector))
    tab.set_printing(false)
    tab.set_reduced_motion(true)
    tab.reload()
    tab.set_printing(true)
    var unfinished = List<Text>()
    for i, selector in panels(tab) {
      if printed[i] != grid(tab, selector) { unfinished.push(selector) }
    }

    expect unfinished == []

    // Otherwise the next tab would open already printing, and never hear it begin.
    tab.set_printing(false)
    tab.close()
  }
}

test "the forecast is printed in pencil, with the throw that Pip is aiming now" {
  set_time_limit(120s)
  tab = open(morning_of(5), screen: short)
  tab.click(css("input[value=patio]"))
  tab.set_printing(true)

  // These are the open sky, the lawn and the diary's cover.
  expect forecast(tab).at(366, 100) == white
  expect forecast(tab).at(366, 280) == white
  expect forecast(tab).at(672, 254) == purple
}

test "a favour's row is printed, with its talk in ink and its plan in pencil" {
  set_time_limit(120s)
  tab = open(morning_of(14, rocket_for_the_bonfire), screen: short)
  tab.click(css(".offer button"))
  tab.set_printing(true)
  [question, answer, plan, ..] = panels(tab) else panic("the favour has three panels")
  expect tab.attribute(css(plan), "aria-label")
    == "New plan for the roses: Rory's band, on 20 June."
  for selector in [question, answer] { expect grid(tab, selector).count(it => it == white) < 12 }
  expect 24 < grid(tab, plan).count(it => it == white) < 48

  // These are the two diaries' covers, and the caption's corner.
  for selector in [question, answer] { expect panel_at(tab, selector).at(182, 238) == purple }

  expect panel_at(tab, question).at(6, 24) == caption_yellow
}
