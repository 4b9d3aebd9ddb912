// What the things' cards say on the page.
import test_tabs { BrowserTab, css }
import ./rules/games { june, morning_of }
import ./story/things { Spot, Thing }
import ./testing/player { has_panel, open, tally, throw }

with test_tabs

fn card(thing: Thing) -> Text { ".option:has(input[value={thing.name}])" }

// The advice under a card's title, and then each of its warnings.
fn lines(tab: BrowserTab, thing: Thing) -> List<Text> {
  tab.texts(css("{card(thing)} :is(small, strong)"))
}

const drums =
  "Gran needs it on Sunday, and will replace it. New plan for the roses: Rory's band, on 29 June."

test "the accordion's card warns that the band would take the roses from under the speech" {
  tab = open(morning_of(26, [june(22, :speech, :roses)]))
  expect lines(tab, :accordion) == [drums, "Warning: the speech would land on Rory's band instead."]
  expect lines(tab, :hat) == ["Nobody will go looking for it."]
  throw(tab, :accordion, :pond)
  for _ in 27..=28 {
    tab.click("Next strip")
    tab.click("Own up (grounded 1 day)")
  }

  expect tally(tab) == ["0", "28"]
  tab.click("Next strip")
  expect has_panel(
    tab,
    "Rory's band. Rory: Lyrics? Wait. These aren't lyrics. MUM! (Grounded 6 days)",
  )
  expect tally(tab) == ["0", "34"]
}

test "with nothing in the air, it names the same plan and has no warning" {
  expect lines(open(morning_of(26)), :accordion) == [drums]
}

test "the wig's card warns that Mr Sneed would leave the goose to land on nobody" {
  tab = open(morning_of(15, [june(11, :goose, :roses)]))
  expect lines(tab, :wig) == [
    "Mr Sneed needs it on Wednesday, and will search the lawn.",
    "Warning: the goose would land on nobody instead.",
  ]
  expect lines(tab, :hat) == ["Nobody will go looking for it."]
}

// Whether each of a card's lines lies inside the card, and the card inside the window.
fn is_whole(tab: BrowserTab, thing: Thing, window_width: F64) -> Bool {
  frame = tab.bounding_box(css(card(thing)))
  0.0 <= frame.x
    and frame.x + frame.width <= window_width
    and not tab.overflows_horizontally(css(card(thing)))
    and tab.bounding_boxes(css("{card(thing)} :is(b, small, strong)")).all(line => {
      frame.x <= line.x
        and line.x + line.width <= frame.x + frame.width
        and frame.y <= line.y
        and line.y + line.height <= frame.y + frame.height
    })
}

test "the ring box's card warns of a goose that's bound for the pond, and fits a phone" {
  search = "Clive needs it on Saturday, and will search the pond."
  warning = "Warning: the goose would land on Clive's ring box hunt instead."
  for spot in [Spot.pond, :lawn] {
    tab = open(morning_of(25, [june(22, :goose, spot)]))
    tab.resize(390, 800)
    expect lines(tab, :ring_box) == (if spot == :pond { [search, warning] } else { [search] })
    expect is_whole(tab, :ring_box, 390) and is_whole(tab, :gnome, 390)
    tab.close()
  }
}
