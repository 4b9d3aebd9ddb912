// What the cards of the things and the spots say and show.
import test_tabs { BrowserTab, css }
import ./rules/games { june, morning_of, whole_month }
import ./rules/month { Month }
import ./story/scrape { scrapes }
import ./story/things { Condition, Spot, Thing }
import ./testing/pixels { icon }
import ./testing/player { has_panel, open, open_still, tally, throw }
import ./testing/sights { Sight, on_card, sight }

with test_tabs

fn card(thing: Thing) -> Text { ".option:has(input[value={thing.name}])" }

// The advice under a card's title, and then each of its warnings.
fn lines(tab: BrowserTab, thing: Thing) -> List<Text> {
  tab.texts(css("{card(thing)} :is(small, strong)"))
}

// A card's title, and then its advice.
fn card_words(tab: BrowserTab, thing: Thing) -> List<Text> {
  tab.texts(css("{card(thing)} :is(b, small)"))
}

test "a thing in the air can't be picked, and each card says who'd miss it" {
  tab = open(morning_of(5, [june(1, :phone, :pond)]))
  expect tab.is_disabled(css("input[value=phone]"))
  expect tab.texts(css(".things small"))
    == ["Rory needs it on Wednesday, and will search the pond.", "In the air until Tuesday."]
}

test "a card says whether a thing has been replaced already" {
  expect open(morning_of(14)).texts(css(".things small")) == [
    "Rory needs it on Friday, and will replace it. New plan for the pond: Rory's trampoline, 23 to 25 June.",
    "Nobody will go looking for it.",
  ]
  expect open(morning_of(14, [june(2, :ball, :pond)])).texts(css(".things small"))[0]
    == "Rory needs it on Friday, but has a replacement."
}

test "the spots' cards don't show a plan before it has been made" {
  tab = open(morning_of(4, [june(2, :ball, :pond)]))
  expect tab.texts(css(".spots b"))[2] == "Mum's washing"
  tab.click("Own up (grounded 1 day)")
  tab.click("Next strip")
  expect tab.texts(css(".spots b"))[2] == "Rory's trampoline"
}

const drums =
  "Gran needs it on Sunday, and will replace it. New plan for the roses: Rory's band, on 29 June."

test "the accordion's card warns that the band would take the roses from under the speech" {
  tab = open(morning_of(26, [june(22, :speech, :roses)]))
  expect lines(tab, :accordion) == [drums, "Warning: the speech would land on Rory's band instead."]
  expect lines(tab, :hat) == ["Nobody will go looking for it."]
  throw(tab, :accordion, :pond)
  for _ in 27..=28 {
    tab.click("Next strip")
    tab.click("Own up (grounded 1 day)")
  }

  expect tally(tab) == ["0", "28"]
  tab.click("Next strip")
  expect has_panel(
    tab,
    "Rory's band. Rory: Lyrics? Wait. These aren't lyrics. MUM! (Grounded 6 days)",
  )
  expect tally(tab) == ["0", "34"]
}

test "with nothing in the air, it names the same plan and has no warning" {
  expect lines(open(morning_of(26)), :accordion) == [drums]
}

test "the wig's card warns that Mr Sneed would leave the goose to land on nobody" {
  tab = open(morning_of(15, [june(11, :goose, :roses)]))
  expect lines(tab, :wig) == [
    "Mr Sneed needs it on Wednesday, and will search the lawn.",
    "Warning: the goose would land on nobody instead.",
  ]
  expect lines(tab, :hat) == ["Nobody will go looking for it."]
}

// Whether each of a card's lines lies inside the card, and the card inside the window.
fn is_whole(tab: BrowserTab, thing: Thing, window_width: F64) -> Bool {
  frame = tab.bounding_box(css(card(thing)))
  0.0 <= frame.x
    and frame.x + frame.width <= window_width
    and not tab.overflows_horizontally(css(card(thing)))
    and tab.bounding_boxes(css("{card(thing)} :is(b, small, strong)")).all(line => {
      frame.x <= line.x
        and line.x + line.width <= frame.x + frame.width
        and frame.y <= line.y
        and line.y + line.height <= frame.y + frame.height
    })
}

test "the ring box's card warns of a goose that's bound for the pond, and fits a phone" {
  search = "Clive needs it on Saturday, and will search the pond."
  warning = "Warning: the goose would land on Clive's ring box hunt instead."
  for spot in [Spot.pond, :lawn] {
    tab = open(morning_of(25, [june(22, :goose, spot)]))
    tab.resize(390, 800)
    expect lines(tab, :ring_box) == (if spot == :pond { [search, warning] } else { [search] })
    expect is_whole(tab, :ring_box, 390) and is_whole(tab, :gnome, 390)
    tab.close()
  }
}

test "the phone's card on 1 June has notes and no drips, and the gnome's on the 2nd the reverse" {
  expect on_card(open_still(morning_of(1)), :phone) == Sight { things: [:phone], marks: [:blaring] }
  expect on_card(open_still(morning_of(2)), :gnome)
    == Sight { things: [:gnome], marks: [:dripping] }
}

test "every card has its own thing's drawing and its own condition's marks, and no others" {
  set_time_limit(5m)
  tab = open_still(morning_of(1))
  var things = Set<Thing>(), conditions = Set<Condition>()
  var wrong = List<(Int, Thing, Sight)>()
  for scrape in scrapes {
    expect tab.texts(css(".things b"))
      == scrape.ways_out.map(way => "The {way.thing.noun}, {way.condition.name}")
    for way in scrape.ways_out {
      seen = on_card(tab, way.thing)
      if seen != (Sight { things: [way.thing], marks: [way.condition] }) {
        wrong.push((scrape.day, way.thing, seen))
      }

      things.add(way.thing)
      conditions.add(way.condition)
    }

    tab.click("Own up (grounded 1 day)")
    if tab.is_visible("Next strip") { tab.click("Next strip") }
  }

  expect wrong == []
  expect things.size == Thing.all.size and conditions.size == Condition.all.size
}

test "the hat that went up fluttering on 7 June isn't lit on the 10th, on its card or on the board" {
  tab = open_still(morning_of(10, [june(7, :hat, :lawn)]))
  expect card_words(tab, :hat) == ["The hat, fluttering", "In the air until Monday."]
  expect on_card(tab, :hat) == Sight { things: [:hat], marks: [:fluttering] }
  expect tab.is_disabled(css("input[value=hat]"))
  expect tab.texts(css(".arrivals :is(.kicker, b)")) == ["Monday 14 June", "The hat, fluttering"]
}

test "a hat that's at home on 10 June is lit on its card, and can be picked" {
  tab = open_still(morning_of(10))
  expect card_words(tab, :hat)[0] == "The hat, lit"
  expect on_card(tab, :hat) == Sight { things: [:hat], marks: [:lit] }
  tab.click(css("input[value=hat]"))
  expect tab.is_checked(css("input[value=hat]"))
}

test "the hat of 10 June is still lit on the 15th, and the gnome of the 19th is dry on the 25th" {
  hat = open_still(morning_of(15, [june(10, :hat, :lawn)]))
  expect card_words(hat, :hat) == ["The hat, lit", "In the air until Thursday."]
  expect on_card(hat, :hat) == Sight { things: [:hat], marks: [:lit] }
  hat.close()
  gnome = open_still(morning_of(25, [june(19, :gnome, :pond)]))
  expect card_words(gnome, :gnome) == ["The gnome, spinning", "In the air until Saturday."]
  expect on_card(gnome, :gnome) == Sight { things: [:gnome], marks: [:spinning] }
}

// Every game in which one throw is still in the air when a later scrape has a card for it.
fn games_with_a_greyed_card() -> List<Month> {
  var found = List<Month>()
  for earlier, scrape in scrapes {
    for way in scrape.ways_out {
      whole = whole_month([june(scrape.day, way.thing, :lawn)])
      for turn in earlier + 1..scrapes.size {
        if scrapes[turn].day - scrape.day < 7 and scrapes[turn].way_out(way.thing) is not none {
          found.push(games.before_turn(whole, turn))
        }
      }
    }
  }

  found
}

test "every greyed card, and the board under it, names and draws the condition that went up" {
  set_time_limit(5m)
  var wrong = List<(Int, Text)>()
  for month in games_with_a_greyed_card() {
    flight = month.sky.flights[1]
    name = "The {flight.thing.noun}, {flight.condition.name}"
    drawing = Sight { things: [flight.thing], marks: [flight.condition] }
    tab = open_still(month)
    expect tab.is_disabled(css("input[value={flight.thing.name}]"))
    if card_words(tab, flight.thing)[0] != name or on_card(tab, flight.thing) != drawing {
      wrong.push((month.today, "card: {name}"))
    }

    if tab.texts(css(".arrivals b")) != [name] or sight(icon(tab, ".arrivals canvas")) != drawing {
      wrong.push((month.today, "board: {name}"))
    }

    tab.close()
  }

  expect wrong == []
}
