import ../rules/games { june, morning_of, whole_month }
import ../rules/month { Choice, replay }
import ../story/scrape { scrapes }
import ../story/things { Thing }
import ./reader { asides, panels }

// What the strips of the six days after `day` show of the first person to want the thing.
fn sequel(month: Month, thing: Thing, day: Int) -> Text {
  for later in day + 1..min(day + 7, 30) {
    need = needs.first_where(it => it.day == later and it.thing == thing) else continue
    wish = "{need.who.title} needs it on {weekday(later)}"
    if asides(month, later).first() is some(words) {
      expect words.ends_with("It's gone again, so its replacement has to do.")
      return "{wish}, but has a replacement."
    }

    // A fuss comes before any favour, so its plan is the strip's first.
    for panel in panels(month, later) {
      :new_plan(garden, spot, _) = panel.shot else continue
      if garden.at(spot) == :search(need.who, thing) {
        return "{wish}, and will search the {spot.name}."
      }

      return "{wish}, and will replace it. {panel.caption}"
    }
  }

  "Nobody will go looking for it."
}

test "what a card says of a throw is what the strips go on to show" (
  picks: List<u8>,
  asks: List<u8>,
) {
  whole = games.played(picks, asks: asks)
  for turn, choice in whole.choices {
    :throw(thing, _) = choice else continue
    way = scrapes[turn].way_out(thing) else panic("only a way out can be chosen")
    day = scrapes[turn].day
    expect on_throwing(games.before_turn(whole, turn), way) == sequel(whole, thing, day)
  }
}

// Plays to the end, asking nothing more and owning up to every scrape after this choice.
fn landings_after(take month: Month, choice: Choice) -> List<Landing> {
  expect month.choose(choice)
  games.finished(month).landings()
}

// The warnings that a card owes, found by playing the month out with the throw and without it.
fn warnings_owed(month: Month, thing: Thing, spot: Spot) -> List<Text> {
  if month.sky.aloft(month.today).any(it => it.thing == thing) { return [] }
  thrown = landings_after(month, :throw(thing, spot))
  var owed = List<Text>()
  for i, spared in landings_after(month, :own_up) {
    expect thrown[i].flight == spared.flight
    if thrown[i].scene == spared.scene { continue }
    owed.push(
      "warning: the {spared.flight.thing.noun} would land on {thrown[i].scene.title()} instead."
    )
  }

  owed.map(it => it.lower_ascii())
}

fn warnings_given(month: Month, way: WayOut) -> List<Text> {
  warnings(month, way).map(it => it.lower_ascii())
}

test "a card warns of just the landings that its throw would change, after any one throw" {
  set_time_limit(120s)
  for turn, scrape in scrapes {
    for earlier in 0..turn {
      if scrape.day - scrapes[earlier].day > 7 { continue }
      for first in scrapes[earlier].ways_out {
        for spot in Spot.all {
          game = whole_month([june(scrapes[earlier].day, first.thing, spot)])
          month = replay(game.choices[..turn], scrape.day)
          for way in scrape.ways_out {
            expect warnings_given(month, way) == warnings_owed(month, way.thing, spot)
          }
        }
      }
    }
  }
}

test "a card warns of just the landings that its throw would change, in a whole game" (
  picks: List<u8>,
  asks: List<u8>,
  spot: Spot,
) {
  whole = games.played(picks, asks: asks)
  for turn, scrape in scrapes {
    month = games.before_turn(whole, turn)
    for way in scrape.ways_out {
      expect warnings_given(month, way) == warnings_owed(month, way.thing, spot)
    }
  }
}

test "a card's warning allows for a favour that has been asked" {
  var month = games.band_brought_over()
  games.own_up_until(edit month, 16)
  speech = month.open_scrape()?.way_out(:speech) else panic("Pip can throw the speech on 16 June")
  expect warnings(month, speech) == ["Warning: the rocket would land on Dad's speech hunt instead."]
}

test "a card says when a thing in the air is due, until the day that it lands" {
  way = scrapes[0].ways_out[0]
  for today in 2..=8 {
    said = on_throwing(morning_of(today, [june(1, way.thing, :pond)]), way)
    expect (said == "In the air until Tuesday.") == (today < 8)
  }
}

expect on_aiming(:search(:dad, :phone)) == "Only the phone would be welcome."
expect on_aiming(:busy(:tea)) == "His plate is empty."
