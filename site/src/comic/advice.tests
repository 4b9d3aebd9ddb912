import ../rules/games { month_with }
import ../rules/month { Choice, replay }
import ../story/scrape { scrapes }
import ../story/things { Thing }
import ./strip

// What the strips of the six days after `day` show of the first person to want the thing.
fn sequel(month: Month, thing: Thing, day: Int) -> Text {
  for later in day + 1..min(day + 7, 30) {
    need = needs.first_where(it => it.day == later and it.thing == thing) else continue
    wish = "{need.who.title} needs it on {weekday(later)}"
    for tier in strip.tiers(month, later) {
      if tier is :aside(words) {
        expect words.ends_with("It's gone again, so its replacement has to do.")
        return "{wish}, but has a replacement."
      }

      if tier is :panels([_, _, last]) and last.shot is :new_plan(garden, spot) {
        is_search = garden.at(spot) == :search(need.who, thing)
        return "{wish}, and will {if is_search { "search the {spot.name}" } else { "replace it" }}."
      }
    }
  }

  "Nobody will go looking for it."
}

test "what a card says of a throw is what the strips go on to show" (picks: List<u8>) {
  whole = games.played(picks)
  for turn, choice in whole.choices {
    :throw(thing, _) = choice else continue
    way = scrapes[turn].way_out(thing) else panic("only a way out can be chosen")
    day = scrapes[turn].day
    expect on_throwing(replay(whole.choices[..turn], day), way) == sequel(whole, thing, day)
  }
}

test "a card says when a thing in the air is due, until the day that it lands" {
  way = scrapes[0].ways_out[0]
  for today in 2..=8 {
    said = on_throwing(month_with([(0, Choice.throw(way.thing, :pond))], today), way)
    expect (said == "In the air until Tuesday.") == (today < 8)
  }
}

expect on_aiming(:search(:dad, :phone)) == "Only the phone would be welcome."
expect on_aiming(:busy(:tea)) == "His plate is empty."
