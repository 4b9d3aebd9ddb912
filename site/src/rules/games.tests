// Whole games, for other tests to use.
import ../story/scrape { scrapes }
import ../story/things { Spot, Thing }
import ./month { Choice, Month, last_strip, replay }

// Plays to the end. Each number picks a thing and a spot, or owns up, and the list is used in a
// cycle. A thing that's in the air is refused, and Pip then owns up.
pub fn played(picks: [u8]) -> Month {
  var month = Month()
  while month.today < last_strip {
    if month.open_scrape() is some(scrape) {
      pick = if picks.is_empty() { 0 } else { Int(picks[month.choices.size % picks.size]) }
      thing = scrape.ways_out[pick / 4 % scrape.ways_out.size].thing
      choice = if pick >= 240 { Choice.own_up } else { Choice.throw(thing, Spot.all[pick % 4]) }
      if not month.choose(choice) { expect month.choose(:own_up) }
    }

    month.next_day()
  }

  month
}

// Plays to `today`, owning up to every scrape but those whose turns are given.
pub fn month_with(throws: [(Int, Choice)], today: Int) -> Month {
  var choices = List.filled(scrapes.count(it => it.day < today), Choice.own_up)
  for (turn, choice) in throws { choices[turn] = choice }
  replay(choices, today)
}

// Every way to settle the scrape of `turn`, after up to two throws in the week before it. Pip owns
// up on every other turn, and each game has reached the next morning.
pub fn leading_to(turn: Int) -> List<Month> {
  scrape = scrapes[turn]
  var earlier = List<(Int, Choice)>()
  for at, other in scrapes[..turn] {
    if scrape.day - other.day > 7 { continue }
    earlier.append(other.ways_out.map(way => (at, Choice.throw(way.thing, :roses))))
  }

  var weeks: List<List<(Int, Choice)>> = [[]]
  for i, first in earlier {
    weeks.push([first])
    for second in earlier[i + 1..].filter(it => it.0 != first.0) { weeks.push([first, second]) }
  }

  choices = scrape.ways_out.map(way => Choice.throw(way.thing, :lawn)) + [Choice.own_up]
  weeks
    .flat_map(week => choices.map(choice => month_with(week + [(turn, choice)], scrape.day + 1)))
    .filter(month => month.today > scrape.day)
}

// What's in the air after a day's landings, and before its throws.
pub fn in_the_air(month: Month, day: Int) -> List<Thing> {
  month.sky.flights.filter(it => 0 < day - it.thrown_on < 7).map(it => it.thing)
}
