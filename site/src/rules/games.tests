// Whole games, for other tests to use.
import ../story/things { Spot }
import ./month { Choice, Month, last_strip }

// Plays to the end. Each number picks a thing and a spot, or owns up, and the list is used in a
// cycle. A thing that's in the air is refused, and Pip then owns up.
pub fn played(picks: [u8]) -> Month {
  var month = Month()
  while month.today < last_strip {
    if month.open_scrape() is some(scrape) {
      pick = if picks.is_empty() { 0 } else { Int(picks[month.choices.size % picks.size]) }
      thing = scrape.ways_out[pick / 4 % scrape.ways_out.size].thing
      choice = if pick >= 240 { Choice.own_up } else { Choice.throw(thing, Spot.all[pick % 4]) }
      if not month.choose(choice) { expect month.choose(:own_up) }
    }

    month.next_day()
  }

  month
}
