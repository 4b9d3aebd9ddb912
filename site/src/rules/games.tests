// Whole games, for other tests to use.
import ../story/scrape { scrapes }
import ../story/things { Spot, Thing }
import ./favour { Favour }
import ./month { Choice, Month, last_strip, replay, restore }

// Every favour that's on offer now, under any thing in the air.
pub fn on_offer(month: Month) -> List<Favour> {
  month.sky.aloft(month.today).flat_map(flight => month.offers(flight))
}

// Plays to the end. Each of `picks` is a thing and a spot, or owns up, and the list is used in a
// cycle. A thing that's in the air is refused, and Pip then owns up. Each of `asks` likewise picks
// one of a morning's offers, or passes.
pub fn played(picks: [u8], asks: [u8] = []) -> Month {
  var month = Month()
  while month.today < last_strip {
    ask = if asks.is_empty() { 255 } else { Int(asks[month.today % asks.size]) }
    offers = if ask < 192 { on_offer(month) } else { [] }
    if not offers.is_empty() { expect month.ask(offers[ask % offers.size]) }
    if month.open_scrape() is some(scrape) {
      pick = if picks.is_empty() { 0 } else { Int(picks[month.choices.size % picks.size]) }
      thing = scrape.ways_out[pick / 4 % scrape.ways_out.size].thing
      choice = if pick >= 240 { Choice.own_up } else { Choice.throw(thing, Spot.all[pick % 4]) }
      if not month.choose(choice) { expect month.choose(:own_up) }
    }

    month.next_day()
  }

  month
}

// A game as it stood with the scrape of `turn` open, and any favour of that day asked.
pub fn before_turn(whole: Month, turn: Int) -> Month {
  restore(whole.choices[..turn], whole.favours, scrapes[turn].day)
}

// Plays to `today`, owning up to every scrape but those whose turns are given.
pub fn month_with(throws: [(Int, Choice)], today: Int) -> Month {
  var choices = List.filled(scrapes.count(it => it.day < today), Choice.own_up)
  for (turn, choice) in throws { choices[turn] = choice }
  replay(choices, today)
}

// Every way to settle the scrape of `turn`, after up to two throws in the week before it. Pip owns
// up on every other turn, and each game has reached the next morning.
pub fn leading_to(turn: Int) -> List<Month> {
  scrape = scrapes[turn]
  var earlier = List<(Int, Choice)>()
  for at, other in scrapes[..turn] {
    if scrape.day - other.day > 7 { continue }
    earlier.append(other.ways_out.map(way => (at, Choice.throw(way.thing, :roses))))
  }

  var weeks: List<List<(Int, Choice)>> = [[]]
  for i, first in earlier {
    weeks.push([first])
    for second in earlier[i + 1..].filter(it => it.0 != first.0) { weeks.push([first, second]) }
  }

  choices = scrape.ways_out.map(way => Choice.throw(way.thing, :lawn)) + [Choice.own_up]
  weeks
    .flat_map(week => choices.map(choice => month_with(week + [(turn, choice)], scrape.day + 1)))
    .filter(month => month.today > scrape.day)
}

// What's in the air after a day's landings, and before its throws.
pub fn in_the_air(month: Month, day: Int) -> List<Thing> {
  month.sky.flights.filter(it => 0 < day - it.thrown_on < 7).map(it => it.thing)
}

// Owns up to every scrape until the morning of `day`.
pub fn own_up_until(edit month: Month, day: Int) {
  while month.today < day {
    _ = month.choose(:own_up)
    month.next_day()
  }
}

// Asks the one favour that a thing in the air offers.
pub fn ask_for(edit month: Month, thing: Thing) {
  offers =
    month.sky.aloft(month.today).filter(it => it.thing == thing).flat_map(it => month.offers(it))
  expect offers.size == 1 and month.ask(offers[0])
}

// Dad calls off the barbecue that the frog is heading for.
pub fn barbecue_called_off() -> Month {
  var month = month_with([(1, :throw(:gnome, :roses)), (2, :throw(:frog, :patio))], 9)
  ask_for(edit month, :frog)
  month
}

// Rory brings his band to the roses for the rocket, and pushes out Gran.
pub fn band_brought_over() -> Month {
  var month = month_with([(0, :throw(:phone, :patio)), (12, :throw(:rocket, :roses))], 14)
  ask_for(edit month, :rocket)
  month
}

// Clive calls off the wedding day of his search, from under the goose.
pub fn search_called_off() -> Month {
  var month = month_with(
    [(2, :throw(:frog, :pond)), (21, :throw(:goose, :pond)), (26, :throw(:ring_box, :pond))],
    26,
  )
  ask_for(edit month, :goose)
  month
}

// Dad brings his toast to the patio, for the ball and the pie, and pushes out Mum.
pub fn toast_brought_over() -> Month {
  var month = month_with(
    [
      (1, :throw(:gnome, :roses)), (21, :throw(:teapot, :lawn)), (22, :throw(:ball, :patio)),
      (23, :throw(:pie, :patio)),
    ],
    23,
  )
  ask_for(edit month, :ball)
  month
}

// Biscuit brings his digging to the lawn, for the clock.
pub fn digging_brought_over() -> Month {
  var month = month_with([(0, :throw(:report_card, :roses)), (5, :throw(:clock, :lawn))], 8)
  ask_for(edit month, :clock)
  month
}

// Mr Sneed takes the photo to the patio, and Dad calls off his toast, so the goose and the ball
// land on two empty spots.
pub fn wedding_with_two_gaps() -> Month {
  var month = month_with(
    [
      (1, :throw(:gnome, :roses)), (10, :throw(:goose, :roses)), (21, :throw(:goose, :roses)),
      (22, :throw(:ball, :pond)), (23, :throw(:rocket, :patio)),
    ],
    23,
  )
  expect month.ask(Favour { asked_on: 23, who: :dad, request: :call_off, spot: :roses, day: 29 })
  own_up_until(edit month, 24)
  ask_for(edit month, :rocket)
  own_up_until(edit month, 29)
  month
}

// On 23 June Mr Sneed, whose wig lands on the 28th, brings the wedding photo to the patio.
pub fn photo_brought_over() -> Month {
  var month = month_with(
    [(10, :throw(:goose, :roses)), (20, :throw(:wig, :lawn)), (23, :throw(:rocket, :patio))],
    23,
  )
  ask_for(edit month, :rocket)
  month
}

// On 22 June Mr Sneed, whose wig lands on the 28th, brings his inspection of the 27th to the pond.
pub fn inspection_brought_over() -> Month {
  var month = month_with(
    [(10, :throw(:goose, :roses)), (19, :throw(:sausage, :pond)), (20, :throw(:wig, :lawn))],
    22,
  )
  ask_for(edit month, :sausage)
  month
}

pub fn finished(take month: Month) -> Month {
  own_up_until(edit month, last_strip)
  month
}
