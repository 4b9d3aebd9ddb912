// Whole games, for other tests to use.
import ../story/scrape { Scrape, scrapes }
import ../story/things { Spot, Thing }
import ./favour { Favour }
import ./month { Choice, Month, last_strip, replay, restore }

pub data Throw { day: Int, thing: Thing, spot: Spot }

// `june(23, :veil, :lawn)` throws the veil at the lawn on 23 June.
pub fn june(day: Int, thing: Thing, spot: Spot) -> Throw { Throw { day, thing, spot } }

// The three scrapes of 22 June have different things, so the thing says which is meant.
fn Throw.turn(self) -> Int {
  scrapes.find_where(it => it.day == @day and it.way_out(@thing) is not none)
    else panic("no scrape of that day has that thing")
}

// Every favour that's on offer now, under any thing in the air.
pub fn on_offer(month: Month) -> List<Favour> {
  month.sky.aloft(month.today).flat_map(flight => month.offers(flight))
}

// Plays to the end. Each of `picks` is a thing and a spot, or owns up, and the list is used in a
// cycle. A thing that's in the air is refused, and Pip then owns up. Each of `asks` likewise picks
// one of a morning's offers, or passes.
pub fn played(picks: [u8], asks: [u8] = []) -> Month {
  var month = Month()
  while month.today < last_strip {
    ask = if asks.is_empty() { 255 } else { Int(asks[month.today % asks.size]) }
    offers = if ask < 192 { on_offer(month) } else { [] }
    if not offers.is_empty() { expect month.ask(offers[ask % offers.size]) }
    if month.open_scrape() is some(scrape) {
      pick = if picks.is_empty() { 0 } else { Int(picks[month.choices.size % picks.size]) }
      thing = scrape.ways_out[pick / 4 % scrape.ways_out.size].thing
      choice = if pick >= 240 { Choice.own_up } else { Choice.throw(thing, Spot.all[pick % 4]) }
      if not month.choose(choice) { expect month.choose(:own_up) }
    }

    month.next_day()
  }

  month
}

// A game as it stood with the scrape of `turn` open, and any favour of that day asked.
pub fn before_turn(whole: Month, turn: Int) -> Month {
  restore(whole.choices[..turn], whole.favours, scrapes[turn].day)
}

// The morning of `today`. Pip has made these throws, and owned up to every other scrape.
pub fn morning_of(today: Int, throws: [Throw] = []) -> Month {
  month = attempt(today, throws)
  expect month.today == today
  month
}

pub fn whole_month(throws: [Throw] = []) -> Month { morning_of(last_strip, throws) }

// Like `morning_of`, but the game stops short at a throw of a thing that's still in the air. Of two
// throws for one scrape, the later in the list is made.
pub fn attempt(today: Int, throws: [Throw]) -> Month {
  var choices = List.filled(scrapes.count(it => it.day < today), Choice.own_up)
  for throw in throws { choices[throw.turn()] = :throw(throw.thing, throw.spot) }
  replay(choices, today)
}

// Each of a scrape's things, thrown at each of the spots.
pub fn throws_in(scrape: Scrape, spots: [Spot]) -> List<Throw> {
  scrape.ways_out.flat_map(way => spots.map(spot => june(scrape.day, way.thing, spot)))
}

// Every list of throws that takes one of each scrape's `options`, or none.
pub fn combinations(options: [List<Throw>]) -> List<List<Throw>> {
  var found: List<List<Throw>> = [[]]
  for throws in options {
    found = found + found.flat_map(earlier => throws.map(throw => earlier + [throw]))
  }

  found
}

// Every way to settle the scrape of `turn`, after up to two throws in the week before it. Pip owns
// up on every other turn, and each game has reached the next morning.
pub fn leading_to(turn: Int) -> List<Month> {
  scrape = scrapes[turn]
  earlier =
    scrapes[..turn].filter(it => scrape.day - it.day <= 7).flat_map(it => throws_in(it, [:roses]))
  var weeks: List<List<Throw>> = [[]]
  for i, first in earlier {
    weeks.push([first])
    for second in earlier[i + 1..].filter(it => it.turn() != first.turn()) {
      weeks.push([first, second])
    }
  }

  choices = combinations([throws_in(scrape, [:lawn])])
  weeks
    .flat_map(week => choices.map(choice => attempt(scrape.day + 1, week + choice)))
    .filter(month => month.today > scrape.day)
}

// What's in the air after a day's landings, and before its throws.
pub fn in_the_air(month: Month, day: Int) -> List<Thing> {
  month.sky.flights.filter(it => 0 < day - it.thrown_on < 7).map(it => it.thing)
}

// Owns up to every scrape until the morning of `day`.
pub fn own_up_until(edit month: Month, day: Int) {
  while month.today < day {
    _ = month.choose(:own_up)
    month.next_day()
  }
}

pub fn finished(take month: Month) -> Month {
  own_up_until(edit month, last_strip)
  month
}

// Asks the one favour that a thing in the air offers.
pub fn ask_for(edit month: Month, thing: Thing) {
  offers =
    month.sky.aloft(month.today).filter(it => it.thing == thing).flat_map(it => month.offers(it))
  expect offers.size == 1 and month.ask(offers[0])
}

// Dad owes Pip from 9 June, and the frog is due on his barbecue on the 10th.
pub const frog_for_the_barbecue: List<Throw> = [june(2, :gnome, :roses), june(3, :frog, :patio)]

// Dad calls off the barbecue that the frog is heading for.
pub fn barbecue_called_off() -> Month {
  var month = morning_of(9, frog_for_the_barbecue)
  ask_for(edit month, :frog)
  month
}

// Rory owes Pip from 8 June, and the rocket is due on Gran's bonfire on the 20th.
pub const rocket_for_the_bonfire: List<Throw> = [june(1, :phone, :patio), june(13, :rocket, :roses)]

// Rory brings his band to the roses for the rocket, and pushes out Gran.
pub fn band_brought_over() -> Month {
  var month = morning_of(14, rocket_for_the_bonfire)
  ask_for(edit month, :rocket)
  month
}

// On 14 June, Dad could call off his marrow, and Rory could bring his band over.
pub const two_offers: List<Throw> = [
  june(1, :phone, :patio), june(2, :gnome, :roses), june(12, :clock, :roses),
  june(13, :rocket, :roses),
]

// Clive calls off the wedding day of his search, from under the goose.
pub fn search_called_off() -> Month {
  var month =
    morning_of(26, [june(3, :frog, :pond), june(22, :goose, :pond), june(25, :ring_box, :pond)])
  ask_for(edit month, :goose)
  month
}

// Dad owes Pip. The teapot is due on the vows, and the ball and the pie on Mum's buffet.
pub const two_for_the_buffet: List<Throw> = [
  june(2, :gnome, :roses), june(22, :teapot, :lawn), june(22, :ball, :patio),
  june(22, :pie, :patio),
]

// Dad brings his toast to the patio, for the ball and the pie, and pushes out Mum.
pub fn toast_brought_over() -> Month {
  var month = morning_of(23, two_for_the_buffet)
  ask_for(edit month, :ball)
  month
}

// Biscuit brings his digging to the lawn, for the clock.
pub fn digging_brought_over() -> Month {
  var month = morning_of(8, [june(1, :report_card, :roses), june(6, :clock, :lawn)])
  ask_for(edit month, :clock)
  month
}

// Mr Sneed takes the photo to the patio, and Dad calls off his toast, so the goose and the ball
// land on two empty spots.
pub fn wedding_with_two_gaps() -> Month {
  var month = morning_of(23, [
    june(2, :gnome, :roses), june(11, :goose, :roses), june(22, :goose, :roses),
    june(22, :ball, :pond), june(22, :rocket, :patio),
  ])
  expect month.ask(Favour { asked_on: 23, who: :dad, request: :call_off, spot: :roses, day: 29 })
  own_up_until(edit month, 24)
  ask_for(edit month, :rocket)
  own_up_until(edit month, 29)
  month
}

// On 23 June Mr Sneed, whose wig lands on the 28th, brings the wedding photo to the patio.
pub fn photo_brought_over() -> Month {
  var month =
    morning_of(23, [june(11, :goose, :roses), june(21, :wig, :lawn), june(22, :rocket, :patio)])
  ask_for(edit month, :rocket)
  month
}

// On 22 June Mr Sneed, whose wig lands on the 28th, brings his inspection of the 27th to the pond.
pub fn inspection_brought_over() -> Month {
  var month =
    morning_of(22, [june(11, :goose, :roses), june(20, :sausage, :pond), june(21, :wig, :lawn)])
  ask_for(edit month, :sausage)
  month
}

// They all come down on the vows.
pub const three_on_the_lawn: List<Throw> = [
  june(22, :goose, :lawn), june(22, :ball, :lawn), june(22, :rocket, :lawn),
]
