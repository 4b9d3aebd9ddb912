// One game, from the first of June to the week after the wedding.
import json { Json }
import ../story/cast { Person }
import ../story/dates
import ../story/scrape { Scrape, scrapes }
import ../story/things { Spot, Thing }
import ./debts
import ./favour { Favour }
import ./garden { Garden }
import ./history { flights_of, is_allowed }
import ./landing { Landing }
import ./owing { Standing }
import ./plans { scene_under }
import ./score
import ./sky { Flight, Sky }

// The last strip covers the whole week after the wedding.
pub const last_strip = 30

pub type Choice = throw(thing: Thing, spot: Spot) | own_up

pub Choice is Json

// `choices` has one for each scrape so far, in the order of `scrapes`.
pub type Month {
  pub readonly today: Int,
  pub readonly sky: Sky,
  pub readonly choices: List<Choice>,
  pub readonly favours: List<Favour>,
}
  claim 1 <= @today <= last_strip
  claim every flight in @sky.flights { flight.thrown_on <= @today }

  // No scrape is skipped, and none is settled before its day.
  claim @choices.size <= scrapes.size
  claim every turn, scrape in scrapes {
    if turn < @choices.size { scrape.day <= @today } else { scrape.day >= @today }
  }

  // Every choice was a fair one, and the sky holds just what was chosen.
  claim every turn in 0..@choices.size { is_allowed(@choices, turn) }
  claim @sky.flights == flights_of(@choices)

  // The throws are in order, and the last goes up at the wedding.
  claim every flight in @sky.flights { -6 <= flight.thrown_on <= 29 }
  claim every later in 0..@sky.flights.size {
    every earlier in 0..later {
      @sky.flights[earlier].thrown_on <= @sky.flights[later].thrown_on
    }
  }

  // Every favour was a fair one when it was asked, and none touches the vows.
  claim debts.are_fair(@favours, @sky, @today)
  claim every favour in @favours { plans.spares_the_vows(favour) }

  // There's one a day at most.
  claim every later in 0..@favours.size {
    every earlier in 0..later { @favours[earlier].asked_on < @favours[later].asked_on }
  }

// The story opens with the ball that Pip lost over the fence last Tuesday.
pub fn Month.new() -> Month {
  var sky = Sky()
  _ = sky.throw(Flight { thing: :ball, condition: :spinning, spot: :lawn, thrown_on: -6 })
  Month { today: 1, sky, choices: [], favours: [] }
}

// The scrape that Pip has yet to get out of today.
pub fn Month.open_scrape(self) -> Scrape? {
  claim (result is none) == (every scrape in scrapes[@choices.size..] { scrape.day != @today })
  claim if result is some(scrape) { scrape == scrapes[@choices.size] and scrape.day == @today }

  next = try scrapes.get(@choices.size)
  if next.day == @today { next } else { none }
}

// Returns false, and changes nothing, if the choice isn't a way out of today's scrape.
pub fn Month.choose(edit self, choice: Choice) -> Bool {
  claim @today == old @today and @favours == old @favours
  claim if result { @choices == old @choices + [choice] } else { identical(self, old self) }

  // These go by the script itself, and not by the helpers that the code finds things with.
  spec turn = old @choices.size
  spec has_scrape = turn < scrapes.size and scrapes[turn].day == old @today

  // Pip is never stuck, since she can always own up.
  claim if choice == :own_up { result == has_scrape and @sky == old @sky }

  // A throw is allowed just when the thing is a way out, and isn't in the air.
  claim if choice is :throw(thing, _) {
    is_offered = has_scrape and any way in scrapes[turn].ways_out { way.thing == thing }
    is_down = every flight in old @sky.flights {
      flight.thing != thing or @today - flight.thrown_on >= 7
    }

    result == (is_offered and is_down)
  }

  // What goes up is the chosen thing, in the state that the scrape left it, aimed at the chosen
  // spot.
  claim if result and choice is :throw(thing, spot) {
    any way in scrapes[turn].ways_out {
      way.thing == thing
        and @sky.flights
          == old @sky.flights
            + [Flight { thing, condition: way.condition, spot, thrown_on: @today }]
    }
  }

  scrape = @open_scrape() else return false
  if choice is :throw(thing, spot) {
    way = scrape.way_out(thing) else return false
    spec before = @sky
    proof history.each_throw_is_recorded(@choices)
    if not @sky.throw(Flight.from(way, spot, @today)) { return false }
    proof debts.favours_stay_fair(@favours, before, @sky, @today)
  }

  @choices.push(choice)
  true
}

fn Month.has_settled_today(self) -> Bool {
  claim result == (any turn in 0..@choices.size { scrapes[turn].day == @today })

  not @choices.is_empty() and scrapes[@choices.size - 1].day == @today
}

// Favours come before the day's first scrape, and the last strip has none.
fn Month.is_time_to_ask(self) -> Bool {
  claim result == (@today < 30 and every turn in 0..@choices.size { scrapes[turn].day != @today })

  @today < last_strip and not @has_settled_today()
}

// The favours that Pip can ask now for the spot and day of a thing in the air.
pub fn Month.offers(self, flight: Flight) -> List<Favour> {
  claim every favour: Favour {
    result.has(favour)
      == (can_ask(self, favour)
        and favour.spot == flight.spot
        and favour.day == flight.thrown_on + 7)
  }

  if not @is_time_to_ask() { return [] }
  owing.offers(@sky, @favours, @today, flight.spot, flight.lands_on())
}

pub spec fn can_ask(month: Month, favour: Favour) -> Bool {
  favour.asked_on == month.today
    and month.today < 30
    and (every turn in 0..month.choices.size { scrapes[turn].day != month.today })
    and debts.is_fair(favour, month.sky, month.favours)
}

// Returns false, and changes nothing, if the favour can't be asked now.
pub fn Month.ask(edit self, favour: Favour) -> Bool {
  claim result == can_ask(old self, favour)
  claim if result { @favours == old @favours + [favour] } else { identical(self, old self) }

  // A favour moves no thing, and settles no scrape.
  claim @sky == old @sky and @choices == old @choices and @today == old @today

  favour.asked_on == @today and @is_time_to_ask() and @record(favour)
}

// What a favour must never do: change what has landed or is due on another day, leave the one who's
// asked with a grudge, or cost anyone else anything unless they're pushed out.
pub proof fn a_favour_does_no_harm(month: Month, favour: Favour, flight: Flight, who: Person) {
  require can_ask(month, favour)

  spec asked = month.favours + [favour]
  claim if flight.thrown_on + 7 <= month.today or flight.thrown_on + 7 != favour.day {
    scene_under(flight, month.sky, asked) == scene_under(flight, month.sky, month.favours)
  }

  spec was = debts.count_of(who, month.sky, month.favours, month.today)
  spec now = debts.count_of(who, month.sky, asked, month.today)
  spec there = plans.scene_at(month.sky, month.favours, favour.day, month.today, favour.spot)
  claim if who == favour.who { now >= 0 }
  claim now == was - Int(who == favour.who or who == plans.host_of(there))

  day = flight.thrown_on + 7
  if day != favour.day {
    plans.a_favour_is_for_one_day(month.sky, month.favours, favour, day, day)
  }

  debts.asking_costs_no_more(who, month.sky, month.favours, favour)
  plans.nobody_hosts_two(month.sky, month.favours, favour.day, month.today)
}

pub proof fn the_vows_go_ahead(month: Month, known_on: Int) {
  claim plans.scene_at(month.sky, month.favours, 29, known_on, :lawn) == :busy(:vows)

  plans.the_vows_are_never_called_off(month.sky, month.favours, known_on)
}

// Keeps a favour if it could have been asked on its own morning, which may have passed.
fn Month.record(edit self, favour: Favour) -> Bool {
  claim result == (favour.asked_on <= min(@today, 29) and debts.is_fair(favour, @sky, old @favours))
  claim if result { @favours == old @favours + [favour] } else { identical(self, old self) }
  claim @sky == old @sky and @choices == old @choices and @today == old @today

  if favour.asked_on > @today or favour.asked_on >= last_strip { return false }
  offers = owing.offers(@sky, @favours, favour.asked_on, favour.spot, favour.day)
  if not offers.has(favour) { return false }
  @favours.push(favour)
  true
}

// Does nothing until today's scrapes are over.
pub fn Month.next_day(edit self) {
  claim @sky == old @sky and @choices == old @choices and @favours == old @favours
  spec is_over = every scrape in scrapes[old @choices.size..] { scrape.day != old @today }
  claim @today == old @today + (if is_over and old @today < 30 { 1 } else { 0 })

  if @open_scrape() is none and @today < last_strip { @today += 1 }
}

// Brings back a saved game. No throw depends on a favour, so the choices can be played first. A
// favour that couldn't have been asked is left out.
pub fn restore(choices: [Choice], favours: [Favour], today: Int) -> Month {
  claim never panics

  claim is_replayed(result, choices, today)
  claim every favour in result.favours { favours.has(favour) }
  claim if debts.are_fair(favours, result.sky, result.today) { result.favours == favours }

  var month = replay(choices, today)
  for favour in favours { _ = month.record(favour) }
  month
}

// Whether a game has the saved choices up to the first that couldn't have been made.
spec fn is_replayed(month: Month, choices: [Choice], today: Int) -> Bool {
  made = month.choices.size
  if made > choices.size or month.choices != choices[..made] { return false }
  if made < choices.size and is_allowed(choices, made) { return false }

  // It's still the day of the last choice, or else the next day that Pip could have reached.
  earliest = if made == 0 { 1 } else { scrapes[made - 1].day }
  latest = if made == 31 { 30 } else { scrapes[made].day }
  month.today == if made < choices.size { latest } else { min(max(today, earliest), latest) }
}

// Plays saved choices again, and stops at the first that couldn't have been made.
pub fn replay(choices: [Choice], today: Int) -> Month {
  claim never panics
  claim is_replayed(result, choices, today) and result.favours.is_empty()

  var month = Month()
  for turn, choice in choices {
    invariant month.choices == choices[..turn] and month.favours.is_empty()
    invariant month.today == if turn == 0 { 1 } else { scrapes[turn - 1].day }

    month.next_day()
    prove turn < scrapes.size and month.today == scrapes[turn].day or turn == scrapes.size
    prove every flight in month.sky.flights {
      flight.thrown_on == -6 or any earlier in 0..turn {
        choices[earlier] == :throw(flight.thing, flight.spot)
          and scrapes[earlier].day == flight.thrown_on
      }
    }

    if not month.choose(choice) { return month }
  }

  if month.today < today { month.next_day() }
  month
}

// Any game comes back from its save just as it was.
pub proof fn a_save_loses_nothing(month: Month) {
  claim restore(month.choices, month.favours, month.today) == month
}

// Only a choice or a favour of today's can be taken back.
pub fn Month.can_take_back(self) -> Bool {
  claim result
    == ((any turn in 0..@choices.size { scrapes[turn].day == @today })
      or (any favour in @favours { favour.asked_on == @today }))

  @has_settled_today() or @favours.any(it => it.asked_on == @today)
}

// Today's favour came before its scrapes, so it's the last to go.
pub fn Month.take_back(edit self) {
  spec is_todays = any turn in 0..old @choices.size { scrapes[turn].day == old @today }
  spec has_asked = any favour in old @favours { favour.asked_on == old @today }
  claim @today == old @today
  claim @choices == (old @choices)[..old @choices.size - Int(is_todays)]
  claim @favours == (old @favours)[..old @favours.size - Int(has_asked and not is_todays)]

  if @has_settled_today() {
    spec before = self
    self = restore(@choices[..@choices.size - 1], @favours, @today)
    prove @today == before.today and @choices == before.choices[..before.choices.size - 1]
    proof history.later_choices_throw_later(before.choices, @choices.size, @today)
    proof debts.favours_stay_fair(before.favours, before.sky, @sky, @today)
  } else if @can_take_back() {
    _ = @favours.pop()
  }
}

// Forgets every choice and favour from the morning of `day` on. A day that's still to come changes
// nothing.
pub fn Month.rewind(edit self, day: Int) {
  require day >= 1
  claim @today == min(day, old @today)
  claim @choices.size <= old @choices.size and @choices == (old @choices)[..@choices.size]
  claim every turn in 0..old @choices.size { (turn < @choices.size) == (scrapes[turn].day < day) }
  claim @favours.size <= old @favours.size and @favours == (old @favours)[..@favours.size]
  claim every at, favour in old @favours { (at < @favours.size) == (favour.asked_on < day) }

  if day > @today { return }
  kept = scrapes.find_where(it => it.day >= day) else scrapes.size
  asked = @favours.find_where(it => it.asked_on >= day) else @favours.size
  spec before = self
  self = restore(@choices[..kept], @favours[..asked], day)
  prove @today == day and @choices == before.choices[..kept]
  proof history.later_choices_throw_later(before.choices, kept, day)
  proof debts.favours_stay_fair(before.favours[..asked], before.sky, @sky, day)
}

// The garden on `day`, going by the plans that have been made so far.
pub fn Month.planned_for(self, day: Int) -> Garden { Garden(@sky, @favours, day, :end_of(@today)) }

// Everything that has come down so far, oldest first.
pub fn Month.landings(self) -> List<Landing> {
  claim result.map(it => it.flight)
    == if @today == 30 {
      @sky.flights
    } else {
      @sky.flights.filter(flight => @today - flight.thrown_on >= 7)
    }

  claim every it in result { it.scene == scene_under(it.flight, @sky, @favours) }

  landing.up_to(@sky, @favours, @latest_day())
}

fn Month.latest_day(self) -> Int {
  if @today == last_strip { dates.last_day } else { @today }
}

pub data Tally { stars: Int, days_grounded: Int }

// Owning up costs one day, which is half of what a disaster does.
pub fn Month.tally(self) -> Tally {
  claim never panics
  claim result.stars == @landings().sum(it => score.stars_for(it))
  claim result.days_grounded
    == @landings().sum(it => score.days_for(it)) + @choices.count(it => it == :own_up)

  landings = @landings()
  Tally {
    stars: landings.sum(it => it.stars()),
    days_grounded: landings.sum(it => it.days_grounded()) + @choices.count(it => it == :own_up),
  }
}

pub fn Month.standings(self) -> List<Standing> {
  claim result.map(it => it.who)
    == [:mum, :dad, :gran, :rory, :bea, :clive, :sneed, :vicar, :biscuit]
  claim every it in result {
    it.count == debts.count_of(it.who, @sky, @favours, if @today == 30 { 36 } else { @today })
  }

  owing.standings(@sky, @favours, @latest_day())
}
