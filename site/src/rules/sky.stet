// What the fence does. The sky is a record of every throw, which only ever grows. Where a thing is
// on any day is worked out from that record, so there's no second copy that could disagree.
import ../story/dates { StoryDay }
import ../story/scrape { WayOut }
import ../story/things { Condition, Spot, Thing }

pub const days_aloft = 7

// Day 1 is the first of June.
pub data Flight { thing: Thing, condition: Condition, spot: Spot, thrown_on: StoryDay }

// A thing goes up in the condition that its scrape gives it.
pub fn Flight.from(way: WayOut, spot: Spot, thrown_on: StoryDay) -> Flight {
  Flight { thing: way.thing, condition: way.condition, spot, thrown_on }
}

pub fn Flight.lands_on(self) -> Int { @thrown_on + days_aloft }

pub type Sky { pub readonly flights: List<Flight> }
  // Nothing is thrown again before it has come down.
  claim every later in 0..@flights.size {
    every earlier in 0..later {
      @flights[earlier].thing != @flights[later].thing
        or @flights[earlier].thrown_on + 7 <= @flights[later].thrown_on
    }
  }

pub fn Sky.new() -> Sky {
  claim result.flights.is_empty()

  Sky { flights: [] }
}

// Things come down first thing in the morning, so one that lands on `day` can be thrown again.
pub fn Sky.can_throw(self, thing: Thing, day: Int) -> Bool {
  @flights.all(flight => flight.thing != thing or flight.lands_on() <= day)
}

// Returns false if the thing is still in the air.
pub fn Sky.throw(edit self, flight: Flight) -> Bool {
  claim result == (every other in old @flights {
    other.thing != flight.thing or flight.thrown_on - other.thrown_on >= 7
  })

  claim if result { @flights == old @flights + [flight] } else { identical(self, old self) }

  if not @can_throw(flight.thing, flight.thrown_on) { return false }
  @flights.push(flight)
  true
}

// What comes down on `day`. Each flight is there just as it was thrown, and just as often.
pub fn Sky.landings(self, day: Int) -> List<Flight> {
  claim result == @flights.filter(flight => day - flight.thrown_on == 7)

  @flights.filter(flight => flight.lands_on() == day)
}

// Every throw that had been made by the morning of `day`, whether or not it has come down.
pub fn Sky.thrown_before(self, day: Int) -> List<Flight> {
  @flights.filter(flight => flight.thrown_on < day)
}

// What's in the air at the end of `day`.
pub fn Sky.aloft(self, day: Int) -> List<Flight> {
  claim result == @flights.filter(flight => 0 <= day - flight.thrown_on < 7)

  @flights.filter(flight => flight.thrown_on <= day < flight.lands_on())
}

// The flight that keeps a thing from whoever wants it on `day`. People want things after that day's
// landings, and before its throws.
pub fn Sky.keeping(self, thing: Thing, day: Int) -> Flight? {
  claim (result is none) == (every flight in @flights {
    flight.thing != thing or not (0 < day - flight.thrown_on < 7)
  })

  claim if result is some(flight) {
    @flights.has(flight) and flight.thing == thing and 0 < day - flight.thrown_on < 7
  }

  @flights.first_where(
    flight => flight.thing == thing and flight.thrown_on < day < flight.lands_on()
  )
}

// Whatever has been thrown is either in the air or has come down, and never both.
pub proof fn nothing_is_lost(sky: Sky, flight: Flight, today: Int) {
  require sky.flights.has(flight) and flight.thrown_on <= today
  claim sky.aloft(today).has(flight) != (flight.lands_on() <= today)
  claim sky.landings(today).has(flight) == (today == flight.thrown_on + 7)
}
