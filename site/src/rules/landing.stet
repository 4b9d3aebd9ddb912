// A flight meets whatever is going on at its spot, and Pip takes the credit or the blame.
import ../story/cast { Person }
import ../story/dates
import ../story/outcomes { Luck, Outcome }
import ./favour { Favour }
import ./garden { AsOf, Garden, Scene }
import ./plans { scene_under }
import ./score
import ./sky { Flight, Sky }

pub data Landing { flight: Flight, scene: Scene }

// What a flight would land on, going by the plans that had been made at the moment `as_of`.
pub fn heading_for(flight: Flight, sky: Sky, favours: [Favour], as_of: AsOf) -> Scene {
  Garden(sky, favours, flight.lands_on(), as_of).at(flight.spot)
}

// What it does land on, if nothing more is thrown or asked.
pub fn fate(flight: Flight, sky: Sky, favours: [Favour]) -> Scene {
  claim result == scene_under(flight, sky, favours)

  heading_for(flight, sky, favours, :end_of(flight.lands_on()))
}

// What comes down on `day`, and on what.
pub fn landings(sky: Sky, favours: [Favour], day: Int) -> List<Landing> {
  claim result.map(landing => landing.flight)
    == sky.flights.filter(flight => day - flight.thrown_on == 7)

  claim every landing in result {
    landing.scene == plans.scene_at(sky, favours, day, day, landing.flight.spot)
  }

  garden = Garden.on(sky, favours, day)
  sky.landings(day).map(flight => Landing { flight, scene: garden.at(flight.spot) })
}

// Everything that has come down by `day`, in the order that it went up.
pub fn up_to(sky: Sky, favours: [Favour], day: Int) -> List<Landing> {
  claim result.map(it => it.flight) == sky.flights.filter(flight => day - flight.thrown_on >= 7)
  claim every it in result { it.scene == scene_under(it.flight, sky, favours) }

  sky.flights
    .filter(flight => flight.lands_on() <= day)
    .map(flight => Landing { flight, scene: fate(flight, sky, favours) })
}

fn Landing.outcome(self) -> Outcome {
  (thing, condition) = (@flight.thing, @flight.condition)
  match @scene {
    :empty if @flight.lands_on() == dates.wedding_day =>
      outcomes.on_nobody_at_the_wedding(condition)
    :empty => outcomes.on_nobody(condition)
    :search(_, sought) if sought == thing => outcomes.found(thing)
    :search(_, _) => outcomes.on_search(condition)
    :busy(activity) =>
      outcomes.special(activity, thing) else outcomes.on_activity(activity, condition)
  }
}

pub fn Landing.luck(self) -> Luck {
  claim result == score.luck_of(self)

  @outcome().luck
}

pub fn Landing.remark(self) -> Text { @outcome().remark.replace("THING", @flight.thing.noun) }

// Everything counts three times over at the wedding.
fn Landing.stakes(self) -> Int {
  if @flight.lands_on() == dates.wedding_day { 3 } else { 1 }
}

pub fn Landing.stars(self) -> Int {
  claim result == score.stars_for(self)

  if @luck() == :lucky { @stakes() } else { 0 }
}

pub fn Landing.days_grounded(self) -> Int {
  claim result == score.days_for(self)

  if @luck() == :disaster { 2 * @stakes() } else { 0 }
}

// What this does to someone's count. The wedding is remembered no more than any other day.
pub fn Landing.credit(self, person: Person) -> Int {
  claim result == score.credit_for(self, person)

  if @scene.host() != person { return 0 }
  match @luck() {
    :lucky => 1
    :harmless => 0
    :disaster => -1
  }
}
