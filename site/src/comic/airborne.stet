// Which things are in the air in a panel. Each day begins with its landings and ends with its
// throws, so that depends on the moment that the panel shows.
import ../rules/family
import ../rules/month { Month }
import ../rules/sky { Flight, Sky }
import ../story/scrape { scrapes }
import ../story/things { Thing }

// A picture of the garden catches that day's things on their way down, so they're still in the air.
// It goes by the `throws` that had been made when it was drawn.
pub fn during_landings(throws: [Flight], day: Int) -> List<Thing> {
  throws.filter(flight => flight.lands_on() >= day).map(flight => flight.thing)
}

// By the time that people talk, what has landed is back, and Pip hasn't yet thrown anything.
pub fn after_landings(sky: Sky, day: Int) -> List<Thing> {
  claim every thing: Thing { result.has(thing) == family.is_in_flight(sky, thing, day) }

  Thing.all.filter(thing => sky.keeping(thing, day) is not none)
}

// A scrape also lacks whatever Pip has thrown in that day's earlier ones.
pub fn before_scrape(month: Month, turn: Int) -> List<Thing> {
  claim every thing: Thing {
    if family.is_in_flight(month.sky, thing, scrapes[turn].day) { result.has(thing) }
  }

  day = scrapes[turn].day
  var things = after_landings(month.sky, day)
  for earlier, choice in month.choices[..turn] {
    if scrapes[earlier].day == day and choice is :throw(thing, _) { things.push(thing) }
  }

  things
}
