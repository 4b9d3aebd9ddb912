// What each landing is meant to earn or cost. Only claims use this.
import ../story/cast { Person }
import ../story/outcomes { Luck }
import ./landing { Landing }
import ./plans

// The script says how it goes when a thing lands on somebody, unless they're looking for it.
pub spec fn luck_of(landing: Landing) -> Luck {
  flight = landing.flight
  match landing.scene {
    :empty => :harmless
    :search(_, sought) => if sought == flight.thing {
      :lucky
    } else {
      outcomes.on_search(flight.condition).luck
    }
    :busy(activity) => outcomes.special(activity, flight.thing)?.luck
      else outcomes.on_activity(activity, flight.condition).luck
  }
}

// What's thrown on 22 June comes down on the wedding.
pub spec fn stars_for(landing: Landing) -> Int {
  if luck_of(landing) != :lucky { return 0 }
  if landing.flight.thrown_on == 22 { 3 } else { 1 }
}

pub spec fn days_for(landing: Landing) -> Int {
  if luck_of(landing) != :disaster { return 0 }
  if landing.flight.thrown_on == 22 { 6 } else { 2 }
}

// A landing only counts with whoever's plan or search it comes down on.
pub spec fn credit_for(landing: Landing, person: Person) -> Int {
  if plans.host_of(landing.scene) != person { return 0 }
  Int(luck_of(landing) == :lucky) - Int(luck_of(landing) == :disaster)
}
