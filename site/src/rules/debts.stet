// What each count is meant to be, and which favours may be asked. Only claims use this.
import ../story/cast { Person, household }
import ../story/things { Spot }
import ./favour { Favour }
import ./landing { Landing }
import ./plans { host_of, scene_at, scene_under }
import ./score
import ./sky { Flight, Sky }

// What the landings up to `day` have earned, less what the favours have cost.
pub spec fn count_of(who: Person, sky: Sky, favours: [Favour], day: Int) -> Int {
  earned(who, sky, favours, day) - favours.sum(favour => cost(favour, who))
}

pub spec fn earned(who: Person, sky: Sky, favours: [Favour], day: Int) -> Int {
  sky.flights
    .filter(flight => day - flight.thrown_on >= 7)
    .sum(flight => credit(flight, who, sky, favours))
}

pub spec fn credit(flight: Flight, who: Person, sky: Sky, favours: [Favour]) -> Int {
  score.credit_for(Landing { flight, scene: scene_under(flight, sky, favours) }, who)
}

// A favour takes one off whoever is asked, and one off whoever is pushed out.
pub spec fn cost(favour: Favour, who: Person) -> Int {
  Int(favour.who == who) + Int(favour.request is :come_over(_, loser) and loser == who)
}

pub spec fn wedding_count(who: Person, sky: Sky, favours: [Favour]) -> Int {
  count_of(who, sky, favours.filter(favour => favour.asked_on < 29), 29)
}

// Whether `named` is furthest from zero at the wedding, upward if `sign` is 1 and downward if it's
// -1, with a tie going to the earlier face. It's nobody just when nobody is on that side.
pub spec fn is_foremost(named: Person?, sign: Int, sky: Sky, favours: [Favour]) -> Bool {
  who = named
    else return every other in household { sign * wedding_count(other, sky, favours) <= 0 }
  lead = sign * wedding_count(who, sky, favours)
  lead > 0 and any place in 0..household.size {
    household[place] == who and every at, other in household {
      theirs = sign * wedding_count(other, sky, favours)
      theirs < lead or (theirs == lead and at >= place)
    }
  }
}

// Whether a favour could have been asked on its morning, after the `earlier` ones.
pub spec fn is_fair(favour: Favour, sky: Sky, earlier: [Favour]) -> Bool {
  (today, day, spot) = (favour.asked_on, favour.day, favour.spot)
  is_days_first = every other in earlier { other.asked_on < today }
  is_due = any flight in sky.flights {
    flight.spot == spot and flight.thrown_on + 7 == day and 0 < today - flight.thrown_on < 7
  }

  is_days_first
    and is_due
    and count_of(favour.who, sky, earlier, today) > 0
    and fits_the_garden(favour, sky, earlier)
}

pub spec fn fits_the_garden(favour: Favour, sky: Sky, earlier: [Favour]) -> Bool {
  there = scene_at(sky, earlier, favour.day, favour.asked_on, favour.spot)
  there != :busy(:vows) and match favour.request {
    :call_off => host_of(there) == favour.who
    :come_over(activity, loser) => activity.host == favour.who
      and loser == host_of(there)
      and activity is not :fishing | :marrow | :tent | :vows
      and any from: Spot {
        from != favour.spot
          and scene_at(sky, earlier, favour.day, favour.asked_on, from) == :busy(activity)
      }
  }
}

// Every favour had its morning by `today`, and was a fair one then.
pub spec fn are_fair(favours: [Favour], sky: Sky, today: Int) -> Bool {
  every at, favour in favours {
    favour.asked_on <= min(today, 29) and is_fair(favour, sky, favours[..at])
  }
}

// Whether the same things went up before `day` in both skies.
pub spec fn agree_before(day: Int, one: Sky, other: Sky) -> Bool {
  one.flights.filter(it => it.thrown_on < day) == other.flights.filter(it => it.thrown_on < day)
}

// Nothing that's thrown after a favour, or taken back, bears on whether it was fair.
pub proof fn favours_stay_fair(favours: [Favour], one: Sky, other: Sky, today: Int) {
  require are_fair(favours, one, today) and agree_before(today, one, other)
  claim are_fair(favours, other, today)

  prove every at, favour in favours { is_fair(favour, other, favours[..at]) } by {
    stays_fair(favour, favours[..at], one, other, today)
  }
}

proof fn stays_fair(favour: Favour, earlier: [Favour], one: Sky, other: Sky, today: Int) {
  require is_fair(favour, one, earlier)
    and favour.asked_on <= today
    and agree_before(today, one, other)
  claim is_fair(favour, other, earlier)

  same_flights(today, one, other)
  plans.the_same_plans_are_made(one, other, earlier, favour.day, favour.asked_on)
  same_earnings(favour.who, earlier, one, other, favour.asked_on, today)
}

proof fn same_flights(today: Int, one: Sky, other: Sky) {
  require agree_before(today, one, other)
  claim every flight in one.flights {
    if flight.thrown_on < today { other.flights.has(flight) }
  }
}

proof fn same_earnings(who: Person, favours: [Favour], one: Sky, other: Sky, day: Int, today: Int) {
  require day <= today and agree_before(today, one, other)
  claim earned(who, one, favours, day) == earned(who, other, favours, day)

  same_flights(today, one, other)
  landed_went_up_before(one.flights, day, today)
  landed_went_up_before(other.flights, day, today)
  landed = one.flights.filter(flight => day - flight.thrown_on >= 7)
  prove every flight in landed {
    credit(flight, who, one, favours) == credit(flight, who, other, favours)
  } by {
    plans.the_past_is_settled(one, other, favours, flight.thrown_on + 7, flight.spot)
  }
}

proof fn landed_went_up_before(flights: [Flight], day: Int, today: Int) {
  require day <= today
  claim flights.filter(flight => day - flight.thrown_on >= 7)
    == flights.filter(it => it.thrown_on < today).filter(flight => day - flight.thrown_on >= 7)
}

// Asking costs just what the rules say, and doesn't reach back to what any landing earned.
pub proof fn asking_costs_no_more(who: Person, sky: Sky, earlier: [Favour], favour: Favour) {
  require is_fair(favour, sky, earlier)
  claim count_of(who, sky, earlier + [favour], favour.asked_on)
    == count_of(who, sky, earlier, favour.asked_on) - cost(favour, who)

  landed = sky.flights.filter(flight => favour.asked_on - flight.thrown_on >= 7)
  prove every flight in landed {
    credit(flight, who, sky, earlier + [favour]) == credit(flight, who, sky, earlier)
  } by {
    plans.a_favour_is_for_one_day(sky, earlier, favour, flight.thrown_on + 7, flight.thrown_on + 7)
  }
}
