// What each count is meant to be, and which favours may be asked. Only claims use this.
import ../story/cast { Person, household }
import ../story/things { Spot }
import ./favour { Favour }
import ./landing { Landing }
import ./month { scene_under }
import ./plans { host_of, scene_at }
import ./score
import ./sky { Sky }

// What the landings up to `day` have earned, less what the favours have cost.
pub spec fn count_of(who: Person, sky: Sky, favours: [Favour], day: Int) -> Int {
  earned(who, sky, favours, day) - favours.sum(favour => cost(favour, who))
}

spec fn earned(who: Person, sky: Sky, favours: [Favour], day: Int) -> Int {
  sky.flights
    .filter(flight => day - flight.thrown_on >= 7)
    .sum(
      flight => score.credit_for(Landing { flight, scene: scene_under(flight, sky, favours) }, who)
    )
}

// A favour takes one off whoever is asked, and one off whoever is pushed out.
pub spec fn cost(favour: Favour, who: Person) -> Int {
  Int(favour.who == who) + Int(favour.request is :come_over(_, loser) and loser == who)
}

pub spec fn wedding_count(who: Person, sky: Sky, favours: [Favour]) -> Int {
  count_of(who, sky, favours.filter(favour => favour.asked_on < 29), 29)
}

// Whether `named` is furthest from zero at the wedding, upward if `sign` is 1 and downward if it's
// -1, with a tie going to the earlier face. It's nobody just when nobody is on that side.
pub spec fn is_foremost(named: Person?, sign: Int, sky: Sky, favours: [Favour]) -> Bool {
  who = named
    else return every other in household { sign * wedding_count(other, sky, favours) <= 0 }
  lead = sign * wedding_count(who, sky, favours)
  lead > 0 and any place in 0..household.size {
    household[place] == who and every at, other in household {
      theirs = sign * wedding_count(other, sky, favours)
      theirs < lead or (theirs == lead and at >= place)
    }
  }
}

// Whether a favour could have been asked on its morning, after the `earlier` ones.
pub spec fn is_fair(favour: Favour, sky: Sky, earlier: [Favour]) -> Bool {
  (today, day, spot) = (favour.asked_on, favour.day, favour.spot)
  is_days_first = every other in earlier { other.asked_on < today }
  is_due = any flight in sky.flights {
    flight.spot == spot and flight.thrown_on + 7 == day and 0 < today - flight.thrown_on < 7
  }

  is_days_first
    and is_due
    and count_of(favour.who, sky, earlier, today) > 0
    and fits_the_garden(favour, sky, earlier)
}

spec fn fits_the_garden(favour: Favour, sky: Sky, earlier: [Favour]) -> Bool {
  there = scene_at(sky, earlier, favour.day, favour.asked_on, favour.spot)
  there != :busy(:vows) and match favour.request {
    :call_off => host_of(there) == favour.who
    :come_over(activity, loser) => activity.host == favour.who
      and loser == host_of(there)
      and activity is not :fishing | :marrow | :tent | :vows
      and any from: Spot {
        from != favour.spot
          and scene_at(sky, earlier, favour.day, favour.asked_on, from) == :busy(activity)
      }
  }
}
