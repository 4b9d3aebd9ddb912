// Who owes Pip, and what she could ask of them.
import ../story/cast { Person, household }
import ../story/dates { wedding_day }
import ../story/things { Spot }
import ./debts
import ./favour { Favour, asked_before }
import ./garden { Garden }
import ./landing { Landing }
import ./plans { scene_under }
import ./score
import ./sky { Sky }

// Above zero they owe Pip, and below it they bear a grudge.
pub data Standing { key who: Person, count: Int }

// The counts once `favours` have been asked, and the landings up to `day` have come.
pub fn standings(sky: Sky, favours: [Favour], day: Int) -> List<Standing> {
  claim result.map(it => it.who) == household
  claim every it in result { it.count == debts.count_of(it.who, sky, favours, day) }

  landed = landing.up_to(sky, favours, day)
  prove every who: Person {
    tallied(who, landed, favours) == debts.count_of(who, sky, favours, day)
  }

  household.map(who => Standing { who, count: count_of(who, landed, favours) })
}

fn count_of(who: Person, landed: [Landing], favours: [Favour]) -> Int {
  claim result == tallied(who, landed, favours)

  landed.sum(it => it.credit(who))
    - favours.count(it => it.who == who)
    - favours.count(it => it.pushes_out() == who)
}

spec fn tallied(who: Person, landed: [Landing], favours: [Favour]) -> Int {
  landed.sum(it => score.credit_for(it, who)) - favours.sum(favour => debts.cost(favour, who))
}

proof fn adds_up(who: Person, landed: [Landing], sky: Sky, favours: [Favour], day: Int) {
  require landed.map(it => it.flight) == sky.flights.filter(flight => day - flight.thrown_on >= 7)
  require every it in landed { it.scene == scene_under(it.flight, sky, favours) }
  claim tallied(who, landed, favours) == debts.count_of(who, sky, favours, day)
}

pub fn best_friend(sky: Sky, favours: [Favour]) -> Person? {
  claim debts.is_foremost(result, 1, sky, favours)

  foremost(1, sky, favours)
}

pub fn worst_enemy(sky: Sky, favours: [Favour]) -> Person? {
  claim debts.is_foremost(result, -1, sky, favours)

  foremost(-1, sky, favours)
}

// Who's furthest above zero, or below it if `sign` is -1. That's judged just after the wedding's
// landings, and so before that day's favour.
fn foremost(sign: Int, sky: Sky, favours: [Favour]) -> Person? {
  require sign is 1 | -1
  claim debts.is_foremost(result, sign, sky, favours)

  counts = standings(sky, asked_before(favours, wedding_day), wedding_day)
  prove counts.size == household.size
  prove every at, who in household {
    counts[at].who == who and counts[at].count == debts.wedding_count(who, sky, favours)
  }

  var leader: Int? = none, lead = 0
  for at, standing in counts {
    invariant lead >= 0 and (leader is none) == (lead == 0)
    invariant every other in 0..at { sign * counts[other].count <= lead }
    invariant if leader is some(place) {
      0 <= place < at
        and lead == sign * counts[place].count
        and every other in 0..place { sign * counts[other].count < lead }
    }

    if sign * standing.count > lead { (leader, lead) = (at, sign * standing.count) }
  }

  household[try leader]
}

// What could be asked on the morning of `asked_on`, after the `earlier` favours, for a spot and a
// day.
pub fn offers(sky: Sky, earlier: [Favour], asked_on: Int, spot: Spot, day: Int) -> List<Favour> {
  proved require every favour in earlier { plans.spares_the_vows(favour) }
  claim every favour in result { plans.spares_the_vows(favour) }
  claim every favour: Favour {
    result.has(favour)
      == (favour.asked_on == asked_on
        and favour.spot == spot
        and favour.day == day
        and debts.is_fair(favour, sky, earlier))
  }

  is_due = sky.flights.any(
    it => it.spot == spot and it.lands_on() == day and it.thrown_on < asked_on < day
  )
  if not is_due or earlier.any(it => it.asked_on >= asked_on) { return [] }
  garden = Garden(sky, earlier, day, :end_of(asked_on))
  if garden.at(spot) == :busy(:vows) { return [] }
  landed = landing.up_to(sky, earlier, asked_on)
  prove every who: Person {
    tallied(who, landed, earlier) == debts.count_of(who, sky, earlier, asked_on)
  } by {
    adds_up(who, landed, sky, earlier, asked_on)
  }

  proof plans.the_vows_are_never_called_off(sky, earlier, asked_on)
  proposals = Spot.all.filter_map(from => proposal(garden, from, spot, asked_on))
  prove every favour: Favour {
    proposals.has(favour) == (any from: Spot { proposal(garden, from, spot, asked_on) == favour })
  }

  prove every favour: Favour {
    proposals.has(favour)
      == (favour.asked_on == asked_on
        and favour.spot == spot
        and favour.day == day
        and debts.fits_the_garden(favour, sky, earlier))
  }

  prove every favour in proposals { plans.spares_the_vows(favour) }
  proposals.filter(it => count_of(it.who, landed, earlier) > 0)
}

// What whoever is due at `from` could do about `spot`, whether or not they owe Pip.
fn proposal(garden: Garden, from: Spot, spot: Spot, asked_on: Int) -> Favour? {
  who = try garden.at(from).host()
  favour = Favour { asked_on, who, request: :call_off, spot, day: garden.day }
  if from == spot { return favour }
  :busy(activity) = garden.at(from) else return none
  if not activity.can_move() { return none }
  Favour { ..favour, request: :come_over(activity, garden.at(spot).host()) }
}
