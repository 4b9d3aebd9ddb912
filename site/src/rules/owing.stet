// Who owes Pip, and what she could ask of them.
import ../story/cast { Person, household }
import ../story/dates { wedding_day }
import ../story/things { Spot }
import ./debts
import ./favour { Favour }
import ./garden { Garden }
import ./landing { Landing }
import ./sky { Sky }

// Above zero they owe Pip, and below it they bear a grudge.
pub data Standing { key who: Person, count: Int }

// The counts once `favours` have been asked, and the landings up to `day` have come.
pub fn standings(sky: Sky, favours: [Favour], day: Int) -> List<Standing> {
  claim result.map(it => it.who) == household
  claim every it in result { it.count == debts.count_of(it.who, sky, favours, day) }

  landed = landing.up_to(sky, favours, day)
  household.map(who => Standing { who, count: count_of(who, landed, favours) })
}

fn count_of(who: Person, landed: [Landing], favours: [Favour]) -> Int {
  landed.sum(it => it.credit(who))
    - favours.count(it => it.who == who)
    - favours.count(it => it.pushes_out() == who)
}

// The counts just after the wedding's landings, which is before that day's favour.
fn at_the_wedding(sky: Sky, favours: [Favour]) -> List<Standing> {
  claim result.map(it => it.who) == household
  claim every it in result { it.count == debts.wedding_count(it.who, sky, favours) }

  standings(sky, favours.filter(it => it.asked_on < wedding_day), wedding_day)
}

pub fn best_friend(sky: Sky, favours: [Favour]) -> Person? {
  claim debts.is_foremost(result, 1, sky, favours)

  foremost(at_the_wedding(sky, favours))
}

pub fn worst_enemy(sky: Sky, favours: [Favour]) -> Person? {
  claim debts.is_foremost(result, -1, sky, favours)

  foremost(at_the_wedding(sky, favours).map(it => Standing { ..it, count: -it.count }))
}

// The first of those with the highest count, if that's above zero.
fn foremost(counts: [Standing]) -> Person? {
  counts.first_where(it => it.count > 0 and counts.all(other => other.count <= it.count))?.who
}

// What could be asked on the morning of `asked_on`, after the `earlier` favours, for a spot and a
// day.
pub fn offers(sky: Sky, earlier: [Favour], asked_on: Int, spot: Spot, day: Int) -> List<Favour> {
  claim every favour: Favour {
    result.has(favour)
      == (favour.asked_on == asked_on
        and favour.spot == spot
        and favour.day == day
        and debts.is_fair(favour, sky, earlier))
  }

  is_due = sky.flights.any(
    it => it.spot == spot and it.lands_on() == day and it.thrown_on < asked_on < day
  )
  if not is_due or earlier.any(it => it.asked_on >= asked_on) { return [] }
  garden = Garden(sky, earlier, day, asked_on)
  if garden.at(spot) == :busy(:vows) { return [] }
  landed = landing.up_to(sky, earlier, asked_on)
  Spot.all
    .filter_map(from => proposal(garden, from, spot, asked_on))
    .filter(it => count_of(it.who, landed, earlier) > 0)
}

// What whoever is due at `from` could do about `spot`, whether or not they owe Pip.
fn proposal(garden: Garden, from: Spot, spot: Spot, asked_on: Int) -> Favour? {
  who = try garden.at(from).host()
  favour = Favour { asked_on, who, request: :call_off, spot, day: garden.day }
  if from == spot { return favour }
  :busy(activity) = garden.at(from) else return none
  if not activity.can_move() { return none }
  Favour { ..favour, request: :come_over(activity, garden.at(spot).host()) }
}
