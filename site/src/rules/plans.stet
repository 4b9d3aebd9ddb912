// What's meant to be going on in the garden. Only claims use this. It looks back from one spot to
// the plans that matter there, where the garden's own code writes each plan over the last.
import ../story/calendar
import ../story/cast { Person }
import ../story/needs { Need, needs }
import ../story/things { Spot }
import ./family
import ./favour { Favour }
import ./garden { AsOf, Entry, Scene }
import ./sky { Flight, Sky }

pub spec fn spot_of(need: Need) -> Spot {
  match need.remedy {
    :search(spot) => spot
    :replace(booking) => booking.spot
  }
}

pub spec fn scene_of(need: Need) -> Scene {
  match need.remedy {
    :search(_) => :search(need.who, need.thing)
    :replace(booking) => :busy(booking.activity)
  }
}

pub spec fn host_of(scene: Scene) -> Person? {
  if scene is :search(who, _) { return who }
  if scene is :busy(activity) { activity.host } else { none }
}

spec fn booked(day: Int, spot: Spot) -> Scene {
  if calendar.booking(day, spot) is some(activity) { :busy(activity) } else { :empty }
}

// A search runs from the day after the need to the day of the landing.
pub spec fn runs_on(day: Int, need: Need, sky: Sky) -> Bool {
  match need.remedy {
    :search(_) => any flight in sky.flights {
      flight.thing == need.thing and flight.thrown_on < need.day < day <= flight.thrown_on + 7
    }
    :replace(booking) => booking.first_day <= day <= booking.last_day
  }
}

pub spec fn scene_asked(favour: Favour) -> Scene {
  match favour.request {
    :call_off => :empty
    :come_over(activity, _) => :busy(activity)
  }
}

// The newest plan for a spot gets it, and the calendar's booking is older than any plan. The spot
// is left empty if its host has since made another plan for that day.
pub spec fn scene_after(made: [Entry], day: Int, spot: Spot) -> Scene {
  newest = made.find_last_where(entry => entry.spot == spot) else -1
  scene = if newest >= 0 { made[newest].scene } else { booked(day, spot) }
  is_dropped = any newer in newest + 1..made.size { host_of(made[newer].scene) == host_of(scene) }
  if is_dropped { :empty } else { scene }
}

// The scene on `day`, going by the plans and favours up to the end of `known_on`.
pub spec fn scene_at(sky: Sky, favours: [Favour], day: Int, known_on: Int, spot: Spot) -> Scene {
  scene_after(entries(sky, favours, day, known_on), day, spot)
}

// A day starts with just the plans of the night before, and its need comes before its favour.
pub spec fn scene_as_of(sky: Sky, favours: [Favour], day: Int, as_of: AsOf, spot: Spot) -> Scene {
  match as_of {
    :start_of(today) => scene_at(sky, favours, day, today - 1, spot)
    :after_need_on(today) =>
      scene_at(sky, favours.filter(it => it.asked_on < today), day, today, spot)
    :end_of(today) => scene_at(sky, favours, day, today, spot)
  }
}

// A flight meets whatever is at its spot seven days on, by the plans as they stand that day.
pub spec fn scene_under(flight: Flight, sky: Sky, favours: [Favour]) -> Scene {
  day = flight.thrown_on + 7
  scene_at(sky, favours, day, day, flight.spot)
}

// The new plans for `day`, oldest first. On any one day, the need comes before the favour.
pub spec fn entries(sky: Sky, favours: [Favour], day: Int, known_on: Int) -> [Entry] {
  if known_on < 1 { return [] }
  entries(sky, favours, day, known_on - 1)
    + needed(upsets_on(known_on, sky), sky, day)
    + asked(favours, day, known_on)
}

pub spec fn upsets_on(day: Int, sky: Sky) -> [Need] {
  needs.filter(need => need.day == day and family.is_upset(need, needs, sky))
}

pub spec fn needed(upsets: [Need], sky: Sky, day: Int) -> [Entry] {
  upsets
    .filter(need => runs_on(day, need, sky))
    .map(need => Entry { scene: scene_of(need), spot: spot_of(need) })
}

pub spec fn asked(favours: [Favour], day: Int, made_on: Int) -> [Entry] {
  favours
    .filter(favour => favour.asked_on == made_on and favour.day == day)
    .map(favour => Entry { scene: scene_asked(favour), spot: favour.spot })
}

// What one more plan does to the scenes.
pub proof fn add_newest(made: [Entry], at: Int, day: Int) {
  require 0 <= at < made.size
  claim every spot: Spot {
    (entry, was) = (made[at], scene_after(made[..at], day, spot))
    scene_after(made[..at + 1], day, spot)
      == if spot == entry.spot {
        entry.scene
      } else if host_of(was) == host_of(entry.scene) {
        :empty
      } else {
        was
      }
  }
}

pub proof fn nobody_hosts_two(sky: Sky, favours: [Favour], day: Int, known_on: Int) {
  claim has_no_host_twice(entries(sky, favours, day, known_on), day)

  no_host_twice(entries(sky, favours, day, known_on), day)
}

pub spec fn has_no_host_twice(made: [Entry], day: Int) -> Bool {
  every one: Spot {
    every other: Spot {
      scene = scene_after(made, day, one)
      one == other or scene == :empty or host_of(scene) != host_of(scene_after(made, day, other))
    }
  }
}

proof fn no_host_twice(made: [Entry], day: Int) {
  claim has_no_host_twice(made, day)

  if made.is_empty() { return }
  no_host_twice(made[..made.size - 1], day)
  add_newest(made, made.size - 1, day)
}

// So a plan that comes later in the list is a newer one.
pub proof fn needs_come_in_order() {
  claim every i in 1..needs.size { needs[i - 1].day < needs[i].day }
}

// While nobody has needed a thing that's in flight, or been asked a favour for that day, the garden
// keeps to the calendar.
pub proof fn no_plan_without_a_need(
  sky: Sky,
  favours: [Favour],
  day: Int,
  known_on: Int,
  spot: Spot,
) {
  require every need in needs {
    need.day > known_on or not family.is_in_flight(sky, need.thing, need.day)
  }

  require every favour in favours { favour.asked_on > known_on or favour.day != day }
  claim scene_at(sky, favours, day, known_on, spot) == booked(day, spot)
}

pub spec fn spares_the_vows(favour: Favour) -> Bool {
  favour.day != 29 or (favour.spot != :lawn and host_of(scene_asked(favour)) != :vicar)
}

// Whatever Pip throws, the wedding goes ahead.
pub proof fn the_vows_are_never_called_off(sky: Sky, favours: [Favour], known_on: Int) {
  require every favour in favours { spares_the_vows(favour) }
  claim scene_at(sky, favours, 29, known_on, :lawn) == :busy(:vows)

  no_entry_touches_the_vows(sky, favours, known_on)
}

proof fn no_entry_touches_the_vows(sky: Sky, favours: [Favour], known_on: Int) {
  require every favour in favours { spares_the_vows(favour) }
  claim every entry in entries(sky, favours, 29, known_on) {
    entry.spot != :lawn and host_of(entry.scene) != :vicar
  }

  if known_on < 1 { return }
  no_entry_touches_the_vows(sky, favours, known_on - 1)
  prove every need in needs {
    if runs_on(29, need, sky) and family.is_in_flight(sky, need.thing, need.day) {
      spot_of(need) != :lawn and host_of(scene_of(need)) != :vicar
    }
  }

  prove every need in upsets_on(known_on, sky) {
    if runs_on(29, need, sky) { spot_of(need) != :lawn and host_of(scene_of(need)) != :vicar }
  }

  prove every entry in needed(upsets_on(known_on, sky), sky, 29) {
    entry.spot != :lawn and host_of(entry.scene) != :vicar
  }

  prove every entry in asked(favours, 29, known_on) {
    entry.spot != :lawn and host_of(entry.scene) != :vicar
  }
}

// Whether each thing that went up in one sky before `day` went up in the other on the same day.
pub spec fn is_matched(one: Sky, other: Sky, day: Int) -> Bool {
  every flight in one.flights {
    flight.thrown_on >= day or any twin in other.flights {
      twin.thing == flight.thing and twin.thrown_on == flight.thrown_on
    }
  }
}

// Nothing that's thrown on a day, or after it, changes what was going on that day. Nor does it
// matter where the earlier things were aimed.
pub proof fn the_past_is_settled(one: Sky, other: Sky, favours: [Favour], day: Int, spot: Spot) {
  require is_matched(one, other, day) and is_matched(other, one, day)
  claim scene_at(one, favours, day, day, spot) == scene_at(other, favours, day, day, spot)

  the_same_plans_are_made(one, other, favours, day, day)
}

pub proof fn the_same_plans_are_made(
  one: Sky,
  other: Sky,
  favours: [Favour],
  day: Int,
  known_on: Int,
) {
  require is_matched(one, other, known_on) and is_matched(other, one, known_on)
  claim entries(one, favours, day, known_on) == entries(other, favours, day, known_on)

  if known_on < 1 { return }
  the_same_plans_are_made(one, other, favours, day, known_on - 1)

  // The same needs are upset under both skies, and their plans last as long.
  prove every need in needs {
    if need.day == known_on {
      family.is_upset(need, needs, one) == family.is_upset(need, needs, other)
    }
  }

  upsets = upsets_on(known_on, one)
  filter_same(
    needs,
    need => need.day == known_on and family.is_upset(need, needs, one),
    need => need.day == known_on and family.is_upset(need, needs, other),
  )
  filter_same(upsets, need => runs_on(day, need, one), need => runs_on(day, need, other))
}

// A favour changes its own day alone, and only once it has been asked.
pub proof fn a_favour_is_for_one_day(
  sky: Sky,
  earlier: [Favour],
  favour: Favour,
  day: Int,
  known_on: Int,
) {
  require day != favour.day or known_on < favour.asked_on
  claim entries(sky, earlier + [favour], day, known_on) == entries(sky, earlier, day, known_on)

  if known_on < 1 { return }
  a_favour_is_for_one_day(sky, earlier, favour, day, known_on - 1)
  prove asked(earlier + [favour], day, known_on) == asked(earlier, day, known_on)
}

// On the day that it's asked, a favour is the newest plan. It gets its spot, its host's own spot is
// left empty, and the others stay as they were.
pub proof fn a_favour_is_granted(sky: Sky, earlier: [Favour], favour: Favour, spot: Spot) {
  require favour.asked_on >= 1

  spec was = scene_at(sky, earlier, favour.day, favour.asked_on, spot)
  claim scene_at(sky, earlier + [favour], favour.day, favour.asked_on, spot)
    == if spot == favour.spot {
      scene_asked(favour)
    } else if host_of(was) == host_of(scene_asked(favour)) {
      :empty
    } else {
      was
    }

  (day, today) = (favour.day, favour.asked_on)
  (before, after) =
    (entries(sky, earlier, day, today), entries(sky, earlier + [favour], day, today))
  entry = Entry { scene: scene_asked(favour), spot: favour.spot }
  a_favour_is_for_one_day(sky, earlier, favour, day, today - 1)
  prove asked(earlier + [favour], day, today) == asked(earlier, day, today) + [entry]
  prove after == before + [entry]
}
