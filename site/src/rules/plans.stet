// What's meant to be going on in the garden. Only claims use this. It looks back from one spot to
// the plans that matter there, where the garden's own code writes each plan over the last.
import ../story/calendar
import ../story/cast { Person }
import ../story/needs { Need, needs }
import ../story/things { Spot }
import ./family
import ./garden { Scene }
import ./sky { Sky }

pub spec fn spot_of(need: Need) -> Spot {
  match need.remedy {
    :search(spot) => spot
    :replace(booking) => booking.spot
  }
}

pub spec fn scene_of(need: Need) -> Scene {
  match need.remedy {
    :search(_) => :search(need.who, need.thing)
    :replace(booking) => :busy(booking.activity)
  }
}

pub spec fn host_of(scene: Scene) -> Person? {
  if scene is :search(who, _) { return who }
  if scene is :busy(activity) { activity.host } else { none }
}

spec fn booked(day: Int, spot: Spot) -> Scene {
  if calendar.booking(day, spot) is some(activity) { :busy(activity) } else { :empty }
}

// A search runs from the day after the need to the day of the landing.
pub spec fn runs_on(day: Int, need: Need, sky: Sky) -> Bool {
  match need.remedy {
    :search(_) => any flight in sky.flights {
      flight.thing == need.thing and flight.thrown_on < need.day < day <= flight.thrown_on + 7
    }
    :replace(booking) => booking.first_day <= day <= booking.last_day
  }
}

// The newest plan for a spot gets it, and the calendar's booking is older than any plan. The spot
// is left empty if its host has since made another plan for that day.
pub spec fn scene_after(upsets: [Need], sky: Sky, day: Int, spot: Spot) -> Scene {
  newest = upsets.find_last_where(need => runs_on(day, need, sky) and spot_of(need) == spot) else -1
  scene = if newest >= 0 { scene_of(upsets[newest]) } else { booked(day, spot) }
  is_dropped = any newer in newest + 1..upsets.size {
    runs_on(day, upsets[newer], sky) and host_of(scene_of(upsets[newer])) == host_of(scene)
  }

  if is_dropped { :empty } else { scene }
}

// The scene on `day`, going by the plans that have been made up to `known_on`.
pub spec fn scene_at(sky: Sky, day: Int, known_on: Int, spot: Spot) -> Scene {
  scene_after(upsets_by(known_on, sky), sky, day, spot)
}

spec fn upsets_by(day: Int, sky: Sky) -> [Need] {
  needs.filter(need => need.day <= day and family.is_upset(need, needs, sky))
}

// What one more plan does to the scenes.
pub proof fn add_newest(upsets: [Need], at: Int, sky: Sky, day: Int) {
  require 0 <= at < upsets.size
  claim every spot: Spot {
    (need, was) = (upsets[at], scene_after(upsets[..at], sky, day, spot))
    scene_after(upsets[..at + 1], sky, day, spot)
      == if not runs_on(day, need, sky) {
        was
      } else if spot == spot_of(need) {
        scene_of(need)
      } else if host_of(was) == host_of(scene_of(need)) {
        :empty
      } else {
        was
      }
  }
}

// So a plan that comes later in the list is a newer one.
pub proof fn needs_come_in_order() {
  claim every i in 1..needs.size { needs[i - 1].day < needs[i].day }
}

// While nobody has needed a thing that's in flight, the garden keeps to the calendar.
pub proof fn no_plan_without_a_need(sky: Sky, day: Int, known_on: Int, spot: Spot) {
  require every need in needs {
    need.day > known_on or not family.is_in_flight(sky, need.thing, need.day)
  }

  claim scene_at(sky, day, known_on, spot) == booked(day, spot)
}

// Whatever Pip throws, the wedding goes ahead.
pub proof fn the_vows_are_never_called_off(sky: Sky, known_on: Int) {
  claim scene_at(sky, 29, known_on, :lawn) == :busy(:vows)

  upsets = upsets_by(known_on, sky)
  prove every need in needs {
    if runs_on(29, need, sky) and family.is_in_flight(sky, need.thing, need.day) {
      spot_of(need) != :lawn and host_of(scene_of(need)) != :vicar
    }
  }

  prove every need in upsets {
    if runs_on(29, need, sky) { spot_of(need) != :lawn and host_of(scene_of(need)) != :vicar }
  }
}

// Whether each thing that went up in one sky before `day` went up in the other on the same day.
spec fn is_matched(one: Sky, other: Sky, day: Int) -> Bool {
  every flight in one.flights {
    flight.thrown_on >= day or any twin in other.flights {
      twin.thing == flight.thing and twin.thrown_on == flight.thrown_on
    }
  }
}

// Nothing that's thrown on a day, or after it, changes what was going on that day. Nor does it
// matter where the earlier things were aimed.
pub proof fn the_past_is_settled(one: Sky, other: Sky, day: Int, spot: Spot) {
  require is_matched(one, other, day) and is_matched(other, one, day)
  claim scene_at(one, day, day, spot) == scene_at(other, day, day, spot)

  // The same needs are upset under both skies, so the same plans are made.
  prove every need in needs {
    if need.day <= day {
      family.is_upset(need, needs, one) == family.is_upset(need, needs, other)
    }
  }

  upsets = upsets_by(day, one)
  filter_same(
    needs,
    need => need.day <= day and family.is_upset(need, needs, one),
    need => need.day <= day and family.is_upset(need, needs, other),
  )
  prove every need in upsets { runs_on(day, need, one) == runs_on(day, need, other) }
}
