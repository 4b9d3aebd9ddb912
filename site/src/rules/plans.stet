// What's meant to be going on in the garden. Only claims use this. It looks back from one spot to
// the plans that matter there, where the garden's own code writes each plan over the last.
import ../story/calendar
import ../story/cast { Person }
import ../story/needs { Need, needs }
import ../story/things { Spot }
import ./family
import ./favour { Favour }
import ./garden { Entry, Scene }
import ./sky { Sky }

pub spec fn spot_of(need: Need) -> Spot {
  match need.remedy {
    :search(spot) => spot
    :replace(booking) => booking.spot
  }
}

pub spec fn scene_of(need: Need) -> Scene {
  match need.remedy {
    :search(_) => :search(need.who, need.thing)
    :replace(booking) => :busy(booking.activity)
  }
}

pub spec fn host_of(scene: Scene) -> Person? {
  if scene is :search(who, _) { return who }
  if scene is :busy(activity) { activity.host } else { none }
}

spec fn booked(day: Int, spot: Spot) -> Scene {
  if calendar.booking(day, spot) is some(activity) { :busy(activity) } else { :empty }
}

// A search runs from the day after the need to the day of the landing.
pub spec fn runs_on(day: Int, need: Need, sky: Sky) -> Bool {
  match need.remedy {
    :search(_) => any flight in sky.flights {
      flight.thing == need.thing and flight.thrown_on < need.day < day <= flight.thrown_on + 7
    }
    :replace(booking) => booking.first_day <= day <= booking.last_day
  }
}

pub spec fn scene_asked(favour: Favour) -> Scene {
  match favour.request {
    :call_off => :empty
    :come_over(activity, _) => :busy(activity)
  }
}

// The newest plan for a spot gets it, and the calendar's booking is older than any plan. The spot
// is left empty if its host has since made another plan for that day.
pub spec fn scene_after(made: [Entry], day: Int, spot: Spot) -> Scene {
  newest = made.find_last_where(entry => entry.spot == spot) else -1
  scene = if newest >= 0 { made[newest].scene } else { booked(day, spot) }
  is_dropped = any newer in newest + 1..made.size { host_of(made[newer].scene) == host_of(scene) }
  if is_dropped { :empty } else { scene }
}

// The scene on `day`, going by the plans and favours up to the end of `known_on`.
pub spec fn scene_at(sky: Sky, favours: [Favour], day: Int, known_on: Int, spot: Spot) -> Scene {
  scene_after(entries(sky, favours, day, known_on), day, spot)
}

// The new plans for `day`, oldest first. On any one day, the need comes before the favour.
pub spec fn entries(sky: Sky, favours: [Favour], day: Int, known_on: Int) -> [Entry] {
  if known_on < 1 { return [] }
  entries(sky, favours, day, known_on - 1)
    + needed(sky, day, known_on)
    + asked(favours, day, known_on)
}

pub spec fn needed(sky: Sky, day: Int, made_on: Int) -> [Entry] {
  needs
    .filter(
      need => need.day == made_on and family.is_upset(need, needs, sky) and runs_on(day, need, sky)
    )
    .map(need => Entry { scene: scene_of(need), spot: spot_of(need) })
}

pub spec fn asked(favours: [Favour], day: Int, made_on: Int) -> [Entry] {
  favours
    .filter(favour => favour.asked_on == made_on and favour.day == day)
    .map(favour => Entry { scene: scene_asked(favour), spot: favour.spot })
}

// What one more plan does to the scenes.
pub proof fn add_newest(made: [Entry], at: Int, day: Int) {
  require 0 <= at < made.size
  claim every spot: Spot {
    (entry, was) = (made[at], scene_after(made[..at], day, spot))
    scene_after(made[..at + 1], day, spot)
      == if spot == entry.spot {
        entry.scene
      } else if host_of(was) == host_of(entry.scene) {
        :empty
      } else {
        was
      }
  }
}

// So a plan that comes later in the list is a newer one.
pub proof fn needs_come_in_order() {
  claim every i in 1..needs.size { needs[i - 1].day < needs[i].day }
}

// While nobody has needed a thing that's in flight, or been asked a favour for that day, the garden
// keeps to the calendar.
pub proof fn no_plan_without_a_need(
  sky: Sky,
  favours: [Favour],
  day: Int,
  known_on: Int,
  spot: Spot,
) {
  require every need in needs {
    need.day > known_on or not family.is_in_flight(sky, need.thing, need.day)
  }

  require every favour in favours { favour.asked_on > known_on or favour.day != day }
  claim scene_at(sky, favours, day, known_on, spot) == booked(day, spot)
}

pub spec fn spares_the_vows(favour: Favour) -> Bool {
  favour.day != 29 or (favour.spot != :lawn and host_of(scene_asked(favour)) != :vicar)
}

// Whatever Pip throws, the wedding goes ahead.
pub proof fn the_vows_are_never_called_off(sky: Sky, favours: [Favour], known_on: Int) {
  require every favour in favours { spares_the_vows(favour) }
  claim scene_at(sky, favours, 29, known_on, :lawn) == :busy(:vows)
}

// Whether each thing that went up in one sky before `day` went up in the other on the same day.
spec fn is_matched(one: Sky, other: Sky, day: Int) -> Bool {
  every flight in one.flights {
    flight.thrown_on >= day or any twin in other.flights {
      twin.thing == flight.thing and twin.thrown_on == flight.thrown_on
    }
  }
}

// Nothing that's thrown on a day, or after it, changes what was going on that day. Nor does it
// matter where the earlier things were aimed.
pub proof fn the_past_is_settled(one: Sky, other: Sky, favours: [Favour], day: Int, spot: Spot) {
  require is_matched(one, other, day) and is_matched(other, one, day)
  claim scene_at(one, favours, day, day, spot) == scene_at(other, favours, day, day, spot)
}
