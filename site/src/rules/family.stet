// How the family reacts to absences. Nobody notices that a thing has gone until they need it.
import ../story/needs { Need }
import ../story/things { Thing }
import ./sky { Sky }

pub type Reaction = uses_it | uses_replacement | searches | replaces

// This repeats what `Sky.keeping` works out, so that the claims below don't rest on it.
pub spec fn is_in_flight(sky: Sky, thing: Thing, day: Int) -> Bool {
  any flight in sky.flights { flight.thing == thing and 0 < day - flight.thrown_on < 7 }
}

// A need leads to a search or a replacement if its thing is in flight, and hasn't been replaced.
pub spec fn is_upset(need: Need, needs: [Need], sky: Sky) -> Bool {
  is_in_flight(sky, need.thing, need.day) and every earlier in needs {
    if earlier.thing == need.thing and earlier.day < need.day and earlier.remedy is :replace(_) {
      not is_in_flight(sky, earlier.thing, earlier.day)
    }
  }
}

fn is_missing(need: Need, sky: Sky) -> Bool { sky.keeping(need.thing, need.day) is not none }

fn was_replaced_before(need: Need, needs: [Need], sky: Sky) -> Bool {
  needs.any(
    earlier => earlier.day < need.day
      and earlier.thing == need.thing
      and earlier.remedy is :replace(_)
      and is_missing(earlier, sky)
  )
}

pub fn reaction(need: Need, needs: [Need], sky: Sky) -> Reaction {
  // A thing is never used while it's in flight, and nobody fusses over one that's at home.
  claim (result == :uses_it) == not is_in_flight(sky, need.thing, need.day)
  claim (result is :searches | :replaces) == is_upset(need, needs, sky)
  claim if result == :searches { need.remedy is :search(_) }
  claim if result == :replaces { need.remedy is :replace(_) }

  if not is_missing(need, sky) { return :uses_it }
  if was_replaced_before(need, needs, sky) { return :uses_replacement }
  match need.remedy {
    :search(_) => :searches
    :replace(_) => :replaces
  }
}

pub proof fn nothing_is_replaced_twice(first: Need, second: Need, needs: [Need], sky: Sky) {
  require needs.has(first) and first.thing == second.thing and first.day < second.day
  claim reaction(first, needs, sky) != :replaces or reaction(second, needs, sky) != :replaces
}

// The needs that lead to a search or a replacement on the morning of `today`.
pub fn upsets(needs: [Need], sky: Sky, today: Int) -> List<Need> {
  claim result == needs.filter(need => need.day == today and is_upset(need, needs, sky))

  needs.filter(need => need.day == today and reaction(need, needs, sky) is :searches | :replaces)
}
