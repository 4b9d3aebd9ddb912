// What a strip's panels have to get right. Only claims use this, and it calls none of the code
// that writes them.
import ../rules/family
import ../rules/favour { Favour }
import ../rules/plans
import ../rules/sky { Sky }
import ../story/cast { Person }
import ../story/favourites { favourite }
import ../story/needs { Need, needs }
import ../story/scrape { scrapes }
import ../story/things { Thing }
import ./panel { Exhibit, Panel }
import ./tier { Tier }

// Whether a thing is in flight on the day that a panel shows. A new plan goes by the throws before
// it was made, and counts a thing that comes down on the day that it shows.
pub spec fn is_away(panel: Panel, sky: Sky, thing: Thing) -> Bool {
  :new_plan(_, _, made_on) = panel.shot else return family.is_in_flight(sky, thing, panel.day)
  any flight in sky.flights {
    flight.thing == thing and flight.thrown_on < made_on and panel.day - flight.thrown_on <= 7
  }
}

// Whatever is away is marked as in the air. None of that is on a table, and a new plan has nothing
// else marked.
pub spec fn minds_the_sky(panel: Panel, sky: Sky) -> Bool {
  is_marked = every thing: Thing {
    if is_away(panel, sky, thing) { panel.in_the_air.has(thing) }
  }

  is_marked and match panel.shot {
    :talk(talk) => every exhibit in talk.evidence { not panel.in_the_air.has(exhibit.thing) }
    :new_plan(_, _, _) => every thing in panel.in_the_air { is_away(panel, sky, thing) }
    else => true
  }
}

pub spec fn is_sound(tier: Tier, sky: Sky) -> Bool {
  :panels(panels) = tier else return true
  every panel in panels { minds_the_sky(panel, sky) }
}

// An outcry cancels the toast just when Rory's band takes its spot.
pub spec fn minds_the_toast(words: Str, need: Need, sky: Sky, favours: [Favour]) -> Bool {
  is_ousted = need.day == 27 and plans.scene_at(sky, favours, 29, 26, :roses) == :busy(:toast)
  if needs.has(need) {
    (words == "Cancel the toast. We're dancing to Rory's drums.") == is_ousted
  } else {
    true
  }
}

// The table has just the favourite thing of whoever Pip is with, plain, or nothing if that's in
// flight.
pub spec fn has_their_favourite(panel: Panel, sky: Sky) -> Bool {
  :talk(talk) = panel.shot else return false
  theirs = favourite(talk.other) else return talk.evidence.is_empty()
  if family.is_in_flight(sky, theirs.thing, panel.day) { return talk.evidence.is_empty() }
  talk.evidence == [Exhibit { thing: theirs.thing, condition: none }]
}

// Nothing on the table is anyone else's favourite thing.
pub spec fn borrows_nothing(panel: Panel) -> Bool {
  :talk(talk) = panel.shot else return true
  every exhibit in talk.evidence {
    every who: Person { who == talk.other or favourite(who)?.thing != exhibit.thing }
  }
}

// Each thing on the panel's table is in the condition that the script gives it there.
pub spec fn is_as_scripted(panel: Panel, turn: Int, is_after_a_throw: Bool) -> Bool {
  :talk(talk) = panel.shot else return true
  scrape = scrapes.get(turn) else return false
  every exhibit in talk.evidence {
    any way in scrape.ways_out {
      way.thing == exhibit.thing
        and if way.starts_plain {
          exhibit.condition is none
        } else if way.condition == :lit and is_after_a_throw {
          exhibit.condition == :warm
        } else {
          exhibit.condition == way.condition
        }
    }
  }
}
