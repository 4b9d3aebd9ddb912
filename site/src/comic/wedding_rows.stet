// The rows that open the wedding's strip. Unlike any other day, it's drawn even if nothing lands.
import ../rules/favour { Favour }
import ../rules/garden { Garden, is_groom_at_the_pond }
import ../rules/landing
import ../rules/owing
import ../rules/sky { Sky }
import ../story/cast { Mood, Person }
import ../story/dates { wedding_day }
import ../story/things { Thing }
import ../story/voices { voice }
import ./airborne
import ./continuity { borrows_nothing, has_their_favourite, is_sound, minds_the_sky }
import ./favourite_table { favourite_on_table }
import ./landing_row { landing_panels }
import ./panel { Panel, Speech, Talk }
import ./tier { Tier }

pub fn wedding_tiers(sky: Sky, favours: [Favour]) -> List<Tier> {
  claim every tier in result { is_sound(tier, sky) }
  claim result.any(tier => tier is :aside(_)) == is_groom_at_the_pond(sky, favours)

  landings = landing.landings(sky, favours, wedding_day)
  caption = if landings.is_empty() {
    "The wedding. Everyone has come, and nothing falls on them."
  } else {
    "The wedding. Everyone has come, and so has last Tuesday."
  }

  garden = Garden.on(sky, favours, wedding_day)
  (big_picture, close_ups) = landing_panels(sky, garden, landings, caption)
  var tiers: List<Tier> = [:panels([big_picture])]
  if is_groom_at_the_pond(sky, favours) {
    tiers.push(:aside("The vows go ahead, with Clive shouting his from the pond."))
  }

  if not close_ups.is_empty() { tiers.push(:panels(close_ups)) }
  opinions = friend_and_enemy(sky, favours)
  if not opinions.is_empty() { tiers.push(:panels(opinions)) }
  tiers
}

table Role | title: Str    | pip_mood: Mood | mood: Mood {
  friend   | "best friend" | :happy         | :happy
  enemy    | "worst enemy" | :worried       | :cross
}

fn friend_and_enemy(sky: Sky, favours: [Favour]) -> List<Panel> {
  claim every panel in result { minds_the_sky(panel, sky) }
  claim every panel in result { has_their_favourite(panel, sky) and borrows_nothing(panel) }

  in_the_air = airborne.after_landings(sky, wedding_day)
  var panels = List<Panel>()
  if owing.best_friend(sky, favours) is some(who) { panels.push(opinion(who, :friend, in_the_air)) }
  if owing.worst_enemy(sky, favours) is some(who) { panels.push(opinion(who, :enemy, in_the_air)) }
  panels
}

fn opinion(who: Person, role: Role, in_the_air: [Thing]) -> Panel {
  evidence = favourite_on_table(who, in_the_air)
  words = if role == :friend { voice(who).as_friend } else { voice(who).as_enemy }
  Panel {
    shot: :talk(Talk { pip_mood: role.pip_mood, other: who, mood: role.mood, evidence }),
    day: wedding_day,
    in_the_air,
    caption: "Pip's {role.title} is {who.mention()}.",
    speech: Speech { who, words },
  }
}
