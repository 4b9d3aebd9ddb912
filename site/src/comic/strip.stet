// Writes each day's strip from what has happened in the game.
import ../rules/favour { Favour }
import ../rules/garden { Garden, is_groom_at_the_pond }
import ../rules/landing { Landing }
import ../rules/month { Month, last_strip }
import ../rules/owing
import ../rules/sky { Sky }
import ../story/dates { date, last_day, wedding_day, weekday }
import ../story/needs { needs }
import ../story/scrape { scrapes }
import ../story/voices { voice }
import ./absence { absent_all_morning }
import ./continuity { borrows_nothing, has_their_favourite, is_sound, minds_the_sky }
import ./favour_row { favour_row }
import ./favourite_table { favourite_on_table }
import ./need_row { need_tier }
import ./panel { Panel, Speech, Talk, Verdict }
import ./scrape_row { settled_scrape }
import ./tier { Tier }

// The strip as far as it has got. It leaves out a scrape that's still open.
pub fn tiers(month: Month, day: Int) -> List<Tier> {
  claim every tier in result { is_sound(tier, month.sky) }

  var found = landing_tiers(month.sky, month.favours, day)
  if day == last_strip {
    for later in day + 1..=last_day { found.append(landing_tiers(month.sky, month.favours, later)) }
  }

  for need in needs.filter(it => it.day == day) {
    found.push(need_tier(need, month.sky, month.favours))
  }

  for favour in month.favours.filter(it => it.asked_on == day) {
    found.push(:panels(favour_row(favour, month.sky, month.favours)))
  }

  for turn, choice in month.choices {
    if scrapes[turn].day == day { found.push(:panels(settled_scrape(month, turn, choice))) }
  }

  found
}

fn landing_tiers(sky: Sky, favours: [Favour], day: Int) -> List<Tier> {
  claim every tier in result { is_sound(tier, sky) }

  // The only aside that this can give is about Clive's vows.
  claim result.any(tier => tier is :aside(_)) == (day == 29 and is_groom_at_the_pond(sky, favours))

  landings = landing.landings(sky, favours, day)
  if landings.is_empty() and day != wedding_day { return [] }
  garden = Garden(sky, favours, day, day)
  absent = sky.aloft(day - 1).map(flight => flight.thing)
  overview = Panel {
    shot: :overview(garden, landings),
    day,
    absent,
    caption: arrival(day, landings),
  }

  close_ups = landings.map(it => Panel {
    shot: :close_up(garden, it),
    day,
    absent,
    speech: Speech { who: it.scene.host() else :pip, words: it.remark() },
    verdict: verdict_on(it),
  })

  prove minds_the_sky(overview, sky)
  if day != wedding_day { return [:panels([overview] + close_ups)] }
  var wedding: List<Tier> = [:panels([overview])]
  if is_groom_at_the_pond(sky, favours) {
    wedding.push(:aside("The vows go ahead, with Clive shouting his from the pond."))
  }

  if not landings.is_empty() { wedding.push(:panels(close_ups)) }
  opinions = friend_and_enemy(sky, favours)
  if not opinions.is_empty() { wedding.push(:panels(opinions)) }
  wedding
}

fn friend_and_enemy(sky: Sky, favours: [Favour]) -> List<Panel> {
  claim every panel in result { minds_the_sky(panel, sky) }
  claim every panel in result { has_their_favourite(panel, sky) and borrows_nothing(panel) }

  (day, absent) = (wedding_day, absent_all_morning(sky, wedding_day))
  var panels = List<Panel>()
  if owing.best_friend(sky, favours) is some(who) {
    evidence = favourite_on_table(who, absent)
    panels.push(Panel {
      shot: :talk(Talk { pip_mood: :happy, other: who, mood: :happy, evidence }),
      day,
      absent,
      caption: "Pip's best friend is {who.mention()}.",
      speech: Speech { who, words: voice(who).as_friend },
    })
  }

  if owing.worst_enemy(sky, favours) is some(who) {
    evidence = favourite_on_table(who, absent)
    panels.push(Panel {
      shot: :talk(Talk { pip_mood: :worried, other: who, mood: :cross, evidence }),
      day,
      absent,
      caption: "Pip's worst enemy is {who.mention()}.",
      speech: Speech { who, words: voice(who).as_enemy },
    })
  }

  panels
}

fn arrival(day: Int, landings: [Landing]) -> Text {
  if day == 1 {
    return "Last Tuesday, Pip's ball went over the fence. Today it came down."
  }

  if landings.is_empty() {
    return "The wedding. Everyone has come, and nothing falls on them."
  }

  if day == wedding_day {
    return "The wedding. Everyone has come, and so has last Tuesday."
  }

  flight = landings[0].flight
  "{date(day)}. Last {weekday(day)}'s {flight.thing.noun} arrives, still {flight.condition.name}."
}

fn verdict_on(landing: Landing) -> Verdict {
  words = match landing.luck() {
    :lucky => landing.stars().with_noun("gold star", "gold stars")
    :harmless => "No harm done"
    :disaster => "Grounded {landing.days_grounded()} days"
  }

  Verdict { luck: landing.luck(), words }
}
