// Writes each day's strip from what has happened in the game.
import ../rules/favour { Favour }
import ../rules/garden { is_groom_at_the_pond }
import ../rules/month { Month, last_strip }
import ../rules/sky { Sky }
import ../story/dates { last_day, wedding_day }
import ../story/needs { needs }
import ../story/scrape { scrapes }
import ./continuity { is_sound }
import ./favour_row { favour_row }
import ./landing_row { landing_row }
import ./need_row { need_tier }
import ./scrape_row { settled_scrape }
import ./tier { Tier }
import ./wedding_rows { wedding_tiers }

// The strip as far as it has got. It leaves out a scrape that's still open.
pub fn tiers(month: Month, day: Int) -> List<Tier> {
  claim every tier in result { is_sound(tier, month.sky) }

  var found = landing_tiers(month.sky, month.favours, day)
  if day == last_strip {
    for later in day + 1..=last_day { found.append(landing_tiers(month.sky, month.favours, later)) }
  }

  for need in needs.filter(it => it.day == day) {
    found.push(need_tier(need, month.sky, month.favours))
  }

  for favour in month.favours.filter(it => it.asked_on == day) {
    found.push(:panels(favour_row(favour, month.sky, month.favours)))
  }

  for turn, choice in month.choices {
    if scrapes[turn].day == day { found.push(:panels(settled_scrape(month, turn, choice))) }
  }

  found
}

fn landing_tiers(sky: Sky, favours: [Favour], day: Int) -> List<Tier> {
  claim every tier in result { is_sound(tier, sky) }

  // The only aside that this can give is about Clive's vows.
  claim result.any(tier => tier is :aside(_)) == (day == 29 and is_groom_at_the_pond(sky, favours))

  if day == wedding_day { return wedding_tiers(sky, favours) }
  row = landing_row(sky, favours, day) else return []
  [:panels(row)]
}
