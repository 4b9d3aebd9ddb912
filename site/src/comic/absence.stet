// What's in the air in each kind of panel.
import ../rules/family
import ../rules/month { Month }
import ../rules/sky { Sky }
import ../story/scrape { scrapes }
import ../story/things { Thing }

pub fn absent_all_morning(sky: Sky, day: Int) -> List<Thing> {
  claim every thing: Thing { result.has(thing) == family.is_in_flight(sky, thing, day) }

  Thing.all.filter(thing => sky.keeping(thing, day) is not none)
}

// What's in the air as a scrape begins, which includes that day's earlier throws.
pub fn absent_at(month: Month, turn: Int) -> List<Thing> {
  claim every thing: Thing {
    if family.is_in_flight(month.sky, thing, scrapes[turn].day) { result.has(thing) }
  }

  day = scrapes[turn].day
  var absent = absent_all_morning(month.sky, day)
  for earlier, choice in month.choices[..turn] {
    if scrapes[earlier].day == day and choice is :throw(thing, _) { absent.push(thing) }
  }

  absent
}
