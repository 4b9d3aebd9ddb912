// There's one of each thing, and nobody has it while it's in the air. These tests go by each
// panel's inventory, which is proved to hold every thing that the painter draws.
import ../comic/forecast { forecast }
import ../comic/panel { Exhibit, Panel }
import ../comic/reader { panels, row_of_scrape, rows }
import ../rules/games { june, morning_of, whole_month }
import ../rules/month { Month, last_strip, restore }
import ../rules/sky { Flight }
import ../story/scrape { scrapes }
import ../story/things { Condition, Spot, Thing }
import ./inventory

// What's worn, on a table or in use in the garden.
fn at_home(panel: Panel) -> List<Thing> {
  var shown = inventory.on_table(panel).map(it => it.thing)
  if inventory.is_wig_worn(panel) { shown.push(:wig) }
  shown + Thing.all.filter(thing => inventory.is_in_garden(panel, thing))
}

// What's going up, coming down, or only an outline because it's missed.
fn away(panel: Panel) -> List<Thing> {
  inventory.flying(panel).map(it => it.thing) + [inventory.gap(panel)].filter_map(it => it)
}

fn faults(panel: Panel, aloft: [Thing]) -> List<Text> {
  shown = at_home(panel) + away(panel)
  twice = Thing.all.filter(thing => shown.count(it => it == thing) > 1)
  used = at_home(panel).filter(thing => aloft.has(thing))
  twice.map(thing => "day {panel.day}: the {thing.noun} is in two places")
    + used.map(thing => "day {panel.day}: the {thing.noun} is used while it's in the air")
}

// What had gone up when a plan was made, and is in the air or coming down on the day that its
// panel shows.
fn still_up(month: Month, made_on: Int, shown: Int) -> List<Thing> {
  var morning = copy month
  morning.rewind(made_on)
  morning.sky.flights.filter(it => it.thrown_on + 7 >= shown).map(it => it.thing)
}

fn faults_in_strip(month: Month, day: Int) -> List<Text> {
  var found = List<Text>(), thrown = List<Thing>()
  for panel in panels(month, day) {
    if panel.shot is :toss(flight) { thrown.push(flight.thing) }
    aloft = if panel.shot is :new_plan(garden, _, _) {
      still_up(month, day, garden.day)
    } else {
      games.in_the_air(month, panel.day) + thrown
    }

    found.append(faults(panel, aloft))
  }

  found
}

test "each thing is in one place, and unused in the air, after any two throws and any choice" {
  set_time_limit(120s)
  var found = Set<Text>()
  for turn, scrape in scrapes {
    for month in games.leading_to(turn) {
      for fault in faults_in_strip(month, scrape.day) { found.add(fault) }
    }
  }

  expect found == Set<Text>()
}

test "each thing is in one place, and unused in the air, in a whole game" (
  picks: List<u8>,
  asks: List<u8>,
) {
  month = games.played(picks, asks: asks)
  for day in 1..=last_strip { expect faults_in_strip(month, day) == [] }
}

// Checks each new plan of Mr Sneed's, and returns whether he has his wig in it.
fn wigs_in_new_plans(month: Month) -> List<Bool> {
  var worn = List<Bool>()
  for day in 1..=last_strip {
    for row in rows(month, day) {
      [_, _, last] = row else continue
      :new_plan(garden, spot, _) = last.shot else continue
      first_day = if garden.day > 30 { garden.day - 30 } else { garden.day }
      expect [", on {first_day} ", ", {first_day} "].any(words => last.caption.contains(words))
      if garden.at(spot).host() != :sneed { continue }
      expect inventory.is_wig_worn(last) == not still_up(month, day, garden.day).has(:wig)
      worn.push(inventory.is_wig_worn(last))
    }
  }

  worn
}

// The wig earns a favour from him on 15 June, and Pip may throw it again before or after she asks.
test "a new plan has Mr Sneed bald just when his wig isn't back by its day, whenever he's asked" {
  set_time_limit(120s)
  var worn = Set<Bool>()
  for wig_day in [15, 21] {
    for scrape in scrapes.filter(it => it.day > 8) {
      for spot in Spot.all {
        other = june(scrape.day, scrape.ways_out[0].thing, spot)
        throws = [june(8, :wig, :roses), other, june(wig_day, :wig, :pond)]
        whole = games.attempt(last_strip, throws)
        for day in 15..min(whole.today, last_strip) {
          morning = morning_of(day, throws.filter(it => it.day < day))
          for favour in games.on_offer(morning).filter(it => it.who == :sneed) {
            for has_wig in wigs_in_new_plans(restore(whole.choices, [favour], last_strip)) {
              worn.add(has_wig)
            }
          }
        }
      }
    }
  }

  expect worn.size == 2
}

test "a new plan shows the first day of its caption, with the wig if it's back, in a whole game" (
  picks: List<u8>,
  asks: List<u8>,
) {
  _ = wigs_in_new_plans(games.played(picks, asks: asks))
}

test "each thing is in one place in the forecast, wherever Pip aims" (
  picks: List<u8>,
  asks: List<u8>,
) {
  whole = games.played(picks, asks: asks)
  for turn, scrape in scrapes {
    month = games.before_turn(whole, turn)
    expect faults(forecast(month, none), []) == []
    for way in scrape.ways_out.filter(it => month.sky.can_throw(it.thing, scrape.day)) {
      for spot in Spot.all {
        aim = Flight { thing: way.thing, condition: way.condition, spot, thrown_on: scrape.day }
        expect faults(forecast(month, aim), []) == []
      }
    }
  }
}

test "whatever Pip throws to get out of a scrape, nothing is left burning on the table" {
  var burning = List<(Int, Thing)>()
  for scrape in scrapes {
    for way in scrape.ways_out {
      month = whole_month([june(scrape.day, way.thing, :lawn)])
      for row in rows(month, scrape.day) {
        toss = row.find_where(it => it.shot is :toss(_)) else continue
        for Exhibit { thing, condition } in row[toss..].flat_map(inventory.on_table) {
          if condition == :lit { burning.push((scrape.day, thing)) }
        }
      }
    }
  }

  expect burning == []
}

// By its day, each thing that only gets its condition from what Pip does with it.
const plain_until_used: List<(Int, Thing)> = [
  (10, :hat), (13, :sock), (15, :hat), (18, :sock), (20, :teapot), (22, :teapot), (25, :gnome),
]

fn condition_in_story(turn: Int, thing: Thing, is_after_a_throw: Bool) -> Condition? {
  way = scrapes[turn].way_out(thing) else panic("only a way out can be on the table")
  if plain_until_used.has((scrapes[turn].day, thing)) { return none }
  if way.condition == :lit and is_after_a_throw { Condition.warm } else { way.condition }
}

// The things on a settled scrape's tables that aren't as the story has them.
fn miscast(month: Month, turn: Int) -> List<(Int, Thing)> {
  row = row_of_scrape(month, turn)
  var found = List<(Int, Thing)>()
  for i, panel in row {
    is_after_a_throw = row[..i].any(it => it.shot is :toss(_))
    for Exhibit { thing, condition } in inventory.on_table(panel) {
      if condition_in_story(turn, thing, is_after_a_throw) != condition {
        found.push((panel.day, thing))
      }
    }
  }

  found
}

test "each thing on a table is as the story has it, after any two throws and any choice" {
  set_time_limit(120s)
  var found = Set<(Int, Thing)>()
  for turn in 0..scrapes.size {
    for month in games.leading_to(turn) {
      for fault in miscast(month, turn) { found.add(fault) }
    }
  }

  expect found == Set<(Int, Thing)>()
}
