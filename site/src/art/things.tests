// There's one of each thing, and nobody has it while it's in the air. These tests go by each
// panel's inventory, which is proved to hold every thing that the painter draws.
import ../comic/panel { Panel }
import ../comic/strip
import ../rules/games
import ../rules/month { Month, last_strip }
import ../rules/sky { Flight }
import ../story/scrape { scrapes }
import ../story/things { Condition, Spot, Thing }
import ./inventory

// What's worn, on a table or in use in the garden.
fn at_home(panel: Panel) -> List<Thing> {
  var shown = inventory.on_table(panel).map(it => it.0)
  if inventory.is_wig_worn(panel) { shown.push(:wig) }
  shown + Thing.all.filter(thing => inventory.is_in_garden(panel, thing))
}

// What's going up, coming down, or sketched in because it's missed.
fn away(panel: Panel) -> List<Thing> {
  inventory.flying(panel).map(it => it.0) + [inventory.gap(panel)].filter_map(it => it)
}

fn faults(panel: Panel, aloft: [Thing]) -> List<Text> {
  shown = at_home(panel) + away(panel)
  twice = Thing.all.filter(thing => shown.count(it => it == thing) > 1)
  used = at_home(panel).filter(thing => aloft.has(thing))
  twice.map(thing => "day {panel.day}: the {thing.noun} is in two places")
    + used.map(thing => "day {panel.day}: the {thing.noun} is used while it's in the air")
}

fn faults_in_strip(month: Month, day: Int) -> List<Text> {
  var found = List<Text>(), thrown = List<Thing>()
  for tier in strip.tiers(month, day) {
    :panels(panels) = tier else continue
    for panel in panels {
      if panel.shot is :toss(flight) { thrown.push(flight.thing) }
      found.append(faults(panel, games.in_the_air(month, panel.day) + thrown))
    }
  }

  found
}

test "each thing is in one place, and unused in the air, after any two throws and any choice" {
  set_time_limit(120s)
  var found = Set<Text>()
  for turn, scrape in scrapes {
    for month in games.leading_to(turn) {
      for fault in faults_in_strip(month, scrape.day) { found.add(fault) }
    }
  }

  expect found == Set<Text>()
}

test "each thing is in one place, and unused in the air, in a whole game" (
  picks: List<u8>,
  asks: List<u8>,
) {
  month = games.played(picks, asks: asks)
  for day in 1..=last_strip { expect faults_in_strip(month, day) == [] }
}

test "each thing is in one place in the sketch, wherever Pip aims" (
  picks: List<u8>,
  asks: List<u8>,
) {
  whole = games.played(picks, asks: asks)
  for turn, scrape in scrapes {
    month = games.before_turn(whole, turn)
    expect faults(strip.forecast(month, none), []) == []
    for way in scrape.ways_out.filter(it => month.sky.can_throw(it.thing, scrape.day)) {
      for spot in Spot.all {
        aim = Flight { thing: way.thing, condition: way.condition, spot, thrown_on: scrape.day }
        expect faults(strip.forecast(month, aim), []) == []
      }
    }
  }
}

test "whatever Pip throws to get out of a scrape, nothing is left burning on the table" {
  var burning = List<(Int, Thing)>()
  for turn, scrape in scrapes {
    for way in scrape.ways_out {
      month = games.month_with([(turn, :throw(way.thing, :lawn))], last_strip)
      for tier in strip.tiers(month, scrape.day) {
        :panels(panels) = tier else continue
        toss = panels.find_where(it => it.shot is :toss(_)) else continue
        for (thing, condition) in panels[toss..].flat_map(inventory.on_table) {
          if condition == :lit { burning.push((scrape.day, thing)) }
        }
      }
    }
  }

  expect burning == []
}

// By its day, each thing that only gets its condition from what Pip does with it.
const plain_until_used: List<(Int, Thing)> = [
  (10, :hat), (13, :sock), (15, :hat), (18, :sock), (20, :teapot), (22, :teapot), (25, :gnome),
]

fn condition_in_story(turn: Int, thing: Thing, is_after_a_throw: Bool) -> Condition? {
  way = scrapes[turn].way_out(thing) else panic("only a way out can be on the table")
  if plain_until_used.has((scrapes[turn].day, thing)) { return none }
  if way.condition == :lit and is_after_a_throw { Condition.warm } else { way.condition }
}

// The things on a settled scrape's tables that aren't as the story has them.
fn miscast(month: Month, turn: Int) -> List<(Int, Thing)> {
  opening = strip.predicament(month, turn)
  for tier in strip.tiers(month, opening.day) {
    :panels(panels) = tier else continue
    if panels[0] != opening { continue }
    var found = List<(Int, Thing)>()
    for i, panel in panels {
      is_after_a_throw = panels[..i].any(it => it.shot is :toss(_))
      for (thing, condition) in inventory.on_table(panel) {
        if condition_in_story(turn, thing, is_after_a_throw) != condition {
          found.push((opening.day, thing))
        }
      }
    }

    return found
  }

  panic("the strip lacks its scrape")
}

test "each thing on a table is as the story has it, after any two throws and any choice" {
  set_time_limit(120s)
  var found = Set<(Int, Thing)>()
  for turn in 0..scrapes.size {
    for month in games.leading_to(turn) {
      for fault in miscast(month, turn) { found.add(fault) }
    }
  }

  expect found == Set<(Int, Thing)>()
}
