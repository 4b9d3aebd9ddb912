// No line has anyone use a thing that's in the air. A program can't tell what a line implies, so
// these tests stop at each line that might, until someone has read it and listed it here.
import ../rules/games { in_the_air, june, whole_month }
import ../rules/garden { Scene }
import ../rules/landing { Landing }
import ../rules/month { Month, last_strip }
import ../rules/sky { Flight }
import ../story/activities { Activity }
import ../story/cast { household }
import ../story/scrape { scrapes }
import ../story/things { Thing }
import ../story/voices { voice }
import ./reader { asides, row_of_scrape, rows, said_on }

// What else a thing is called.
table nicknames(thing: Thing) -> List<Text> {
  :frog  => ["gerald"]
  :gnome => ["norman"]
  :paint => ["paint"]
  :sock  => ["sock"]
  else   => []
}

fn names(thing: Thing) -> List<Text> { nicknames(thing) + [thing.noun] }

// Words that suggest a thing without naming it.
table hints(thing: Thing) -> List<Text> {
  :ball          => ["football", "kick", "kicking", "penalties"]
  :report_card   => ["see over", "sign", "signature"]
  :phone         => ["answering", "call", "calls", "dial", "on hold", "put me through", "rang", "ring", "ringing"]
  :gnome         => ["pit prop"]
  :frog          => ["croaking", "spawn"]
  :teapot        => ["brewed", "cups", "pot", "pour"]
  :pie           => ["crust", "gravy", "has been cooking", "slice"]
  :sock          => ["fun run", "oven glove"]
  :diary         => ["entry", "journal"]
  :clock         => ["at four", "at seven", "clock", "noon"]
  :paint         => ["gloss", "purple", "tin"]
  :hat           => ["bonnet", "costume", "is dressed", "look just like me"]
  :wig           => ["hair", "hairy", "toupee"]
  :sausage       => ["bait", "banger"]
  :birthday_cake => ["cake", "icing"]
  :goose         => ["hissed", "honk"]
  :accordion     => ["polka", "solo", "squeezebox"]
  :rocket        => ["firework", "fizzing", "fuse"]
  :speech        => ["from the top", "pages", "practise", "rehearse", "she's reading", "trailed off"]
  :veil          => ["lace"]
  :ring_box      => ["ring", "rings"]
  :wedding_cake  => ["cake", "icing"]
  :dress         => ["bows", "dress"]
  :bouquet       => ["flowers", "posy"]
}

// Phrases that only talk about a thing, or want it, or that mean something else.
table innocent_phrases(thing: Thing) -> List<Text> {
  :report_card => ["without a signature"]
  :phone       => ["call off your", "headmaster calls", "ring bearer", "ring box", "ring of fire", "sworn that it rang", "taken the phone"]
  :gnome       => ["Big Norman", "giant gnome"]
  :frog        => ["marry the frog"]
  :pie         => ["rocket. With gravy on"]
  :sock        => ["free oven glove"]
  :clock       => ["Noon? Oh dear"]
  :paint       => ["always purple"]
  :hat         => ["medical hat"]
  :speech      => ["rehearse my laugh", "rehearse the fireworks"]
  :ring_box    => ["ring of fire"]
  else         => []
}

// The words alone, in lower case, with a space on each side of each.
pub fn plain(line: Str) -> Text {
  var words = " {line.lower_ascii()} "
  for mark in [".", ",", "!", "?", ":", "(", ")", "'"] { words = words.replace(mark, " ") }
  words
}

fn suggests(line: Str, thing: Thing) -> Bool {
  var words = plain(line.replace("{thing.noun} hunt", ""))
  for phrase in innocent_phrases(thing) { words = words.replace(plain(phrase), " ") }
  (names(thing) + hints(thing)).any(hint => words.contains(plain(hint)))
}

fn suspect(line: Str, things: [Thing]) -> List<Text> {
  things.filter(thing => suggests(line, thing)).map(thing => "{thing.name}: {line}")
}

// The lines of a strip that suggest a thing that's in the air as they're said. Someone who needs a
// thing may ask after it, and Pip may speak of one as she throws it.
fn suspect_lines(month: Month, day: Int) -> List<Text> {
  var found = List<Text>(), thrown = List<Thing>()
  for words in asides(month, day).filter(it => not it.contains("It's gone again")) {
    found.append(suspect(words, in_the_air(month, day)))
  }

  for row in rows(month, day) {
    wanted = if row[0].shot is :talk(talk) { talk.gap } else { none }
    for panel in row {
      gone = (in_the_air(month, said_on(panel)) + thrown).filter(thing => thing != wanted)
      found.append(suspect(panel.transcript(), gone))
      if panel.shot is :toss(flight) { thrown.push(flight.thing) }
    }
  }

  found
}

test "no line suggests a thing that's in the air, after any two throws and any choice" {
  set_time_limit(120s)
  var found = Set<Text>()
  for turn, scrape in scrapes {
    for month in games.leading_to(turn) {
      for line in suspect_lines(month, scrape.day) { found.add(line) }
    }
  }

  expect found == Set<Text>()
}

test "no line suggests a thing that's in the air, in a whole game" (
  picks: List<u8>,
  asks: List<u8>,
) {
  month = games.played(picks, asks: asks)
  for day in 1..=last_strip { expect suspect_lines(month, day) == [] }
}

// This finds a name even inside a longer word, but for "hat", which is inside "that" and "what".
fn mentions(line: Str, thing: Thing) -> Bool {
  names(thing).any(name => plain(line).contains(if name == "hat" { " hat" } else { name }))
}

// A retelling can make up for a hint, but the usual words mustn't go so far as a name.
test "no scrape's usual opening names a thing that could be in the air" {
  for at, scrape in scrapes {
    for earlier in scrapes[..at].filter(it => scrape.day - it.day < 7) {
      for way in earlier.ways_out {
        expect not mentions("{scrape.trouble} {scrape.question}", way.thing)
      }
    }
  }
}

// Any other thing might be in the air when one lands.
test "no remark on a landing suggests a thing other than the one that has landed" {
  set_time_limit(120s)
  var found = Set<Text>()
  for scrape in scrapes {
    for way in scrape.ways_out {
      flight = Flight { thing: way.thing, condition: way.condition, spot: :lawn, thrown_on: 1 }
      others = Thing.all.filter(thing => thing != way.thing)
      searches = Thing.all.map(thing => Scene.search(:dad, thing))
      for scene in Activity.all.map(it => Scene.busy(it)) + searches + [Scene.empty] {
        remark = Landing { flight, scene }.remark().replace(way.thing.noun, "THING")
        for line in suspect(remark, others) { found.add(line) }
      }

      at_the_wedding = Landing { flight: Flight { ..flight, thrown_on: 22 }, scene: :empty }
      for line in suspect(at_the_wedding.remark(), others) { found.add(line) }
    }
  }

  expect found == Set<Text>()
}

test "no answer to a favour, and no friend or enemy, suggests a thing" {
  for it in household.map(voice) {
    for line in [it.calling_off, it.coming_over, it.as_friend, it.as_enemy] {
      expect suspect(line, Thing.all) == []
    }
  }
}

// The words of the row that a scrape has in its strip.
fn telling(month: Month, turn: Int) -> List<Text> {
  row_of_scrape(month, turn).map(it => it.transcript())
}

// By its day, each of these scrapes has been read with the thing gone, and doesn't lean on it.
const told_the_same_without: List<(Int, Thing)> = [
  (7, :report_card), (8, :report_card), (9, :clock), (10, :hat), (11, :sausage), (15, :hat),
  (18, :sock), (20, :teapot), (22, :teapot), (22, :speech), (25, :gnome), (27, :gnome),
]

// If throwing a thing ends a scrape, the scrape may well imply it, in words that no list has.
test "a scrape is told another way when one of its ways out has gone, or is known not to need it" {
  var unchanged = Set<(Int, Thing)>()
  for turn, scrape in scrapes {
    usual = telling(whole_month(), turn)
    for earlier in 0..turn {
      for way in scrape.ways_out {
        if scrape.day - scrapes[earlier].day >= 7 { continue }
        if scrapes[earlier].way_out(way.thing) is none { continue }
        month = whole_month([june(scrapes[earlier].day, way.thing, :lawn)])
        if telling(month, turn) == usual { unchanged.add((scrape.day, way.thing)) }
      }
    }
  }

  expect unchanged == Set.of(told_the_same_without)
}
