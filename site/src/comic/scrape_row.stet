// The row in which Pip gets into a scrape, and then throws something or owns up.
import ../rules/family
import ../rules/month { Choice, Month }
import ../rules/sky { Flight }
import ../story/cast { Mood }
import ../story/scrape { Scrape, scrapes }
import ../story/things { Thing }
import ./airborne
import ./continuity { is_as_scripted, minds_the_sky }
import ./panel { Exhibit, Panel, Speech, Talk, Verdict }

// The first panel of a scrape.
pub fn predicament(month: Month, turn: Int) -> Panel {
  claim minds_the_sky(result, month.sky)
  claim is_as_scripted(result, turn, false)

  in_the_air = airborne.before_scrape(month, turn)
  scrape = scrapes[turn].told_without(in_the_air)
  evidence = evidence_of(scrape, in_the_air)
  Panel {
    shot: :talk(Talk { pip_mood: :worried, other: scrape.who, mood: :calm, evidence }),
    day: scrape.day,
    in_the_air,
    caption: scrape.trouble,
    speech: Speech { who: scrape.who, words: scrape.question },
  }
}

pub fn settled_scrape(month: Month, turn: Int, choice: Choice) -> List<Panel> {
  claim every panel in result { minds_the_sky(panel, month.sky) }
  claim every i, panel in result { is_as_scripted(panel, turn, i > 0 and choice != :own_up) }

  opening = predicament(month, turn)
  scrape = scrapes[turn].told_without(opening.in_the_air)
  :throw(thing, spot) = choice else return [opening] + confession(scrape, opening.in_the_air)
  way = scrape.way_out(thing) else panic("only a way out can be chosen")
  (day, in_the_air) = (scrape.day, opening.in_the_air + [thing])
  evidence = evidence_of(scrape, in_the_air).filter(it => it.thing != scrape.snatched).map(put_out)

  // These two facts make the first claim's proof quicker and steadier.
  prove every other: Thing {
    if family.is_in_flight(month.sky, other, day) { in_the_air.has(other) }
  }

  prove every exhibit in evidence { not in_the_air.has(exhibit.thing) }
  mood = mood_for(way.punchline)
  [
    opening,
    Panel {
      shot: :toss(Flight.from(way, spot, day)),
      day,
      in_the_air,
      speech: Speech { who: :pip, words: way.quip },
    },
    Panel {
      shot: :talk(Talk { pip_mood: :sly, other: scrape.who, mood, evidence }),
      day,
      in_the_air,
      speech: Speech { who: scrape.who, words: way.punchline },
    },
  ]
}

// The script gives no moods. An exclamation needs an open mouth and arms in the air, which is how
// happiness is drawn, and any other punchline is said with a straight face.
fn mood_for(punchline: Str) -> Mood {
  if punchline.ends_with("!") { :happy } else { :calm }
}

fn confession(scrape: Scrape, in_the_air: [Thing]) -> List<Panel> {
  evidence = evidence_of(scrape, in_the_air).filter(it => it.thing == scrape.snatched)
  talk = Talk { pip_mood: :worried, other: scrape.who, mood: :shocked, evidence }
  admission = Panel {
    shot: :talk(talk),
    day: scrape.day,
    in_the_air,
    speech: Speech { who: :pip, words: "I'd better tell you the truth." },
  }

  [
    admission,
    Panel {
      ..admission,
      shot: :talk(Talk { ..talk, mood: :cross, evidence: [] }),
      speech: Speech { who: scrape.who, words: scrape.scolding },
      verdict: Verdict { luck: :disaster, words: "Grounded 1 day" },
    },
  ]
}

// The ways out that are neither in the air nor being worn.
fn evidence_of(scrape: Scrape, in_the_air: [Thing]) -> List<Exhibit> {
  at_hand = scrape.ways_out.filter(way => {
    is_worn = scrape.who.always_wears(way.thing) and way.thing != scrape.snatched
    not in_the_air.has(way.thing) and not is_worn
  })

  at_hand.map(way => Exhibit {
    thing: way.thing,
    condition: if way.starts_plain { none } else { way.condition },
  })
}

// A throw ends the scrape, so whatever is left of a fire only smokes.
fn put_out(exhibit: Exhibit) -> Exhibit {
  if exhibit.condition == :lit { Exhibit { ..exhibit, condition: :warm } } else { exhibit }
}
