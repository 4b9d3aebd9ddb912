// What a panel of the comic shows and says. The files in art/ turn one into a picture.
import ../rules/garden { Garden }
import ../rules/landing { Landing }
import ../rules/sky { Flight }
import ../story/cast { Mood, Person }
import ../story/outcomes { Luck }
import ../story/things { Condition, Spot, Thing }

// A thing on a table. One that has no condition is plain.
pub data Exhibit { thing: Thing, condition: Condition? }

// Pip and one other person, on either side of a table. `gap` is a thing that ought to be on it.
pub data Talk {
  pip_mood: Mood,
  other: Person,
  mood: Mood,
  evidence: List<Exhibit> = [],
  gap: Thing? = none,
}

pub type Shot =
  | overview(garden: Garden, landings: List<Landing>)
  | close_up(garden: Garden, landing: Landing)
  | forecast(garden: Garden, due: List<Flight>, aim: Flight?)
  | new_plan(garden: Garden, spot: Spot, made_on: Int)
  | talk(Talk)
  | toss(Flight)

pub data Speech { who: Person, words: Text }
pub data Verdict { luck: Luck, words: Text }

// `day` is the day that the picture shows, which is still to come in a forecast or a new plan.
// Nobody in it can have or wear what's `in_the_air` at that moment, which airborne.stet works out.
pub data Panel {
  shot: Shot,
  day: Int,
  in_the_air: List<Thing>,
  caption: Text = "",
  speech: Speech? = none,
  verdict: Verdict? = none,
} where can_show(shot, day)

// A garden is one day's, so a panel that has it shows that day.
fn can_show(shot: Shot, day: Int) -> Bool {
  match shot {
    :overview(garden, _) | :close_up(garden, _) => garden.day == day
    :forecast(garden, _, _) | :new_plan(garden, _, _) => garden.day == day
    :talk(_) | :toss(_) => true
  }
}

pub fn Panel.is_wide(self) -> Bool { @shot is :overview(_, _) | :forecast(_, _, _) }

// The panel in words, for someone who can't see it.
pub fn Panel.transcript(self) -> Text {
  var parts: List<Text> = [@caption, describe(@shot)]
  if @speech is some(speech) { parts.push("{speech.who.title}: {speech.words}") }
  if @verdict is some(verdict) { parts.push("({verdict.words})") }
  parts.filter(part => not part.is_empty()).join(" ")
}

fn describe(shot: Shot) -> Text {
  match shot {
    :overview(_, landings) =>
      landings.map(it => "The {it.flight.thing.noun} lands on the {it.flight.spot.name}.").join(" ")
    :close_up(_, landing) if landing.scene != :empty => "{landing.scene.title()}."
    :toss(flight) => "Pip throws the {flight.thing.noun} over the fence."
    else => ""
  }
}
