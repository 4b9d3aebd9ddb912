// The trouble that Pip gets into, and her ways out of it.
import ./cast { Person }
import ./early_june
import ./late_june
import ./things { Condition, Thing }

// Pip says `quip` as she throws, and whoever nearly caught her gets the `punchline`. A thing that
// `starts_plain` only gets its condition from what she does with it.
pub data WayOut {
  key thing: Thing,
  condition: Condition,
  quip: Text,
  punchline: Text,
  starts_plain: Bool,
}

pub fn WayOut.new(
  thing: Thing,
  condition: Condition,
  quip: Str,
  punchline: Str,
  starts_plain: Bool = false,
) -> WayOut {
  WayOut { thing, condition, quip, punchline, starts_plain }
}

// Other words for a scrape, for when everything in `without` is in the air. A line that isn't given
// here stays as it was.
pub data Retelling {
  without: List<Thing>,
  trouble: Text? = none,
  question: Text? = none,
  scolding: Text? = none,
  punchlines: List<(Thing, Text)> = [],
}

// `who` arrives with a `question`, and gives the `scolding` if Pip owns up. If Pip has `snatched`
// something that they wear, they have it back by the last panel, unless she throws it.
pub data Scrape {
  day: Int,
  who: Person,
  trouble: Text,
  question: Text,
  scolding: Text,
  ways_out: List<WayOut>,
  snatched: Thing? = none,
  retellings: List<Retelling> = [],
}

pub fn Scrape.way_out(self, thing: Thing) -> WayOut? {
  claim (result is none) == (every way in @ways_out { way.thing != thing })
  claim if result is some(way) { @ways_out.has(way) and way.thing == thing }

  @ways_out.first_where(way => way.thing == thing)
}

// The scrape in the words of the first retelling that fits, if any does.
pub fn Scrape.told_without(self, in_the_air: [Thing]) -> Scrape {
  retelling =
    @retellings.first_where(it => it.without.all(thing => in_the_air.has(thing))) else return self
  Scrape {
    ..self,
    trouble: retelling.trouble else @trouble,
    question: retelling.question else @question,
    scolding: retelling.scolding else @scolding,
    ways_out: @ways_out.map(way => WayOut {
      ..way,
      punchline: retelling.punchlines.first_where(it => it.0 == way.thing)?.1 else way.punchline,
    }),
  }
}

pub const scrapes: List<Scrape> = early_june.scrapes + late_june.scrapes

// The thing that's thrown settles what condition it's in.
pub proof fn each_thing_has_one_way_out() {
  claim every scrape in scrapes {
    every one in scrape.ways_out {
      every other in scrape.ways_out { one.thing != other.thing or one == other }
    }
  }
}
