// The trouble that Pip gets into, and her ways out of it.
import ./cast { Person }
import ./early_june
import ./late_june
import ./things { Condition, Thing }

// Pip says `quip` as she throws, and whoever nearly caught her gets the `punchline`.
pub data WayOut { key thing: Thing, condition: Condition, quip: Text, punchline: Text }

pub fn WayOut.new(thing: Thing, condition: Condition, quip: Str, punchline: Str) -> WayOut {
  WayOut { thing, condition, quip, punchline }
}

// `who` arrives with a `question`, and gives the `scolding` if Pip owns up.
pub data Scrape {
  day: Int,
  who: Person,
  trouble: Text,
  question: Text,
  scolding: Text,
  ways_out: List<WayOut>,
}

pub fn Scrape.way_out(self, thing: Thing) -> WayOut? {
  @ways_out.first_where(way => way.thing == thing)
}

pub const scrapes: List<Scrape> = early_june.scrapes + late_june.scrapes
