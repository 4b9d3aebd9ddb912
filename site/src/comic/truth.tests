// No line says what the sky contradicts. These tests strike out of each line whatever is true on
// its day, and fail if the rest still speaks of the sky. So a new remark has to be listed here,
// with when it's true.
import ../rules/games { in_the_air, month_with }
import ../rules/month { Month, last_strip }
import ../story/dates { wedding_day, weekday }
import ../story/scrape { scrapes }
import ./gazette
import ./strip
import ./words { plain }

data Line { day: Int, words: Text }

// Every strip's lines, and the Gazette's, which are about the wedding.
fn lines_of(month: Month) -> List<Line> {
  var lines = gazette.report(month).map(words => Line { day: wedding_day, words })
  for day in 1..=last_strip {
    for tier in strip.tiers(month, day) {
      match tier {
        :aside(words) => lines.push(Line { day, words })
        :panels(panels) =>
          lines.append(panels.map(it => Line { day: it.day, words: it.transcript() }))
      }
    }
  }

  lines
}

fn still_speaks_of(subjects: [Text], line: Str, truths: [Text]) -> Bool {
  var rest = plain(line)
  for truth in truths { rest = rest.replace(plain(truth), " ") }
  subjects.any(subject => rest.contains(plain(subject)))
}

const sky_words: List<Text> = [
  "air", "aloft", "arrives", "came down", "comes down", "falls", "fell", "landed", "lands",
  "last Tuesday", "missing", "overhead", "sky",
]

fn true_of_the_sky(month: Month, day: Int) -> List<Text> {
  aloft = in_the_air(month, day)
  landed = month.sky.flights.filter(flight => day - flight.thrown_on == 7)
  var truths = List<Text>()
  truths.push(if aloft.is_empty() { "Nothing at all was missing" } else { "a bit up in the air" })
  if landed.is_empty() {
    truths.extend(["nothing falls on them", "The sky behaved itself"])
  }

  for flight in landed {
    (thing, condition, spot) = (flight.thing.noun, flight.condition.name, flight.spot.name)
    then = weekday(flight.thrown_on)
    truths.extend([
      "Last {then}, Pip's {thing} went over the fence. Today it came down",
      "Last {then}'s {thing} arrives, still {condition}",
      "Everyone has come, and so has last {then}",
      "The {thing} lands on the {spot}",
      "A {condition} {thing} came down on the {spot}",
      "A week in the air",
      "Air raid",
      "The sky threw it",
    ])
  }

  truths
}

fn untrue_of_the_sky(month: Month) -> List<Line> {
  lines_of(month).filter(it => still_speaks_of(sky_words, it.words, true_of_the_sky(month, it.day)))
}

test "whatever is said of the sky is true, after any one throw" {
  set_time_limit(120s)
  for turn, scrape in scrapes {
    for way in scrape.ways_out {
      expect untrue_of_the_sky(month_with([(turn, :throw(way.thing, :roses))], last_strip)) == []
    }
  }
}

test "whatever is said of the sky is true, in a whole game" (picks: List<u8>, asks: List<u8>) {
  expect untrue_of_the_sky(games.played(picks, asks: asks)) == []
}
