// No line says what the sky or the garden's plans contradict. These tests strike out of each line
// whatever is true on its day, and fail if the rest still speaks of the sky, or of stopping a plan.
// So a new remark has to be listed here, with when it's true.
import ../rules/games { Throw, combinations, in_the_air, june, morning_of, whole_month }
import ../rules/garden { AsOf, Garden, Scene }
import ../rules/month { Choice, Month, last_strip }
import ../story/dates { wedding_day, weekday }
import ../story/scrape { scrapes }
import ../story/things { Spot }
import ../story/voices { voice }
import ./gazette
import ./reader { Line, lines }
import ./words { plain }

// Every strip's lines, and the Gazette's, which are about the wedding.
fn every_line(month: Month) -> List<Line> {
  var found = gazette.report(month).map(words => Line { day: wedding_day, words })
  for day in 1..=last_strip { found.append(lines(month, day)) }
  found
}

fn still_speaks_of(subjects: [Text], line: Str, truths: [Text]) -> Bool {
  var rest = plain(line)
  for truth in truths { rest = rest.replace(plain(truth), " ") }
  subjects.any(subject => rest.contains(plain(subject)))
}

const sky_words: List<Text> = [
  "air", "aloft", "arrives", "came down", "comes down", "falls", "fell", "landed", "lands",
  "last Tuesday", "missing", "overhead", "sky",
]

fn true_of_the_sky(month: Month, day: Int) -> List<Text> {
  aloft = in_the_air(month, day)
  landed = month.sky.flights.filter(flight => day - flight.thrown_on == 7)
  var truths = List<Text>()
  truths.push(if aloft.is_empty() { "Nothing at all was missing" } else { "a bit up in the air" })
  if landed.is_empty() {
    truths.extend(["nothing falls on them", "The sky behaved itself"])
  }

  for flight in landed {
    (thing, condition, spot) = (flight.thing.noun, flight.condition.name, flight.spot.name)
    then = weekday(flight.thrown_on)
    truths.extend([
      "Last {then}, Pip's {thing} went over the fence. Today it came down",
      "Last {then}'s {thing} arrives, still {condition}",
      "Everyone has come, and so has last {then}",
      "The {thing} lands on the {spot}",
      "A {condition} {thing} came down on the {spot}",
      "A week in the air",
      "Air raid",
      "The sky threw it",
    ])
  }

  truths
}

fn untrue_of_the_sky(month: Month) -> List<Line> {
  every_line(month)
    .filter(it => still_speaks_of(sky_words, it.words, true_of_the_sky(month, it.day)))
}

test "whatever is said of the sky is true, after any one throw" {
  set_time_limit(120s)
  for scrape in scrapes {
    for way in scrape.ways_out {
      expect untrue_of_the_sky(whole_month([june(scrape.day, way.thing, :roses)])) == []
    }
  }
}

test "whatever is said of the sky is true, in a whole game" (picks: List<u8>, asks: List<u8>) {
  expect untrue_of_the_sky(games.played(picks, asks: asks)) == []
}

const stopping_words: List<Text> = [
  "abandoned", "call off", "called off", "cancel", "cancelled", "cancelling", "is off", "postponed",
]

// These are about Pest Control, an answering machine and parents' evening.
const not_in_the_garden: List<Text> = [
  "Cancel that. It was only damp",
  "Well, postponed",
  "Cancelled! Mr Sneed has a chill",
]

fn planned(month: Month, day: Int, as_of: AsOf) -> List<Scene> {
  garden = Garden(month.sky, month.favours, day, as_of)
  Spot.all.map(spot => garden.at(spot))
}

fn true_of_the_plans(month: Month, today: Int) -> List<Text> {
  var truths = copy not_in_the_garden
  for day in today + 1..today + 7 {
    now = planned(month, day, :after_need_on(today))

    // What's cancelled was on until this morning's need, and doesn't happen after all.
    for scene in planned(month, day, :start_of(today)) {
      is_gone = not now.has(scene) and not planned(month, day, :end_of(day)).has(scene)
      if is_gone { truths.push("Cancel the {scene.noun()}") }
    }

    // What's called off was still on after that need, and is off by the evening.
    for scene in now {
      if planned(month, day, :end_of(today)).has(scene) { continue }
      host = scene.host() else continue
      truths.extend(["call off your {scene.noun()} on {weekday(day)}", voice(host).calling_off])
    }
  }

  truths
}

fn untrue_of_the_plans(month: Month) -> List<Line> {
  every_line(month)
    .filter(it => still_speaks_of(stopping_words, it.words, []))
    .filter(it => still_speaks_of(stopping_words, it.words, true_of_the_plans(month, it.day)))
}

// Every way to ask up to `spare` favours for the wedding, while Pip goes on to make these
// `choices`.
fn rearranged(month: Month, choices: [Choice], spare: Int) -> List<Month> {
  if month.today == wedding_day { return [games.finished(month)] }
  var mornings: List<(Month, Int)> = [(month, spare)]
  for favour in Set.of(games.on_offer(month).filter(it => spare > 0 and it.day == wedding_day)) {
    var asked = copy month
    expect asked.ask(favour)
    mornings.push((asked, spare - 1))
  }

  mornings.flat_map(((morning, left)) => {
    var evening = copy morning
    expect evening.choose(choices[evening.choices.size])
    evening.next_day()
    rearranged(evening, choices, left)
  })
}

// Dad owes Pip two favours, Mum and Mr Sneed owe one each, and something is due at each of their
// spots. The accordion is in the air when Gran needs it.
const before_the_drums: List<Throw> = [
  june(2, :gnome, :roses), june(4, :sock, :lawn), june(7, :paint, :roses),
  june(11, :goose, :roses), june(22, :goose, :roses), june(22, :ball, :patio),
  june(22, :pie, :pond), june(26, :accordion, :lawn),
]

test "Gran cancels the toast just when the band takes its spot, after any two favours" {
  set_time_limit(120s)
  var outcries = Set<Text>()
  for on_the_24th in combinations([[june(24, :speech, :pond)]]) {
    choices = whole_month(before_the_drums + on_the_24th).choices
    for month in rearranged(
      morning_of(23, before_the_drums.filter(it => it.day < 23)),
      choices,
      2,
    ) {
      expect untrue_of_the_plans(month) == []
      outcry = every_line(month).first_where(it => it.words.ends_with("dancing to Rory's drums."))
        else panic("Gran always misses the accordion")
      was_at_the_roses =
        planned(month, wedding_day, :start_of(27))[Int(Spot.roses)] == :busy(:toast)
      expect outcry.words.contains("Cancel the toast") == was_at_the_roses
      outcries.add(outcry.words)
    }
  }

  expect outcries.size == 2
}

test "a plan is only said to be off when it is, in a whole game" (picks: List<u8>, asks: List<u8>) {
  expect untrue_of_the_plans(games.played(picks, asks: asks)) == []
}
