// The row in which last week's throw comes down.
import ../rules/favour { Favour }
import ../rules/garden { Garden }
import ../rules/landing { Landing }
import ../rules/sky { Flight, Sky }
import ../story/dates { date, weekday }
import ./airborne
import ./continuity { minds_the_sky }
import ./panel { Panel, Speech, Verdict }

// A day on which nothing lands has no row.
pub fn landing_row(sky: Sky, favours: [Favour], day: Int) -> List<Panel>? {
  claim if result is some(row) {
    every panel in row { minds_the_sky(panel, sky) }
  }

  landings = landing.landings(sky, favours, day)
  first = try landings.first()
  garden = Garden.on(sky, favours, day)
  (big_picture, close_ups) = landing_panels(sky, garden, landings, arrival(first.flight))
  [big_picture] + close_ups
}

// A picture of the whole garden, which has the caption, and a close-up of each landing.
pub fn landing_panels(
  sky: Sky,
  garden: Garden,
  landings: [Landing],
  caption: Str,
) -> (Panel, List<Panel>) {
  claim minds_the_sky(result.0, sky) and every panel in result.1 { minds_the_sky(panel, sky) }

  day = garden.day
  in_the_air = airborne.during_landings(sky.thrown_before(day), day)
  close_ups = landings.map(it => Panel {
    shot: :close_up(garden, it),
    day,
    in_the_air,
    speech: Speech { who: it.scene.host() else :pip, words: it.remark() },
    verdict: verdict_on(it),
  })

  (Panel { shot: :overview(garden, landings), day, in_the_air, caption }, close_ups)
}

fn arrival(flight: Flight) -> Text {
  day = flight.lands_on()
  if day == 1 {
    return "Last Tuesday, Pip's ball went over the fence. Today it came down."
  }

  "{date(day)}. Last {weekday(day)}'s {flight.thing.noun} arrives, still {flight.condition.name}."
}

fn verdict_on(landing: Landing) -> Verdict {
  words = match landing.luck() {
    :lucky => landing.stars().with_noun("gold star", "gold stars")
    :harmless => "No harm done"
    :disaster => "Grounded {landing.days_grounded()} days"
  }

  Verdict { luck: landing.luck(), words }
}
