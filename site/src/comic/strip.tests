import ../rules/games { june, morning_of, three_on_the_lawn, whole_month }
import ../rules/month { Tally }
import ../rules/sky { Flight }
import ./reader { panels, read, said_on, says }

test "the strip of a week later shows the landing" {
  month = morning_of(17, [june(10, :birthday_cake, :roses)])
  expect read(month, 17) == [
    "Thursday 17 June. Last Thursday's birthday cake arrives, still lit. The birthday cake lands on the roses.",
    "Gran's nap. Gran: A surprise party! And I'm warm at last! (1 gold star)",
    "Clive needs the rocket to rehearse the fireworks. It's just where it should be.",
  ]
}

test "the last strip has the landings of the whole week after" {
  month = whole_month([june(23, :frog, :pond), june(29, :bouquet, :patio)])
  expect read(month, 30) == [
    "Wednesday 30 June. Last Wednesday's frog arrives, still wriggling. The frog lands on the pond.",
    "Mr Sneed's inspection. Mr Sneed: A frog! Keep it off! Full marks! Goodbye! (1 gold star)",
    "Tuesday 6 July. Last Tuesday's bouquet arrives, still fluttering. The bouquet lands on the patio.",
    "Gran's nap. Gran: Me next? Somebody warn the vicar. (1 gold star)",
  ]
}

test "the goose, the ball and the rocket all come down on the vows" {
  month = whole_month(three_on_the_lawn)
  expect says(
    month,
    29,
    "The goose lands on the lawn. The ball lands on the lawn. The rocket lands on the lawn.",
  )
  expect month.tally() == Tally { stars: 3, days_grounded: 40 }
}

test "the strips show each throw going up once, and coming down once a week later" (
  picks: List<u8>,
  asks: List<u8>,
) {
  month = games.played(picks, asks: asks)
  var tossed = List<Flight>(), overviewed = List<Flight>(), closed_up = List<Flight>()
  for day in 1..=last_strip {
    for panel in panels(month, day) {
      expect min(said_on(panel), last_strip) == day
      match panel.shot {
        :toss(flight) if flight.thrown_on == day => tossed.push(flight)
        :overview(_, landings) => for landing in landings {
          expect landing.flight.thrown_on == panel.day - 7
          overviewed.push(landing.flight)
        }
        :close_up(garden, landing) if landing.flight.thrown_on == panel.day - 7 => {
          expect garden.at(landing.flight.spot) == landing.scene
          closed_up.push(landing.flight)
        }
        else => expect panel.shot is :talk(_) | :new_plan(_, _, _)
      }
    }
  }

  // The first flight is the ball that went up before the story began.
  expect tossed == month.sky.flights[1..]
  expect overviewed == month.sky.flights and closed_up == month.sky.flights
}

test "a favour called off on the morning of a fuss doesn't rub out the fuss's new plan" {
  var month =
    morning_of(19, [june(2, :gnome, :roses), june(13, :rocket, :roses), june(16, :speech, :pond)])
  morning = tiers(month, 19)
  games.ask_for(edit month, :rocket)
  expect says(month, 19, "Will you call off your speech hunt on Sunday?")
  expect tiers(month, 19)[..morning.size] == morning
}

test "nothing that Pip does later changes a row that has been drawn" (
  picks: List<u8>,
  asks: List<u8>,
) {
  whole = games.played(picks, asks: asks)
  for day in 1..last_strip {
    var month = copy whole
    month.rewind(day)
    morning = tiers(month, day)
    expect tiers(whole, day)[..morning.size] == morning
    for favour in whole.favours.filter(it => it.asked_on == day) {
      expect month.ask(favour) and tiers(whole, day)[..morning.size + 1] == tiers(month, day)
    }
  }
}
