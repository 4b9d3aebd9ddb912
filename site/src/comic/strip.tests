import ../rules/games { combinations, june, morning_of, three_on_the_lawn, whole_month }
import ../rules/month { Tally }
import ../rules/sky { Flight }
import ../story/things { Spot }
import ./forecast { forecast }
import ./gazette
import ./headings { heading, standfirst }
import ./reader { opening, panels, read, said_on, says }

test "Rory's need is an aside if the ball is at home, and a fuss if it isn't" {
  expect read(morning_of(5), 5)
    == ["Rory needs the ball for kicking at the shed. It's just where it should be."]
  expect read(morning_of(5, [june(2, :ball, :pond)]), 5) == [
    "Rory needs the ball for kicking at the shed. Pip: Have you tried looking in Wednesday?",
    "Rory: Fine. I'll get a trampoline and BE the ball.",
    "New plan for the lawn: Rory's trampoline, 10 to 12 June.",
  ]
}

test "the strip of a week later shows the landing" {
  month = morning_of(17, [june(10, :birthday_cake, :roses)])
  expect read(month, 17) == [
    "Thursday 17 June. Last Thursday's birthday cake arrives, still lit. The birthday cake lands on the roses.",
    "Gran's nap. Gran: A surprise party! And I'm warm at last! (1 gold star)",
    "Clive needs the rocket to rehearse the fireworks. It's just where it should be.",
  ]
}

test "a thing in the air isn't on the table, or on Mr Sneed's head" {
  panel = opening(morning_of(21, [june(15, :wig, :pond)]))
  expect panel.in_the_air == [:wig]
  expect panel.shot is :talk(talk) and talk.evidence.map(it => it.thing) == [:report_card, :hat]
}

test "the last strip has the landings of the whole week after" {
  month = whole_month([june(23, :frog, :pond), june(29, :bouquet, :patio)])
  expect read(month, 30) == [
    "Wednesday 30 June. Last Wednesday's frog arrives, still wriggling. The frog lands on the pond.",
    "Mr Sneed's inspection. Mr Sneed: A frog! Keep it off! Full marks! Goodbye! (1 gold star)",
    "Tuesday 6 July. Last Tuesday's bouquet arrives, still fluttering. The bouquet lands on the patio.",
    "Gran's nap. Gran: Me next? Somebody warn the vicar. (1 gold star)",
  ]
}

test "the forecast is of next week, with the plans that have been made and no others" {
  month = morning_of(4, [june(2, :ball, :pond)])
  expect forecast(month, none).shot is :forecast(before, _, _)
    and before.at(:lawn) == :busy(:washing)
  later = morning_of(5, [june(2, :ball, :pond)])
  expect forecast(later, none).shot is :forecast(after, _, _)
    and after.at(:lawn) == :busy(:trampoline)
}

test "with the phone in the air, the diary isn't read on to the answering machine" {
  phone = june(1, :phone, :roses)
  expect not opening(morning_of(5, [phone])).transcript().contains("machine")
  for diary in combinations([[june(5, :diary, :pond)]]) {
    that_day = morning_of(6, [phone] + diary)
    expect not says(that_day, 5, "machine") and not says(that_day, 5, "phone")
    expect read(morning_of(9, [phone] + diary), 5) == read(that_day, 5)
  }

  expect whole_month([phone, june(5, :diary, :pond)]).tally()
    == Tally { stars: 2, days_grounded: 29 }
}

test "with the phone at home, throwing it takes the poem along" {
  month = morning_of(12, [june(5, :phone, :patio)])
  expect read(month, 5)[1..] == [
    "Pip has read Rory's diary aloud, on to the answering machine. Rory: Who's been in my room?",
    "Pip throws the phone over the fence. Pip: Message deleted. Well, postponed.",
    "Rory: Was that my poem, flying past?",
  ]
  expect says(month, 12, "phone arrives, still blaring. The phone lands on the patio.")
}

test "with the speech in the air, Dad doesn't practise it, or miss it before he needs it" {
  speech = june(22, :speech, :roses)
  for phone in combinations([[june(24, :phone, :pond)]]) {
    month = morning_of(29, [speech] + phone)
    for words in ["practise", "from the top", "trailed off", "New plan"] {
      expect not says(month, 24, words)
    }

    expect says(month, 25, "New plan for the roses: Dad's speech hunt, 26 to 29 June.")
    expect says(month, 29, "Dad's speech hunt. Dad: All ninety pages! Nobody leave! (3 gold stars)")
  }

  expect says(morning_of(25), 24, "wants to practise")
  expect whole_month([speech, june(24, :phone, :pond)]).tally()
    == Tally { stars: 4, days_grounded: 29 }
}

test "without the speech, Dad shows his slides, and the phone still gets Pip out of it" {
  speech = june(22, :speech, :roses)
  expect read(morning_of(25, [speech, june(24, :phone, :pond)]), 24)[1..] == [
    "Dad has found his old holiday slides. All nine hundred. Dad: Sit down, Pip. This is a car park in Margate.",
    "Pip throws the phone over the fence. Pip: It's for you, Dad! Fetch!",
    "Dad: Coming! Keep looking at the car park!",
  ]
  expect says(morning_of(25, [speech]), 24, "Dad: BORING? Wait for the OTHER car park!")
}

test "Gran's plans for Pip use just the things that are at home" {
  hat = june(21, :hat, :pond)
  accordion = june(22, :accordion, :pond)
  openings = [
    morning_of(26),
    morning_of(26, [hat]),
    morning_of(26, [accordion]),
    morning_of(26, [hat, accordion]),
  ].map(month => opening(month).transcript())
  expect openings == [
    "Gran has put Pip down for a solo at the wedding, in costume. Gran: You'll look just like me!",
    "Gran has put Pip down for a solo at the wedding. It has nine verses. Gran: You'll sound just like me!",
    "Gran has put Pip down to yodel at the wedding, in costume. Gran: You'll look just like me!",
    "Gran has put Pip down to yodel at the wedding. Gran: You'll sound just like me!",
  ]
}

test "the goose, the ball and the rocket all come down on the vows" {
  month = whole_month(three_on_the_lawn)
  expect says(
    month,
    29,
    "The goose lands on the lawn. The ball lands on the lawn. The rocket lands on the lawn.",
  )
  expect month.tally() == Tally { stars: 3, days_grounded: 40 }
}

test "the strips show each throw going up once, and coming down once a week later" (
  picks: List<u8>,
  asks: List<u8>,
) {
  month = games.played(picks, asks: asks)
  var tossed = List<Flight>(), overviewed = List<Flight>(), closed_up = List<Flight>()
  for day in 1..=last_strip {
    for panel in panels(month, day) {
      expect min(said_on(panel), last_strip) == day
      match panel.shot {
        :toss(flight) if flight.thrown_on == day => tossed.push(flight)
        :overview(_, landings) => for landing in landings {
          expect landing.flight.thrown_on == panel.day - 7
          overviewed.push(landing.flight)
        }
        :close_up(garden, landing) if landing.flight.thrown_on == panel.day - 7 => {
          expect garden.at(landing.flight.spot) == landing.scene
          closed_up.push(landing.flight)
        }
        else => expect panel.shot is :talk(_) | :new_plan(_, _, _)
      }
    }
  }

  // The first flight is the ball that went up before the story began.
  expect tossed == month.sky.flights[1..]
  expect overviewed == month.sky.flights and closed_up == month.sky.flights
}

test "a fuss's last panel shows the plan that its caption names" (picks: List<u8>, asks: List<u8>) {
  month = games.played(picks, asks: asks)
  for need in needs {
    :panels([_, _, last]) = need_tier(need, month.sky, month.favours) else continue
    expect last.shot is :new_plan(garden, spot, _)
      and last.caption.starts_with("New plan for the {spot.name}: {garden.at(spot).title()}, ")
  }
}

test "day 4's tip warns of the drums that can take the roses from Dad's speech hunt" {
  month = morning_of(29, [june(22, :speech, :roses), june(26, :accordion, :pond)])
  expect says(month, 25, "New plan for the roses: Dad's speech hunt, 26 to 29 June.")
  expect says(month, 29, "These aren't lyrics. MUM! (Grounded 6 days)")
  expect standfirst(4).contains("a new plan takes its spot")
}

test "every search lasts as long as day 4's tip says" (picks: List<u8>, asks: List<u8>) {
  month = games.played(picks, asks: asks)
  can_lose_its_spot = standfirst(4).contains("a new plan takes its spot")
  for need in needs {
    :search(spot) = need.remedy else continue
    flight = month.sky.keeping(need.thing, need.day) else continue
    for day in need.day + 1..=flight.lands_on() {
      scene = garden.Garden(month.sky, month.favours, day, day).at(spot)
      is_favour = month.favours.any(it => it.day == day and it.spot == spot)
      is_new_plan =
        is_favour or (scene != :empty and scene != garden.Garden(Sky(), [], day, day).at(spot))
      expect scene == :search(need.who, need.thing) or (can_lose_its_spot and is_new_plan)
    }
  }
}

test "a favour has its own row, after the morning's need and before the scrape" {
  expect read(games.finished(games.barbecue_called_off()), 9)[2..7] == [
    "Rory needs the diary to record a new feeling. It's just where it should be.",
    "Dad is having a word with the gnome. Pip: You owe me one. Will you call off your barbecue on Thursday?",
    "Dad: A man's word is his bond. I'll be in the shed.",
    "New plan for the patio: Nobody, on 10 June.",
    opening(games.barbecue_called_off()).transcript(),
  ]
  expect read(games.band_brought_over(), 14)[1..] == [
    "Rory is sighing into the diary. Pip: You owe me one. Will you bring your band to the roses on Sunday?",
    "Rory: So it's a tour. Cool. Somebody tell Denise.",
    "New plan for the roses: Rory's band, on 20 June.",
  ]
  expect says(games.search_called_off(), 26, "Will you call off your ring box hunt on Tuesday?")
}

test "a favour's last panel shows its plan, even once a later one has taken the spot" (
  picks: List<u8>,
  asks: List<u8>,
) {
  month = games.played(picks, asks: asks)
  for favour in month.favours {
    last = favour_row(favour, month.sky, month.favours)[2]
    expect last.shot is :new_plan(garden, spot, _)
      and (garden.day, spot) == (favour.day, favour.spot)
      and last.caption.starts_with("New plan for the {spot.name}: {garden.at(spot).title()}, ")
  }
}

test "a favour called off on the morning of a fuss doesn't rub out the fuss's new plan" {
  var month =
    morning_of(19, [june(2, :gnome, :roses), june(13, :rocket, :roses), june(16, :speech, :pond)])
  morning = tiers(month, 19)
  games.ask_for(edit month, :rocket)
  expect says(month, 19, "Will you call off your speech hunt on Sunday?")
  expect tiers(month, 19)[..morning.size] == morning
}

test "nothing that Pip does later changes a row that has been drawn" (
  picks: List<u8>,
  asks: List<u8>,
) {
  whole = games.played(picks, asks: asks)
  for day in 1..last_strip {
    var month = copy whole
    month.rewind(day)
    morning = tiers(month, day)
    expect tiers(whole, day)[..morning.size] == morning
    for favour in whole.favours.filter(it => it.asked_on == day) {
      expect month.ask(favour) and tiers(whole, day)[..morning.size + 1] == tiers(month, day)
    }
  }
}

expect standfirst(5).contains("favour")

const cancelling = "Gran: Cancel the toast. We're dancing to Rory's drums."
const dancing = "Gran: Then we're dancing to Rory's drums."

test "Gran doesn't cancel a toast that has moved to the patio" {
  var month = morning_of(23, [june(2, :gnome, :roses), june(22, :ball, :patio)])
  games.ask_for(edit month, :ball)
  games.own_up_until(edit month, 26)
  expect month.choose(:throw(:accordion, :lawn))
  games.own_up_until(edit month, 29)
  expect read(month, 27)[1] == dancing
  expect garden.Garden(month.sky, month.favours, 29, 29).at(:roses) == :busy(:band)
  expect says(month, 29, "The ball lands on the patio.")
  expect says(
    month,
    29,
    "Dad's toast. Dad: That's got the cork out! To the happy couple! (3 gold stars)",
  )
}

test "Gran cancels the toast at the roses, unless Dad's search has ended it already" {
  accordion = june(26, :accordion, :lawn)
  month = morning_of(29, [accordion])
  expect read(month, 27)[1] == cancelling
  expect Spot.all.all(
    spot => garden.Garden(month.sky, month.favours, 29, 29).at(spot) != :busy(:toast)
  )
  expect read(morning_of(29, [june(24, :speech, :pond), accordion]), 27)[1] == dancing
}

test "Pip's excuse for a missing thing depends on the day that she threw it" {
  expect says(
    morning_of(3, [june(1, :phone, :roses)]),
    3,
    "Pip: I expect it'll turn up. On Tuesday.",
  )
  expect says(morning_of(7, [june(4, :pie, :roses)]), 7, "Pip: It's all a bit up in the air.")
  expect says(
    morning_of(12, [june(7, :hat, :roses)]),
    12,
    "Pip: It isn't lost. It's early for Monday.",
  )
}

test "the line beside the date counts down to the wedding" {
  expect standfirst(7) == "22 days until Aunt Bea's garden wedding."
  expect standfirst(27) == "2 days until Aunt Bea's garden wedding."
  expect standfirst(28) == "The wedding is tomorrow."
  expect (heading(last_strip), standfirst(last_strip))
    == ("The week after", "What went up must come down.")
}

test "Dad still practises and needs his speech once he has called off his toast" {
  var month = morning_of(23, [june(2, :gnome, :roses), june(22, :goose, :roses)])
  games.ask_for(edit month, :goose)
  expect says(month, 23, "Will you call off your toast on Tuesday?")
  games.own_up_until(edit month, last_strip)
  expect says(month, 24, "Dad: Sit down, Pip. I'll take it from the top.")
  expect read(month, 25)[0]
    == "Dad needs the speech to add a second hour. It's just where it should be."
  expect gazette.report(month)[2].contains("nothing at the roses")
  expect month.tally() == Tally { stars: 1, days_grounded: 29 }
}
