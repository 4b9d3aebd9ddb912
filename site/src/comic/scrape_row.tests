import ../rules/games { combinations, june, morning_of, whole_month }
import ../rules/month { Tally, last_strip }
import ./gazette
import ./reader { opening, read, says }

test "a thing in the air isn't on the table, or on Mr Sneed's head" {
  panel = opening(morning_of(21, [june(15, :wig, :pond)]))
  expect panel.in_the_air == [:wig]
  expect panel.shot is :talk(talk) and talk.evidence.map(it => it.thing) == [:report_card, :hat]
}

test "with the phone in the air, the diary isn't read on to the answering machine" {
  phone = june(1, :phone, :roses)
  expect not opening(morning_of(5, [phone])).transcript().contains("machine")
  for diary in combinations([[june(5, :diary, :pond)]]) {
    that_day = morning_of(6, [phone] + diary)
    expect not says(that_day, 5, "machine") and not says(that_day, 5, "phone")
    expect read(morning_of(9, [phone] + diary), 5) == read(that_day, 5)
  }

  expect whole_month([phone, june(5, :diary, :pond)]).tally()
    == Tally { stars: 2, days_grounded: 29 }
}

test "with the phone at home, throwing it takes the poem along" {
  month = morning_of(12, [june(5, :phone, :patio)])
  expect read(month, 5)[1..] == [
    "Pip has read Rory's diary aloud, on to the answering machine. Rory: Who's been in my room?",
    "Pip throws the phone over the fence. Pip: Message deleted. Well, postponed.",
    "Rory: Was that my poem, flying past?",
  ]
  expect says(month, 12, "phone arrives, still blaring. The phone lands on the patio.")
}

test "with the speech in the air, Dad doesn't practise it, or miss it before he needs it" {
  speech = june(22, :speech, :roses)
  for phone in combinations([[june(24, :phone, :pond)]]) {
    month = morning_of(29, [speech] + phone)
    for words in ["practise", "from the top", "trailed off", "New plan"] {
      expect not says(month, 24, words)
    }

    expect says(month, 25, "New plan for the roses: Dad's speech hunt, 26 to 29 June.")
    expect says(month, 29, "Dad's speech hunt. Dad: All ninety pages! Nobody leave! (3 gold stars)")
  }

  expect says(morning_of(25), 24, "wants to practise")
  expect whole_month([speech, june(24, :phone, :pond)]).tally()
    == Tally { stars: 4, days_grounded: 29 }
}

test "without the speech, Dad shows his slides, and the phone still gets Pip out of it" {
  speech = june(22, :speech, :roses)
  expect read(morning_of(25, [speech, june(24, :phone, :pond)]), 24)[1..] == [
    "Dad has found his old holiday slides. All nine hundred. Dad: Sit down, Pip. This is a car park in Margate.",
    "Pip throws the phone over the fence. Pip: It's for you, Dad! Fetch!",
    "Dad: Coming! Keep looking at the car park!",
  ]
  expect says(morning_of(25, [speech]), 24, "Dad: BORING? Wait for the OTHER car park!")
}

test "Gran's plans for Pip use just the things that are at home" {
  hat = june(21, :hat, :pond)
  accordion = june(22, :accordion, :pond)
  openings = [
    morning_of(26),
    morning_of(26, [hat]),
    morning_of(26, [accordion]),
    morning_of(26, [hat, accordion]),
  ].map(month => opening(month).transcript())
  expect openings == [
    "Gran has put Pip down for a solo at the wedding, in costume. Gran: You'll look just like me!",
    "Gran has put Pip down for a solo at the wedding. It has nine verses. Gran: You'll sound just like me!",
    "Gran has put Pip down to yodel at the wedding, in costume. Gran: You'll look just like me!",
    "Gran has put Pip down to yodel at the wedding. Gran: You'll sound just like me!",
  ]
}

test "Dad still practises and needs his speech once he has called off his toast" {
  var month = morning_of(23, [june(2, :gnome, :roses), june(22, :goose, :roses)])
  games.ask_for(edit month, :goose)
  expect says(month, 23, "Will you call off your toast on Tuesday?")
  games.own_up_until(edit month, last_strip)
  expect says(month, 24, "Dad: Sit down, Pip. I'll take it from the top.")
  expect read(month, 25)[0]
    == "Dad needs the speech to add a second hour. It's just where it should be."
  expect gazette.report(month)[2].contains("nothing at the roses")
  expect month.tally() == Tally { stars: 1, days_grounded: 29 }
}
