import ../story/cast { Person }
import ../story/needs { needs }
import ./family { Reaction }
import ./games { june, morning_of }
import ./garden { Garden }

test "the day doesn't end until its scrape does, and a scrape is only settled once" {
  var month = Month()
  month.next_day()
  expect month.today == 1
  expect not month.choose(:throw(:goose, :pond))
  expect month.choose(:throw(:phone, :pond))
  expect not month.choose(:own_up)
  month.next_day()
  expect month.today == 2
}

test "the phone can't get Pip out of Saturday's scrape if it went up on Tuesday" {
  var month = replay([:throw(:phone, :pond), :own_up, :own_up, :own_up], 5)
  expect not month.choose(:throw(:phone, :lawn))
  expect month.choose(:throw(:diary, :lawn))
}

test "a landing is only counted once its day has come" {
  choices =
    [Choice.throw(:report_card, :roses), :throw(:ball, :roses)] + List.filled(7, Choice.own_up)
  expect replay(choices[..7], 7).tally() == Tally { stars: 0, days_grounded: 5 }
  expect replay(choices[..7], 8).tally() == Tally { stars: 1, days_grounded: 5 }
  expect replay(choices[..8], 9).tally() == Tally { stars: 1, days_grounded: 8 }
}

test "a save can't skip days or throw what's in the air" {
  expect replay([], 20).today == 1
  cheat =
    replay([:throw(:phone, :pond), :own_up, :own_up, :own_up, :throw(:phone, :pond), :own_up], 7)
  expect cheat.today == 5 and cheat.choices.size == 4
}

test "the three choices of 22 June are taken back one at a time, and no further" {
  var month = morning_of(23, [june(22, :goose, :lawn), june(22, :pie, :pond)])
  expect not month.can_take_back()
  month = replay(month.choices, 22)
  left_aloft: List<List<Thing>> = [[:goose], [:goose], [], []]
  for aloft in left_aloft {
    month.take_back()
    expect month.today == 22 and month.sky.aloft(22).map(it => it.thing) == aloft
  }

  expect month.choices.size == 21
}

test "any game comes back from its save, and ends with everything down" (
  picks: List<u8>,
  asks: List<u8>,
) {
  month = games.played(picks, asks: asks)
  expect restore(month.choices, month.favours, month.today) == month
  expect month.landings().map(it => it.flight) == month.sky.flights
}

test "the day's scrape is taken back first, then its favour, and no further" {
  asked = games.band_brought_over()
  var month = copy asked
  expect month.can_take_back() and month.choose(:throw(:ball, :pond))
  month.take_back()
  expect month == asked
  for _ in 0..2 {
    month.take_back()
    expect month == replay(asked.choices, 14) and not month.can_take_back()
  }
}

test "yesterday's favour can't be taken back, but goes if its morning is played again" {
  var month = games.band_brought_over()
  games.own_up_until(edit month, 15)
  next_morning = copy month
  month.take_back()
  expect month == next_morning
  month.rewind(15)
  expect month == next_morning
  month.rewind(14)
  expect month == replay(next_morning.choices[..13], 14)
}

test "a save can't ask a favour that wasn't on offer" (day: Int) {
  month = games.finished(games.band_brought_over())
  fair = month.favours[0]
  for forged in [
    Favour { ..fair, asked_on: 13 },
    Favour { ..fair, asked_on: 20 },
    Favour { ..fair, asked_on: day },
    Favour { ..fair, day },
    Favour { ..fair, spot: :pond },
    Favour { ..fair, request: :come_over(:band, none) },
    Favour { ..fair, who: :gran, request: :call_off },
  ] {
    is_fair = 14 <= forged.asked_on <= 19 and Favour { ..forged, asked_on: 14 } == fair
    restored = restore(month.choices, [forged], 30)
    expect restored.favours.size == Int(is_fair) and restored.choices == month.choices
  }

  expect restore(month.choices, [fair, fair], 30) == month
  expect restore(month.choices[..12], [fair], 13).favours == []
}

test "the family agrees with a model that counts each thing down day by day" (picks: List<u8>) {
  sky = games.played(picks).sky
  var days_left = Map<Thing, Int>(), bought = Set<Thing>()
  for day in 1..=29 {
    for thing in Thing.all { days_left[thing] = max((days_left.get(thing) else 0) - 1, 0) }
    for need in needs.filter(it => it.day == day) {
      var expected = Reaction.searches
      if days_left.get(need.thing) == 0 {
        expected = :uses_it
      } else if bought.has(need.thing) {
        expected = :uses_replacement
      } else if need.remedy is :replace(_) {
        expected = :replaces
        bought.add(need.thing)
      }

      expect family.reaction(need, needs, sky) == expected
    }

    for flight in sky.flights.filter(it => it.thrown_on == day) { days_left[flight.thing] = 7 }
  }
}

test "nobody is in two places, the vows go ahead, and only a favour empties a spot at the wedding" (
  picks: List<u8>,
  asks: List<u8>,
) {
  month = games.played(picks, asks: asks)
  for day in 1..=dates.last_day {
    garden = Garden.on(month.sky, month.favours, day)
    for person in Person.all {
      expect Spot.all.count(spot => garden.at(spot).host() == person) <= 1
    }

    if day != dates.wedding_day { continue }
    expect garden.at(:lawn) == :busy(:vows)
    expect Spot.all.count(spot => garden.at(spot) == :empty)
      <= month.favours.count(it => it.day == day)
  }
}

test "a later throw or favour never changes what has already landed" (
  picks: List<u8>,
  asks: List<u8>,
  cut: u8,
) {
  whole = games.played(picks, asks: asks)
  earlier = games.before_turn(whole, Int(cut) % 31).landings()
  expect whole.landings()[..earlier.size] == earlier
  var morning = copy whole
  morning.rewind(Int(cut) % 30 + 1)
  expect whole.landings()[..morning.landings().size] == morning.landings()
}

test "each scrape has a lucky throw if no plans change" {
  for at, scrape in scrapes {
    expect scrape.ways_out.any(way => Spot.all.any(spot => {
      var choices = List.filled(scrapes.size, Choice.own_up)
      choices[at] = :throw(way.thing, spot)
      replay(choices, last_strip).tally().stars > 0
    }))
  }
}

test "the buffet, which shows the wedding cake, never happens without it" (
  picks: List<u8>,
  asks: List<u8>,
) {
  month = games.played(picks, asks: asks)
  has_cake = not month.sky.flights.any(it => it.thing == :wedding_cake)
  expect (Garden.on(month.sky, [], 29).at(:patio) == :busy(:buffet)) == has_cake
  expect has_cake
    or Spot.all.all(spot => Garden.on(month.sky, month.favours, 29).at(spot) != :busy(:buffet))
}
