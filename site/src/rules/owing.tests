import ./games {
  finished, frog_for_the_barbecue, morning_of, on_offer, own_up_until, rocket_for_the_bonfire,
  two_for_the_buffet, two_offers, whole_month,
}
import ./garden { Scene }
import ./month { Month, Tally, last_strip }

// The counts that aren't 0.
fn counts(month: Month) -> List<(Person, Int)> {
  month.standings().filter(it => it.count != 0).map(it => (it.who, it.count))
}

fn scenes(month: Month, day: Int) -> List<Scene> {
  Spot.all.map(spot => month.planned_for(day).at(spot))
}

test "Dad can call off his barbecue once he owes Pip, and the frog lands on nobody" {
  expect on_offer(morning_of(8, frog_for_the_barbecue)) == []
  expect on_offer(morning_of(9, frog_for_the_barbecue))
    == [Favour { asked_on: 9, who: :dad, request: :call_off, spot: :patio, day: 10 }]
  month = games.barbecue_called_off()
  expect counts(month) == [] and month.open_scrape() is not none
  expect finished(month).landings()[2].scene == :empty
  expect finished(month).tally() == Tally { stars: 1, days_grounded: 29 }
  expect whole_month(frog_for_the_barbecue).tally() == Tally { stars: 1, days_grounded: 31 }
}

test "Rory can bring his band to the rocket, at Gran's expense" {
  expect on_offer(morning_of(14, rocket_for_the_bonfire)) == [
    Favour { asked_on: 14, who: :rory, request: :come_over(:band, :gran), spot: :roses, day: 20 },
  ]
  var month = games.band_brought_over()
  expect counts(month) == [(:gran, -1)]
  own_up_until(edit month, 20)
  expect scenes(month, 20)[1..3] == [:busy(:band), :empty]
  expect counts(month) == [(:gran, -1), (:rory, 1)]
  expect finished(month).tally() == Tally { stars: 2, days_grounded: 29 }
}

test "Dad's speech hunt takes the roses from the band, and nothing is refunded" {
  var month = games.band_brought_over()
  own_up_until(edit month, 16)
  expect month.choose(:throw(:speech, :roses))
  own_up_until(edit month, 20)
  expect scenes(month, 20)[1..3] == [:search(:dad, :speech), :empty]
  expect month.landings()[2].days_grounded() == 2
  expect counts(month) == [(:dad, -1), (:gran, -1)]
}

test "Clive leaves the pond for the wedding, and is back for the ring box" {
  month = finished(games.search_called_off())
  expect month.landings()[2..].map(it => it.scene) == [:empty, :search(:clive, :ring_box)]
  expect month.tally() == Tally { stars: 2, days_grounded: 28 }
}

test "Dad's toast catches the ball on the patio, and the vows offer nothing" {
  before = morning_of(23, two_for_the_buffet)
  expect before.sky.aloft(23).map(flight => before.offers(flight).size) == [0, 1, 1]
  month = finished(games.toast_brought_over())
  expect scenes(month, 29) == [:busy(:photo), :empty, :busy(:vows), :busy(:toast)]
  expect month.landings()[2..].map(it => it.stars() - it.days_grounded()) == [3, 3, 0]
  expect counts(month) == [(:mum, -1), (:dad, 1), (:vicar, 1)]
  expect month.tally() == Tally { stars: 7, days_grounded: 27 }
}

test "there's one favour a day, and only before the scrape" {
  morning = morning_of(14, two_offers)
  [marrow, band] = on_offer(morning) else panic("there should be two offers")
  var asked = copy morning, settled = copy morning
  expect asked.ask(marrow) and on_offer(asked) == [] and not asked.ask(band)
  asked.next_day()
  expect asked.today == 14
  own_up_until(edit asked, 15)
  expect not asked.ask(band) and on_offer(asked) == [Favour { ..band, asked_on: 15 }]
  expect settled.choose(:own_up) and on_offer(settled) == [] and not settled.ask(band)
}

test "owning up all month gives no offers and no counts" {
  for day in 1..=last_strip {
    expect on_offer(morning_of(day)) == [] and counts(morning_of(day)) == []
  }
}
