import ./games { june, morning_of }
import ./month { Month }
import ./sky { Flight }

fn sky_after(throws: [(Int, Thing)]) -> Sky {
  var sky = Sky()
  for (thrown_on, thing) in throws {
    expect sky.throw(Flight { thing, condition: :spinning, spot: :pond, thrown_on })
  }

  sky
}

fn reaction_on(day: Int, sky: Sky) -> family.Reaction {
  need = needs.first_where(it => it.day == day) else panic("nobody needs anything that day")
  family.reaction(need, needs, sky)
}

test "a missing thing that nobody needs changes no plans" {
  sky = sky_after([(1, :report_card), (3, :frog), (5, :phone)])
  for day in 1..=36 {
    expect Garden(sky, [], day, :end_of(36)) == Garden(Sky(), [], day, :end_of(36))
  }
}

test "the trampoline is only planned once Rory has needed his ball" {
  sky = sky_after([(2, :ball)])
  expect Garden(sky, [], 10, :end_of(4)).at(:lawn) == :busy(:washing)
  expect Garden(sky, [], 10, :end_of(5)).at(:lawn) == :busy(:trampoline)
  expect Garden(sky, [], 12, :end_of(5)).at(:lawn) == :busy(:trampoline)
  expect Garden(sky, [], 13, :end_of(6)).at(:lawn) == :empty
}

test "a search lasts from the day after the need until the landing" {
  sky = sky_after([(1, :phone)])
  for day in 1..=12 {
    expect (Garden(sky, [], day, :end_of(12)).at(:roses) == :search(:dad, :phone))
      == (4 <= day <= 8)
  }
}

test "Dad gives up his barbecue to unveil the new gnome" {
  expect Garden.on(Sky(), [], 13).at(:patio) == :busy(:barbecue)
  garden = Garden.on(sky_after([(2, :gnome)]), [], 13)
  expect garden.at(:roses) == :busy(:statue) and garden.at(:patio) == :empty
}

test "a thing that goes missing twice is replaced once" {
  expect reaction_on(18, sky_after([(2, :ball)])) == :uses_it
  expect reaction_on(18, sky_after([(15, :ball)])) == :replaces
  expect reaction_on(18, sky_after([(2, :ball), (15, :ball)])) == :uses_replacement
  expect reaction_on(25, sky_after([(16, :speech), (24, :speech)])) == :searches
}

test "needs come one to a day, in order, and only make plans for later days" {
  for i in 1..needs.size { expect needs[i - 1].day < needs[i].day }
  for need in needs {
    if need.remedy is :replace(booking) { expect need.day < booking.first_day <= booking.last_day }
  }
}

const band_to_the_roses = Favour {
  asked_on: 14,
  who: :rory,
  request: :come_over(:band, :gran),
  spot: :roses,
  day: 20,
}

fn scenes(sky: Sky, favours: [Favour], day: Int, known_on: Int) -> List<Scene> {
  Spot.all.map(spot => Garden(sky, favours, day, :end_of(known_on)).at(spot))
}

test "a favour moves a plan on its own day alone, once it has been asked" {
  expect scenes(Sky(), [band_to_the_roses], 20, 14)
    == [:busy(:fishing), :busy(:band), :empty, :busy(:washing)]
  expect scenes(Sky(), [band_to_the_roses], 20, 13) == scenes(Sky(), [], 20, 13)
  for day in 1..=36 {
    if day != 20 {
      expect Garden(Sky(), [band_to_the_roses], day, :end_of(36))
        == Garden(Sky(), [], day, :end_of(36))
    }
  }
}

test "a later search takes a favour's spot, and no old booking comes back" {
  expect scenes(sky_after([(16, :speech)]), [band_to_the_roses], 20, 19)
    == [:busy(:fishing), :search(:dad, :speech), :empty, :busy(:washing)]
}

test "a later plan takes a favour's host" {
  buffet = Favour {
    asked_on: 23,
    who: :mum,
    request: :come_over(:buffet, :sneed),
    spot: :pond,
    day: 29,
  }

  expect scenes(sky_after([(27, :wedding_cake)]), [buffet], 29, 28)
    == [:empty, :busy(:toast), :busy(:vows), :busy(:jelly)]
}

test "a favour can call off one day of a search that was planned that same morning" {
  sky = sky_after([(25, :ring_box)])
  off = Favour { asked_on: 26, who: :clive, request: :call_off, spot: :pond, day: 29 }
  for day in 27..=32 {
    expect Garden(sky, [off], day, :end_of(26)).at(:pond)
      == (if day == 29 { Scene.empty } else { :search(:clive, :ring_box) })
  }
}

// Whether a plan had the spot until a favour brought it somewhere else.
fn was_vacated(month: Month, day: Int, spot: Spot) -> Bool {
  month.favours.any(favour => {
    before = Garden(month.sky, month.favours, day, :after_need_on(favour.asked_on))
    favour.day == day
      and favour.request is :come_over(activity, _)
      and before.at(spot) == :busy(activity)
  })
}

test "a search lasts until its thing lands, unless a new plan takes its spot" (
  picks: List<u8>,
  asks: List<u8>,
) {
  month = games.played(picks, asks: asks)
  for need in needs {
    :search(spot) = need.remedy else continue
    flight = month.sky.keeping(need.thing, need.day) else continue
    for day in need.day + 1..=flight.lands_on() {
      scene = Garden.on(month.sky, month.favours, day).at(spot)
      is_favour = month.favours.any(it => it.day == day and it.spot == spot)
      is_new_plan = is_favour or (scene != :empty and scene != Garden.on(Sky(), [], day).at(spot))
      has_moved_on = scene == :empty and was_vacated(month, day, spot)
      expect scene == :search(need.who, need.thing) or is_new_plan or has_moved_on
    }
  }
}

test "a search doesn't get its spot back when the plan that took it is brought somewhere else" {
  var month = morning_of(27, [
    june(1, :phone, :patio), june(22, :goose, :pond), june(24, :speech, :pond),
    june(26, :accordion, :lawn),
  ])
  expect month.planned_for(29).at(:roses) == :busy(:band)
  games.ask_for(edit month, :goose)
  expect [28, 29, 30].map(day => month.planned_for(day).at(:roses))
    == [:search(:dad, :speech), :empty, :search(:dad, :speech)]
}
