import ./sky { Flight }

fn sky_after(throws: [(Int, Thing)]) -> Sky {
  var sky = Sky()
  for (thrown_on, thing) in throws {
    expect sky.throw(Flight { thing, condition: :spinning, spot: :pond, thrown_on })
  }

  sky
}

fn reaction_on(day: Int, sky: Sky) -> family.Reaction {
  need = needs.first_where(it => it.day == day) else panic("nobody needs anything that day")
  family.reaction(need, needs, sky)
}

test "a missing thing that nobody needs changes no plans" {
  sky = sky_after([(1, :report_card), (3, :frog), (5, :phone)])
  for day in 1..=36 { expect Garden(sky, day, 36) == Garden(Sky(), day, 36) }
}

test "the trampoline is only planned once Rory has needed his ball" {
  sky = sky_after([(2, :ball)])
  expect Garden(sky, 10, 4).at(:lawn) == :busy(:washing)
  expect Garden(sky, 10, 5).at(:lawn) == :busy(:trampoline)
  expect Garden(sky, 12, 5).at(:lawn) == :busy(:trampoline)
  expect Garden(sky, 13, 6).at(:lawn) == :empty
}

test "a search lasts from the day after the need until the landing" {
  sky = sky_after([(1, :phone)])
  for day in 1..=12 {
    expect (Garden(sky, day, 12).at(:roses) == :search(:dad, :phone)) == (4 <= day <= 8)
  }
}

test "Dad gives up his barbecue to unveil the new gnome" {
  expect Garden(Sky(), 13, 13).at(:patio) == :busy(:barbecue)
  garden = Garden(sky_after([(2, :gnome)]), 13, 13)
  expect garden.at(:roses) == :busy(:statue) and garden.at(:patio) == :empty
}

test "a thing that goes missing twice is replaced once" {
  expect reaction_on(18, sky_after([(2, :ball)])) == :uses_it
  expect reaction_on(18, sky_after([(15, :ball)])) == :replaces
  expect reaction_on(18, sky_after([(2, :ball), (15, :ball)])) == :uses_replacement
  expect reaction_on(25, sky_after([(16, :speech), (24, :speech)])) == :searches
}

test "needs come one to a day, in order, and only make plans for later days" {
  for i in 1..needs.size { expect needs[i - 1].day < needs[i].day }
  for need in needs {
    if need.remedy is :replace(booking) { expect need.day < booking.first_day <= booking.last_day }
  }
}
