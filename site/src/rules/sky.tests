const cake = Flight { thing: :birthday_cake, condition: :lit, spot: :patio, thrown_on: 10 }

fn sky_with_cake() -> Sky {
  var sky = Sky()
  _ = sky.throw(cake)
  sky
}

test "a cake thrown on the 10th comes down on the 17th alone, still lit, on the patio" {
  sky = sky_with_cake()
  for day in 0..40 {
    if day == 17 { expect sky.landings(day) == [cake] } else { expect sky.landings(day).is_empty() }
  }
}

test "it's in the air from the 10th to the 16th, and is missed from the 11th" {
  sky = sky_with_cake()
  for day in 0..40 {
    expect sky.aloft(day).has(cake) == (10 <= day <= 16)
    expect (sky.keeping(:birthday_cake, day) == cake) == (11 <= day <= 16)
    expect sky.keeping(:ball, day) is none
  }
}

test "it can't be thrown again until the day that it lands" {
  var sky = sky_with_cake()
  expect not sky.throw(cake)
  expect not sky.throw(Flight { ..cake, thrown_on: 16 })
  expect sky.throw(Flight { ..cake, thing: :ball })
  expect sky.throw(Flight { ..cake, thrown_on: 17 })
  expect sky.landings(17).map(flight => flight.thing) == [:birthday_cake, :ball]
}
