import ../story/things { Condition, Spot, Thing }

fn flight(thrown_on: Int, thing: Thing, condition: Condition, spot: Spot) -> Flight {
  Flight { thing, condition, spot, thrown_on }
}

// Throws them all, and returns the landing of the last.
fn last_landing(flights: [Flight]) -> Landing {
  var sky = Sky()
  for thrown in flights { expect sky.throw(thrown) }
  landings(sky, [], flights[flights.size - 1].thrown_on + 7).last() else panic("nothing landed")
}

test "a lit hat lights the barbecue, but burns the washing" {
  helpful = last_landing([flight(10, :hat, :lit, :patio)])
  expect helpful.scene == :busy(:barbecue) and (helpful.stars(), helpful.days_grounded()) == (1, 0)
  harmful = last_landing([flight(10, :hat, :lit, :lawn)])
  expect harmful.scene == :busy(:washing) and (harmful.stars(), harmful.days_grounded()) == (0, 2)
}

test "a thing lands on a plan that was made after it was thrown" {
  frog = flight(3, :frog, :wriggling, :lawn)
  expect last_landing([frog]).remark() == "There is a frog in your father's pants!"
  bounced = last_landing([flight(2, :ball, :spinning, :patio), frog])
  expect bounced.remark() == "Me and this frog are joining the circus!"
}

test "a thing that lands on its own search party is found" {
  expect last_landing([flight(1, :phone, :blaring, :roses)]).luck() == :lucky
  expect last_landing([flight(1, :phone, :blaring, :pond)]).luck() == :harmless
}

test "the wedding counts three times over" {
  expect last_landing([flight(22, :goose, :wriggling, :lawn)]).stars() == 3
  expect last_landing([flight(22, :goose, :wriggling, :patio)]).days_grounded() == 6
}

test "a landing on nobody at the wedding is harmless, and Pip doesn't say that it went unseen" (
  condition: Condition,
) {
  landing = Landing { flight: flight(22, :rocket, condition, :pond), scene: :empty }
  expect landing.luck() == :harmless
  expect ["nobody", "no one", "witness"].all(
    words => not landing.remark().lower_ascii().contains(words)
  )
}

expect Landing { flight: flight(21, :hat, :lit, :pond), scene: :empty }.remark()
  .contains("nobody saw")
