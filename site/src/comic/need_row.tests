import ../rules/games { june, morning_of }
import ../story/things { Spot }
import ./reader { read, says }

test "Rory's need is an aside if the ball is at home, and a fuss if it isn't" {
  expect read(morning_of(5), 5)
    == ["Rory needs the ball for kicking at the shed. It's just where it should be."]
  expect read(morning_of(5, [june(2, :ball, :pond)]), 5) == [
    "Rory needs the ball for kicking at the shed. Pip: Have you tried looking in Wednesday?",
    "Rory: Fine. I'll get a trampoline and BE the ball.",
    "New plan for the lawn: Rory's trampoline, 10 to 12 June.",
  ]
}

test "Pip's excuse for a missing thing depends on the day that she threw it" {
  expect says(
    morning_of(3, [june(1, :phone, :roses)]),
    3,
    "Pip: I expect it'll turn up. On Tuesday.",
  )
  expect says(morning_of(7, [june(4, :pie, :roses)]), 7, "Pip: It's all a bit up in the air.")
  expect says(
    morning_of(12, [june(7, :hat, :roses)]),
    12,
    "Pip: It isn't lost. It's early for Monday.",
  )
}

test "a fuss's last panel shows the plan that its caption names" (picks: List<u8>, asks: List<u8>) {
  month = games.played(picks, asks: asks)
  for need in needs {
    :panels([_, _, last]) = need_tier(need, month.sky, month.favours) else continue
    expect last.shot is :new_plan(garden, spot, _)
      and last.caption.starts_with("New plan for the {spot.name}: {garden.at(spot).title()}, ")
  }
}

const cancelling = "Gran: Cancel the toast. We're dancing to Rory's drums."
const dancing = "Gran: Then we're dancing to Rory's drums."

test "Gran doesn't cancel a toast that has moved to the patio" {
  var month = morning_of(23, [june(2, :gnome, :roses), june(22, :ball, :patio)])
  games.ask_for(edit month, :ball)
  games.own_up_until(edit month, 26)
  expect month.choose(:throw(:accordion, :lawn))
  games.own_up_until(edit month, 29)
  expect read(month, 27)[1] == dancing
  expect Garden.on(month.sky, month.favours, 29).at(:roses) == :busy(:band)
  expect says(month, 29, "The ball lands on the patio.")
  expect says(
    month,
    29,
    "Dad's toast. Dad: That's got the cork out! To the happy couple! (3 gold stars)",
  )
}

test "Gran cancels the toast at the roses, unless Dad's search has ended it already" {
  accordion = june(26, :accordion, :lawn)
  month = morning_of(29, [accordion])
  expect read(month, 27)[1] == cancelling
  expect Spot.all.all(spot => Garden.on(month.sky, month.favours, 29).at(spot) != :busy(:toast))
  expect read(morning_of(29, [june(24, :speech, :pond), accordion]), 27)[1] == dancing
}
