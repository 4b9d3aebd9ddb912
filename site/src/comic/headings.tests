import ../rules/games { june, morning_of }
import ./reader { says }

test "the line beside the date counts down to the wedding" {
  expect standfirst(7) == "22 days until Aunt Bea's garden wedding."
  expect standfirst(27) == "2 days until Aunt Bea's garden wedding."
  expect standfirst(28) == "The wedding is tomorrow."
  expect (heading(last_strip), standfirst(last_strip))
    == ("The week after", "What went up must come down.")
}

test "day 4's tip warns of the drums that can take the roses from Dad's speech hunt" {
  month = morning_of(29, [june(22, :speech, :roses), june(26, :accordion, :pond)])
  expect says(month, 25, "New plan for the roses: Dad's speech hunt, 26 to 29 June.")
  expect says(month, 29, "These aren't lyrics. MUM! (Grounded 6 days)")
  expect standfirst(4).contains("a new plan takes its spot")
}

expect standfirst(5).contains("favour")
