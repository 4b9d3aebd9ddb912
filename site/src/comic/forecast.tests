import ../rules/games { june, morning_of }

test "the forecast is of next week, with the plans that have been made and no others" {
  month = morning_of(4, [june(2, :ball, :pond)])
  expect forecast(month, none).shot is :forecast(before, _, _)
    and before.at(:lawn) == :busy(:washing)
  later = morning_of(5, [june(2, :ball, :pond)])
  expect forecast(later, none).shot is :forecast(after, _, _)
    and after.at(:lawn) == :busy(:trampoline)
}
