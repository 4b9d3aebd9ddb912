test "only a thing that's spinning, blaring, wriggling or fluttering moves about" {
  moving = Condition.all.filter(condition => tilt(condition, 0.1) != tilt(condition, 0))
  expect moving == [:spinning, :blaring, :wriggling, :fluttering]
}
