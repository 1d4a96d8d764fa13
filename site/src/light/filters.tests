test "turning both filters keeps them crossed, even past half a turn" {
  var filters = Filters {}
  filters.turn_both(120)
  expect filters == Filters { back: 120, front: 30 }
  expect filters.are_crossed()
}

test "the front filter turns alone" {
  var filters = Filters {}
  filters.set_twist(10)
  expect filters == Filters { back: 45, front: 55 }
}
