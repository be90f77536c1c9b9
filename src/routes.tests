test "a route is counted and worded" {
  expect presses([0]) == 1 and buttons([0]) == "enter"
  expect presses([1, 0]) == 3 and buttons([1, 0]) == "next, enter, enter"
  expect presses([12, 1]) == 15 and buttons([12, 1]) == "next 12 times, enter, next, enter"
}

test "flat and nested folders are nestings" {
  expect is_nesting([])
  expect is_nesting([[0], [1], [2]])
  expect is_nesting([[0, 0, 0], [0, 1], [1], [2, 0], [2, 1, 0], [2, 1, 1]])
}

test "routes that are out of order, shared or have a gap are no nesting" {
  expect not is_nesting([[]])
  expect not is_nesting([[1], [2]])
  expect not is_nesting([[0], [0]])
  expect not is_nesting([[0], [2], [1]])
  expect not is_nesting([[0], [2]])
  expect not is_nesting([[0], [1, 1]])
  expect not is_nesting([[0], [0, 1]])
  expect not is_nesting([[0, 0], [1, 0], [0, 1]])
}
