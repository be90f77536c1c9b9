import ./model

test "a route is counted and worded" {
  expect presses([0]) == 1 and buttons([0]) == "enter"
  expect presses([1, 0]) == 3 and buttons([1, 0]) == "next, enter, enter"
  expect presses([12, 1]) == 15 and buttons([12, 1]) == "next 12 times, enter, next, enter"
}

test "a limit counts the folders on a route, and not the top" {
  expect is_within([7], 0) and not is_within([0, 0], 0)
  expect is_within([3, 9], 1) and not is_within([0, 0, 0], 1)
  expect is_within([0, 0, 0], none)
}

// Presses what the words say, and returns the position at each enter.
fn follow(words: Str) -> List<Int> {
  var entered = List<Int>(), position = 0
  for phrase in words.split(',') {
    match phrase.words().list() {
      ["enter"] => entered.push(replace(edit position, 0))
      ["next"] => position += 1
      ["next", times, "times"] => position += (times.to_int() else panic("{times} isn't a number"))
      else => panic("there's no button for {phrase}")
    }
  }

  expect position == 0
  entered
}

test "someone who follows a route's words takes that route" (first: u16, rest: List<u16>) {
  route: Route = ([first] + rest).map(position => Size(position))
  expect follow(buttons(route)) == route.map(position => Int(position))
}

test "flat and nested folders are nestings" {
  expect is_nesting([])
  expect is_nesting([[0], [1], [2]])
  expect is_nesting([[0, 0, 0], [0, 1], [1], [2, 0], [2, 1, 0], [2, 1, 1]])
}

test "every nesting of a few recordings is accepted" {
  for nesting in model.all_nestings(each(1..=5), 4) { expect is_nesting(nesting) }
}

test "routes that are out of order, shared or have a gap are no nesting" {
  expect not is_nesting([[]])
  expect not is_nesting([[1], [2]])
  expect not is_nesting([[0], [0]])
  expect not is_nesting([[0], [2], [1]])
  expect not is_nesting([[0], [2]])
  expect not is_nesting([[0], [1, 1]])
  expect not is_nesting([[0], [0, 1]])
  expect not is_nesting([[0, 0], [1, 0], [0, 1]])
}
