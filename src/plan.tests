fn three_notices(is_last_pinned: Bool = false) -> List<Notice> {
  [
    Notice { route: [0], plays: 4 },
    Notice { route: [1], plays: 0 },
    Notice { route: [2], plays: 100, is_pinned: is_last_pinned },
  ]
}

test "a saving has to exceed the threshold, and not just reach it" {
  choice = Choice.new(three_notices(), 5, must_change: false)
  expect choice.saving() == 26
  expect choice.plan(25) == choice.best and choice.plan(26) is none
}

test "a plan that changes nothing isn't worthwhile" {
  expect not Choice.new(three_notices(is_last_pinned: true), 5, must_change: false).is_worthwhile(0)
  expect not Choice.new([], 5, must_change: false).is_worthwhile(0)
}

test "routes that drop a recording, swap two or move a pin are refused" {
  expect checked(three_notices(), [[0, 0], [0, 1], [1]], 5) is not none
  expect checked(three_notices(), [[0], [1]], 5) is none
  expect checked(three_notices(), [[0], [2], [1]], 5) is none
  expect checked(three_notices(is_last_pinned: true), [[0, 0], [0, 1], [1]], 5) is none
}

test "with changes, the saving is over the gentle plan, which is used unless that's enough" {
  notices = three_notices() + [Notice { route: none, plays: 10 }]
  choice = Choice.new(notices, 5, must_change: true)
  expect choice.saving() == 26 + 10
  expect choice.plan(36)?.new_routes == [[0], [1], [2], [3]]
  expect choice.plan(35)?.new_routes == [[0, 0], [0, 1], [1], [2]]
}

test "routes that go past the limit are refused" {
  expect checked(three_notices(), [[0, 0], [0, 1], [1]], 5, max_depth: 1) is not none
  expect checked(three_notices(), [[0, 0], [0, 1], [1]], 5, max_depth: 0) is none
}

test "the saving is that of the best nesting within the limit" {
  expect Choice.new(three_notices(), 5, must_change: false, max_depth: 1).saving() == 26
  expect Choice.new(three_notices(), 5, must_change: false, max_depth: 0).saving() == 0
}
