fn three_notices(is_last_pinned: Bool = false) -> List<Notice> {
  [
    Notice { route: [0], plays: 4 },
    Notice { route: [1], plays: 0 },
    Notice { route: [2], plays: 100, is_pinned: is_last_pinned },
  ]
}

test "a saving has to exceed the threshold, and not just reach it" {
  plan = Plan.new(three_notices(), 5)
  expect plan.saving.net() == 26
  expect plan.is_worthwhile(25) and not plan.is_worthwhile(26)
}

test "a plan that changes nothing isn't worthwhile" {
  expect not Plan.new(three_notices(is_last_pinned: true), 5).is_worthwhile(0)
  expect not Plan.new([], 5).is_worthwhile(0)
}

test "routes that drop a recording, swap two or move a pin are refused" {
  expect checked(three_notices(), [[0, 0], [0, 1], [1]], 5) is not none
  expect checked(three_notices(), [[0], [1]], 5) is none
  expect checked(three_notices(), [[0], [2], [1]], 5) is none
  expect checked(three_notices(is_last_pinned: true), [[0, 0], [0, 1], [1]], 5) is none
}
