import ./model

fn best_routes(weights: [Cost]) -> List<Route> {
  Table.new(weights).entries_routes(0, weights.size, [0])
}

fn cost_of(nesting: [Route], weights: [Cost]) -> Cost {
  var cost: Cost = 0
  for index, route in nesting { cost += weights[index] * model.count_presses(route) }
  cost
}

test "a popular last recording has the others folded away before it" {
  expect best_routes([1, 1, 1, 100]) == [[0, 0], [0, 1], [0, 2], [1]]
}

test "a popular first recording takes one press" {
  expect best_routes([100, 1, 1]) == [[0], [1], [2]]
}

test "no nesting costs less" (drawn: [u8; 5]) {
  weights = drawn[..each(1..=5)].map(weight => Cost(weight))
  best = best_routes(weights)
  least = model.all_nestings(weights.size, 4).map(nesting => cost_of(nesting, weights)).min()
  expect routes.is_nesting(best) and best.size == weights.size
  expect cost_of(best, weights) == least
  expect Table.new(weights).entries_cost(0, weights.size) == least
}
