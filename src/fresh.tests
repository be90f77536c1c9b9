import ./model

fn best_routes(weights: [Cost], max_depth: Size? = none) -> List<Route> {
  var table = Table.new(weights)
  room = table.prepare(max_depth)
  table.entries_routes(0, weights.size, room, [0])
}

fn cost_of(nesting: [Route], weights: [Cost]) -> Cost {
  var cost: Cost = 0
  for index, route in nesting { cost += weights[index] * model.count_presses(route) }
  cost
}

test "a popular last recording has the others folded away before it" {
  expect best_routes([1, 1, 1, 100]) == [[0, 0], [0, 1], [0, 2], [1]]
}

test "a popular first recording takes one press" {
  expect best_routes([100, 1, 1]) == [[0], [1], [2]]
}

test "no nesting costs less" (drawn: [u8; 5]) {
  weights = drawn[..each(1..=5)].map(weight => Cost(weight))
  best = best_routes(weights)
  least = model.all_nestings(weights.size, 4).map(nesting => cost_of(nesting, weights)).min()
  expect routes.is_nesting(best) and best.size == weights.size
  expect cost_of(best, weights) == least
  expect Table.new(weights).entries_cost(0, weights.size, none) == least
}

test "ever more popular recordings are nested as deep as the limit allows" {
  weights: List<Cost> = [1, 10, 100, 1000, 10_000]
  expect best_routes(weights, 0) == [[0], [1], [2], [3], [4]]
  expect best_routes(weights, 1) == [[0, 0], [0, 1], [0, 2], [0, 3], [1]]
  expect best_routes(weights, 2) == [[0, 0, 0], [0, 0, 1], [0, 0, 2], [0, 1], [1]]
  expect best_routes(weights, 3) == [[0, 0, 0, 0], [0, 0, 0, 1], [0, 0, 1], [0, 1], [1]]
  expect best_routes(weights, 4) == best_routes(weights)
}

test "no nesting within a limit costs less" (drawn: [u8; 5]) {
  (count, max_depth) = (each(1..=5), each(0..=3))
  weights = drawn[..count].map(weight => Cost(weight) * Cost(weight))
  best = best_routes(weights, max_depth)
  allowed = model.all_nestings(count, max_depth + 1)
  expect allowed.has(best)
  expect cost_of(best, weights) == allowed.map(nesting => cost_of(nesting, weights)).min()
}

test "no layer is built for more room than any run would use" {
  var table = Table.new([1, 10, 100, 1000, 10_000])
  expect table.prepare(1_000_000) is none and table.prepare(4) is none
  expect table.limited.is_empty()
  expect table.prepare(2) == 2 and table.limited.size == 3
}
