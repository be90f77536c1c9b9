import random
import ./model { Nesting }

fn flat(plays: [u32], pinned: [Size] = []) -> List<Notice> {
  List.filled_by(plays.size, index => Notice {
    route: [index],
    plays: plays[index],
    is_pinned: pinned.has(index),
  })
}

// What the search promises to make least, in order of importance. It's none if a pin has moved.
fn score(notices: [Notice], nesting: Nesting, relearn: Int) -> (Int, Int, Int)? {
  var cost = 0, moved = 0, length = 0
  for index, notice in notices {
    presses = model.count_presses(nesting[index])
    cost += notice.plays * presses
    length += presses
    if nesting[index] != notice.route {
      if notice.is_pinned { return none }
      cost += relearn * min(Int(notice.plays), 10)
      moved += 1
    }
  }

  (cost, moved, length)
}

test "a favorite at the end is brought forward, unless relearning costs more" {
  notices = flat([1, 1, 1, 1, 20])
  expect best_routes(notices, 0) == [[0, 0], [0, 1], [0, 2], [0, 3], [1]]
  expect best_routes(notices, 5) == [[0], [1], [2], [3], [4]]
}

test "the recordings on each side of a pin are nested around it" {
  expect best_routes(flat([0, 0, 0, 0, 0, 0, 50], pinned: [2]), 0)
    == [[0], [1], [2], [3, 0], [3, 1], [3, 2], [4]]
}

test "nothing moves if nothing is played" {
  expect best_routes(flat([0, 0, 0, 0, 0]), 0) == [[0], [1], [2], [3], [4]]
  expect best_routes([], 0) == []
}

test "the largest counts don't overflow" {
  most = u32.max_value()
  best = best_routes(flat(List.filled(100, most)), most)
  expect best.size == 100 and routes.is_nesting(best)
}

test "no nesting scores better, from any old one" (seed: u64) {
  var rng = random.new(seed)
  count = 1 + rng.below(5)
  old_routes = rng.choice(model.all_nestings(count, 1 + rng.below(3))) else panic("there's one")
  notices = old_routes.map(route => Notice {
    route,
    plays: u32(rng.below(4).pow(rng.below(5)) * rng.below(3)),
    is_pinned: rng.below(5) == 0,
  })

  relearn = u32(rng.below(4))

  best = best_routes(notices, relearn)
  expect best.size == count and routes.is_nesting(best)
  found = score(notices, best, relearn) else panic("a pinned recording moved")
  for nesting in model.all_nestings(count, 4) {
    if score(notices, nesting, relearn) is some(other) { expect found <= other }
  }
}

// The model can't list the nestings of a card this large.
test "a second search with the same counts moves nothing" (seed: u64) {
  var rng = random.new(seed)
  var notices = flat(List.filled_by(40, _ => u32(rng.below(10).pow(3))), pinned: [rng.below(80)])
  relearn = u32(rng.below(20))
  best = best_routes(notices, relearn)
  for index, route in best { notices[index].route = route }
  expect best_routes(notices, relearn) == best
}
