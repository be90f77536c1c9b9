import random
import ./least
import ./model { Nesting }

fn flat(plays: [u32], pinned: [Size] = []) -> List<Notice> {
  List.filled_by(plays.size, index => Notice {
    route: [index],
    plays: plays[index],
    is_pinned: pinned.has(index),
  })
}

// What the search promises to make least, in order of importance. It's none if a pin has moved.
fn score(notices: [Notice], nesting: Nesting, relearn: Int) -> (Int, Int, Int)? {
  var cost = 0, moved = 0, length = 0
  for index, notice in notices {
    presses = model.count_presses(nesting[index])
    cost += notice.plays * presses
    length += presses
    if notice.route is some(route) and nesting[index] != route {
      if notice.is_pinned { return none }
      cost += relearn * min(Int(notice.plays), 10)
      moved += 1
    }
  }

  (cost, moved, length)
}

// The score of every nesting that keeps the pins, with at most `depth` entries in a route.
fn listed_scores(notices: [Notice], relearn: Int, depth: Size) -> List<(Int, Int, Int)> {
  model.all_nestings(notices.size, depth).filter_map(nesting => score(notices, nesting, relearn))
}

// One of the listed nestings, of up to `most` recordings and `depth` entries in a route.
fn drawn_small_nesting(edit rng: random.Rng, most: Size, depth: Size) -> Nesting {
  rng.choice(model.all_nestings(1 + rng.below(most), depth)) else panic("there's one")
}

// Any nesting may come of this, even one with a folder that holds only another folder.
fn drawn_nesting(edit rng: random.Rng, count: Size) -> Nesting {
  one_in = 2 + rng.below(8)
  var nesting = Nesting(), route: Route = [0]
  for _ in 0..count {
    while rng.below(one_in + 1) == 0 { route.push(0) }
    nesting.push(route)
    while route.size > 1 and rng.below(one_in) == 0 { _ = route.pop() }
    route[route.size - 1] += 1
  }

  nesting
}

type Popularity = few_favorites | even | mostly_unplayed | near_the_limit

fn drawn_plays(edit rng: random.Rng, popularity: Popularity) -> u32 {
  u32(match popularity {
    :few_favorites => 2000 / (1 + rng.below(200))
    :even => 8 + rng.below(5)
    :mostly_unplayed => rng.below(4) / 2 * rng.below(4)
    :near_the_limit => u32.max_value() - rng.below(3)
  })
}

fn added(plays: u32) -> Notice { Notice { route: none, plays } }

fn drawn_notices(
  edit rng: random.Rng,
  old_routes: Nesting,
  popularity: Popularity,
  pins_in_20: Int,
) -> List<Notice> {
  old_routes.map(route => Notice {
    route,
    plays: drawn_plays(edit rng, popularity),
    is_pinned: rng.below(20) < pins_in_20,
  })
}

fn drawn_unchanged(
  edit rng: random.Rng,
  old_routes: Nesting,
  popularity: Popularity,
) -> List<Notice> {
  pins_in_20 = rng.below(3).pow(2)
  drawn_notices(edit rng, old_routes, popularity, pins_in_20)
}

// Withdraws some of the old recordings, and adds others. At least one is left.
fn drawn_changes(
  edit rng: random.Rng,
  old_routes: Nesting,
  popularity: Popularity,
) -> List<Notice> {
  (one_in, pins_in_20) = (2 + rng.below(old_routes.size), rng.below(4).pow(2))
  staying = old_routes.filter(_ => rng.below(one_in) != 0)
  var notices = drawn_notices(edit rng, staying, popularity, pins_in_20)
  for _ in 0..max(rng.below(3), 1 - notices.size) {
    notices.insert(rng.below(notices.size + 1), added(drawn_plays(edit rng, popularity)))
  }

  notices
}

// Half of these cards have changes.
fn drawn_card(edit rng: random.Rng, most: Size, popularity: Popularity) -> List<Notice> {
  old_routes = drawn_nesting(edit rng, 1 + rng.below(most))
  if rng.below(2) == 0 { return drawn_changes(edit rng, old_routes, popularity) }
  drawn_unchanged(edit rng, old_routes, popularity)
}

fn unpinned_from(first: Size, notices: [Notice]) -> List<Notice> {
  List.filled_by(notices.size, index => Notice {
    ..notices[index],
    is_pinned: notices[index].is_pinned and index < first,
  })
}

// Expects the search to find a nesting with the least score there is, and returns that nesting.
fn expect_least(
  notices: [Notice],
  relearn: u32,
  is_gentle: Bool = false,
  max_depth: Size? = none,
) -> Nesting {
  best = if is_gentle {
    gentle_routes(notices, relearn, max_depth)
  } else {
    best_routes(notices, relearn, max_depth)
  }

  if max_depth is some(most) { expect depth_of(best) <= most }
  expect best.size == notices.size and routes.is_nesting(best)
  found = score(notices, best, relearn) else panic("a pinned recording moved")
  expect least.ranked(found, is_gentle) == least.score(notices, relearn, is_gentle, max_depth)
  best
}

fn depth_of(nesting: Nesting) -> Size { nesting.map(route => Size(route.size - 1)).max() else 0 }

// Expects the best nesting and the gentle one to score least. If a pin is lost instead, it has to
// be the first that no nesting keeps together with those before it.
fn expect_least_or_lost_pin(notices: [Notice], relearn: u32, max_depth: Size? = none) {
  for is_gentle in [false, true] {
    _ = expect_least(notices, relearn, is_gentle, max_depth) catch LostPin(lost) {
      (earlier, with_it) =
        (unpinned_from(lost.index, notices), unpinned_from(lost.index + 1, notices))
      expect least.score(earlier, relearn, max_depth: max_depth) is not none
      expect least.score(with_it, relearn, max_depth: max_depth) is none
    }
  }
}

test "a favorite at the end is brought forward, unless relearning costs more" {
  notices = flat([1, 1, 1, 1, 20])
  expect best_routes(notices, 0) == [[0, 0], [0, 1], [0, 2], [0, 3], [1]]
  expect best_routes(notices, 5) == [[0], [1], [2], [3], [4]]
}

test "the recordings on each side of a pin are nested around it" {
  expect best_routes(flat([0, 0, 0, 0, 0, 0, 50], pinned: [2]), 0)
    == [[0], [1], [2], [3, 0], [3, 1], [3, 2], [4]]
}

test "nothing moves if nothing is played" {
  expect best_routes(flat([0, 0, 0, 0, 0]), 0) == [[0], [1], [2], [3], [4]]
  expect best_routes([], 0) == []
}

// Drawn cards seldom set one part of a score against the whole of the next part.
test "one counted press outweighs moving many, and one move outweighs much longer routes" {
  unplayed = flat(List.filled(80, u32(0)))
  expect best_routes(unplayed, 0) == unplayed.filter_map(notice => copy notice.route)

  var notices = List.filled_by(80, index => Notice { route: [index / 40, index % 40], plays: 0 })
  notices.push(Notice { route: [2], plays: 1 })
  expect expect_least(notices, 0)[80] == [1]
}

test "the largest counts don't overflow" {
  most = u32.max_value()
  best = best_routes(flat(List.filled(100, most)), most)
  expect best.size == 100 and routes.is_nesting(best)
}

test "no nesting scores better, from any old one" (seed: u64) {
  var rng = random.new(seed)
  depth = 1 + rng.below(3)
  old_routes = drawn_small_nesting(edit rng, 5, depth)
  var notices = drawn_notices(edit rng, old_routes, :even, pins_in_20: 4)

  // Small plays of every scale set the presses against the relearning.
  for edit notice in notices {
    notice.plays = u32(rng.below(4).pow(rng.below(5)) * rng.below(3))
  }

  relearn = u32(rng.below(4))

  found = score(notices, expect_least(notices, relearn), relearn) else panic("it keeps the pins")
  expect listed_scores(notices, relearn, 4).all(other => found <= other)
}

test "no nesting of any depth scores better, from any old one of up to 80 recordings" (
  seed: u64,
  popularity: Popularity,
) {
  set_time_limit(120s)
  var rng = random.new(seed)
  most = if rng.below(4) == 0 { 80 } else { 20 }
  old_routes = drawn_nesting(edit rng, 1 + rng.below(most))
  notices = drawn_unchanged(edit rng, old_routes, popularity)
  _ = expect_least(notices, u32(rng.below(4).pow(3)))
}

test "no nesting scores better for an ordinary card, at first or when its favorites change" {
  set_time_limit(120s)
  (count, popularity) = (each(80, 120), each(Popularity.all))
  var rng = random.new(80)
  var notices = flat(List.filled_by(count, _ => drawn_plays(edit rng, popularity)))
  nested = expect_least(notices, 1)
  expect nested.any(route => route.size >= 5)

  for index, route in nested {
    plays = if index % 25 == 12 { 5000 } else { drawn_plays(edit rng, popularity) }
    notices[index] = Notice { route, plays, is_pinned: index == 20 }
  }

  // The hard case is where some routes are worth keeping and others aren't.
  renested = expect_least(notices, 5)
  kept = List.filled_by(count, index => renested[index] == nested[index]).count(is_kept => is_kept)
  expect 1 < kept < count
}

test "a second search with the same counts moves nothing" (seed: u64) {
  var rng = random.new(seed)
  var notices = flat(List.filled_by(40, _ => u32(rng.below(10).pow(3))), pinned: [rng.below(80)])
  relearn = u32(rng.below(20))
  best = best_routes(notices, relearn)
  for index, route in best { notices[index].route = route }
  expect best_routes(notices, relearn) == best
}

test "an added recording shares a folder, so that a later pin is kept" {
  notices = flat([50, 5, 100], pinned: [2])
  expect best_routes(notices[..1] + [added(20)] + notices[1..], 5) == [[0], [1, 0], [1, 1], [2]]
}

test "a withdrawn recording's position is filled, so that a later pin is kept" {
  notices = [
    Notice { route: [0, 0], plays: 0 },
    Notice { route: [0, 1], plays: 0 },
    Notice { route: [2], plays: 9, is_pinned: true },
  ]
  expect best_routes(notices, 5) == [[0, 0], [1], [2]]
}

test "a pin is lost if there's no room before it, or too few recordings to fill what's there" {
  notices = flat([9, 9, 9, 9], pinned: [0, 2, 3])
  expect best_routes([added(0)] + notices, 5) fails LostPin { index: 1 }
  expect best_routes(notices[..3] + [added(0)] + notices[3..], 5) fails LostPin { index: 4 }
  expect best_routes(notices[..1] + notices[2..], 5) fails LostPin { index: 1 }
}

test "after changes, no listed nesting beats the slow model, or keeps pins that it can't" (
  seed: u64,
  popularity: Popularity,
) {
  var rng = random.new(seed)
  old_routes = drawn_small_nesting(edit rng, 3, 2)
  notices = drawn_changes(edit rng, old_routes, popularity)
  relearn = rng.below(4)
  scores = listed_scores(notices, relearn, 4)
  for is_gentle in [false, true] {
    found = least.score(notices, relearn, is_gentle)
    expect (found is none) == scores.is_empty()
    lowest = found else continue
    expect scores.all(other => lowest <= least.ranked(other, is_gentle))
  }
}

test "after changes, no nesting scores better, or none keeps the pin that's named" (
  seed: u64,
  popularity: Popularity,
) {
  set_time_limit(120s)
  var rng = random.new(seed)
  most = if rng.below(8) == 0 { 50 } else { 12 }
  old_routes = drawn_nesting(edit rng, 1 + rng.below(most))
  notices = drawn_changes(edit rng, old_routes, popularity)
  expect_least_or_lost_pin(notices, u32(rng.below(4).pow(3)))
}

test "the gentle nesting keeps one more route, however many presses that takes" {
  most = u32.max_value()
  notices = flat(List.filled(99, u32(0)) + [most]) + [added(most)]
  expect gentle_routes(notices, most) == notices.filter_map(notice => copy notice.route) + [[100]]
}

test "a pin is lost if it's past the limit, or if those before it no longer fit" {
  notices = [
    Notice { route: [0, 0], plays: 9 },
    Notice { route: [0, 1, 0], plays: 9, is_pinned: true },
    Notice { route: [1], plays: 9, is_pinned: true },
  ]
  expect best_routes(notices, 5, max_depth: 2) == [[0, 0], [0, 1, 0], [1]]
  expect best_routes(notices, 5, max_depth: 1) fails LostPin { index: 1 }

  freed = [notices[0], Notice { ..notices[1], is_pinned: false }, notices[2]]
  expect best_routes(freed, 5, max_depth: 1) == [[0, 0], [0, 1], [1]]
  expect best_routes(freed, 5, max_depth: 0) fails LostPin { index: 2 }
}

test "within a limit, the slow model gives the least score of the listed nestings" (
  seed: u64,
  popularity: Popularity,
) {
  var rng = random.new(seed)
  old_routes = drawn_small_nesting(edit rng, 3, 3)
  notices = drawn_changes(edit rng, old_routes, popularity)
  (relearn, max_depth) = (rng.below(4), rng.below(4))
  scores = listed_scores(notices, relearn, max_depth + 1)
  for is_gentle in [false, true] {
    expect least.score(notices, relearn, is_gentle, max_depth)
      == scores.map(other => least.ranked(other, is_gentle)).min()
  }
}

test "within a limit, no nesting scores better, or none keeps the pin that's named" (
  seed: u64,
  popularity: Popularity,
) {
  set_time_limit(120s)
  var rng = random.new(seed)
  most = if rng.below(8) == 0 { 40 } else { 12 }
  notices = drawn_card(edit rng, most, popularity)
  (relearn, max_depth) = (u32(rng.below(4).pow(3)), rng.below(6))
  expect_least_or_lost_pin(notices, relearn, max_depth)
}

test "no nesting scores better for a card of 80, at first or when it's brought within a limit" {
  set_time_limit(120s)
  (max_depth, popularity) = (each(1, 3), each(Popularity.all))
  var rng = random.new(80)
  var notices = flat(List.filled_by(80, _ => drawn_plays(edit rng, popularity)))
  expect depth_of(expect_least(notices, 1, max_depth: max_depth)) == max_depth

  nested = best_routes(notices, 1)
  expect depth_of(nested) > max_depth
  for index, route in nested { notices[index].route = route }
  for is_gentle in [false, true] { _ = expect_least(notices, 5, is_gentle, max_depth) }
}

test "a limit that the chosen nesting meets anyway changes nothing, even among ties" (
  seed: u64,
  popularity: Popularity,
) {
  var rng = random.new(seed)
  notices = unpinned_from(0, drawn_card(edit rng, 40, popularity))
  relearn = u32(rng.below(4).pow(3))
  (best, gentle) = (best_routes(notices, relearn), gentle_routes(notices, relearn))
  for spare in [0, 1, 1_000_000] {
    expect best_routes(notices, relearn, depth_of(best) + spare) == best
    expect gentle_routes(notices, relearn, depth_of(gentle) + spare) == gentle
  }
}
