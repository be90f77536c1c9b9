// The player's buttons, and the routes that they take to a recording.
//
// The player starts on the first entry of the top folder. Next moves on by one entry. Enter plays a
// recording, or opens a folder at its first entry. Back only undoes an enter, so no route needs it.

// The position to choose in each folder from the top down, counting from 0. So [2, 0] is the first
// entry of the top folder's third entry.
pub type Route = List<Size>

// Each position takes that many presses of next, and one of enter.
pub fn presses(route: [Size]) -> Int {
  claim result == route.sum() + route.size

  var total = route.size
  for position in route { total += position }
  total
}

// Words a route so that it's short to hear from a screen reader, as in "next 2 times, enter".
pub fn buttons(route: [Size]) -> Text {
  claim result == in_words(route)

  route
    .map(position => match position {
      0 => "enter"
      1 => "next, enter"
      else => "next {position} times, enter"
    })
    .join(", ")
}

// In each folder, next is pressed as many times as the position says, and then enter.
pub spec fn in_words(route: [Size]) -> [u8] {
  route.map(position => next_in_words(position) + "enter").join(", ")
}

spec fn next_in_words(times: Int) -> [u8] {
  if times == 0 { return "" }
  if times == 1 { "next, " } else { "next " + signed_decimal(times) + " times, " }
}

// Whether a route leads into no more than `max_depth` folders, if there is such a limit.
pub fn is_within(route: [Size], max_depth: Size?) -> Bool {
  claim result == stays_within(route, max_depth)

  most = max_depth else return true
  route.size <= most + 1
}

// Each enter opens a folder, but for the last, which plays the recording.
pub spec fn stays_within(route: [Size], max_depth: Size?) -> Bool {
  if max_depth is some(most) { route.size - 1 <= most } else { true }
}

// The routes part in some folder, where `first` takes an earlier entry. So they lead to different
// entries, and neither goes through the other's recording.
pub spec fn comes_before(first: [Size], second: [Size]) -> Bool {
  any level in 0..min(first.size, second.size) { parts_at(first, second, level) }
}

spec fn parts_at(first: [Size], second: [Size], level: Int) -> Bool {
  0 <= level < min(first.size, second.size)
    and first[level] < second[level]
    and every above in 0..level { first[above] == second[above] }
}

pub spec fn is_in_order(routes: [Route]) -> Bool {
  every later in 0..routes.size {
    every earlier in 0..later { comes_before(routes[earlier], routes[later]) }
  }
}

// Each route ends with an enter, and each press of next leaves an entry that's really there. If one
// were missing, the player would count differently, and the buttons would play something else.
pub spec fn has_no_gaps(routes: [Route]) -> Bool {
  every index, route in routes {
    route.size > 0 and every level in 0..route.size {
      route[level] == 0 or any earlier in 0..index { is_just_before(routes[earlier], route, level) }
    }
  }
}

spec fn is_just_before(first: [Size], second: [Size], level: Int) -> Bool {
  parts_at(first, second, level) and first[level] + 1 == second[level]
}

// Whether folders can give recordings these routes, in this order, with no position left empty.
pub fn is_nesting(routes: [Route]) -> Bool {
  claim if result { is_in_order(routes) }
  claim if result { has_no_gaps(routes) }

  first = routes.first() else return true
  if first.is_empty() or first.any(position => position != 0) { return false }
  for index in 1..routes.size {
    if not directly_follows(routes[index - 1], routes[index]) { return false }
  }

  true
}

// Whether `route` takes the next entry in one of `previous`'s folders, and first entries after it.
fn directly_follows(previous: [Size], route: [Size]) -> Bool {
  claim if result { comes_before(previous, route) }

  level = route.find_last_where(position => position != 0) else return false
  if level >= previous.size or route[level] != previous[level] + 1 { return false }
  if route[..level] != previous[..level] { return false }
  true
}

// The first and last recordings that a folder holds.
pub data Span { first: Size, last: Size }

// Finds each folder's span, by the route to that folder. Each comes before those that it holds.
pub fn folder_spans(nesting: [Route]) -> Map<Route, Span> {
  var spans = Map<Route, Span>()
  for index, route in nesting {
    for depth in 1..route.size {
      spans.get_or_insert(route[..depth], Span { first: index, last: index }).last = index
    }
  }

  spans
}
