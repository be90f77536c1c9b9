// What a change of routes is worth, counted in presses.
import ./routes { Route }

// A recording's route today, and how it's used. One that's being added has no route yet.
pub data Notice { route: Route?, plays: u32, is_pinned: Bool = false }

pub fn Notice.is_moved_to(self, new_route: [Size]) -> Bool {
  @route is some(route) and route != new_route
}

// Someone who knows a route goes wrong on this many plays after it changes.
const plays_to_relearn = 10

// `relearn` is the presses that one wrong try wastes. A route that's hardly played is hardly
// memorized, so it's cheaper to change.
pub fn Notice.relearning(self, relearn: u32) -> Size {
  claim result == relearn * min(@plays, 10)

  Int(relearn) * min(Int(@plays), plays_to_relearn)
}

pub data Saving { presses_before: Int = 0, presses_after: Int = 0, relearning: Int = 0 }

pub fn Saving.net(self) -> Int { @presses_before - @presses_after - @relearning }

pub fn count(notices: [Notice], new_routes: [Route], relearn: u32) -> Saving {
  require new_routes.size == notices.size
  claim result.presses_before - result.presses_after == presses_saved(notices, new_routes)
  claim result.relearning == relearning(notices, new_routes, relearn)
  claim result.relearning >= 0

  var saving = Saving {}
  for index, notice in notices {
    if notice.route is some(route) {
      saving.presses_before += notice.plays * routes.presses(route)
    }

    saving.presses_after += notice.plays * routes.presses(new_routes[index])
    if notice.is_moved_to(new_routes[index]) { saving.relearning += notice.relearning(relearn) }
  }

  saving
}

pub spec fn net_of(notices: [Notice], new_routes: [Route], relearn: Int) -> Int {
  presses_saved(notices, new_routes) - relearning(notices, new_routes, relearn)
}

// How many fewer presses the counted plays would have taken by the new routes. An added
// recording's took none before.
pub spec fn presses_saved(notices: [Notice], new_routes: [Route]) -> Int {
  range_list(0, min(notices.size, new_routes.size)).sum(
    index => notices[index].plays * (old_length(notices[index]) - route_length(new_routes[index]))
  )
}

spec fn old_length(notice: Notice) -> Int {
  if notice.route is some(route) { route_length(route) } else { 0 }
}

spec fn route_length(route: [Size]) -> Int { route.sum() + route.size }

pub spec fn relearning(notices: [Notice], new_routes: [Route], relearn: Int) -> Int {
  range_list(0, min(notices.size, new_routes.size))
    .sum(index => if notices[index].route is none or notices[index].route == new_routes[index] {
      0
    } else {
      relearn * min(notices[index].plays, 10)
    })
}

test "only changed routes are relearned, each for at most ten plays" {
  notices = [
    Notice { route: [0], plays: 4 },
    Notice { route: [1], plays: 0 },
    Notice { route: [2], plays: 100 },
  ]
  saving = count(notices, [[0, 0], [0, 1], [1]], 5)
  expect saving == Saving { presses_before: 304, presses_after: 208, relearning: 20 + 50 }
  expect saving.net() == 26
  expect count(notices, [[0], [1], [2]], 5).net() == 0
}

test "an added recording costs no relearning" {
  notices = [Notice { route: none, plays: 100 }, Notice { route: [0], plays: 4 }]
  expect count(notices, [[0], [1]], 5)
    == Saving { presses_before: 4, presses_after: 108, relearning: 20 }
}
