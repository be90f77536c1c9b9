// The search proposes routes, and this module checks them. Only it can make a Plan.
import ./routes { Route }
import ./saving { Notice, Saving }
import ./search

pub type Plan {
  pub readonly notices: List<Notice>,
  pub readonly new_routes: List<Route>,
  pub readonly relearn: u32,
  pub readonly saving: Saving,
}
  // Each recording has one route, which is its own, and they're in the recordings' order.
  claim @new_routes.size == @notices.size and routes.is_in_order(@new_routes)

  // No button is counted for an entry that won't be there.
  claim routes.has_no_gaps(@new_routes)

  // A pinned recording keeps its buttons.
  claim every index in 0..min(@notices.size, @new_routes.size) {
    if @notices[index].is_pinned { @new_routes[index] == @notices[index].route }
  }

  // The saving that's reported is the one that these routes bring.
  claim @saving.presses_before - @saving.presses_after
    == saving.presses_saved(@notices, @new_routes)
  claim @saving.relearning == saving.relearning(@notices, @new_routes, @relearn)
  claim @saving.relearning >= 0

pub fn Plan.new(notices: [Notice], relearn: u32) -> Plan {
  claim if succeeds { result.notices == notices and result.relearn == relearn }
  claim if succeeds {
    search.best_routes(notices, relearn) returns found and result.new_routes == found
  }

  checked(notices, search.best_routes(notices, relearn), relearn)
    else panic("the search keeps the order and the pins")
}

fn checked(notices: [Notice], new_routes: [Route], relearn: u32) -> Plan? {
  claim if result is some(plan) { plan.notices == notices and plan.relearn == relearn }
  claim if result is some(plan) { plan.new_routes == new_routes }

  if new_routes.size != notices.size or not routes.is_nesting(new_routes) { return none }
  for index, notice in notices {
    if notice.is_pinned and new_routes[index] != notice.route { return none }
  }

  Plan { notices, new_routes, relearn, saving: saving.count(notices, new_routes, relearn) }
}

pub fn Plan.is_worthwhile(self, threshold: Size) -> Bool {
  spec saved = saving.presses_saved(@notices, @new_routes)
  claim result == (saved - saving.relearning(@notices, @new_routes, @relearn) > threshold)

  // Nobody has to relearn a route for a nesting that takes as many presses as before, or more.
  claim if result { saved > 0 }

  @saving.net() > threshold
}
