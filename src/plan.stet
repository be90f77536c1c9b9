// The search proposes routes, and this module checks them. Only it can make a Plan.
import ./routes { Route }
import ./saving { Notice, Saving }
import ./search

pub type Plan {
  pub readonly notices: List<Notice>,
  pub readonly new_routes: List<Route>,
  pub readonly relearn: u32,
  pub readonly max_depth: Size?,
  pub readonly saving: Saving,
}
  // Each recording has one route, which is its own, and they're in the recordings' order.
  claim @new_routes.size == @notices.size and routes.is_in_order(@new_routes)

  // No button is counted for an entry that won't be there.
  claim routes.has_no_gaps(@new_routes)

  // A pinned recording keeps its buttons.
  claim every index in 0..min(@notices.size, @new_routes.size) {
    if @notices[index].is_pinned { @new_routes[index] == @notices[index].route }
  }

  // No route goes deeper than the limit.
  claim every route in @new_routes { routes.stays_within(route, @max_depth) }

  // The saving that's reported is the one that these routes bring.
  claim @saving.presses_before - @saving.presses_after
    == saving.presses_saved(@notices, @new_routes)
  claim @saving.relearning == saving.relearning(@notices, @new_routes, @relearn)
  claim @saving.relearning >= 0

// The two plans that the threshold decides between. Unless the card must change, there's no gentle
// one, since it can stay as it is.
pub type Choice { pub readonly best: Plan, pub readonly gentle: Plan? }

// Fails with `search.LostPin` if no nesting within the limit keeps the pins.
pub fn Choice.new(
  notices: [Notice],
  relearn: u32,
  must_change: Bool,
  max_depth: Size? = none,
) -> Choice {
  claim if succeeds {
    is_searched(result, notices, relearn, must_change, max_depth)
  }

  best = plan_of(notices, search.best_routes(notices, relearn, max_depth), relearn, max_depth)
  if not must_change { return Choice { best, gentle: none } }
  gentle = plan_of(notices, search.gentle_routes(notices, relearn, max_depth), relearn, max_depth)
  Choice { best, gentle }
}

// Both plans are the search's answers for these notices and this limit.
pub spec fn is_searched(
  choice: Choice,
  notices: [Notice],
  relearn: u32,
  must_change: Bool,
  max_depth: Size?,
) -> Bool {
  choice.best.notices == notices
    and choice.best.relearn == relearn
    and choice.best.max_depth == max_depth
    and search.best_routes(notices, relearn, max_depth) returns best_routes
    and choice.best.new_routes == best_routes
    and if choice.gentle is some(gentle) {
      must_change
        and gentle.notices == notices
        and gentle.relearn == relearn
        and gentle.max_depth == max_depth
        and search.gentle_routes(notices, relearn, max_depth) returns gentle_routes
        and gentle.new_routes == gentle_routes
    } else {
      not must_change
    }
}

fn plan_of(notices: [Notice], new_routes: [Route], relearn: u32, max_depth: Size?) -> Plan {
  checked(notices, new_routes, relearn, max_depth)
    else panic("the search keeps the order, the pins and the limit")
}

fn checked(notices: [Notice], new_routes: [Route], relearn: u32, max_depth: Size? = none) -> Plan? {
  claim if result is some(plan) { plan.notices == notices and plan.relearn == relearn }
  claim if result is some(plan) {
    plan.new_routes == new_routes and plan.max_depth == max_depth
  }

  if new_routes.size != notices.size or not routes.is_nesting(new_routes) { return none }
  if not new_routes.all(route => routes.is_within(route, max_depth)) { return none }
  for index, notice in notices {
    if notice.is_pinned and new_routes[index] != notice.route { return none }
  }

  Plan {
    notices,
    new_routes,
    relearn,
    max_depth,
    saving: saving.count(notices, new_routes, relearn),
  }
}

// How much cheaper the best plan is than the gentle one, or than the card as it is.
pub fn Choice.saving(self) -> Int {
  claim result == net_saving(@best) - if @gentle is some(gentle) { net_saving(gentle) } else { 0 }

  if @gentle is some(gentle) {
    @best.saving.net() - gentle.saving.net()
  } else {
    @best.saving.net()
  }
}

spec fn net_saving(plan: Plan) -> Int { saving.net_of(plan.notices, plan.new_routes, plan.relearn) }

pub fn Choice.is_worthwhile(self, threshold: Size) -> Bool {
  claim result == (@saving() > threshold)

  // Unless there are changes to make, nobody has to relearn a route for a nesting that takes as
  // many presses as before, or more.
  claim if result and @gentle is none { saving.presses_saved(@best.notices, @best.new_routes) > 0 }

  @saving() > threshold
}

// The plan to carry out. It's none if the card stays as it is.
pub fn Choice.plan(self, threshold: Size) -> Plan? {
  claim result == if @saving() > threshold { some(@best) } else { @gentle }

  if @is_worthwhile(threshold) { @best } else { @gentle }
}
