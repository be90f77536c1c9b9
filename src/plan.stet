// The search proposes routes, and this module checks them. Only it can make a Plan.
import ./routes { Route }
import ./saving { Notice, Saving }
import ./search

pub type Plan {
  pub readonly notices: List<Notice>,
  pub readonly new_routes: List<Route>,
  pub readonly relearn: u32,
  pub readonly saving: Saving,
}
  // Each recording has one route, which is its own, and they're in the recordings' order.
  claim @new_routes.size == @notices.size and routes.is_in_order(@new_routes)

  // No button is counted for an entry that won't be there.
  claim routes.has_no_gaps(@new_routes)

  // A pinned recording keeps its buttons.
  claim every index in 0..min(@notices.size, @new_routes.size) {
    if @notices[index].is_pinned { @new_routes[index] == @notices[index].route }
  }

  // The saving that's reported is the one that these routes bring.
  claim @saving.presses_before - @saving.presses_after
    == saving.presses_saved(@notices, @new_routes)
  claim @saving.relearning == saving.relearning(@notices, @new_routes, @relearn)
  claim @saving.relearning >= 0

// The two plans that the threshold decides between. If nothing is added, replaced or withdrawn,
// there's no gentle one, since the card can stay as it is.
pub type Choice { pub readonly best: Plan, pub readonly gentle: Plan? }

// Fails with `search.LostPin` if no nesting keeps the pins.
pub fn Choice.new(notices: [Notice], relearn: u32, has_changes: Bool) -> Choice {
  claim if succeeds { is_searched(result, notices, relearn, has_changes) }

  best = plan_of(notices, search.best_routes(notices, relearn), relearn)
  if not has_changes { return Choice { best, gentle: none } }
  Choice { best, gentle: plan_of(notices, search.gentle_routes(notices, relearn), relearn) }
}

// Both plans are the search's answers for these notices.
pub spec fn is_searched(
  choice: Choice,
  notices: [Notice],
  relearn: u32,
  has_changes: Bool,
) -> Bool {
  choice.best.notices == notices
    and choice.best.relearn == relearn
    and search.best_routes(notices, relearn) returns best_routes
    and choice.best.new_routes == best_routes
    and if choice.gentle is some(gentle) {
      has_changes
        and gentle.notices == notices
        and gentle.relearn == relearn
        and search.gentle_routes(notices, relearn) returns gentle_routes
        and gentle.new_routes == gentle_routes
    } else {
      not has_changes
    }
}

fn plan_of(notices: [Notice], new_routes: [Route], relearn: u32) -> Plan {
  checked(notices, new_routes, relearn) else panic("the search keeps the order and the pins")
}

fn checked(notices: [Notice], new_routes: [Route], relearn: u32) -> Plan? {
  claim if result is some(plan) { plan.notices == notices and plan.relearn == relearn }
  claim if result is some(plan) { plan.new_routes == new_routes }

  if new_routes.size != notices.size or not routes.is_nesting(new_routes) { return none }
  for index, notice in notices {
    if notice.is_pinned and new_routes[index] != notice.route { return none }
  }

  Plan { notices, new_routes, relearn, saving: saving.count(notices, new_routes, relearn) }
}

// How much cheaper the best plan is than the gentle one, or than the card as it is.
pub fn Choice.saving(self) -> Int {
  claim result == net_saving(@best) - if @gentle is some(gentle) { net_saving(gentle) } else { 0 }

  if @gentle is some(gentle) {
    @best.saving.net() - gentle.saving.net()
  } else {
    @best.saving.net()
  }
}

spec fn net_saving(plan: Plan) -> Int { saving.net_of(plan.notices, plan.new_routes, plan.relearn) }

pub fn Choice.is_worthwhile(self, threshold: Size) -> Bool {
  claim result == (@saving() > threshold)

  // Unless there are changes to make, nobody has to relearn a route for a nesting that takes as
  // many presses as before, or more.
  claim if result and @gentle is none { saving.presses_saved(@best.notices, @best.new_routes) > 0 }

  @saving() > threshold
}

// The plan to carry out. It's none if the card stays as it is.
pub fn Choice.plan(self, threshold: Size) -> Plan? {
  claim result == if @saving() > threshold { some(@best) } else { @gentle }

  if @is_worthwhile(threshold) { @best } else { @gentle }
}
