// Finds the nesting that costs least, counting both presses and relearning, or the one that changes
// the fewest routes.
//
// A recording keeps its route only if the new nesting has the same folders on the way to it. So
// the search walks the old folders in order, and asks what takes each entry's position. That's the
// same recording, or a folder that's walked in turn, or any run nested from scratch. A folder may
// also end early, or go on past its old end. Every nesting can be described in that way. What comes
// later depends only on how many recordings have been placed, so only the cheapest way to place
// each number of them is kept. The time grows with the cube of the number of recordings.
//
// A withdrawn recording leaves a gap among the old positions, which only a run from scratch can
// fill. An added one has no old position, so it's always in such a run.
//
// An old folder that's past the limit on depth isn't walked, so all that it holds has to move.
import ./fresh { Cost, Room }
import ./routes { Route }
import ./saving { Notice }

// A way to place the first few recordings. `last_step` is an index into the search's steps.
data Partial { cost: Cost, last_step: Size? }

// The cheapest way to place each number of recordings, where there is one.
type Partials = List<Partial?>

// How a run fills a position: as that one entry, or as the folder's entries from there on.
type Shape = one_entry | last_entries

data Slot { route: Route, shape: Shape, room: Room }

// Puts the recordings in first..end in a slot, which is an index into the search's slots.
data Step { previous: Size?, slot: Size, first: Size, end: Size }

// A recording that's on the card already. `index` is that of its notice.
data OldRoute { index: Size, route: Route }

// No nesting within the limit keeps the pin of the notice at `index` along with the pins before it.
pub data LostPin { index: Size }

// What counts first. The other comes second, and the length of the routes comes last.
type Goal = least_cost | fewest_moves

type Search {
  notices: [Notice],
  max_depth: Size?,
  table: fresh.Table,
  move_cost_before: List<Cost>,  // what it costs to move all the recordings before each index
  slots: List<Slot> = [],
  steps: List<Step> = [],
}

// Returns a new route for each notice. Of equally cheap nestings it takes one that moves the fewest
// recordings, and of those, one with the shortest routes. `max_depth` is the most folders that a
// recording may be inside.
pub fn best_routes(notices: [Notice], relearn: u32, max_depth: Size? = none) -> List<Route> {
  routes_for(:least_cost, notices, relearn, max_depth)
}

// Of the nestings that move the fewest recordings, it takes the cheapest, and then the shortest.
pub fn gentle_routes(notices: [Notice], relearn: u32, max_depth: Size? = none) -> List<Route> {
  routes_for(:fewest_moves, notices, relearn, max_depth)
}

// The old routes have to be in order.
fn routes_for(goal: Goal, notices: [Notice], relearn: u32, max_depth: Size?) -> List<Route> {
  require notices.filter_map(notice => copy notice.route).is_sorted()

  if notices.is_empty() { return [] }
  var search = Search.new(goal, notices, relearn, max_depth)
  var start = search.no_partials()
  start[0] = Partial { cost: 0, last_step: none }

  var old_routes = List<OldRoute>()
  for index, notice in notices {
    if notice.route is some(route) { old_routes.push(OldRoute { index, route }) }
  }

  partials = search.fill_folder([], old_routes, start)
  best = partials[notices.size] else panic("what follows the last pin can go at the top's end")
  search.routes_of(best)
}

fn Search.new(goal: Goal, notices: [Notice], relearn: u32, max_depth: Size?) -> Search {
  // A cost has three parts, each in a unit that outweighs any total of the parts below it. They are
  // counted presses and recordings moved, in the goal's order, and then presses along the routes.
  // No new route is longer than an old one with a press added for each recording.
  count = Cost(notices.size)
  var longest = 0
  for notice in notices {
    if notice.route is some(route) { longest = max(longest, routes.presses(route)) }
  }

  most_length = longest + count + 1
  most_presses = notices.sum(notice => notice.plays * most_length + notice.relearning(relearn))
  second_unit = count * most_length + 1
  (press_unit, move_unit) = match goal {
    :least_cost => (second_unit * (count + 1), second_unit)
    :fewest_moves => (second_unit, second_unit * (most_presses + 1))
  }

  var move_cost_before: List<Cost> = [0]
  for index, notice in notices {
    move_cost = if notice.route is none {
      0
    } else {
      notice.relearning(relearn) * press_unit + move_unit
    }

    move_cost_before.push(move_cost_before[index] + move_cost)
  }

  table = fresh.Table.new(notices.map(notice => notice.plays * press_unit + 1))
  Search { notices, max_depth, table, move_cost_before }
}

fn Search.no_partials(self) -> Partials { List.filled(@notices.size + 1, none) }

// Extends `before` with a new folder in place of the old one, where `held` are the routes into it.
fn Search.fill_folder(edit self, folder: Route, held: [OldRoute], before: Partials) -> Partials {
  room = @table.prepare(@max_depth.map(most => Size(most - folder.size)))
  var open = copy before, closed = @no_partials()
  var entry = folder + [0], first = 0
  while first < held.size {
    var end = first
    while end < held.size and held[end].route.first_items(entry.size) == entry { end += 1 }
    kept = if end == first {
      @no_partials()
    } else if held[first].route == entry {
      @keep_recording(held[first].index, entry, open)
    } else if @max_depth == folder.size {
      @give_up_folder(held[first..end])
    } else {
      @fill_folder(entry, held[first..end], open)
    }

    open = @fill_from_scratch(Slot { route: copy entry, shape: :one_entry, room }, open)
    keep_cheaper(edit open, kept)
    keep_cheaper(edit closed, open)
    entry[folder.size] += 1
    first = end
  }

  rest = Slot { route: entry, shape: :last_entries, room }
  keep_cheaper(edit closed, @fill_from_scratch(rest, open))
  closed
}

// There's no way to keep a folder that's past the limit, or a pin that it holds.
fn Search.give_up_folder(self, held: [OldRoute]) -> Partials {
  for recording in held {
    if @notices[recording.index].is_pinned { fail LostPin { index: recording.index } }
  }

  @no_partials()
}

// Extends `before` by leaving one recording where it is.
fn Search.keep_recording(edit self, index: Size, route: Route, before: Partials) -> Partials {
  var after = @no_partials()
  partial = before[index] else {
    if @notices[index].is_pinned { fail LostPin { index } }
    return after
  }

  cost = partial.cost + @table.weight(index, index + 1) * routes.presses(route)
  @slots.push(Slot { route, shape: :one_entry, room: 0 })
  after[index + 1] = @add_step(partial, index, index + 1, cost)
  after
}

// Extends `before` with any run that has no pinned recording, at the cost of moving all of it.
fn Search.fill_from_scratch(edit self, slot: Slot, before: Partials) -> Partials {
  @slots.push(slot)

  // The table's cost of last entries includes their enter.
  presses = routes.presses(slot.route) - if slot.shape is :last_entries { 1 } else { 0 }

  // Each start is a run's first recording, and the part of the cost that doesn't depend on its end.
  var after = @no_partials(), starts = List<(Size, Cost)>()
  for last, notice in @notices {
    if notice.is_pinned {
      starts.clear()
      continue
    }

    if before[last] is some(partial) {
      starts.push((last, partial.cost - @arrival_cost(last, presses)))
    }

    end = last + 1
    (first, cost) = @cheapest_start(starts, end, slot) else continue
    partial = before[first] else panic("a start comes from a partial")
    after[end] = @add_step(partial, first, end, cost + @arrival_cost(end, presses))
  }

  after
}

// What it would cost to move the first `count` recordings to a slot that's `presses` away.
fn Search.arrival_cost(self, count: Size, presses: Int) -> Cost {
  @table.weight(0, count) * presses + @move_cost_before[count]
}

fn Search.cheapest_start(self, starts: [(Size, Cost)], end: Size, slot: Slot) -> (Size, Cost)? {
  var best: (Size, Cost)? = none
  for (first, start_cost) in starts {
    run_cost = match slot.shape {
      :one_entry => @table.inside_cost(first, end, slot.room) else continue
      :last_entries => @table.entries_cost(first, end, slot.room)
    }

    cost = start_cost + run_cost
    if best is some((_, least)) and least <= cost { continue }
    best = (first, cost)
  }

  best
}

// Puts a run in the slot that was added last.
fn Search.add_step(edit self, partial: Partial, first: Size, end: Size, cost: Cost) -> Partial {
  @steps.push(Step { previous: partial.last_step, slot: @slots.size - 1, first, end })
  Partial { cost, last_step: @steps.size - 1 }
}

fn keep_cheaper(edit partials: Partials, others: Partials) {
  for count, other in others {
    offered = other else continue
    if partials[count] is some(held) and held.cost <= offered.cost { continue }
    partials[count] = offered
  }
}

fn Search.routes_of(self, partial: Partial) -> List<Route> {
  var runs = List<List<Route>>(), next = partial.last_step
  while next is some(index) {
    step = @steps[index]
    slot = @slots[step.slot]
    runs.push(match slot.shape {
      :one_entry => @table.inside_routes(step.first, step.end, slot.room, slot.route)
      :last_entries => @table.entries_routes(step.first, step.end, slot.room, slot.route)
    })

    next = step.previous
  }

  runs.reversed().flat_map(run => run)
}
