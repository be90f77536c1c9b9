// Finds the nesting that costs least, counting both presses and relearning.
//
// A recording keeps its route only if the new nesting has the same folders on the way to it. So
// the search walks the old folders in order, and asks what takes each entry's position. That's the
// same recording, or a folder that's walked in turn, or any run nested from scratch. A folder may
// also end early, or go on past its old end. Every nesting can be described in that way. What comes
// later depends only on how many recordings have been placed, so only the cheapest way to place
// each number of them is kept. The time grows with the cube of the number of recordings.
import ./fresh { Cost }
import ./routes { Route }
import ./saving { Notice }

// A way to place the first few recordings. `last_step` is an index into the search's steps.
data Partial { cost: Cost, last_step: Size? }

// The cheapest way to place each number of recordings, where there is one.
type Partials = List<Partial?>

// How a run fills a position: as that one entry, or as the folder's entries from there on.
type Shape = one_entry | last_entries

data Slot { route: Route, shape: Shape }

// Puts the recordings in first..end in a slot, which is an index into the search's slots.
data Step { previous: Size?, slot: Size, first: Size, end: Size }

type Search {
  notices: [Notice],
  table: fresh.Table,
  move_cost_before: List<Cost>,  // what it costs to move all the recordings before each index
  slots: List<Slot> = [],
  steps: List<Step> = [],
}

// Returns a new route for each notice. Of equally cheap nestings it takes one that moves the fewest
// recordings, and of those, one with the shortest routes.
pub fn best_routes(notices: [Notice], relearn: u32) -> List<Route> {
  require routes.is_nesting(notices.map(notice => notice.route))

  if notices.is_empty() { return [] }
  var search = Search.new(notices, relearn)
  var start = search.no_partials()
  start[0] = Partial { cost: 0, last_step: none }

  partials = search.fill_folder([], 0, notices.size, start)
  best = partials[notices.size] else panic("keeping every route is one way to place them all")
  search.routes_of(best)
}

fn Search.new(notices: [Notice], relearn: u32) -> Search {
  // A cost has three parts, each in a unit that outweighs any total of the parts below it: counted
  // presses, recordings moved, and presses along the routes. No new route is longer than an old one
  // with a press added for each recording.
  count = Cost(notices.size)
  longest = notices.map(notice => routes.presses(notice.route)).max() else panic("there are some")
  move_unit = count * (longest + count + 1) + 1
  press_unit = move_unit * (count + 1)

  var move_cost_before: List<Cost> = [0]
  for index, notice in notices {
    move_cost = notice.relearning(relearn) * press_unit + move_unit
    move_cost_before.push(move_cost_before[index] + move_cost)
  }

  table = fresh.Table.new(notices.map(notice => notice.plays * press_unit + 1))
  Search { notices, table, move_cost_before }
}

fn Search.no_partials(self) -> Partials { List.filled(@notices.size + 1, none) }

// Extends `before` with a new folder in place of the old one that holds first..end.
fn Search.fill_folder(
  edit self,
  folder: Route,
  first: Size,
  end: Size,
  before: Partials,
) -> Partials {
  var open = copy before, closed = @no_partials()
  var entry = folder + [0], entry_first = first
  while entry_first < end {
    entry_end = @old_entry_end(entry, entry_first)
    kept = if @notices[entry_first].route == entry {
      @keep_recording(entry_first, open)
    } else {
      @fill_folder(entry, entry_first, entry_end, open)
    }

    open = @fill_from_scratch(Slot { route: copy entry, shape: :one_entry }, open)
    keep_cheaper(edit open, kept)
    keep_cheaper(edit closed, open)
    entry[folder.size] += 1
    entry_first = entry_end
  }

  keep_cheaper(edit closed, @fill_from_scratch(Slot { route: entry, shape: :last_entries }, open))
  closed
}

fn Search.old_entry_end(self, entry: Route, first: Size) -> Size {
  var end = first
  while end < @notices.size and @notices[end].route.first_items(entry.size) == entry { end += 1 }
  end
}

// Extends `before` by leaving one recording where it is.
fn Search.keep_recording(edit self, index: Size, before: Partials) -> Partials {
  var after = @no_partials()
  partial = before[index] else return after
  route = @notices[index].route
  cost = partial.cost + @table.weight(index, index + 1) * routes.presses(route)
  @slots.push(Slot { route, shape: :one_entry })
  after[index + 1] = @add_step(partial, index, index + 1, cost)
  after
}

// Extends `before` with any run that has no pinned recording, at the cost of moving all of it.
fn Search.fill_from_scratch(edit self, slot: Slot, before: Partials) -> Partials {
  @slots.push(slot)

  // The table's cost of last entries includes their enter.
  presses = routes.presses(slot.route) - if slot.shape is :last_entries { 1 } else { 0 }

  // Each start is a run's first recording, and the part of the cost that doesn't depend on its end.
  var after = @no_partials(), starts = List<(Size, Cost)>()
  for last, notice in @notices {
    if notice.is_pinned {
      starts.clear()
      continue
    }

    if before[last] is some(partial) {
      starts.push((last, partial.cost - @arrival_cost(last, presses)))
    }

    end = last + 1
    (first, cost) = @cheapest_start(starts, end, slot.shape) else continue
    partial = before[first] else panic("a start comes from a partial")
    after[end] = @add_step(partial, first, end, cost + @arrival_cost(end, presses))
  }

  after
}

// What it would cost to move the first `count` recordings to a slot that's `presses` away.
fn Search.arrival_cost(self, count: Size, presses: Int) -> Cost {
  @table.weight(0, count) * presses + @move_cost_before[count]
}

fn Search.cheapest_start(self, starts: [(Size, Cost)], end: Size, shape: Shape) -> (Size, Cost)? {
  var best: (Size, Cost)? = none
  for (first, start_cost) in starts {
    cost = start_cost + match shape {
      :one_entry => @table.inside_cost(first, end)
      :last_entries => @table.entries_cost(first, end)
    }

    if best is some((_, least)) and least <= cost { continue }
    best = (first, cost)
  }

  best
}

// Puts a run in the slot that was added last.
fn Search.add_step(edit self, partial: Partial, first: Size, end: Size, cost: Cost) -> Partial {
  @steps.push(Step { previous: partial.last_step, slot: @slots.size - 1, first, end })
  Partial { cost, last_step: @steps.size - 1 }
}

fn keep_cheaper(edit partials: Partials, others: Partials) {
  for count, other in others {
    offered = other else continue
    if partials[count] is some(held) and held.cost <= offered.cost { continue }
    partials[count] = offered
  }
}

fn Search.routes_of(self, partial: Partial) -> List<Route> {
  var runs = List<List<Route>>(), next = partial.last_step
  while next is some(index) {
    step = @steps[index]
    slot = @slots[step.slot]
    runs.push(match slot.shape {
      :one_entry => @table.inside_routes(step.first, step.end, slot.route)
      :last_entries => @table.entries_routes(step.first, step.end, slot.route)
    })

    next = step.previous
  }

  runs.reversed().flat_map(run => run)
}
