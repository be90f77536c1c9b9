// The best way to nest each run of recordings from scratch, where there's no old route to keep.
//
// A run is the recordings in first..end. Whatever the nesting, each of them takes one press at the
// run's first entry: enter if it's in that entry, and next if it's in a later one. What's left is
// the same problem for two shorter runs, so the table is built from the short runs up.
import ./routes { Route }

pub type Cost = i128

pub type Table {
  weight_before: List<Cost>,        // the total weight of the recordings before each index
  entries_costs: List<List<Cost>>,  // by a run's end, and then by its first recording
}

// A weight is what one press on the way to that recording costs.
pub fn Table.new(weights: [Cost]) -> Table {
  var weight_before: List<Cost> = [0]
  for index, weight in weights { weight_before.push(weight_before[index] + weight) }

  var table = Table {
    weight_before,
    entries_costs: List.filled_by(weights.size + 1, end => List.filled(end + 1, Cost(0))),
  }

  for first in reverse 0..weights.size {
    // A copy of inside_cost(first, split) for each split, in the order that the loop reads them.
    var inside_costs = List<Cost>()
    for end in first + 1..=weights.size {
      rest_costs = table.entries_costs[end][first + 1..]
      var least: Cost = 0
      for index, inside in inside_costs {
        cost = inside + rest_costs[index]
        if index == 0 or cost < least { least = cost }
      }

      table.entries_costs[end][first] = table.weight(first, end) + least
      inside_costs.push(table.inside_cost(first, end))
    }
  }

  table
}

pub fn Table.weight(self, first: Size, end: Size) -> Cost {
  @weight_before[end] - @weight_before[first]
}

// The least cost of a run as a folder's last entries, once the player is on the first of them.
pub fn Table.entries_cost(self, first: Size, end: Size) -> Cost { @entries_costs[end][first] }

// The least cost of a run as one entry, after its enter. A lone recording needs no folder.
pub fn Table.inside_cost(self, first: Size, end: Size) -> Cost {
  if end - first == 1 { 0 } else { @entries_cost(first, end) }
}

// Returns the routes that `entries_cost` counted, when the first of the entries is at `start`.
pub fn Table.entries_routes(self, first: Size, end: Size, start: Route) -> List<Route> {
  var found = List<Route>(), entry = copy start, entry_first = first
  while entry_first < end {
    entry_end = @first_entry_end(entry_first, end)
    found.append(@inside_routes(entry_first, entry_end, entry))
    entry[start.size - 1] += 1
    entry_first = entry_end
  }

  found
}

// Returns the routes that `inside_cost` counted, when the entry is at `entry`.
pub fn Table.inside_routes(self, first: Size, end: Size, entry: Route) -> List<Route> {
  if end - first == 1 { [entry] } else { @entries_routes(first, end, entry + [0]) }
}

fn Table.first_entry_end(self, first: Size, end: Size) -> Size {
  if end - first == 1 { return end }
  for split in first + 1..end {
    cost = @weight(first, end) + @inside_cost(first, split) + @entries_cost(split, end)
    if cost == @entries_cost(first, end) { return split }
  }

  panic("the least cost came from one of the splits")
}
