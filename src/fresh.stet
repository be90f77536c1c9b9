// The best way to nest each run of recordings from scratch, where there's no old route to keep.
//
// A run is the recordings in first..end. Whatever the nesting, each of them takes one press at the
// run's first entry: enter if it's in that entry, and next if it's in a later one. What's left is
// the same problem for two shorter runs, so the table is built from the short runs up.
//
// Under a limit on depth, the run inside an entry has room for one folder less. So the table has a
// layer for each amount of room, which is built on the one before it.
import ./routes { Route }

pub type Cost = i128

// How many folders a run may put a recording inside. It's none if there's no limit.
pub type Room = Size?

// The cost of each run as a folder's last entries, by its end, and then by its first recording.
type Layer = List<List<Cost>>

pub type Table {
  weight_before: List<Cost>,  // the total weight of the recordings before each index
  unlimited: Layer = [],
  limited: List<Layer> = [],  // by room, as far as `prepare` has needed them
  most_room: Size? = none,    // the most that any run would use, once `prepare` has needed that
}

// A weight is what one press on the way to that recording costs.
pub fn Table.new(weights: [Cost]) -> Table {
  var weight_before: List<Cost> = [0]
  for index, weight in weights { weight_before.push(weight_before[index] + weight) }

  var table = Table { weight_before }
  table.unlimited = table.build_layer(none)
  table
}

// Returns the room to give the functions below, in place of `room`. A layer takes long to build, so
// more room than any run would use is treated as no limit.
pub fn Table.prepare(edit self, room: Room) -> Room {
  folders = try room
  most_room = @most_room else @find_most_room()
  @most_room = most_room
  if folders > most_room { return none }

  while @limited.size <= folders { @limited.push(@build_layer(@limited.size)) }
  folders
}

fn Table.build_layer(self, room: Room) -> Layer {
  count = @weight_before.size - 1
  var layer = List.filled_by(count + 1, end => List.filled(end + 1, Cost(0)))
  for first in reverse 0..count {
    // inside_cost(first, split) for each split that has one, in the order that the loop reads them.
    var inside_costs = List<Cost>()
    for end in first + 1..=count {
      rest_costs = layer[end][first + 1..]
      var least: Cost = 0
      for index, inside in inside_costs {
        cost = inside + rest_costs[index]
        if index == 0 or cost < least { least = cost }
      }

      layer[end][first] = @weight(first, end) + least
      if room is none and end - first > 1 {
        inside_costs.push(layer[end][first])  // With no limit, a folder's layer is this one.
      } else if @inside_cost(first, end, room) is some(inside) {
        inside_costs.push(inside)
      }
    }
  }

  layer
}

// The most folders that any run's best nesting puts a recording inside, when there's no limit.
fn Table.find_most_room(self) -> Size {
  count = @weight_before.size - 1
  var depths = List.filled_by(count + 1, end => List.filled(end + 1, Size(0))), most: Size = 0
  for first in reverse 0..count {
    for end in first + 2..=count {
      split = @first_entry_end(first, end, none)
      inside = if split - first == 1 { 0 } else { depths[split][first] + 1 }
      depths[end][first] = max(inside, depths[end][split])
      most = max(most, depths[end][first])
    }
  }

  most
}

pub fn Table.weight(self, first: Size, end: Size) -> Cost {
  @weight_before[end] - @weight_before[first]
}

// The least cost of a run as a folder's last entries, once the player is on the first of them.
pub fn Table.entries_cost(self, first: Size, end: Size, room: Room) -> Cost {
  if room is some(folders) { @limited[folders][end][first] } else { @unlimited[end][first] }
}

// The least cost of a run as one entry, after its enter. A lone recording needs no folder, and a
// longer run has no cost if there's no room for one.
pub fn Table.inside_cost(self, first: Size, end: Size, room: Room) -> Cost? {
  if end - first == 1 { return 0 }
  if room == 0 { none } else { @entries_cost(first, end, room_inside(room)) }
}

fn room_inside(room: Room) -> Room { room.map(folders => Size(folders - 1)) }

// Returns the routes that `entries_cost` counted, when the first of the entries is at `start`.
pub fn Table.entries_routes(self, first: Size, end: Size, room: Room, start: Route) -> List<Route> {
  var found = List<Route>(), entry = copy start, entry_first = first
  while entry_first < end {
    entry_end = @first_entry_end(entry_first, end, room)
    found.append(@inside_routes(entry_first, entry_end, room, entry))
    entry[start.size - 1] += 1
    entry_first = entry_end
  }

  found
}

// Returns the routes that `inside_cost` counted, when the entry is at `entry`.
pub fn Table.inside_routes(self, first: Size, end: Size, room: Room, entry: Route) -> List<Route> {
  if end - first == 1 { return [entry] }
  @entries_routes(first, end, room_inside(room), entry + [0])
}

fn Table.first_entry_end(self, first: Size, end: Size, room: Room) -> Size {
  if end - first == 1 { return end }
  least = @entries_cost(first, end, room) - @weight(first, end)
  for split in first + 1..end {
    inside = @inside_cost(first, split, room) else break
    if inside + @entries_cost(split, end, room) == least { return split }
  }

  panic("the least cost came from one of the splits")
}
