// A slow, plain model for the tests, which calls none of the program's code.

// One route for each recording.
pub type Nesting = List<List<Size>>

// Lists every way to nest `count` recordings in order, with at most `depth` entries in a route.
// That includes wasteful ways, such as a folder that holds only another folder.
pub fn all_nestings(count: Size, depth: Size) -> List<Nesting> {
  if count == 0 { return [[]] }
  if depth == 0 { return [] }

  var found = List<Nesting>()
  for first_count in 1..=count {
    var insides = all_nestings(first_count, depth - 1)
    if first_count == 1 { insides.push([[]]) }
    for rest in all_nestings(count - first_count, depth) {
      for inside in insides {
        var nesting = Nesting()
        for route in inside { nesting.push([0] + route) }
        for route in rest {
          var shifted = copy route
          shifted[0] += 1
          nesting.push(shifted)
        }

        found.push(nesting)
      }
    }
  }

  found
}

pub fn count_presses(route: [Size]) -> Int { route.sum(position => position + 1) }

expect all_nestings(2, 2)
  == [[[0, 0], [1, 0]], [[0], [1, 0]], [[0, 0], [1]], [[0], [1]], [[0, 0], [0, 1]]]
