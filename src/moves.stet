// Works out the path that gives each recording its new route.
import json { Json }
import ./card { Contents }
import ./names
import ./routes { Route }

// Both paths are relative to the top folder.
pub data Move { from: Text, to: Text }
pub Move is Json { is_saved = true }

// The first and last recordings that a folder holds.
data Span { first: Size, last: Size }

// Returns a move for each recording, in the player's order.
pub fn to_routes(contents: Contents, new_routes: [Route]) -> List<Move> {
  require new_routes.size == contents.recordings.size

  count = new_routes.size

  spans = folder_spans(new_routes)
  var moves = List<Move>()
  for index, recording in contents.recordings {
    route = new_routes[index]
    var folder = ""
    for depth in 1..route.size {
      span = spans.get(route[..depth]) else panic("each folder on a route has a span")
      folder = card.path_in(folder, names.for_folder(span.first, span.last, count))
    }

    name = names.for_recording(recording.name, index, count)
    moves.push(Move { from: recording.path, to: card.path_in(folder, name) })
  }

  moves
}

// Finds each folder's span, by the route to that folder.
fn folder_spans(nesting: [Route]) -> Map<Route, Span> {
  var spans = Map<Route, Span>()
  for index, route in nesting {
    for depth in 1..route.size {
      spans.get_or_insert(route[..depth], Span { first: index, last: index }).last = index
    }
  }

  spans
}
