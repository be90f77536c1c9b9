// Works out the path that gives each recording its new route.
import json { Json }
import ./card { Contents }
import ./names
import ./routes { Route }

// Both paths are relative to the top folder.
pub data Move { from: Text, to: Text }
pub Move is Json { is_saved = true }

// The first and last recordings that a folder holds.
data Span { first: Size, last: Size }

// Returns a move for each recording, in the player's order.
pub fn to_routes(contents: Contents, new_routes: [Route]) -> List<Move> {
  require new_routes.size == contents.recordings.size

  count = new_routes.size

  spans = folder_spans(new_routes)
  titles = folder_titles(contents)
  var moves = List<Move>()
  for index, recording in contents.recordings {
    route = new_routes[index]
    var folder = ""
    for depth in 1..route.size {
      span = spans.get(route[..depth]) else panic("each folder on a route has a span")
      title = titles.get(span) else ""
      folder = card.path_in(folder, names.for_folder(title, span.first, span.last, count))
    }

    name = names.for_recording(recording.name, index, count)
    moves.push(Move { from: recording.path, to: card.path_in(folder, name) })
  }

  moves
}

// Finds the old folders' titles by their spans, since a title still fits a new folder that holds
// the same recordings.
fn folder_titles(contents: Contents) -> Map<Span, Text> {
  var titles = Map<Span, Text>()
  for route, span in folder_spans(contents.recordings.map(recording => recording.route)) {
    path = contents.recordings[span.first].path
    name = path.split('/').get(route.size - 1) else panic("a path has a name for each position")
    title = names.folder_title(name)
    if not title.is_empty() { titles[span] = title }
  }

  titles
}

// Finds each folder's span, by the route to that folder.
fn folder_spans(nesting: [Route]) -> Map<Route, Span> {
  var spans = Map<Route, Span>()
  for index, route in nesting {
    for depth in 1..route.size {
      spans.get_or_insert(route[..depth], Span { first: index, last: index }).last = index
    }
  }

  spans
}
