// Works out the path that gives each recording its new route.
import json { Json }
import ./card { Contents, Recording }
import ./names
import ./routes { Route }

// Both paths are relative to the top folder.
pub data Move { from: Text, to: Text }
pub Move is Json { is_saved = true }

// The first and last recordings that a folder holds.
data Span { first: Size, last: Size }

// An old folder whose name has a part that the owner chose.
data TitledFolder { path: Text, title: Text }

// Returns a move for each recording, in the player's order.
pub fn to_routes(contents: Contents, new_routes: [Route]) -> List<Move> {
  require new_routes.size == contents.recordings.size
  claim keep_their_names(result, contents.recordings)

  count = new_routes.size

  spans = folder_spans(new_routes)
  kept = kept_titles(contents, new_routes)
  var moves = List<Move>()
  for index, recording in contents.recordings {
    invariant moves.size == index and every done in 0..index {
      keeps_its_name(moves[done], contents.recordings[done], done, count)
    }

    route = new_routes[index]
    var folder = ""
    for depth in 1..route.size {
      span = spans.get(route[..depth]) else panic("each folder on a route has a span")
      title = kept.get(route[..depth])?.title else ""
      folder = card.path_in(folder, names.for_folder(title, span.first, span.last, count))
    }

    name = names.for_recording(recording.name, index, count)
    moves.push(Move { from: recording.path, to: card.path_in(folder, name) })
  }

  moves
}

// There's one move for each recording, which takes its file to its own name and number.
pub spec fn keep_their_names(moves: [Move], recordings: [Recording]) -> Bool {
  moves.size == recordings.size and every index, move in moves {
    keeps_its_name(move, recordings[index], index, recordings.size)
  }
}

spec fn keeps_its_name(move: Move, recording: Recording, index: Int, count: Int) -> Bool {
  name = zero_padded(index + 1, max(signed_decimal(count).size, 3)) + "__" + recording.name
  move.from == recording.path and (move.to == name or move.to.ends_with("/" + name))
}

// Returns the new name of each recording, and of each folder whose title is kept, by its old path.
pub fn new_names(contents: Contents, new_routes: [Route]) -> Map<Text, Text> {
  count = contents.recordings.size
  var renamed = Map<Text, Text>()
  for index, recording in contents.recordings {
    renamed[recording.path] = names.for_recording(recording.name, index, count)
  }

  kept = kept_titles(contents, new_routes)
  for route, span in folder_spans(new_routes) {
    if kept.get(route) is some(folder) {
      renamed[folder.path] = names.for_folder(folder.title, span.first, span.last, count)
    }
  }

  renamed
}

// Finds the old folder whose title each new one takes, by the new one's route. A title still fits a
// folder that holds the same recordings. Where several do, they're paired from the innermost out.
fn kept_titles(contents: Contents, new_routes: [Route]) -> Map<Route, TitledFolder> {
  var titled = titled_folders(contents), kept = Map<Route, TitledFolder>()
  for folder in folder_spans(new_routes).entry_list().reversed() {
    edit unclaimed = titled.get(folder.value) else continue
    if unclaimed.pop() is some(innermost) { kept[folder.key] = innermost }
  }

  kept
}

// Finds the old folders that have titles by their spans, each before those that it holds.
fn titled_folders(contents: Contents) -> Map<Span, List<TitledFolder>> {
  recordings = contents.recordings
  files = recordings.map(recording => copy names.last_in(recording.path))
  var titled = Map<Span, List<TitledFolder>>()
  for route, span in folder_spans(recordings.map(recording => recording.route)) {
    path = recordings[span.first].path.split('/').list()[..route.size].join("/")
    range = names.for_folder("", span.first, span.last, recordings.size)
    title = names.folder_title(names.last_in(path), range, files[span.first..span.last + 1])
    if not title.is_empty() {
      titled.get_or_insert(span, []).push(TitledFolder { path, title })
    }
  }

  titled
}

// Finds each folder's span, by the route to that folder. Each comes before those that it holds.
fn folder_spans(nesting: [Route]) -> Map<Route, Span> {
  var spans = Map<Route, Span>()
  for index, route in nesting {
    for depth in 1..route.size {
      spans.get_or_insert(route[..depth], Span { first: index, last: index }).last = index
    }
  }

  spans
}
