// Works out the path that gives each recording its new route, or keeps it once it's out of play.
import json { Json }
import ./card
import ./changes { Item, Lineup }
import ./names
import ./routes { Route }
import ./titles

// A source is first copied into this folder, and moves from there like any recording.
pub const copies = ".renest/draft/.copies"

// Each run's withdrawn and replaced files are kept in a numbered folder in this one. In a draft,
// the number is always 1.
pub const archive = ".renest-withdrawn"
pub const drafted_archive = ".renest-withdrawn/1"

// Both paths are relative to the top folder.
pub data Move { from: Text, to: Text }
pub Move is Json { is_saved = true }

pub fn copy_path(index: Size) -> Text { "{copies}/{index}" }

pub fn Move.is_of_copy(self) -> Bool { @from.starts_with("{copies}/") }

// Returns a move for each recording that the card will have, in the player's order.
pub fn to_routes(lineup: Lineup, new_routes: [Route]) -> List<Move> {
  require new_routes.size == lineup.items.size
  claim keep_their_names(result, lineup.items)

  count = new_routes.size
  spans = routes.folder_spans(new_routes)
  kept = titles.kept_titles(lineup, new_routes)
  var moves = List<Move>()
  for index, item in lineup.items {
    invariant moves.size == index
      and every done in 0..index { keeps_its_name(moves[done], lineup.items[done], done, count) }

    route = new_routes[index]
    var folder = ""
    for depth in 1..route.size {
      span = spans.get(route[..depth]) else panic("each folder on a route has a span")
      title = kept.get(route[..depth])?.title else ""
      folder = card.path_in(folder, names.for_folder(title, span.first, span.last, count))
    }

    name = names.for_recording(item.name, index, count)
    from = if item.source is none and item.present is some(recording) {
      copy recording.path
    } else {
      copy_path(index)
    }

    moves.push(Move { from, to: card.path_in(folder, name) })
  }

  moves
}

// There's one move for each recording, which takes its file to its own name and place. If it's
// added or replaced, that's its own copy.
pub spec fn keep_their_names(moves: [Move], items: [Item]) -> Bool {
  moves.size == items.size
    and every index, move in moves { keeps_its_name(move, items[index], index, items.size) }
}

spec fn keeps_its_name(move: Move, item: Item, index: Int, count: Int) -> Bool {
  name = zero_padded(index + 1, max(signed_decimal(count).size, 3)) + "__" + item.name
  (move.to == name or move.to.ends_with("/" + name))
    and if item.source is none {
      item.present?.path == move.from
    } else {
      move.from == copies + "/" + signed_decimal(index)
    }
}

// Returns a move for each file that's withdrawn or replaced.
pub fn to_archive(lineup: Lineup) -> List<Move> {
  lineup.retired().map(recording => Move { from: recording.path, to: archive_path(recording.name) })
}

pub fn archive_path(name: Str) -> Text { "{drafted_archive}/{name}" }

// Returns the old path and the new name of each recording, and of each folder whose title is kept.
// An added recording's old path is its source's.
pub fn new_names(lineup: Lineup, new_routes: [Route]) -> List<(Text, Text)> {
  count = lineup.items.size
  var renamed = List<(Text, Text)>()
  for index, item in lineup.items {
    path = item.present?.path else item.source else panic("an item has one or the other")
    renamed.push((path, names.for_recording(item.name, index, count)))
  }

  kept = titles.kept_titles(lineup, new_routes)
  for route, span in routes.folder_spans(new_routes) {
    if kept.get(route) is some(folder) {
      renamed.push((folder.path, names.for_folder(folder.title, span.first, span.last, count)))
    }
  }

  renamed
}
