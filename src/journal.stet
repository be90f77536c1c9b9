// The list of moves that a rearrangement saves before it makes any, and what that tells a recovery.
import error
import io
import json
import ./moves { Move }
import ./work_folder { journal_path, work }

// The draft is made only after this, so being cut off here can't leave one without its journal.
pub fn save(top: io.Folder, planned: [Move]) {
  top.make_folders(work)
  file = top.create_new(journal_path, replacing: none)
  file.add(json.encode(planned))
  file.sync()
  top.sync(work)
}

pub fn load(top: io.Folder) -> List<Move> {
  saved = top.read(journal_path)
  planned = json.decode_saved<List<Move>>(saved) catch e {
    fail error.other("{top.name_of(journal_path)} is damaged: {e}")
  }

  if planned.is_empty() or not planned.all(move => is_on_card(move)) {
    fail error.other("{top.name_of(journal_path)} is damaged: no run makes those moves")
  }

  planned
}

fn is_on_card(move: Move) -> Bool {
  "{move.from}/{move.to}".split('/').all(name => name is not "" | "." | ".." and not name.has(0))
}

// Where the recordings are before these moves. A copy isn't on the card yet.
pub fn old_paths(planned: [Move]) -> Set<Text> {
  Set.of(planned.filter(move => not move.is_of_copy()).map(move => move.from))
}

// Where the recordings that are in play are after them.
pub fn new_paths(planned: [Move]) -> Set<Text> {
  Set.of(planned.map(move => move.to).filter(path => not path.starts_with("{moves.archive}/")))
}

// The journal says that a copy was to be made at `path`, or was to be moved there in the draft.
pub spec fn is_a_copy(path: Str, planned: [moves.Move]) -> Bool {
  any move in planned {
    move.from.starts_with(".renest/draft/.copies/")
      and (path == move.from or path == ".renest/draft/" + move.to)
  }
}
