// Changes the card. Recordings are only ever renamed, so it needs no room for copies, and it uses
// no links or swaps, which a card's file system lacks.
//
// The recordings are first moved into a hidden draft of the new nesting. Until the draft has been
// checked they can be put back. Renaming the draft to "ready" commits to it, and its entries then
// move to the top.
import error
import io
import ./card { Contents }
import ./moves { Move }
import ./plan { Plan }

const work = ".renest"
const draft = ".renest/draft"
const ready = ".renest/ready"

pub fn carry_out(top: io.Folder, contents: Contents, plan: Plan) {
  check_folders_can_go(top, contents)
  planned = moves.to_routes(contents, plan.new_routes)

  {
    build_draft(top, planned, contents.folders)
    if not is_draft_right(top, contents, plan) {
      fail error.other("something else changed the card meanwhile")
    }
  } catch e {
    put_back(top, planned)
    top.remove(work)
    fail error.other("{e}. The card is as it was")
  }

  commit(top)
  publish(top)
  top.remove(work)
}

// An old folder that stayed behind would show on the player, and shift the routes after it.
fn check_folders_can_go(top: io.Folder, contents: Contents) {
  known = Set.of(contents.folders + contents.recordings.map(recording => recording.path))
  for folder in contents.folders {
    for name in top.list_names(folder) {
      path = card.path_in(folder, name)
      if not known.has(path) {
        fail error.other("{path} isn't a recording: move it to the top of the card, or off it")
      }
    }
  }
}

// Entries are made in their order, for the sake of players that go by a FAT folder's own order.
fn build_draft(top: io.Folder, planned: [Move], old_folders: [Text]) {
  for run in planned.chunks_by(move => folder_of(move.to)) {
    top.make_folders(folder_of("{draft}/{run[0].to}"))
    for move in run { top.rename_new(move.from, "{draft}/{move.to}") }
  }

  for folder in old_folders.reversed() { remove_empty_folder(top, folder) }
}

// Reads the draft as the player would, and sees that nothing at the top is in its way.
fn is_draft_right(top: io.Folder, contents: Contents, plan: Plan) -> Bool {
  for name in top.list_names(draft) {
    if top.exists(name) { fail top.error(name, :exists) }
  }

  drafted = card.read(top.subfolder(draft)).recordings
  drafted.map(recording => recording.name) == contents.recordings.map(recording => recording.name)
    and drafted.map(recording => recording.route) == plan.new_routes
    and card.shown_entries(top, "").is_empty()
}

fn commit(top: io.Folder) { top.rename_new(draft, ready) }

fn publish(top: io.Folder) {
  for name in top.list_names(ready) { top.rename_new("{ready}/{name}", name) }
  remove_empty_folder(top, ready)
}

fn put_back(top: io.Folder, planned: [Move]) {
  if not top.exists(draft) { return }
  for move in planned {
    if not top.exists("{draft}/{move.to}") { continue }
    if move.from.has('/') { top.make_folders(folder_of(move.from)) }
    top.rename_new("{draft}/{move.to}", move.from)
  }

  for entry in top.walk(draft, _ => true).reversed() {
    remove_empty_folder(top, "{draft}/{entry.name}")
  }

  remove_empty_folder(top, draft)
}

// Unlike `remove`, this can't delete a file.
fn remove_empty_folder(top: io.Folder, path: Str) {
  if not top.remove_folder_if_empty(path) { fail top.error(path, :not_empty) }
}

fn folder_of(path: Str) -> Str {
  (folder, some(_)) = path.cut_last('/') else return ""
  folder
}
