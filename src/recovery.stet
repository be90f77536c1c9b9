// Brings back the recordings that an interrupted rearrangement left hidden. A draft is undone, and
// a ready one is finished.
import error
import io
import system
import ./card
import ./journal
import ./moves { Move }
import ./names
import ./rearrange
import ./work_folder { draft, journal_path, ready, work }

pub table Recovery   | message: Str {
  not_needed         | "There was nothing to recover."
  undone             | "The unfinished rearrangement has been undone, so the card has its old routes."
  finished           | "The unfinished rearrangement has been finished, so the card has its new routes."
  // After these, it isn't known which routes the card has.
  cleared            | "The unfinished rearrangement has been cleared away. Ask renest routes for the buttons."
  undone_unchecked   | "The unfinished rearrangement has been undone. Ask renest routes for the buttons."
  finished_unchecked | "The unfinished rearrangement has been finished. Ask renest routes for the buttons."
}

// Recovery is over, but the card doesn't have just the recordings that the journal accounts for.
pub data Changed { differences: List<Difference>, is_finished: Bool }
pub data Difference { path: Text, is_extra: Bool }

pub Changed is Shown {
  fn text(self) -> LogLine {
    done: LogLine = if @is_finished { "finished" } else { "undone" }
    "the rearrangement has been {done}, but the card was changed meanwhile: ask renest routes for the buttons"
  }
}

// Two files that would both be on the card as the recording `name`, by their present paths.
pub data Repeat { name: Text, first: Text, second: Text }

// Finds what `recover` would leave on the card twice, as it would if the owner had copied the
// hidden recordings back. The card has to be unfinished. Two files for one path aren't a repeat,
// since `move_out` lets only one have it.
pub fn repeats_after_recovery(top: io.Folder) -> List<Repeat> {
  returning = moves_out(top) else return []
  var present_paths = Map.of(card.recording_paths(top, ""), path => (copy path, copy path))
  for move in returning { _ = present_paths.get_or_insert(move.to, move.from) }

  var firsts = Map<Text, Text>(), repeats = List<Repeat>()
  for path, present in present_paths {
    name = names.without_number(names.last_in(path))
    first = firsts.get_or_insert(name, present)
    if first != present { repeats.push(Repeat { name, first, second: present }) }
  }

  repeats
}

// Where `recover` would take each hidden recording. It's none if that needs a journal that's lost.
fn moves_out(top: io.Folder) -> List<Move>? {
  if top.exists(ready) {
    return card.recording_paths(top, ready).map(path => Move { from: "{ready}/{path}", to: path })
  }

  planned = try journal_unless_lost(top)
  drafted = drafted_paths(top)
  planned
    .filter(move => drafted.has(move.to) and not move.is_of_copy())
    .map(move => Move { from: "{draft}/{move.to}", to: move.from })
}

// The recordings in the draft, relative to it, with those that are withdrawn or replaced.
fn drafted_paths(top: io.Folder) -> Set<Text> {
  var paths = Set.of(card.recording_paths(top, draft))
  if top.stat("{draft}/{moves.drafted_archive}")?.kind == :folder {
    for name in top.list_names("{draft}/{moves.drafted_archive}") {
      paths.add(moves.archive_path(name))
    }
  }

  paths
}

// Undoes or finishes a rearrangement, and can itself be interrupted. If it fails with `Blocked`,
// the card is still unfinished, and with `Changed` it isn't.
pub fn recover(top: io.Folder) -> Recovery {
  // It says which routes the card has only if the recordings are at just the journal's paths.
  claim if succeeds and result is :undone {
    last journal.load(_) returned planned and was_found_with(journal.old_paths(planned))
  }

  claim if succeeds and result is :finished {
    last journal.load(_) returned planned and was_found_with(journal.new_paths(planned))
  }

  // The last run may have been stopped between a change and its sync.
  top.sync()
  if top.stat(work)?.kind != :folder { return :not_needed }
  top.sync_tree(work)

  if top.exists(ready) { return finish_and_check(top) }
  if top.exists(draft) { return undo(top) }
  work_folder.clean_up(top)
  :not_needed
}

spec fn was_found_with(due: Set<Text>) -> Bool {
  last card.read_layout returned contents and every path: Text {
    due.has(path) == any recording in contents.recordings { recording.path == path }
  }
}

// Only the check needs the journal, so no fault of that keeps a recording hidden.
fn finish_and_check(top: io.Folder) -> Recovery {
  planned = journal.load(top) catch _ {
    rearrange.finish(top)
    return :finished_unchecked
  }

  rearrange.finish(top)
  if has_just(top, journal.new_paths(planned), is_finished: true) {
    :finished
  } else {
    :finished_unchecked
  }
}

fn undo(top: io.Folder) -> Recovery {
  planned = journal_unless_lost(top) else {
    work_folder.clear_away(top, draft)
    work_folder.clean_up(top)
    return :cleared
  }

  discard_copies(top, planned)  // This comes first, since the card may be full.
  put_back(top, planned.filter(move => not move.is_of_copy()))

  // What the player would skip is a computer's, now that the journal's recordings have left.
  left = hidden_in_draft(top).filter(path => not names.is_hidden(names.last_in(path)))
  refuse_stranded(left, "{top.name_of(journal_path)} leaves some recordings out")
  work_folder.clear_away(top, draft)
  work_folder.clean_up(top)
  if has_just(top, journal.old_paths(planned), is_finished: false) {
    :undone
  } else {
    :undone_unchecked
  }
}

// Fails with `Changed` unless the card's recordings are at just these paths. It's false if the card
// can't be read, as when a folder without recordings would shift the routes after it.
fn has_just(top: io.Folder, due: Set<Text>, is_finished: Bool) -> Bool {
  claim if succeeds and result { was_found_with(due) }

  found = Set.of(card.recording_paths(top, "") catch _ { return false })
  differences = found.difference(due).map(path => Difference { path, is_extra: true })
    + due.difference(found).map(path => Difference { path, is_extra: false })
  if not differences.is_empty() { fail Changed { differences, is_finished } }

  contents = card.read_layout(top) catch _ { return false }
  Set.of(contents.recordings.map(recording => recording.path)) == due
}

// A draft's journal, or none if that's lost and the draft has no recordings that need it.
fn journal_unless_lost(top: io.Folder) -> List<Move>? {
  journal.load(top) catch e {
    refuse_stranded(hidden_in_draft(top), "{e}")

    // A disk that fails now may work later, and only the journal lets the copies be deleted.
    if e is io.Error(failed) and (failed.reason is :other or failed.reason.is_transient()) {
      fail failed
    }

    return none
  }
}

// Nothing says where these recordings belong, so if there are any, the owner has to move them.
fn refuse_stranded(paths: [Text], reason: LogLine) {
  if paths.is_empty() { return }
  for path in paths.sorted() {
    io.print_error("{system.unquoted_line(path)} is a hidden recording")
  }

  fail error.other(
    "{reason}. Move the recordings above out by hand, don't delete .renest, and then try again"
  )
}

// The present paths of the draft's recordings, without other files among the withdrawn ones.
fn hidden_in_draft(top: io.Folder) -> List<Text> {
  drafted_paths(top)
    .keys()
    .filter(path => names.is_audio(path) or not path.starts_with(moves.drafted_archive))
    .map(path => "{draft}/{path}")
}

fn discard_copies(top: io.Folder, planned: [Move]) {
  claim before io.Folder.remove(_, path, _) { journal.is_a_copy(path, planned) }

  drafted = drafted_paths(top)
  for move in planned {
    if not move.is_of_copy() { continue }
    if not drafted.has(move.to) {
      top.remove(move.from)
    } else if not top.exists(move.from) {
      top.remove("{draft}/{move.to}")
    } else {
      // A power cut left it under both names, so neither can be deleted. See `move_out`.
      for path in ["{draft}/{move.to}", move.from] {
        Log.line(
          "A copy had two names, and one is now {work_folder.set_aside(top, path)}. Don't delete it."
        )
      }
    }
  }
}

fn put_back(top: io.Folder, planned: [Move]) {
  // A planned name may be too long for the disk, and then even asking for it fails.
  drafted = drafted_paths(top)
  in_old_order = planned.sorted_by(move => move.from.split('/').map(name => names.sort_key(name)))
  var taken = List<Text>()
  for run in in_old_order.chunks_by(move => names.folder_of(move.from)) {
    folder = names.folder_of(run[0].from)
    returning = run.filter(move => drafted.has(move.to))
    if file_in_way_of(top, folder) is some(path) {
      if not returning.is_empty() { taken.push_unique(path) }
      continue
    }

    // The owner may have taken the folder away, and an empty one would shift the routes after it.
    if not folder.is_empty() and not returning.is_empty() { top.make_folders(folder) }
    for move in returning {
      if not work_folder.move_out(top, "{draft}/{move.to}", move.from) { taken.push(move.from) }
    }

    top.sync(folder)  // An earlier try may have put one back without syncing.
  }

  if not taken.is_empty() { fail rearrange.Blocked { taken, has_new_routes: false } }
}

// The path of a file or a link that's where `folder`, or a folder above it, has to be.
fn file_in_way_of(top: io.Folder, folder: Str) -> Text? {
  if folder.is_empty() { return none }
  var path = ""
  for name in folder.split('/') {
    path = card.path_in(path, name)
    stat = try top.stat(path)
    if stat.kind is not :folder { return path }
  }

  none
}
