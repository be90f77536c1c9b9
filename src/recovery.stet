// Brings back the recordings that an interrupted rearrangement left hidden. A draft is undone, and
// a ready one is finished.
import error
import io
import ./card
import ./journal
import ./moves { Move }
import ./names
import ./outcome { Difference, Direction, Outcome, Problem, Repeat }
import ./rearrange
import ./report
import ./work_folder { draft, journal_path, ready, work }

// Recovers from an earlier run, and tells the owner how that ended.
pub fn recover(top: io.Folder) {
  if work_folder.is_unfinished(top) { listing_any_problem(() => refuse_repeats(top)) }
  work_folder.without_interruption(() => {
    report.print_outcome(listing_any_problem(() => undo_or_finish(top)))
  })
}

// Recovers from this run's own rearrangement. That has a failure to report, so this doesn't fail.
// The caller is still holding signals off.
pub fn recover_after_failure(top: io.Folder) {
  ended = listing_any_problem(() => undo_or_finish(top)) catch e {
    if e is Problem(problem) and problem is :changed(_, _) { return report.print_problem(problem) }
    return report.print_still_hidden("{e}")
  }

  if ended is not :not_needed { report.print_outcome(ended) }
}

// Clears what's left of earlier runs on a card that's been accepted. That's usually just the
// journal of one that was cut off before or after its moves. But `recover` leaves a draft that's
// beside a ready one, so the journal can't simply be deleted.
pub fn clear_work_folder(top: io.Folder) {
  _ = work_folder.without_interruption(() => listing_any_problem(() => undo_or_finish(top)))
}

// A problem's list is printed here, and not by main, since a held-off signal mustn't cut it short.
fn listing_any_problem<R>(step: fn() -> R fails Problem | io.Error | error.Error) -> R {
  step() catch Problem(problem) {
    report.list_problem(problem)
    fail problem
  }
}

// Fails if recovery would leave a recording on the card twice, as when the owner has refilled the
// card from a copy, which plays well as it is. Two files for one path aren't a repeat, since
// `move_out` lets only one have it.
fn refuse_repeats(top: io.Folder) {
  pending = pending_moves(top) else return
  var present_paths = Map.of(card.recording_paths(top, ""), path => (copy path, copy path))
  for move in pending { _ = present_paths.get_or_insert(move.to, move.from) }

  var firsts = Map<Text, Text>(), repeats = List<Repeat>()
  for path, present in present_paths {
    name = names.without_place(names.last_in(path))
    first = firsts.get_or_insert(name, present)
    if first != present { repeats.push(Repeat { name, first, second: present }) }
  }

  if not repeats.is_empty() { fail Problem.repeated(repeats) }
}

// Where recovery would take each hidden recording. It's none if that needs a journal that's lost.
fn pending_moves(top: io.Folder) -> List<Move>? {
  if top.exists(ready) {
    return card.recording_paths(top, ready).map(path => Move { from: "{ready}/{path}", to: path })
  }

  planned = try journal_unless_lost(top)
  hidden = work_folder.hidden_recordings(top, draft, planned)
  planned
    .filter(move => hidden.has(move.to) and not move.is_of_copy())
    .map(move => Move { from: "{draft}/{move.to}", to: move.from })
}

// This can itself be interrupted, and run again.
fn undo_or_finish(top: io.Folder) -> Outcome {
  // It says which routes the card has only if the recordings are at just the journal's paths.
  claim if succeeds and result is :checked(:undo) {
    last journal.load(_) returned planned and was_found_with(journal.old_paths(planned))
  }

  claim if succeeds and result is :checked(:finish) {
    last journal.load(_) returned planned and was_found_with(journal.new_paths(planned))
  }

  // The last run may have been stopped between a change and its sync.
  top.sync()
  if top.stat(work)?.kind != :folder { return :not_needed }
  top.sync_tree(work)

  if top.exists(ready) { return finish(top) }
  if top.exists(draft) { return undo(top) }
  work_folder.clean_up(top)
  :not_needed
}

spec fn was_found_with(due: Set<Text>) -> Bool {
  last card.read_layout returned contents and every path: Text {
    due.has(path) == any recording in contents.recordings { recording.path == path }
  }
}

// Only the check needs the journal, so no fault of that keeps a recording hidden.
fn finish(top: io.Folder) -> Outcome {
  planned: List<Move>? = journal.load(top) catch _ { none }
  rearrange.finish(top)
  made = planned else return :unchecked(:finish)
  check_card(top, journal.new_paths(made), :finish)
}

fn undo(top: io.Folder) -> Outcome {
  planned = journal_unless_lost(top) else {
    work_folder.clear_away(top, draft)
    work_folder.clean_up(top)
    return :cleared
  }

  discard_copies(top, planned)  // This comes first, since the card may be full.
  put_back(top, planned.filter(move => not move.is_of_copy()))
  refuse_stranded(top, planned, "{top.name_of(journal_path)} leaves some recordings out")
  work_folder.clear_away(top, draft)
  work_folder.clean_up(top)
  check_card(top, journal.old_paths(planned), :undo)
}

fn check_card(top: io.Folder, due: Set<Text>, direction: Direction) -> Outcome {
  match compare(top, due) {
    :same => :checked(direction)
    :unclear => :unchecked(direction)
    :different(differences) => fail Problem.changed(differences, direction)
  }
}

// It's unclear if the card can't be read, as when a folder without recordings would shift the
// routes after it.
type Comparison = same | unclear | different(List<Difference>)

// Compares the paths of the card's recordings with those that are due.
fn compare(top: io.Folder, due: Set<Text>) -> Comparison {
  claim if result is :same { was_found_with(due) }

  found = Set.of(card.recording_paths(top, "") catch _ { return :unclear })
  differences = found.difference(due).map(path => Difference { path, is_extra: true })
    + due.difference(found).map(path => Difference { path, is_extra: false })
  if not differences.is_empty() { return :different(differences) }

  contents = card.read_layout(top) catch _ { return :unclear }
  if Set.of(contents.recordings.map(recording => recording.path)) == due { :same } else { :unclear }
}

// A draft's journal, or none if that's lost and the draft has no recordings that need it.
fn journal_unless_lost(top: io.Folder) -> List<Move>? {
  journal.load(top) catch e {
    refuse_stranded(top, planned: none, reason: "{e}")

    // A disk that fails now may work later, and only the journal lets the copies be deleted.
    if e is io.Error(failed) and (failed.reason is :other or failed.reason.is_transient()) {
      fail failed
    }

    return none
  }
}

// Fails if the draft still has recordings. Nothing says where they belong, so the owner has to move
// them.
fn refuse_stranded(top: io.Folder, planned: [Move]?, reason: LogLine) {
  hidden = work_folder.hidden_recordings(top, draft, planned)
  if not hidden.is_empty() {
    fail Problem.stranded(hidden.map(path => "{draft}/{path}"), reason)
  }
}

fn discard_copies(top: io.Folder, planned: [Move]) {
  claim before io.Folder.remove(_, path, _) { journal.is_a_copy(path, planned) }

  hidden = work_folder.hidden_recordings(top, draft, planned)
  for move in planned {
    if not move.is_of_copy() { continue }
    if not hidden.has(move.to) {
      top.remove(move.from)
    } else if not top.exists(move.from) {
      top.remove("{draft}/{move.to}")
    } else {
      // A power cut left it under both names, so neither can be deleted. See
      // `work_folder.move_out`.
      for path in ["{draft}/{move.to}", move.from] {
        spare = work_folder.set_aside(top, path)
        Log.line("A copy had two names, and one is now {spare}. Don't delete it.")
      }
    }
  }
}

fn put_back(top: io.Folder, planned: [Move]) {
  // A planned name may be too long for the disk, and then even asking for it fails.
  hidden = work_folder.hidden_recordings(top, draft, planned)
  in_old_order = planned.sorted_by(move => move.from.split('/').map(name => names.sort_key(name)))
  var taken = List<Text>()
  for run in in_old_order.chunks_by(move => names.folder_of(move.from)) {
    folder = names.folder_of(run[0].from)
    returning = run.filter(move => hidden.has(move.to))
    if file_in_way_of(top, folder) is some(path) {
      if not returning.is_empty() { taken.push_unique(path) }
      continue
    }

    // The owner may have taken the folder away, and an empty one would shift the routes after it.
    if not folder.is_empty() and not returning.is_empty() { top.make_folders(folder) }
    for move in returning {
      if not work_folder.move_out(top, "{draft}/{move.to}", move.from) { taken.push(move.from) }
    }

    top.sync(folder)  // An earlier try may have put one back without syncing.
  }

  if not taken.is_empty() { fail Problem.blocked(taken, :undo) }
}

// The path of a file or a link that's where `folder`, or a folder above it, has to be.
fn file_in_way_of(top: io.Folder, folder: Str) -> Text? {
  if folder.is_empty() { return none }
  var path = ""
  for name in folder.split('/') {
    path = card.path_in(path, name)
    stat = try top.stat(path)
    if stat.kind is not :folder { return path }
  }

  none
}
