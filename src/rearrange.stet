// Changes the card. Its recordings are only ever renamed, so it needs room just for the sources
// that are copied in, and it uses no links or swaps, which a card's file system lacks.
//
// The recordings are first moved into a hidden draft of the new nesting. Until the draft has been
// checked they can be put back. Renaming the draft to "ready" commits to it, and its entries then
// move to the top. So after an interruption, a draft is undone and a ready one is finished.
//
// Withdrawn and replaced files go into a hidden folder of the draft, so the same rename commits to
// them. Sources are copied into another before anything moves, and undoing deletes those copies.
import error
import io
import json
import system
import ./card { Recording, Stamp }
import ./changes { Item, Lineup }
import ./moves { Move, archive, drafted_archive }
import ./names
import ./plan { Plan }
import ./routes { Route }
import ./sources

const work = ".renest"
const journal = ".renest/moves.json"
const draft = ".renest/draft"
const ready = ".renest/ready"
const leftovers = ".renest/leftovers-"
const spares = ".renest-spares"

pub table Recovery   | message: Str {
  not_needed         | "There was nothing to recover."
  undone             | "The unfinished rearrangement has been undone, so the card has its old routes."
  finished           | "The unfinished rearrangement has been finished, so the card has its new routes."
  // After these, it isn't known which routes the card has.
  cleared            | "The unfinished rearrangement has been cleared away. Ask renest routes for the buttons."
  undone_unchecked   | "The unfinished rearrangement has been undone. Ask renest routes for the buttons."
  finished_unchecked | "The unfinished rearrangement has been finished. Ask renest routes for the buttons."
}

// Recovery is over, but the card doesn't have just the recordings that the journal accounts for.
pub data Changed { differences: List<Difference>, is_finished: Bool }
pub data Difference { path: Text, is_extra: Bool }

pub Changed is Shown {
  fn text(self) -> LogLine {
    done: LogLine = if @is_finished { "finished" } else { "undone" }
    "the rearrangement has been {done}, but the card was changed meanwhile: ask renest routes for the buttons"
  }
}

// Other files or folders have the paths in `taken`. What has to go there is still hidden, and every
// other recording is on show.
pub data Blocked { taken: List<Text>, has_new_routes: Bool }

pub Blocked is Shown {
  fn text(self) -> LogLine {
    if @has_new_routes {
      "new routes have replaced the old ones, but some recordings are still hidden"
    } else {
      "the rearrangement is only partly undone, so some recordings are still hidden"
    }
  }
}

// The card should have no obstacles to the plan. If this fails, call `recover`.
pub fn carry_out(top: io.Folder, lineup: Lineup, plan: Plan) {
  claim before commit(_) {
    last is_draft_right(_, checked, _, chosen) returned true
      and checked == lineup
      and chosen == plan
  }

  // The draft is kept only if it was read back as planned, and the top had nothing left to show.
  claim before commit(_) {
    last io.Folder.subfolder(_, draft) returned _
      and last card.read returned drafted
      and last copy_sources(_, _) returned stamps
      and keep_their_stamps(stamps, lineup.items)
      and is_as_planned(drafted.recordings, lineup.items, stamps, plan.new_routes)
      and last card.shown_entries(_, "") returned left
      and left.is_empty()
  }

  // And only if it holds every withdrawn and replaced file.
  claim before commit(_) {
    last has_archived(_, retired) returned true and retired == lineup.retired()
  }

  // Equal sizes and times could hide a mix-up from that check, so the moves mustn't make one.
  claim before build_draft(_, moving, _) {
    moves.keep_their_names(moving.first_items(lineup.items.size), lineup.items)
  }

  // No step is skipped, and none is taken before the one that makes it safe.
  claim before build_draft(_, moving, _) {
    last save_journal(_, saved) returned _ and saved == moving
  }

  claim before copy_sources(_, _) { save_journal returned _ }
  claim before publish(_) { commit returned _ }
  claim before clean_up(_) { publish returned _ }
  claim if succeeds { publish returned _ }

  planned = moves.to_routes(lineup, plan.new_routes) + moves.to_archive(lineup)
  save_journal(top, planned)
  stamps = copy_sources(top, lineup.items)
  build_draft(top, planned, lineup.contents.folders)
  if not is_draft_right(top, lineup, stamps, plan) {
    fail error.other("something else changed the card meanwhile")
  }

  commit(top)
  finish(top)
}

// Each recording is there once, in its order, with its own name and file, and at its new route.
spec fn is_as_planned(
  drafted: [Recording],
  items: [Item],
  stamps: [Stamp],
  new_routes: [Route],
) -> Bool {
  drafted.size == items.size
    and drafted.size == stamps.size
    and drafted.size == new_routes.size
    and every index, found in drafted {
      found.name == items[index].name
        and found.stamp == stamps[index]
        and found.route == new_routes[index]
    }
}

// A recording that isn't added or replaced has to keep the file that it has.
spec fn keep_their_stamps(stamps: [Stamp], items: [Item]) -> Bool {
  stamps.size == items.size and every index, item in items {
    if item.source is none { item.present?.stamp == stamps[index] }
  }
}

// While this is true, some recordings may be hidden from the player.
pub fn is_unfinished(top: io.Folder) -> Bool {
  claim if succeeds and result {
    io.Folder.exists(_, draft) returned true or io.Folder.exists(_, ready) returned true
  }

  claim if succeeds and not result {
    io.Folder.exists(_, draft) returned false and io.Folder.exists(_, ready) returned false
  }

  top.exists(draft) or top.exists(ready)
}

// The path of the work folder or the journal, if something of the wrong kind is there.
pub fn taken_path(top: io.Folder) -> Text? {
  stat = try top.stat(work)
  if stat.kind is not :folder { return work }
  if top.stat(journal)?.kind == :folder { journal } else { none }
}

// Two files that would both be on the card as the recording `name`, by their present paths.
pub data Repeat { name: Text, first: Text, second: Text }

// Finds what `recover` would leave on the card twice, as it would if the owner had copied the
// hidden recordings back. The card has to be unfinished. Two files for one path aren't a repeat,
// since `move_out` lets only one have it.
pub fn repeats_after_recovery(top: io.Folder) -> List<Repeat> {
  returning = moves_out(top) else return []
  var present_paths = Map.of(card.recording_paths(top, ""), path => (copy path, copy path))
  for move in returning { _ = present_paths.get_or_insert(move.to, move.from) }

  var firsts = Map<Text, Text>(), repeats = List<Repeat>()
  for path, present in present_paths {
    name = names.without_number(names.last_in(path))
    first = firsts.get_or_insert(name, present)
    if first != present { repeats.push(Repeat { name, first, second: present }) }
  }

  repeats
}

// Where `recover` would take each hidden recording. It's none if that needs a journal that's lost.
fn moves_out(top: io.Folder) -> List<Move>? {
  if top.exists(ready) {
    return card.recording_paths(top, ready).map(path => Move { from: "{ready}/{path}", to: path })
  }

  planned = try journal_unless_lost(top)
  drafted = drafted_paths(top)
  planned
    .filter(move => drafted.has(move.to) and not move.is_of_copy())
    .map(move => Move { from: "{draft}/{move.to}", to: move.from })
}

// The recordings in the draft, relative to it, with those that are withdrawn or replaced.
fn drafted_paths(top: io.Folder) -> Set<Text> {
  var paths = Set.of(card.recording_paths(top, draft))
  if top.stat("{draft}/{drafted_archive}")?.kind == :folder {
    for name in top.list_names("{draft}/{drafted_archive}") { paths.add(moves.archive_path(name)) }
  }

  paths
}

// Undoes or finishes a rearrangement, and can itself be interrupted. If it fails with `Blocked`,
// the card is still unfinished, and with `Changed` it isn't.
pub fn recover(top: io.Folder) -> Recovery {
  // It says which routes the card has only if the recordings are at just the journal's paths.
  claim if succeeds and result is :undone {
    last load_journal(_) returned planned and was_found_with(moves.old_paths(planned))
  }

  claim if succeeds and result is :finished {
    last load_journal(_) returned planned and was_found_with(moves.new_paths(planned))
  }

  // The last run may have been stopped between a change and its sync.
  top.sync()
  if top.stat(work)?.kind != :folder { return :not_needed }
  top.sync_tree(work)

  if top.exists(ready) { return finish_and_check(top) }
  if top.exists(draft) { return undo(top) }
  clean_up(top)
  :not_needed
}

spec fn was_found_with(due: Set<Text>) -> Bool {
  last card.read_layout returned contents and every path: Text {
    due.has(path) == any recording in contents.recordings { recording.path == path }
  }
}

// Only the check needs the journal, so no fault of that keeps a recording hidden.
fn finish_and_check(top: io.Folder) -> Recovery {
  planned = load_journal(top) catch _ {
    finish(top)
    return :finished_unchecked
  }

  finish(top)
  if has_just(top, moves.new_paths(planned), is_finished: true) {
    :finished
  } else {
    :finished_unchecked
  }
}

fn undo(top: io.Folder) -> Recovery {
  planned = journal_unless_lost(top) else {
    clear_away(top, draft)
    clean_up(top)
    return :cleared
  }

  discard_copies(top, planned)  // This comes first, since the card may be full.
  put_back(top, planned.filter(move => not move.is_of_copy()))

  // What the player would skip is a computer's, now that the journal's recordings have left.
  left = hidden_in_draft(top).filter(path => not names.is_hidden(names.last_in(path)))
  refuse_stranded(left, "{top.name_of(journal)} leaves some recordings out")
  clear_away(top, draft)
  clean_up(top)
  if has_just(top, moves.old_paths(planned), is_finished: false) {
    :undone
  } else {
    :undone_unchecked
  }
}

// Fails with `Changed` unless the card's recordings are at just these paths. It's false if the card
// can't be read, as when a folder without recordings would shift the routes after it.
fn has_just(top: io.Folder, due: Set<Text>, is_finished: Bool) -> Bool {
  claim if succeeds and result { was_found_with(due) }

  found = Set.of(card.recording_paths(top, "") catch _ { return false })
  differences = found.difference(due).map(path => Difference { path, is_extra: true })
    + due.difference(found).map(path => Difference { path, is_extra: false })
  if not differences.is_empty() { fail Changed { differences, is_finished } }

  contents = card.read_layout(top) catch _ { return false }
  Set.of(contents.recordings.map(recording => recording.path)) == due
}

// A draft's journal, or none if that's lost and the draft has no recordings that need it.
fn journal_unless_lost(top: io.Folder) -> List<Move>? {
  load_journal(top) catch e {
    refuse_stranded(hidden_in_draft(top), "{e}")

    // A disk that fails now may work later, and only the journal lets the copies be deleted.
    if e is io.Error(failed) and (failed.reason is :other or failed.reason.is_transient()) {
      fail failed
    }

    return none
  }
}

// Nothing says where these recordings belong, so if there are any, the owner has to move them.
fn refuse_stranded(paths: [Text], reason: LogLine) {
  if paths.is_empty() { return }
  for path in paths.sorted() {
    io.print_error("{system.unquoted_line(path)} is a hidden recording")
  }

  fail error.other(
    "{reason}. Move the recordings above out by hand, don't delete .renest, and then try again"
  )
}

// The present paths of the draft's recordings, without other files among the withdrawn ones.
fn hidden_in_draft(top: io.Folder) -> List<Text> {
  drafted_paths(top)
    .keys()
    .filter(path => names.is_audio(path) or not path.starts_with(drafted_archive))
    .map(path => "{draft}/{path}")
}

// The draft is made only after this, so being cut off here can't leave one without its journal.
fn save_journal(top: io.Folder, planned: [Move]) {
  top.make_folders(work)
  file = top.create_new(journal, replacing: none)
  file.add(json.encode(planned))
  file.sync()
  top.sync(work)
}

fn load_journal(top: io.Folder) -> List<Move> {
  saved = top.read(journal)
  planned = json.decode_saved<List<Move>>(saved) catch e {
    fail error.other("{top.name_of(journal)} is damaged: {e}")
  }

  if planned.is_empty() or not planned.all(move => move.is_on_card()) {
    fail error.other("{top.name_of(journal)} is damaged: no run makes those moves")
  }

  planned
}

// Returns the stamp that each recording's file should have in the draft.
fn copy_sources(top: io.Folder, items: [Item]) -> List<Stamp> {
  claim if succeeds { keep_their_stamps(result, items) }

  var stamps = List<Stamp>()
  for index, item in items {
    stamps.push(match item.source {
      some(source) => copy_in(top, source, moves.copy_path(index))
      none => item.present?.stamp else panic("an item with no source is on the card")
    })
  }

  stamps
}

fn copy_in(top: io.Folder, source: Str, path: Str) -> Stamp {
  claim if succeeds { io.File.sync returned _ }

  // No copy is left empty.
  claim if succeeds {
    any io.File.add(_, bytes) returned _ { bytes.size > 0 }
  }

  top.make_folders(moves.copies)
  file = top.create_new(path, replacing: none)
  sources.read_with(source, bytes => file.add(bytes))
  file.sync()
  file.close()
  card.stamp_of(top.stat(path) else fail top.error(path, :missing))
}

// Entries are made in their order, for the sake of players that go by a FAT folder's own order.
fn build_draft(top: io.Folder, planned: [Move], old_folders: [Text]) {
  claim before io.Folder.rename_new(_, from, to, _, _) {
    any move in planned { from == move.from and to == "{draft}/{move.to}" }
  }

  for run in planned.chunks_by(move => names.folder_of(move.to)) {
    top.make_folders(names.folder_of("{draft}/{run[0].to}"))
    for move in run { top.rename_new(move.from, "{draft}/{move.to}") }
  }

  for folder in old_folders.reversed() { remove_empty_folder(top, folder) }
}

// Reads the draft as the player would, and sees that nothing at the top is in its way.
fn is_draft_right(top: io.Folder, lineup: Lineup, stamps: [Stamp], plan: Plan) -> Bool {
  for name in top.list_names(draft) {
    if not names.is_hidden(name) and top.exists(name) { fail top.error(name, :exists) }
  }

  drafted = card.read(top.subfolder(draft)).recordings
  matches_plan(drafted, lineup.items, stamps, plan.new_routes)
    and has_archived(top, lineup.retired())
    and card.shown_entries(top, "").is_empty()
}

fn has_archived(top: io.Folder, retired: [Recording]) -> Bool {
  retired.all(recording => {
    stat = top.stat("{draft}/{moves.archive_path(recording.name)}") else return false
    card.stamp_of(stat) == recording.stamp
  })
}

fn matches_plan(drafted: [Recording], items: [Item], stamps: [Stamp], new_routes: [Route]) -> Bool {
  claim result == is_as_planned(drafted, items, stamps, new_routes)

  drafted.map(recording => recording.name) == items.map(item => item.name)
    and drafted.map(recording => recording.stamp) == stamps
    and drafted.map(recording => recording.route) == new_routes
}

fn commit(top: io.Folder) { top.rename_new(draft, ready) }

// There's no way back by now, so a failure mustn't pass for one that left the card as it was.
fn finish(top: io.Folder) {
  {
    publish(top)
    clean_up(top)
  } catch e {
    if e is Blocked(blocked) { fail blocked }
    fail error.other("new routes have replaced the old ones, but finishing them failed: {e}")
  }
}

fn publish(top: io.Folder) {
  var entries = card.recording_paths(top, ready).map(path => copy path.cut('/').0)
  entries.dedup()
  var taken = List<Text>()
  for name in entries {
    if not move_out(top, "{ready}/{name}", name) { taken.push(name) }
  }

  if not publish_archive(top) { taken.push(archive) }
  if not taken.is_empty() { fail Blocked { taken, has_new_routes: true } }
  clear_away(top, ready)
}

// Returns false if something other than a folder has the archive's name. It makes no folder, since
// the card may be full by now.
fn publish_archive(top: io.Folder) -> Bool {
  if top.stat("{ready}/{drafted_archive}") is none { return true }
  var kept: Text = drafted_archive
  match top.stat(archive)?.kind {
    none => top.rename_new("{ready}/{archive}", archive)
    some(:folder) => {
      kept = free_path(top, "{archive}/")
      top.rename_new("{ready}/{drafted_archive}", kept)
    }
    else => return false
  }

  Log.line("The recordings that were withdrawn or replaced are kept in {top.name_of(kept)}.")
  true
}

// The journal says that a copy was to be made at `path`, or was to be moved there in the draft.
pub spec fn is_a_copy(path: Str, planned: [Move]) -> Bool {
  any move in planned {
    move.from.starts_with(".renest/draft/.copies/")
      and (path == move.from or path == ".renest/draft/" + move.to)
  }
}

fn discard_copies(top: io.Folder, planned: [Move]) {
  claim before io.Folder.remove(_, path, _) { is_a_copy(path, planned) }

  drafted = drafted_paths(top)
  for move in planned {
    if not move.is_of_copy() { continue }
    if not drafted.has(move.to) {
      top.remove(move.from)
    } else if not top.exists(move.from) {
      top.remove("{draft}/{move.to}")
    } else {
      // A power cut left it under both names, so neither can be deleted. See `move_out`.
      for path in ["{draft}/{move.to}", move.from] {
        Log.line("A copy had two names, and one is now {set_aside(top, path)}. Don't delete it.")
      }
    }
  }
}

fn put_back(top: io.Folder, planned: [Move]) {
  // A planned name may be too long for the disk, and then even asking for it fails.
  drafted = drafted_paths(top)
  in_old_order = planned.sorted_by(move => move.from.split('/').map(name => names.sort_key(name)))
  var taken = List<Text>()
  for run in in_old_order.chunks_by(move => names.folder_of(move.from)) {
    folder = names.folder_of(run[0].from)
    returning = run.filter(move => drafted.has(move.to))
    if file_in_way_of(top, folder) is some(path) {
      if not returning.is_empty() { taken.push_unique(path) }
      continue
    }

    // The owner may have taken the folder away, and an empty one would shift the routes after it.
    if not folder.is_empty() and not returning.is_empty() { top.make_folders(folder) }
    for move in returning {
      if not move_out(top, "{draft}/{move.to}", move.from) { taken.push(move.from) }
    }

    top.sync(folder)  // An earlier try may have put one back without syncing.
  }

  if not taken.is_empty() { fail Blocked { taken, has_new_routes: false } }
}

// The path of a file or a link that's where `folder`, or a folder above it, has to be.
fn file_in_way_of(top: io.Folder, folder: Str) -> Text? {
  if folder.is_empty() { return none }
  var path = ""
  for name in folder.split('/') {
    path = card.path_in(path, name)
    stat = try top.stat(path)
    if stat.kind is not :folder { return path }
  }

  none
}

// Ends a draft or a ready one, once its recordings have left. A computer that opened it may have
// put files of its own there, and those are kept.
fn clear_away(top: io.Folder, folder: Str) {
  if card.recording_paths(top, folder).first() is some(path) {
    fail error.other("{top.name_of("{folder}/{path}")} has no place to go back to")
  }

  entries = top.walk(folder, _ => true)
  if entries.any(entry => entry.stat.kind is not :folder) {
    return top.rename_new(folder, free_path(top, leftovers))
  }

  for entry in entries.reversed() { remove_empty_folder(top, "{folder}/{entry.name}") }
  remove_empty_folder(top, folder)
}

// Moves an entry out of the work folder, or returns false if something different has taken `to`.
//
// A power cut during a rename can leave a recording under both names. On FAT the two then share
// their storage, so deleting either would damage the other. The spare one is put out of the
// player's sight instead.
fn move_out(top: io.Folder, from: Str, to: Str) -> Bool {
  if not has_same_contents(top, from, to) {
    top.rename_new(from, to) catch io.Error { reason: :exists, .. } { return false }
    return true
  }

  Log.line("{to} had a second name, which is now {set_aside(top, from)}. Don't delete it.")
  true
}

// Returns the spare's new name, to tell the owner.
fn set_aside(top: io.Folder, path: Str) -> Text {
  top.make_folders(spares)
  spare = free_path(top, "{spares}/")
  top.rename_new(path, spare)
  top.name_of(spare)
}

// Adds the first number that makes a path which isn't taken.
fn free_path(top: io.Folder, start: Str) -> Text {
  var number = 1
  while top.exists("{start}{number}") { number += 1 }
  "{start}{number}"
}

// A file that we may not read counts as different.
fn has_same_contents(top: io.Folder, first: Str, second: Str) -> Bool {
  top.stat(first)?.kind == :file
    and top.stat(second)?.kind == :file
    and ((top.read(first) == top.read(second)) catch io.Error { reason: :denied, .. } { false })
}

// The player skips the work folder, so it can stay if something else has been put in it.
fn clean_up(top: io.Folder) {
  if taken_path(top) is none { top.remove(journal) }
  _ = top.remove_folder_if_empty(work)
}

// Unlike `remove`, this can't delete a file.
fn remove_empty_folder(top: io.Folder, path: Str) {
  if not top.remove_folder_if_empty(path) { fail top.error(path, :not_empty) }
}
