// Changes the card. Its recordings are only ever renamed, so it needs room just for the sources
// that are copied in, and it uses no links or swaps, which a card's file system lacks.
//
// The recordings are first hidden in a draft of the new nesting. Until the draft has been
// checked they can be put back. Renaming the draft to "ready" commits to it, and its entries then
// move to the top. So after an interruption, a draft is undone and a ready one is finished.
//
// Withdrawn and replaced files go into a folder of the draft that the player would skip, so the
// same rename commits to them. Sources are copied into another before anything moves, and undoing
// deletes those copies.
import error
import io
import ./card { Recording, Stamp }
import ./changes { Item, Lineup }
import ./journal
import ./moves { Move, archive, drafted_archive }
import ./names
import ./outcome { Problem }
import ./plan { Plan }
import ./routes { Route }
import ./sources
import ./work_folder { draft, ready }

// The card should have no obstacles to the plan. If this fails, the card needs recovering.
pub fn carry_out(top: io.Folder, lineup: Lineup, plan: Plan) {
  claim before commit(_) {
    last is_draft_right(_, checked, _, chosen) returned true
      and checked == lineup
      and chosen == plan
  }

  // The draft is kept only if it was read back as planned, and the top had nothing left to show.
  claim before commit(_) {
    last io.Folder.subfolder(_, draft) returned _
      and last card.read returned drafted
      and last copy_sources(_, _) returned stamps
      and keep_their_stamps(stamps, lineup.items)
      and is_as_planned(drafted.recordings, lineup.items, stamps, plan.new_routes)
      and last card.shown_entries(_, "") returned left
      and left.is_empty()
  }

  // And only if it holds every withdrawn and replaced file.
  claim before commit(_) {
    last has_archived(_, retired) returned true and retired == lineup.retired()
  }

  // Equal sizes and times could hide a mix-up from that check, so the moves mustn't make one.
  claim before build_draft(_, moving, _) {
    moves.keep_their_names(moving.first_items(lineup.items.size), lineup.items)
  }

  // No step is skipped, and none is taken before the one that makes it safe.
  claim before build_draft(_, moving, _) {
    last journal.save(_, saved) returned _ and saved == moving
  }

  claim before copy_sources(_, _) { journal.save returned _ }
  claim before publish(_) { commit returned _ }
  claim before work_folder.clean_up(_) { publish returned _ }
  claim if succeeds { publish returned _ }

  planned = moves.to_routes(lineup, plan.new_routes) + moves.to_archive(lineup)
  journal.save(top, planned)
  stamps = copy_sources(top, lineup.items)
  build_draft(top, planned, lineup.contents.folders)
  if not is_draft_right(top, lineup, stamps, plan) {
    fail error.other("something else changed the card meanwhile")
  }

  commit(top)
  finish(top)
}

// Each recording is there once, in its order, with its own name and file, and at its new route.
spec fn is_as_planned(
  drafted: [Recording],
  items: [Item],
  stamps: [Stamp],
  new_routes: [Route],
) -> Bool {
  drafted.size == items.size
    and drafted.size == stamps.size
    and drafted.size == new_routes.size
    and every index, found in drafted {
      found.name == items[index].name
        and found.stamp == stamps[index]
        and found.route == new_routes[index]
    }
}

// A recording that isn't added or replaced has to keep the file that it has.
spec fn keep_their_stamps(stamps: [Stamp], items: [Item]) -> Bool {
  stamps.size == items.size and every index, item in items {
    if item.source is none { item.present?.stamp == stamps[index] }
  }
}

// Returns the stamp that each recording's file should have in the draft.
fn copy_sources(top: io.Folder, items: [Item]) -> List<Stamp> {
  claim if succeeds { keep_their_stamps(result, items) }

  var stamps = List<Stamp>()
  for index, item in items {
    stamps.push(match item.source {
      some(source) => copy_in(top, source, moves.copy_path(index))
      none => item.present?.stamp else panic("an item with no source is on the card")
    })
  }

  stamps
}

fn copy_in(top: io.Folder, source: Str, path: Str) -> Stamp {
  claim if succeeds { io.File.sync returned _ }

  // No copy is left empty.
  claim if succeeds {
    any io.File.add(_, bytes) returned _ { bytes.size > 0 }
  }

  top.make_folders(moves.copies)
  file = top.create_new(path, replacing: none)
  sources.read_with(source, bytes => file.add(bytes))
  file.sync()
  file.close()
  card.stamp_of(top.stat(path) else fail top.error(path, :missing))
}

// Entries are made in their order, for the sake of players that go by a FAT folder's own order.
fn build_draft(top: io.Folder, planned: [Move], old_folders: [Text]) {
  claim before io.Folder.rename_new(_, from, to, _, _) {
    any move in planned { from == move.from and to == "{draft}/{move.to}" }
  }

  for run in planned.chunks_by(move => names.folder_of(move.to)) {
    top.make_folders(names.folder_of("{draft}/{run[0].to}"))
    for move in run { top.rename_new(move.from, "{draft}/{move.to}") }
  }

  for folder in old_folders.reversed() { work_folder.remove_empty_folder(top, folder) }
}

// Reads the draft as the player would, and sees that nothing at the top is in its way.
fn is_draft_right(top: io.Folder, lineup: Lineup, stamps: [Stamp], plan: Plan) -> Bool {
  for name in top.list_names(draft) {
    if not names.is_skipped(name) and top.exists(name) { fail top.error(name, :exists) }
  }

  drafted = card.read(top.subfolder(draft)).recordings
  matches_plan(drafted, lineup.items, stamps, plan.new_routes)
    and has_archived(top, lineup.retired())
    and card.shown_entries(top, "").is_empty()
}

fn has_archived(top: io.Folder, retired: [Recording]) -> Bool {
  retired.all(recording => {
    stat = top.stat("{draft}/{moves.archive_path(recording.name)}") else return false
    card.stamp_of(stat) == recording.stamp
  })
}

fn matches_plan(drafted: [Recording], items: [Item], stamps: [Stamp], new_routes: [Route]) -> Bool {
  claim result == is_as_planned(drafted, items, stamps, new_routes)

  drafted.map(recording => recording.name) == items.map(item => item.name)
    and drafted.map(recording => recording.stamp) == stamps
    and drafted.map(recording => recording.route) == new_routes
}

fn commit(top: io.Folder) { top.rename_new(draft, ready) }

// There's no way back by now, so a failure mustn't pass for one that left the card as it was.
pub fn finish(top: io.Folder) {
  {
    publish(top)
    work_folder.clean_up(top)
  } catch e {
    if e is Problem(problem) { fail problem }
    fail error.other("new routes have replaced the old ones, but finishing them failed: {e}")
  }
}

fn publish(top: io.Folder) {
  var entries = card.recording_paths(top, ready).map(path => copy path.cut('/').0)
  entries.dedup()
  var taken = List<Text>()
  for name in entries {
    if not work_folder.move_out(top, "{ready}/{name}", name) { taken.push(name) }
  }

  if not publish_archive(top) { taken.push(archive) }
  if not taken.is_empty() { fail Problem.blocked(taken, :finish) }
  work_folder.clear_away(top, ready)
}

// Returns false if something other than a folder has the archive's name. It makes no folder, since
// the card may be full by now.
fn publish_archive(top: io.Folder) -> Bool {
  if top.stat("{ready}/{drafted_archive}") is none { return true }
  var kept: Text = drafted_archive
  match top.stat(archive)?.kind {
    none => top.rename_new("{ready}/{archive}", archive)
    some(:folder) => {
      kept = work_folder.free_path(top, "{archive}/")
      top.rename_new("{ready}/{drafted_archive}", kept)
    }
    else => return false
  }

  Log.line("The recordings that were withdrawn or replaced are kept in {top.name_of(kept)}.")
  true
}
