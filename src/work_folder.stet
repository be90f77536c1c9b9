// The folder .renest, where recordings are hidden from the player while the card is changing. These
// are the steps that a rearrangement and a recovery share.
import error
import io
import sockets
import ./card
import ./moves { Move, drafted_archive }
import ./names

pub const work = ".renest"
pub const journal_path = ".renest/moves.json"
pub const draft = ".renest/draft"
pub const ready = ".renest/ready"
const leftovers = ".renest/leftovers-"
const spares = ".renest-spares"

// While this is true, some recordings may be hidden from the player.
pub fn is_unfinished(top: io.Folder) -> Bool {
  claim if succeeds and result {
    io.Folder.exists(_, draft) returned true or io.Folder.exists(_, ready) returned true
  }

  claim if succeeds and not result {
    io.Folder.exists(_, draft) returned false and io.Folder.exists(_, ready) returned false
  }

  top.exists(draft) or top.exists(ready)
}

// Stopping halfway would leave recordings hidden, so Ctrl-C or a closed terminal mustn't do that.
// The change includes telling the owner which routes the card now has.
pub fn without_interruption<R, E>(change: fn() -> R fails E) -> R {
  sockets.ignore_signals([:int, :term, :hup, :quit], change)
}

// The path of the work folder or the journal, if something of the wrong kind is there.
pub fn path_of_wrong_kind(top: io.Folder) -> Text? {
  stat = try top.stat(work)
  if stat.kind is not :folder { return work }
  if top.stat(journal_path)?.kind == :folder { journal_path } else { none }
}

// The recordings that are hidden in `stage`, which is the draft or the ready one, by their paths in
// it. `planned` is none if the journal is lost.
pub fn hidden_recordings(top: io.Folder, stage: Str, planned: [Move]?) -> Set<Text> {
  var paths = Set.of(card.recording_paths(top, stage))
  if top.stat("{stage}/{drafted_archive}")?.kind != :folder { return paths }

  // A withdrawn recording has lost its place, so its name may start with a dot, as a computer's own
  // files do. Only the journal tells them apart, so without it any audio file counts.
  retiring = (planned else []).filter(move => move.to.starts_with(drafted_archive))
  journaled = Set.of(retiring.map(move => move.to))
  for name in top.list_names("{stage}/{drafted_archive}") {
    path = moves.archive_path(name)
    may_be_one = names.is_audio(name) and (planned is none or not names.is_skipped(name))
    if may_be_one or journaled.has(path) { paths.add(path) }
  }

  paths
}

// Ends a draft or a ready one, once the journal's recordings have left. A computer that opened it
// may have put files of its own there, and those are kept.
pub fn clear_away(top: io.Folder, stage: Str) {
  if hidden_recordings(top, stage, planned: []).keys().first() is some(path) {
    fail error.other("{top.name_of("{stage}/{path}")} has no place to go back to")
  }

  entries = top.walk(stage, _ => true)
  if entries.any(entry => entry.stat.kind is not :folder) {
    return top.rename_new(stage, free_path(top, leftovers))
  }

  for entry in entries.reversed() { remove_empty_folder(top, "{stage}/{entry.name}") }
  remove_empty_folder(top, stage)
}

// Moves an entry out of the work folder, or returns false if something different has taken `to`.
//
// A power cut during a rename can leave a recording under both names. On FAT the two then share
// their storage, so deleting either would damage the other. The spare one is put out of the
// player's sight instead.
pub fn move_out(top: io.Folder, from: Str, to: Str) -> Bool {
  if not has_same_contents(top, from, to) {
    top.rename_new(from, to) catch io.Error { reason: :exists, .. } { return false }
    return true
  }

  Log.line("{to} had a second name, which is now {set_aside(top, from)}. Don't delete it.")
  true
}

// Returns the spare's new name, to tell the owner.
pub fn set_aside(top: io.Folder, path: Str) -> Text {
  top.make_folders(spares)
  spare = free_path(top, "{spares}/")
  top.rename_new(path, spare)
  top.name_of(spare)
}

// Adds the first number that makes a path which isn't taken.
pub fn free_path(top: io.Folder, start: Str) -> Text {
  var number = 1
  while top.exists("{start}{number}") { number += 1 }
  "{start}{number}"
}

// A file that we may not read counts as different.
fn has_same_contents(top: io.Folder, first: Str, second: Str) -> Bool {
  top.stat(first)?.kind == :file
    and top.stat(second)?.kind == :file
    and ((top.read(first) == top.read(second)) catch io.Error { reason: :denied, .. } { false })
}

// The player skips the work folder, so it can stay if something else has been put in it.
pub fn clean_up(top: io.Folder) {
  if path_of_wrong_kind(top) is none { top.remove(journal_path) }
  _ = top.remove_folder_if_empty(work)
}

// Unlike `remove`, this can't delete a file.
pub fn remove_empty_folder(top: io.Folder, path: Str) {
  if not top.remove_folder_if_empty(path) { fail top.error(path, :not_empty) }
}
