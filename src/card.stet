// Reads a card as the player shows it.
import error
import io
import system { FileTime, Stat }
import ./names
import ./routes { Route }

// `path` is relative to the top folder.
pub data Recording { name: Text, path: Text, route: Route, stamp: Stamp = Stamp {} }

// What tells one file from another, whatever it's renamed to. It has no inode number, since FAT
// stores none, and Linux may make up a new one for the same file at any time.
pub data Stamp { size: Int = 0, modified: FileTime = FileTime.from_seconds(0) }

pub fn stamp_of(stat: Stat) -> Stamp { Stamp { size: stat.size, modified: stat.modified } }

pub data Contents {
  recordings: List<Recording> = [],  // in the player's order
  folders: List<Text> = [],          // each one before the folders that it holds
}

pub fn Contents.is_deeper_than(self, max_depth: Size?) -> Bool {
  @recordings.any(recording => not routes.is_within(recording.route, max_depth))
}

// Fails if it's unclear what the player would show, since the routes would then be guesses.
pub fn read_layout(top: io.Folder) -> Contents {
  var contents = Contents {}
  contents.add_folder(top, "", [])
  contents
}

// It also fails if two recordings have one name, since the tables couldn't tell them apart.
pub fn read(top: io.Folder) -> Contents {
  contents = read_layout(top)
  var paths = Map<Text, Text>()
  for recording in contents.recordings {
    if paths.get(recording.name) is some(other) {
      fail error.other("{other} and {recording.path} need different names")
    }

    paths[recording.name] = recording.path
  }

  contents
}

pub fn path_in(folder: Str, name: Str) -> Text {
  if folder.is_empty() { name } else { "{folder}/{name}" }
}

fn Contents.add_folder(edit self, top: io.Folder, folder: Str, route_here: [Size]) {
  entries = shown_entries(top, folder)
  if entries.is_empty() { fail error.other("{top.name_of(folder)} has no recordings") }

  for position, entry in entries {
    path = path_in(folder, entry.name)
    var route: Route = copy route_here
    route.push(position)
    if entry.stat.kind is :folder {
      @folders.push(path)
      @add_folder(top, path, route)
    } else {
      stamp = stamp_of(entry.stat)
      @recordings.push(Recording { name: names.without_place(entry.name), path, route, stamp })
    }
  }
}

// Returns a folder's recordings and folders, in the player's order.
pub fn shown_entries(top: io.Folder, folder: Str) -> List<io.Entry> {
  var entries = top.list(folder).filter(entry => is_shown(entry))
  entries.sort_by(entry => names.sort_key(entry.name))

  for index, entry in entries {
    path = path_in(folder, entry.name)
    if entry.stat.kind is not :file | :folder {
      fail error.other("{path} is neither a plain file nor a folder")
    }

    if index > 0 and not names.is_plainly_before(entries[index - 1].name, entry.name) {
      previous = path_in(folder, entries[index - 1].name)
      fail error.other(
        "players disagree on the order of {previous} and {path}: number them 01, 02 and so on"
      )
    }
  }

  entries
}

// Returns the paths of the recordings below `folder`, relative to it. Unlike `read`, it accepts a
// card in any state.
pub fn recording_paths(top: io.Folder, folder: Str) -> List<Text> {
  var paths = List<Text>()
  for entry in top.list(folder).filter(entry => is_shown(entry)) {
    if entry.stat.kind is :folder {
      inside = recording_paths(top, path_in(folder, entry.name))
      paths.append(inside.map(path => path_in(entry.name, path)))
    } else {
      paths.push(entry.name)
    }
  }

  paths
}

fn is_shown(entry: io.Entry) -> Bool {
  not names.is_skipped(entry.name) and (entry.stat.kind is not :file or names.is_audio(entry.name))
}
