// Finds what the owner has to clear before the card can be given a new nesting.
import io
import unicode
import ./card { Recording }
import ./changes { Lineup }
import ./moves
import ./names
import ./plan { Plan }
import ./work_folder

pub table Reason    | advice: Str {
  // Its folder couldn't be removed, so it would show on the player and shift the routes after it.
  skipped_in_folder | "isn't a recording: move it to the top of the card, or off it"
  name_too_long     | "would have a new name of over 255 bytes: shorten its name"
  name_needed       | "has a name that the rearrangement needs: rename it, or move it off the card"
  name_shared       | "would be kept under the same name as another recording, but for case: rename it"
}

// `path` is where it is now, relative to the top folder, or the path of an added one's source.
pub data Obstacle { path: Text, reason: Reason }

// Returns every obstacle, sorted by path.
pub fn find(top: io.Folder, lineup: Lineup, plan: Plan) -> List<Obstacle> {
  contents = lineup.contents
  planned = moves.to_routes(lineup, plan.new_routes)
  shown = Set.of(contents.folders + contents.recordings.map(recording => recording.path))
  var found = List<Obstacle>()

  for folder in contents.folders {
    for name in top.list_names(folder) {
      path = card.path_in(folder, name)
      if not shown.has(path) { found.push(Obstacle { path, reason: :skipped_in_folder }) }
    }
  }

  for (path, new_name) in moves.new_names(lineup, plan.new_routes) {
    if not names.fits(new_name) { found.push(Obstacle { path, reason: :name_too_long }) }
  }

  top_names = planned.map(move => copy move.to.cut('/').0)
  needed = Map.of(top_names, name => (unicode.name_key(name), copy name))
  for name in top.list_names() {
    if shown.has(name) { continue }
    if needed.get(unicode.name_key(name)) is some(new_name) and takes(top, name, new_name) {
      found.push(Obstacle { path: name, reason: :name_needed })
    }
  }

  if work_folder.path_of_wrong_kind(top) is some(path) {
    found.push(Obstacle { path, reason: :name_needed })
  }

  found.append(in_way_of_archive(top, lineup.retired()))
  found.sorted_by(obstacle => obstacle.path)
}

fn in_way_of_archive(top: io.Folder, retired: [Recording]) -> List<Obstacle> {
  var found = List<Obstacle>()
  if retired.is_empty() { return found }
  if top.stat(moves.archive) is some(stat) and stat.kind is not :folder {
    found.push(Obstacle { path: moves.archive, reason: :name_needed })
  }

  // They lose their folders and their places there, which may be all that kept them apart.
  for _, alike in retired.group_by(recording => unicode.name_key(recording.name)) {
    for index, recording in alike {
      if alike[..index].any(other => answers_to(top, recording, other.name)) {
        found.push(Obstacle { path: recording.path, reason: :name_shared })
      }
    }
  }

  found
}

// Whether the file system finds a recording by `name`, which is another spelling of its own.
fn answers_to(top: io.Folder, recording: Recording, name: Str) -> Bool {
  is_unlisted(top, "{recording.path.trim_suffix(recording.name)}{name}")
}

// Whether the top's entry `name` takes `new_name`, which differs at most in case. A card's file
// system usually ignores case, and then it finds an entry by a spelling that it doesn't list.
fn takes(top: io.Folder, name: Str, new_name: Str) -> Bool {
  name == new_name or is_unlisted(top, new_name)
}

fn is_unlisted(top: io.Folder, path: Str) -> Bool {
  top.exists(path) and not top.list_names(names.folder_of(path)).has(names.last_in(path))
}
