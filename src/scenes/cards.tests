// The cards that several subjects share: a few fixed ones, and drawn ones of four recordings.
import server/scenarios { read_file, write_file }
import /src/main { make_disk_like_a_card, with_card, with_sources, write_tables }
import /src/model

// Runs a scene with a flat card whose last recording is the favorite, and its counts.
pub fn with_favorite_last(scene: fn()) {
  with_card(["a.mp3", "b.mp3", "c.mp3"], () => {
    write_file("counts", "recording,plays,pinned\na.mp3,4,\nb.mp3,0,\nc.mp3,100,\n")
    scene()
  })
}

pub const favorite_forward = """
  recording,presses,buttons,old buttons
  a.mp3,2,"enter, enter",enter
  b.mp3,3,"enter, next, enter","next, enter"
  c.mp3,2,"next, enter","next 2 times, enter"

  """

pub const favorite_left = """
  recording,presses,buttons,old buttons
  a.mp3,1,enter,
  b.mp3,2,"next, enter",
  c.mp3,3,"next 2 times, enter",

  """

// Runs a scene on a disk like a card's, where the best nesting has a folder with an old one's name.
pub fn with_nested_card(scene: fn()) {
  with_card(["001-003/001-002/a.mp3", "001-003/001-002/b.mp3", "001-003/c.mp3", "d.mp3"], () => {
    write_file("counts", "recording,plays,pinned\na.mp3,500,\nb.mp3,0,\nc.mp3,0,\nd.mp3,0,yes\n")
    make_disk_like_a_card()
    scene()
  })
}

pub const nested_before: List<Text> = [
  "001-003/001-002/a.mp3 < 001-003/001-002/a.mp3",
  "001-003/001-002/b.mp3 < 001-003/001-002/b.mp3",
  "001-003/c.mp3 < 001-003/c.mp3",
  "d.mp3 < d.mp3",
]

pub const nested_after: List<Text> = [
  "001-003/001__a.mp3 < 001-003/001-002/a.mp3",
  "001-003/002__b.mp3 < 001-003/001-002/b.mp3",
  "001-003/003__c.mp3 < 001-003/c.mp3",
  "004__d.mp3 < d.mp3",
]

// Runs a scene with a change of each kind, on a disk like a card's.
pub fn with_each_change(scene: fn()) {
  with_sources(["A/a.mp3", "A/b.mp3", "c.mp3"], ["x.mp3", "c.mp3"], () => {
    write_tables(
      "withdraw,a.mp3, add,nuevos/x.mp3,b.mp3 replace,nuevos/c.mp3,",
      "b.mp3,1, x.mp3,1, c.mp3,1,yes",
    )
    make_disk_like_a_card()
    scene()
    expect read_file("nuevos/x.mp3") == "newer x.mp3" and read_file("nuevos/c.mp3") == "newer c.mp3"
  })
}

pub const no_change: List<Text> = ["A/a.mp3 < A/a.mp3", "A/b.mp3 < A/b.mp3", "c.mp3 < c.mp3"]

pub const each_change: List<Text> = [
  ".renest-withdrawn/1/a.mp3 < A/a.mp3",
  ".renest-withdrawn/1/c.mp3 < c.mp3",
  "001-002__A/001__b.mp3 < A/b.mp3",
  "001-002__A/002__x.mp3 < newer x.mp3",
  "003__c.mp3 < newer c.mp3",
]

pub const four_notices: List<Text> = ["aviso.mp3", "bote.mp3", "cupon.mp3", "rasca.mp3"]

// A drawn card has four recordings, a.mp3 to d.mp3. A folder is named for its first one, as in B.
pub type Index = Int where 0 <= it <= 3
pub data DrawnRecording { leaves_folder: Bool, opens_folder: Bool, is_popular: Bool, pin: Index }

pub const letters = ["a", "b", "c", "d"]

pub const all_four: List<Text> = ["a.mp3", "b.mp3", "c.mp3", "d.mp3"]

pub fn drawn_paths(drawn: [DrawnRecording; 4]) -> List<Text> {
  var folders = List<Text>(), paths = List<Text>()
  for index, recording in drawn {
    if recording.leaves_folder { _ = folders.pop() }
    if recording.opens_folder { folders.push(letters[index].upper_ascii()) }
    paths.push((folders + ["{letters[index]}.mp3"]).join("/"))
  }

  paths
}

pub fn drawn_counts(drawn: [DrawnRecording; 4], paths: [Text]) -> Text {
  var table = "recording,plays,pinned\n"
  for index, recording in drawn {
    name = paths[index].split('/').last() else panic("a path has a name")
    plays = if recording.is_popular { 500 } else { 0 }
    table.add("{name},{plays},{if recording.pin == 3 { "yes" } else { "no" }}\n")
  }

  table
}

// The routes of these files, which are in the player's order.
pub fn routes_to(paths: [Text]) -> model.Nesting {
  var entries = Map<Text, List<Text>>(), nesting = model.Nesting()
  for path in paths {
    var folder = "", route = List<Size>()
    for name in path.split('/') {
      edit seen = entries.get_or_insert(folder, [])
      seen.push_unique(name)
      route.push(seen.size - 1)
      folder.add("/{name}")
    }

    nesting.push(route)
  }

  nesting
}

pub table Litter | entry: Str  | file: Str {
  picture        | "cover.jpg" | "cover.jpg"
  dot_file       | "._x.mp3"   | "._x.mp3"
  trash          | ".Trashes"  | ".Trashes/501/x.mp3"
}
