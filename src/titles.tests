import random
import ./card { Contents }
import ./model
import ./moves { to_routes }

test "a folder keeps its title only if it holds the same recordings" {
  recordings: List<Recording> = [
    Recording { name: "a.mp3", path: "Cupones/a.mp3", route: [0, 0] },
    Recording { name: "b.mp3", path: "Cupones/b.mp3", route: [0, 1] },
    Recording { name: "c.mp3", path: "Rascas/c.mp3", route: [1, 0] },
    Recording { name: "d.mp3", path: "Rascas/d.mp3", route: [1, 1] },
  ]
  planned = to_routes(Lineup.new(Contents { recordings }), [[0, 0, 0], [0, 0, 1], [0, 1], [1]])
  expect planned.map(move => move.to) == [
    "001-003/001-002__Cupones/001__a.mp3",
    "001-003/001-002__Cupones/002__b.mp3",
    "001-003/003__c.mp3",
    "004__d.mp3",
  ]
}

test "a folder and the only folder in it each keep their own title" {
  recordings: List<Recording> = [
    Recording { name: "a.mp3", path: "Cupones/Enero/a.mp3", route: [0, 0, 0] },
    Recording { name: "b.mp3", path: "Cupones/Enero/b.mp3", route: [0, 0, 1] },
  ]
  planned = to_routes(Lineup.new(Contents { recordings }), [[0, 0, 0], [0, 0, 1]])
  expect planned[0].to == "001-002__Cupones/001-002__Enero/001__a.mp3"
}

test "a title that only looks like a range is kept" {
  title = each("2026-2027", "22-12", "100-200__euros")
  recordings: List<Recording> = [Recording { name: "a.mp3", path: "{title}/a.mp3", route: [0, 0] }]
  expect to_routes(Lineup.new(Contents { recordings }), [[0, 0]])[0].to
    == "001-001__{title}/001__a.mp3"
}

test "a range of dates is a title, though it covers a recording's date" {
  name = "20270109__sorteo.mp3"
  recordings: List<Recording> = [
    Recording { name, path: "20270101-20270131/{name}", route: [0, 0] },
  ]
  expect to_routes(Lineup.new(Contents { recordings }), [[0, 0]])[0].to
    == "001-001__20270101-20270131/001__20270109__sorteo.mp3"
}

// An owner's name for the folder at `route`, which no other folder has.
fn drawn_title(edit rng: random.Rng, route: [Size]) -> Text {
  id = route.map(position => "{position}").join("")
  ["Cupón {id}", "2026-2{id}", "1{id}-12", "1-2__{id}", "a__{id}", "1{id}00-9{id}99"][rng.below(6)]
}

fn folders_of(path: Str) -> List<Text> {
  parts = path.split('/').map(part => copy part)
  copy parts[..parts.size - 1]
}

test "folders that stay as they are keep their own titles, however often they're renumbered" (
  seed: u64,
) {
  var rng = random.new(seed)
  nesting = rng.choice(model.all_nestings(1 + rng.below(3), 4)) else panic("there's one")
  var titles = Map<Route, Text>(), recordings = List<Recording>()
  for index, route in nesting {
    var path = ""
    for depth in 1..route.size {
      title = titles.get_or_insert(route[..depth], drawn_title(edit rng, route[..depth]))
      path.add("{title}/")
    }

    recordings.push(Recording { name: "{index}.mp3", path: "{path}{index}.mp3", route })
  }

  // Each round adds a recording in front, so every range is out of date.
  owners_folders = recordings.map(recording => folders_of(recording.path))
  for added in 0..3 {
    planned =
      to_routes(Lineup.new(Contents { recordings }), recordings.map(recording => recording.route))
    expect planned[added..].map(move => folders_of(move.to).map(name => copy name[9..]))
      == owners_folders

    for index, edit recording in recordings {
      recording.path = planned[index].to
      recording.route[0] += 1
    }

    recordings.insert(0, Recording { name: "new.mp3", path: "new.mp3", route: [0] })
  }
}

// The new paths of a card with these paths and routes, after the changes in `rows`.
fn paths_after(old_card: [(Text, Route)], rows: Str, new_routes: [Route]) -> List<Text> {
  recordings = old_card.map(((path, route)) => Recording { name: names.last_in(path), path, route })
  lineup = Lineup.new(Contents { recordings }, changes.read_rows("change,recording,after\n{rows}"))
  to_routes(lineup, new_routes).map(move => move.to)
}

const titled_card: List<(Text, Route)> = [
  ("Avisos/a.mp3", [0, 0]),
  ("Avisos/b.mp3", [0, 1]),
  ("Rascas/c.mp3", [1, 0]),
]

test "a folder keeps its title whatever is added to it, replaced in it or withdrawn from it" {
  rows = "add,x.mp3,\nreplace,new/a.mp3,\nwithdraw,b.mp3,\nadd,y.mp3,c.mp3"
  expect paths_after(titled_card, rows, [[0, 0], [0, 1], [1, 0], [1, 1]]) == [
    "001-002__Avisos/001__x.mp3",
    "001-002__Avisos/002__a.mp3",
    "003-004__Rascas/003__c.mp3",
    "003-004__Rascas/004__y.mp3",
  ]
}

test "a folder has no title if it has only added recordings, or lacks one that stays" {
  rows = "add,x.mp3,c.mp3\nwithdraw,c.mp3,"
  expect paths_after(titled_card, rows, [[0, 0], [1], [2, 0]])
    == ["001-001/001__a.mp3", "002__b.mp3", "003-003/003__x.mp3"]
}

test "of two folders that are left with the same recordings, the inner one's title stays" {
  nested: List<(Text, Route)> = [("Cupones/Enero/a.mp3", [0, 0, 0]), ("Cupones/b.mp3", [0, 1])]
  expect paths_after(nested, "withdraw,b.mp3,", [[0, 0]]) == ["001-001__Enero/001__a.mp3"]
}

test "a folder's old range isn't taken for a title when its recordings are withdrawn" {
  ranged: List<(Text, Route)> = [("001-002/a.mp3", [0, 0]), ("001-002/b.mp3", [0, 1])]
  expect paths_after(ranged, "withdraw,a.mp3,", [[0, 0]]) == ["001-001/001__b.mp3"]
}
