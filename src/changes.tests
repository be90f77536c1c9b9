const heading = "change,recording,after\n"

// The card has a.mp3, b.mp3 and c.mp3.
fn lineup_for(table: Str) -> Lineup {
  recordings = List.filled_by(3, index => {
    name = ["a.mp3", "b.mp3", "c.mp3"][index]
    Recording { name, path: name, route: [index] }
  })

  Lineup.new(Contents { recordings }, read_rows(table))
}

fn names_after(rows: Str) -> List<Text> {
  lineup_for("{heading}{rows}").items.map(item => item.name)
}

fn problem_with(rows: Str) -> Text {
  _ = names_after(rows) catch e { return "{e}" }
  "none"
}

test "an added recording is known by its file's name, less any place" {
  expect names_after("add,new/007__x.mp3,b.mp3\n") == ["a.mp3", "b.mp3", "x.mp3", "c.mp3"]
  expect names_after("add,20270109__x.mp3,\n") == ["20270109__x.mp3", "a.mp3", "b.mp3", "c.mp3"]
}

test "rows take effect from the top" {
  expect names_after("add,x.mp3,a.mp3\nadd,y.mp3,a.mp3\nadd,z.mp3,x.mp3\nwithdraw,a.mp3,\n")
    == ["y.mp3", "x.mp3", "z.mp3", "b.mp3", "c.mp3"]
}

test "a replaced recording stays, and withdrawn ones are listed in their old order" {
  lineup = lineup_for("{heading}withdraw,c.mp3,\nreplace,new/2__b.mp3,\nwithdraw,a.mp3,\n")
  old_ones = lineup.contents.recordings
  expect lineup.items == [Item { name: "b.mp3", present: old_ones[1], source: "new/2__b.mp3" }]
  expect lineup.withdrawn == [old_ones[0], old_ones[2]] and lineup.has_changes
}

test "the changes are read however a spreadsheet saved them" {
  table = "\u{feff}after;change;recording;note\r\n;;;\r\nc.mp3;add;'-x, y.mp3;new\r\n"
  expect lineup_for(table).items.map(item => item.name) == ["a.mp3", "b.mp3", "c.mp3", "-x, y.mp3"]
}

test "a table without rows changes nothing" {
  lineup = lineup_for(each(heading, "{heading},,\n", "change;recording;after\r\n"))
  expect lineup.items.size == 3 and lineup.withdrawn.is_empty() and not lineup.has_changes
}

test "a row that can't be followed is refused by its recording's name" {
  (rows, problem) = each(
    ("move,a.mp3,", "a.mp3 has the change move: write add, replace or withdraw"),
    ("withdraw,a.mp3,b.mp3", "a.mp3 isn't being added, so leave its after empty"),
    ("replace,new/a.mp3,b.mp3", "new/a.mp3 isn't being added, so leave its after empty"),
    ("withdraw,a.mp3,\nadd,new/1__a.mp3,", "new/1__a.mp3 is changed twice"),
    ("add,new/x.mp3,\nwithdraw,x.mp3,", "x.mp3 is changed twice"),
    ("replace,new/a.mp3,\nreplace,newer/a.mp3,", "newer/a.mp3 is changed twice"),
    ("add,new/x.txt,", "new/x.txt isn't a recording"),
    ("add,new/._x.mp3,", "new/._x.mp3 isn't a recording"),
    ("add,new/1__a.mp3,", "new/1__a.mp3 can't be added, since a.mp3 is on the card"),
    ("replace,new/x.mp3,", "there's no x.mp3 on the card for the row of new/x.mp3"),
    ("withdraw,1__a.mp3,", "there's no 1__a.mp3 on the card for the row of 1__a.mp3"),
    (
      "withdraw,a.mp3,\nadd,x.mp3,a.mp3",
      "x.mp3 can't follow a.mp3, which isn't on the card by then",
    ),
    ("add,x.mp3,y.mp3\nadd,y.mp3,", "x.mp3 can't follow y.mp3, which isn't on the card by then"),
  )
  expect problem_with(rows).replace(`"`, "") == problem
}

test "every old recording can be withdrawn only if another is added" {
  all = "withdraw,a.mp3,\nwithdraw,b.mp3,\nwithdraw,c.mp3,\n"
  expect problem_with(all).ends_with("would leave the card with no recordings")
  expect names_after("{all}add,x.mp3,\n") == ["x.mp3"]
}

// Each is the one before it with a place in front, except that a date is no place.
const alike_names = ["x.mp3", "27__x.mp3", "1__27__x.mp3", "2__1__27__x.mp3", "20270109__x.mp3"]
const known_as = ["x.mp3", "x.mp3", "27__x.mp3", "1__27__x.mp3", "20270109__x.mp3"]

test "however alike the names are, a source goes in as the one recording that it can mean" {
  on_card = alike_names[..3].filter(_ => each(false, true)) + ["z.mp3"]
  recordings = on_card.map(name => Recording { name, path: "9__{name}", route: [0] })
  var rows = List<Row>(), known = copy on_card, changed = List<Text>()
  for _ in 0..2 {
    (change, at) = (each(Change.all), each(0..5))
    (file, name) = (alike_names[at], known_as[at])
    recording: Text = if change is :withdraw { name } else { "new/{file}" }
    rows.push(Row { change: change.name, recording, after: "" })

    is_unclear = change is not :withdraw and file != name and known.has(file)
    is_faulty = is_unclear or changed.has(name) or known.has(name) == (change is :add)
    lineup = Lineup.new(Contents { recordings }, rows) catch e {
      expect is_faulty and "{e}".contains(recording)
      return
    }

    expect not is_faulty
    expect lineup.items.filter(item => item.source == recording).map(item => item.name)
      == if change is :withdraw { [] } else { [name] }
    known.push_unique(name)
    changed.push(name)
  }
}
