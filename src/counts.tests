import ./changes

fn recordings_named(names: [Text]) -> List<Recording> {
  List.filled_by(names.size, index => Recording { name: names[index], path: "", route: [index] })
}

fn items_named(names: [Text]) -> List<Item> { changes.unchanged(recordings_named(names)) }

fn problem_with(table: Str) -> Text {
  _ = notices_for(items_named(["a.mp3", "b.mp3"]), table) catch e { return "{e}" }
  "none"
}

test "rows are matched by name, however a spreadsheet saved them" {
  table = each(
    "recording,plays,pinned\nb.mp3,4294967295,yes\na.mp3,3,\n",
    "\u{feff}plays;pinned;recording;note\r\n3;no;a.mp3;x, y\r\n;;;\r\n4294967295;YES;b.mp3;\r\n",
  )
  expect notices_for(items_named(["a.mp3", "b.mp3"]), table) == [
    Notice { route: [0], plays: 3 },
    Notice { route: [1], plays: 4_294_967_295, is_pinned: true },
  ]
}

table Pin    | cell: Str | is_pinned: Bool {
  empty      | ""        | false
  no         | "no"      | false
  zero       | "0"       | false
  yes        | "yes"     | true
  capital    | "Yes"     | true
  one        | "1"       | true
  from_sheet | "TRUE"    | true
}

data DrawnRow { plays: u32, pin: Pin, sort_key: u8 }

// The claims begin where the cells have been read, so this covers the reading.
test "each row's plays and pin reach its own recording" (drawn: List<DrawnRow>) {
  separator = each(",", ";")
  var lines = List<(u8, Text)>(), expected = List<Notice>()
  for index, row in drawn {
    lines.push((row.sort_key, "{row.pin.cell}{separator}{index}.mp3{separator}{row.plays}\n"))
    expected.push(Notice { route: [index], plays: row.plays, is_pinned: row.pin.is_pinned })
  }

  body = lines.sorted().map(line => line.1).join("")
  items = items_named(List.filled_by(drawn.size, index => "{index}.mp3"))
  expect notices_for(items, "pinned{separator}recording{separator}plays\n{body}") == expected
}

test "a pin in Spanish, or under a second heading, is refused and not lost" {
  start = "recording,plays,pinned\na.mp3,1,no\n"
  expect problem_with("{start}b.mp3,1,{each("sí", "si", "VERDADERO", "x")}\n").contains("pinned")
  expect problem_with("{start}b.mp3,1,,yes\n") != "none"
  expect problem_with("recording,plays,pinned,pinned\na.mp3,1,,\nb.mp3,1,,yes\n") != "none"
}

test "a blank table reads back, whatever the names are" (name: Text) {
  recordings = recordings_named(["{name}.mp3", "=a;b;c;d.wav", "'-ñ, \"1\".wav"])
  expect notices_for(changes.unchanged(recordings), blank(recordings))
    == recordings.map(recording => Notice { route: recording.route, plays: 0 })
}

test "each recording needs exactly one row" {
  start = "recording,plays,pinned\na.mp3,1,no\n"
  expect problem_with(start) == `"b.mp3" has no row`
  expect problem_with("{start}a.mp3,1,yes\n") == `"a.mp3" has two rows`
  expect problem_with("{start}b.mp3,1,no\nc.mp3,1,no\n") == `"c.mp3" isn't on the card`
}

test "a count or a pin that's unclear is refused" {
  start = "recording;plays;pinned\na.mp3;1;no\n"
  plays = each("", "-1", "1,5", "1.500", "1.000", "4294967296", "many")
  expect problem_with("{start}b.mp3;{plays};no\n").contains("plays")
  expect problem_with("{start}b.mp3;1;maybe\n").contains("pinned")
  expect problem_with("recording,plays,pined\na.mp3,1,no\nb.mp3,1,yes\n").contains("pinned")
}

test "an added recording needs a row, whose pin doesn't hold yet" {
  items = items_named(["a.mp3"]) + [Item { name: "x.mp3", present: none, source: "new/x.mp3" }]
  start = "recording,plays,pinned\na.mp3,1,yes\n"
  expect notices_for(items, start) fails _
  expect notices_for(items, "{start}x.mp3,7,yes\n")
    == [Notice { route: [0], plays: 1, is_pinned: true }, Notice { route: none, plays: 7 }]
}
