// The owner's table of how often each recording is played, and which are pinned.
import csv
import error
import ./card { Recording }
import ./routes { Route }
import ./saving { Notice }

// Every column has to be there, so that a misspelled heading can't unpin anything.
data Row { recording: Text, plays: u32, pinned: Bool? }
Row is csv.Csv

// Returns a table for the owner to fill in.
pub fn blank(recordings: [Recording]) -> Text {
  var table = csv.Writer.for_people(',', line_ending: :lf)
  table.write_row(["recording", "plays", "pinned"])
  for recording in recordings { table.write_row([recording.name, "0", "no"]) }
  table.take_text()
}

// Returns a notice for each recording. The table needs exactly one row for each, in any order,
// since a missing row might have been a pin.
pub fn notices_for(recordings: [Recording], table: Str) -> List<Notice> {
  claim if succeeds { are_notices_of(result, recordings, table) }
  claim if read_rows(table) returns rows { succeeds == has_one_row_each(rows, recordings) }

  match_rows(recordings, read_rows(table))
}

// Each notice has its recording's route, and the plays and the pin of the row that names it.
pub spec fn are_notices_of(notices: [Notice], recordings: [Recording], table: Str) -> Bool {
  read_rows(table) returns rows
    and has_one_row_each(rows, recordings)
    and follow_rows(notices, recordings, rows)
}

// No recording that any row pins has lost its route.
pub spec fn keeps_pins(new_routes: [Route], recordings: [Recording], table: Str) -> Bool {
  read_rows(table) returns rows and every row in rows {
    every index, recording in recordings {
      if row.pinned == true and row.recording == recording.name {
        new_routes.get(index) == recording.route
      }
    }
  }
}

spec fn follow_rows(notices: [Notice], recordings: [Recording], rows: [Row]) -> Bool {
  notices.size == recordings.size and every index, recording in recordings {
    notices[index].route == recording.route and every row in rows {
      if row.recording == recording.name {
        notices[index].plays == row.plays and notices[index].is_pinned == (row.pinned == true)
      }
    }
  }
}

spec fn has_one_row_each(rows: [Row], recordings: [Recording]) -> Bool {
  has_no_repeats(rows)
    and (every row in rows {
      any recording in recordings { recording.name == row.recording }
    })
    and (every recording in recordings {
      any row in rows { row.recording == recording.name }
    })
}

spec fn has_no_repeats(rows: [Row]) -> Bool {
  every later in 0..rows.size {
    every earlier in 0..later { rows[earlier].recording != rows[later].recording }
  }
}

fn read_rows(table: Str) -> List<Row> {
  // A spreadsheet in Spain saves its cells with semicolons between them.
  separator = csv.guess_separator(table)
  csv.decode<Row>(table, separator, csv.RecordOptions { unescape_formulas: true })
}

fn match_rows(recordings: [Recording], rows: [Row]) -> List<Notice> {
  claim succeeds == has_one_row_each(rows, recordings)
  claim if succeeds { follow_rows(result, recordings, rows) }

  named = by_name(rows)
  on_card = Set.of(recordings.map(recording => recording.name))
  for row in rows {
    if not on_card.has(row.recording) { fail error.other("{row.recording} isn't on the card") }
  }

  var notices = List<Notice>()
  for recording in recordings {
    row = named.get(recording.name) else fail error.other("{recording.name} has no row")
    notices.push(Notice { route: recording.route, plays: row.plays, is_pinned: row.pinned == true })
  }

  notices
}

fn by_name(rows: [Row]) -> Map<Text, Row> {
  claim succeeds == has_no_repeats(rows)
  claim if succeeds {
    every row in rows { result.get(row.recording) == row }
  }

  claim if succeeds {
    every name, _ in result {
      any row in rows { row.recording == name }
    }
  }

  var named = Map<Text, Row>()
  for index, row in rows {
    invariant every done in 0..index { named.get(rows[done].recording) == rows[done] }
    invariant every name, _ in named {
      any done in 0..index { rows[done].recording == name }
    }

    if named.has(row.recording) { fail error.other("{row.recording} has two rows") }
    named[row.recording] = row
  }

  named
}
