// The owner's table of how often each recording is played, and which are pinned.
import csv
import error
import ./card { Recording }
import ./changes { Item }
import ./routes { Route }
import ./saving { Notice }

// Every column has to be there, so that a misspelled heading can't unpin anything.
data Row { recording: Text, plays: u32, pinned: Bool? }
Row is csv.Csv

// Returns a table for the owner to fill in.
pub fn blank(recordings: [Recording]) -> Text {
  var table = csv.Writer.for_people(',', line_ending: :lf)
  table.write_row(["recording", "plays", "pinned"])
  for recording in recordings { table.write_row([recording.name, "0", "no"]) }
  table.take_text()
}

// Returns a notice for each recording that the card will have. The table needs exactly one row for
// each, in any order, since a missing row might have been a pin.
pub fn notices_for(items: [Item], table: Str) -> List<Notice> {
  claim if succeeds { are_notices_of(result, items, table) }
  claim if read_rows(table) returns rows { succeeds == has_one_row_each(rows, items) }

  match_rows(items, read_rows(table))
}

// Each notice has its recording's route, and the plays and the pin of the row that names it. An
// added recording has no route yet, so its pin holds from the next run.
pub spec fn are_notices_of(notices: [Notice], items: [Item], table: Str) -> Bool {
  read_rows(table) returns rows
    and has_one_row_each(rows, items)
    and follow_rows(notices, items, rows)
}

// No recording that any row pins has lost its route.
pub spec fn keeps_pins(new_routes: [Route], items: [Item], table: Str) -> Bool {
  read_rows(table) returns rows and every row in rows {
    every index, item in items {
      if row.pinned == true and row.recording == item.name and item.present is some(recording) {
        new_routes.get(index) == recording.route
      }
    }
  }
}

spec fn follow_rows(notices: [Notice], items: [Item], rows: [Row]) -> Bool {
  notices.size == items.size and every index, item in items {
    notices[index].route == item.present?.route and every row in rows {
      if row.recording == item.name {
        notices[index].plays == row.plays
          and notices[index].is_pinned == (row.pinned == true and item.present is not none)
      }
    }
  }
}

spec fn has_one_row_each(rows: [Row], items: [Item]) -> Bool {
  has_no_repeats(rows)
    and (every row in rows {
      any item in items { item.name == row.recording }
    })
    and (every item in items {
      any row in rows { row.recording == item.name }
    })
}

spec fn has_no_repeats(rows: [Row]) -> Bool {
  every later in 0..rows.size {
    every earlier in 0..later { rows[earlier].recording != rows[later].recording }
  }
}

fn read_rows(table: Str) -> List<Row> {
  // A spreadsheet in Spain saves its cells with semicolons between them.
  separator = csv.guess_separator(table)
  csv.decode<Row>(table, separator, csv.RecordOptions { unescape_formulas: true })
}

fn match_rows(items: [Item], rows: [Row]) -> List<Notice> {
  claim succeeds == has_one_row_each(rows, items)
  claim if succeeds { follow_rows(result, items, rows) }

  named = by_name(rows)
  on_card = Set.of(items.map(item => item.name))
  for row in rows {
    if not on_card.has(row.recording) { fail error.other("{row.recording} isn't on the card") }
  }

  var notices = List<Notice>()
  for item in items {
    row = named.get(item.name) else fail error.other("{item.name} has no row")
    is_pinned = row.pinned == true and item.present is not none
    notices.push(Notice { route: item.present?.route, plays: row.plays, is_pinned })
  }

  notices
}

fn by_name(rows: [Row]) -> Map<Text, Row> {
  claim succeeds == has_no_repeats(rows)
  claim if succeeds {
    every row in rows { result.get(row.recording) == row }
  }

  claim if succeeds {
    every name, _ in result {
      any row in rows { row.recording == name }
    }
  }

  var named = Map<Text, Row>()
  for index, row in rows {
    invariant every done in 0..index { named.get(rows[done].recording) == rows[done] }
    invariant every name, _ in named {
      any done in 0..index { rows[done].recording == name }
    }

    if named.has(row.recording) { fail error.other("{row.recording} has two rows") }
    named[row.recording] = row
  }

  named
}
