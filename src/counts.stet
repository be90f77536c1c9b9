// The owner's table of how often each recording is played, and which are pinned.
import csv
import error
import ./card { Recording }
import ./saving { Notice }

// Every column has to be there, so that a misspelled heading can't unpin anything.
data Row { recording: Text, plays: u32, pinned: Bool? }
Row is csv.Csv

// Returns a table for the owner to fill in.
pub fn blank(recordings: [Recording]) -> Text {
  var table = csv.Writer.for_people(',', line_ending: :lf)
  table.write_row(["recording", "plays", "pinned"])
  for recording in recordings { table.write_row([recording.name, "0", "no"]) }
  table.take_text()
}

// Returns a notice for each recording. The table needs exactly one row for each, in any order,
// since a missing row might have been a pin.
pub fn notices_for(recordings: [Recording], table: Str) -> List<Notice> {
  claim if succeeds {
    result.size == recordings.size
      and every index in 0..result.size { result[index].route == recordings[index].route }
  }

  rows = rows_by_name(table)
  on_card = Set.of(recordings.map(recording => recording.name))
  for name, _ in rows {
    if not on_card.has(name) { fail error.other("{name} isn't on the card") }
  }

  var notices = List<Notice>()
  for recording in recordings {
    row = rows.get(recording.name) else fail error.other("{recording.name} has no row")
    notices.push(Notice { route: recording.route, plays: row.plays, is_pinned: row.pinned == true })
  }

  notices
}

fn rows_by_name(table: Str) -> Map<Text, Row> {
  // A spreadsheet in Spain saves its cells with semicolons between them.
  separator = csv.guess_separator(table)
  var rows = Map<Text, Row>()
  for row in csv.decode<Row>(table, separator, csv.RecordOptions { unescape_formulas: true }) {
    if rows.has(row.recording) { fail error.other("{row.recording} has two rows") }
    rows[row.recording] = row
  }

  rows
}
