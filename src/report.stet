// What the program writes out. The tables are CSV, which a spreadsheet or a screen reader can take.
import csv
import ./card { Recording }
import ./routes

pub fn routes_table(recordings: [Recording]) -> Text {
  var table = csv.Writer.for_people(',', line_ending: :lf)
  table.write_row(["recording", "presses", "buttons"])
  for recording in recordings {
    route = recording.route
    table.write_row([recording.name, "{routes.presses(route)}", routes.buttons(route)])
  }

  table.take_text()
}
