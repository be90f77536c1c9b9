// What the program writes out. The tables are CSV, which a spreadsheet or a screen reader can take.
import csv
import ./card { Recording }
import ./plan { Choice, Plan }
import ./routes { Route }

const routes_heading: List<Text> = ["recording", "presses", "buttons"]
const changes_heading: List<Text> = ["recording", "presses", "buttons", "old buttons"]

// Under its heading, the table has just one row for each recording, in order, with its buttons.
pub spec fn shows_routes(table: [u8], recordings: [Recording]) -> Bool {
  any rows: List<List<Text>> {
    csv.is_written_table(table, rows, ',', true)
      and rows.size == recordings.size + 1
      and every index, recording in recordings {
        gives_route(rows[index + 1], recording.name, recording.route)
      }
  }
}

// The same for the new routes, with the old buttons beside just those that differ.
pub spec fn shows_changes(table: [u8], recordings: [Recording], new_routes: [Route]) -> Bool {
  new_routes.size == recordings.size and any rows: List<List<Text>> {
    csv.is_written_table(table, rows, ',', true)
      and rows.size == recordings.size + 1
      and every index, recording in recordings {
        gives_change(rows[index + 1], recording, new_routes[index])
      }
  }
}

spec fn gives_route(row: [Text], name: Str, route: [Size]) -> Bool {
  row.size >= 3
    and row[0] == name
    and row[1] == signed_decimal(route.sum() + route.size)
    and row[2] == routes.in_words(route)
}

spec fn gives_change(row: [Text], recording: Recording, route: [Size]) -> Bool {
  row.size == 4
    and gives_route(row, recording.name, route)
    and if route == recording.route {
      row[3] == ""
    } else {
      row[3] == routes.in_words(recording.route)
    }
}

pub fn routes_table(recordings: [Recording]) -> Text {
  claim shows_routes(result, recordings)

  var rows: List<List<Text>> = [routes_heading]
  for recording in recordings {
    route = recording.route
    rows.push([recording.name, "{routes.presses(route)}", routes.buttons(route)])
  }

  as_csv(rows)
}

// Shows the old buttons beside those that change, so that people know what to relearn.
pub fn changes_table(recordings: [Recording], new_routes: [Route]) -> Text {
  require new_routes.size == recordings.size
  claim shows_changes(result, recordings, new_routes)

  var rows: List<List<Text>> = [changes_heading]
  for index, recording in recordings {
    route = new_routes[index]
    old_buttons = if route == recording.route { "" } else { routes.buttons(recording.route) }
    rows.push([recording.name, "{routes.presses(route)}", routes.buttons(route), old_buttons])
  }

  as_csv(rows)
}

// For a card that stays as it is.
pub fn no_changes_table(recordings: [Recording]) -> Text {
  claim shows_changes(result, recordings, recordings.map(recording => recording.route))

  changes_table(recordings, recordings.map(recording => recording.route))
}

fn as_csv(rows: [List<Text>]) -> Text {
  proved require every row in rows { row.size > 0 }
  claim csv.is_written_table(result, rows, ',', true)

  var table = csv.Writer.for_people(',', line_ending: :lf)
  for index, row in rows {
    spec before = table.pending_text()
    table.write_row(row)
    proof csv.written_table_grows(table.pending_text(), before, rows, index, table)
  }

  table.take_text()
}

pub fn summary(choice: Choice, threshold: Size) -> Text {
  is_worthwhile = choice.is_worthwhile(threshold)
  comparison = if is_worthwhile { "exceeds" } else { "doesn't exceed" }
  verdict = "The saving of {choice.saving()} {comparison} the threshold of {threshold}"
  best = choice.best
  gentle = choice.gentle else {
    return """
      The counted plays take {best.saving.presses_before} presses, and the best nesting takes {best.saving.presses_after}.
      It {disturbance(best)}.
      {verdict}.
      """
  }

  """
    The gentle nesting takes {gentle.saving.presses_after} presses. It {disturbance(gentle)}.
    The best nesting takes {best.saving.presses_after} presses. It {disturbance(best)}.
    {verdict}, so the {if is_worthwhile { "best" } else { "gentle" }} one is used.
    """
}

fn disturbance(plan: Plan) -> Text {
  var moved = 0
  for index, notice in plan.notices {
    if notice.is_moved_to(plan.new_routes[index]) { moved += 1 }
  }

  staying = plan.notices.count(notice => notice.route is not none)
  "changes {moved} of {staying} routes, which cost {plan.saving.relearning} presses to relearn"
}
