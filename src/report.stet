// The tables, the sums and the lists that the program writes out, and what it says of a recovery.
// The tables are CSV, which a spreadsheet or a screen reader can take.
import csv
import io
import system
import ./card { Recording }
import ./changes { Item }
import ./obstacles { Obstacle }
import ./outcome { Outcome, Problem }
import ./plan { Choice, Plan }
import ./routes { Route }

const routes_heading: List<Text> = ["recording", "presses", "buttons"]
const changes_heading: List<Text> = ["recording", "presses", "buttons", "old buttons"]

// Under its heading, the table has just one row for each recording, in order, with its buttons.
pub spec fn shows_routes(table: [u8], recordings: [Recording]) -> Bool {
  any rows: List<List<Text>> {
    csv.is_written_table(table, rows, ',', true)
      and rows.size == recordings.size + 1
      and every index, recording in recordings {
        gives_route(rows[index + 1], recording.name, recording.route)
      }
  }
}

// The same for the card as it will be, with the old buttons beside just those that differ. The
// withdrawn recordings follow.
pub spec fn shows_changes(
  table: [u8],
  items: [Item],
  withdrawn: [Recording],
  new_routes: [Route],
) -> Bool {
  new_routes.size == items.size and any rows: List<List<Text>> {
    csv.is_written_table(table, rows, ',', true)
      and rows.size == items.size + withdrawn.size + 1
      and (every index, item in items { gives_change(rows[index + 1], item, new_routes[index]) })
      and every index, recording in withdrawn {
        gives_withdrawal(rows[items.size + index + 1], recording)
      }
  }
}

spec fn gives_route(row: [Text], name: Str, route: [Size]) -> Bool {
  row.size >= 3
    and row[0] == name
    and row[1] == signed_decimal(route.sum() + route.size)
    and row[2] == routes.in_words(route)
}

spec fn gives_change(row: [Text], item: Item, route: [Size]) -> Bool {
  row.size == 4 and gives_route(row, item.name, route) and match item.present {
    none => row[3] == "new"
    some(recording) if route == recording.route => row[3] == ""
    some(recording) => row[3] == routes.in_words(recording.route)
  }
}

spec fn gives_withdrawal(row: [Text], recording: Recording) -> Bool {
  row.size == 4
    and row[0] == recording.name
    and row[1] == ""
    and row[2] == "withdrawn"
    and row[3] == routes.in_words(recording.route)
}

pub fn routes_table(recordings: [Recording]) -> Text {
  claim shows_routes(result, recordings)

  var rows: List<List<Text>> = [routes_heading]
  for recording in recordings {
    route = recording.route
    rows.push([recording.name, "{routes.presses(route)}", routes.buttons(route)])
  }

  as_csv(rows)
}

// Shows the old buttons beside those that change, so that people know what to relearn.
pub fn changes_table(items: [Item], withdrawn: [Recording], new_routes: [Route]) -> Text {
  require new_routes.size == items.size
  claim shows_changes(result, items, withdrawn, new_routes)

  var rows: List<List<Text>> = [changes_heading]
  for index, item in items {
    route = new_routes[index]
    old_buttons: Text = match item.present {
      none => "new"
      some(recording) if route == recording.route => ""
      some(recording) => routes.buttons(recording.route)
    }

    rows.push([item.name, "{routes.presses(route)}", routes.buttons(route), old_buttons])
  }

  for recording in withdrawn {
    rows.push([recording.name, "", "withdrawn", routes.buttons(recording.route)])
  }

  as_csv(rows)
}

pub spec fn shows_no_changes(table: [u8], recordings: [Recording]) -> Bool {
  any rows: List<List<Text>> {
    csv.is_written_table(table, rows, ',', true)
      and rows.size == recordings.size + 1
      and every index, recording in recordings {
        gives_route(rows[index + 1], recording.name, recording.route)
          and rows[index + 1].size == 4
          and rows[index + 1][3] == ""
      }
  }
}

// For a card that stays as it is.
pub fn no_changes_table(recordings: [Recording]) -> Text {
  claim shows_no_changes(result, recordings)

  changes_table(changes.unchanged(recordings), [], recordings.map(recording => recording.route))
}

fn as_csv(rows: [List<Text>]) -> Text {
  proved require every row in rows { row.size > 0 }
  claim csv.is_written_table(result, rows, ',', true)

  var table = csv.Writer.for_people(',', line_ending: :lf)
  for index, row in rows {
    spec before = table.pending_text()
    table.write_row(row)
    proof csv.written_table_grows(table.pending_text(), before, rows, index, table)
  }

  table.take_text()
}

pub fn summary(choice: Choice, threshold: Size) -> Text {
  is_worthwhile = choice.is_worthwhile(threshold)
  comparison = if is_worthwhile { "exceeds" } else { "doesn't exceed" }
  verdict = "The saving of {choice.saving()} {comparison} the threshold of {threshold}"
  best = choice.best
  gentle = choice.gentle else {
    return """
      The counted plays take {best.saving.presses_before} presses, and the best nesting takes {best.saving.presses_after}.
      It {disturbance(best)}.
      {verdict}.
      """
  }

  """
    The gentle nesting takes {gentle.saving.presses_after} presses. It {disturbance(gentle)}.
    The best nesting takes {best.saving.presses_after} presses. It {disturbance(best)}.
    {verdict}, so the {if is_worthwhile { "best" } else { "gentle" }} one is used.
    """
}

fn disturbance(plan: Plan) -> Text {
  var moved = 0
  for index, notice in plan.notices {
    if notice.is_moved_to(plan.new_routes[index]) { moved += 1 }
  }

  staying = plan.notices.count(notice => notice.route is not none)
  "changes {moved} of {staying} routes, which cost {plan.saving.relearning} presses to relearn"
}

pub fn list_obstacles(found: [Obstacle]) {
  print_list(found.map(obstacle => "{obstacle.path} {obstacle.reason.advice}"))
}

pub fn list_lost_titles(folders: [Text]) {
  print_list(folders.map(path => "{path} loses its name"))
}

pub fn print_outcome(ended: Outcome) {
  start = "The unfinished rearrangement has been"
  ask = "Ask renest routes for the buttons."
  io.print_error(match ended {
    :not_needed => "There was nothing to recover."
    :cleared => "{start} cleared away. {ask}"
    :checked(direction) =>
      "{start} {direction.done}, so the card has its {direction.routes} routes."
    :unchecked(direction) => "{start} {direction.done}. {ask}"
  })
}

// For a problem that the run's own failure will follow. Otherwise main prints this line.
pub fn print_problem(problem: Problem) { io.print_error("renest: {problem}") }

pub fn print_still_hidden(reason: Str) {
  io.print_error(
    "Recordings may be hidden until you run renest recover, which failed just now: {reason}"
  )
}

pub fn list_problem(problem: Problem) {
  print_list(match problem {
    :repeated(repeats) => repeats.map(repeat => {
      "The recording {repeat.name} is at both {repeat.first} and {repeat.second}"
    })
    :stranded(hidden, _) => hidden.sorted().map(path => "{path} is a hidden recording")
    :blocked(taken, _) => taken.sorted().map(path => {
      "{path} is in a hidden recording's way: move it away, and run renest recover"
    })
    :changed(differences, _) => differences.sorted_by(one => one.path).map(one => {
      "{one.path} is {if one.is_extra { "extra" } else { "missing" }}"
    })
  })
}

// A path may have a line break in it, which is escaped, so that each item is always one line.
fn print_list(items: [Text]) {
  for item in items { io.print_error("{system.unquoted_line(item)}") }
}
