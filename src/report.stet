// What the program writes out. The tables are CSV, which a spreadsheet or a screen reader can take.
import csv
import ./card { Recording }
import ./plan { Plan }
import ./routes { Route }

pub fn routes_table(recordings: [Recording]) -> Text {
  var table = csv.Writer.for_people(',', line_ending: :lf)
  table.write_row(["recording", "presses", "buttons"])
  for recording in recordings {
    route = recording.route
    table.write_row([recording.name, "{routes.presses(route)}", routes.buttons(route)])
  }

  table.take_text()
}

// Shows the old buttons beside those that change, so that people know what to relearn.
pub fn changes_table(recordings: [Recording], new_routes: [Route]) -> Text {
  require new_routes.size == recordings.size

  var table = csv.Writer.for_people(',', line_ending: :lf)
  table.write_row(["recording", "presses", "buttons", "old buttons"])
  for index, recording in recordings {
    route = new_routes[index]
    old_buttons = if route == recording.route { "" } else { routes.buttons(recording.route) }
    table.write_row([recording.name, "{routes.presses(route)}", routes.buttons(route), old_buttons])
  }

  table.take_text()
}

// For a card that stays as it is.
pub fn no_changes_table(recordings: [Recording]) -> Text {
  changes_table(recordings, recordings.map(recording => recording.route))
}

pub fn summary(plan: Plan, threshold: Size) -> Text {
  var moved = 0
  for index, notice in plan.notices {
    if plan.new_routes[index] != notice.route { moved += 1 }
  }

  saving = plan.saving
  comparison = if plan.is_worthwhile(threshold) { "exceeds" } else { "doesn't exceed" }
  """
    The counted plays take {saving.presses_before} presses, and the best nesting takes {saving.presses_after}.
    It changes {moved} of {plan.notices.size} routes, which cost {saving.relearning} presses to relearn.
    The saving of {saving.net()} {comparison} the threshold of {threshold}.
    """
}
