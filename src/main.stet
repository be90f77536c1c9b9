import cli
import error
import io
import ./card
import ./counts
import ./plan { Plan }
import ./rearrange
import ./report
import ./saving

// Renests the recordings on a card, so that the most played take the fewest presses.
data Options { command: Command }

type Command =
  | routes(card: cli.File)                          // print the buttons for each recording
  | counts(card: cli.File)                          // print a table of counts to fill in
  | plan(card: cli.File, counts: cli.File, Terms)   // show what would change, and change nothing
  | apply(card: cli.File, counts: cli.File, Terms)  // rearrange the card, if that saves enough

data Terms {
  threshold: Size,   // rearrange only to save more presses than this, after relearning
  relearn: u32 = 5,  // the presses that one wrong try at a changed route wastes
}

Options is cli.Cli { command as "COMMAND" }

Terms is cli.Cli {
  threshold as "--threshold PRESSES", relearn as "--relearn PRESSES"
}

fn print_routes(path: Path) {
  contents = card.read(io.Folder.open_to_read(path))
  io.write_stdout(report.routes_table(contents.recordings))
}

fn print_blank_counts(path: Path) {
  contents = card.read(io.Folder.open_to_read(path))
  io.write_stdout(counts.blank(contents.recordings))
}

fn make_plan(contents: card.Contents, counts_path: Path, relearn: u32) -> Plan {
  table = io.read_text(counts_path)
  notices = counts.notices_for(contents.recordings, table) catch e {
    fail error.other("in the counts, {e}")
  }

  Plan.new(notices, relearn)
}

fn preview(path: Path, counts_path: Path, terms: Terms) {
  contents = card.read(io.Folder.open_to_read(path))
  plan = make_plan(contents, counts_path, terms.relearn)
  io.print_error(report.summary(plan, terms.threshold))
  if plan.is_worthwhile(terms.threshold) {
    io.print_error("The card would be rearranged.")
    io.write_stdout(report.changes_table(contents.recordings, plan.new_routes))
  } else {
    io.print_error("The card would stay as it is.")
    io.write_stdout(report.no_changes_table(contents.recordings))
  }
}

fn apply(path: Path, counts_path: Path, terms: Terms) {
  // The card is rearranged only if the saving, less the relearning, exceeds the owner's threshold.
  claim before rearrange.carry_out(_, _, chosen) {
    saving.presses_saved(chosen.notices, chosen.new_routes)
        - saving.relearning(chosen.notices, chosen.new_routes, terms.relearn)
      > terms.threshold
  }

  top = io.Folder.open_to_edit(path)
  contents = card.read(top)
  plan = make_plan(contents, counts_path, terms.relearn)
  io.print_error(report.summary(plan, terms.threshold))
  if plan.is_worthwhile(terms.threshold) {
    rearrange.carry_out(top, contents, plan)
    io.print_error("The card has been rearranged.")
    io.write_stdout(report.changes_table(contents.recordings, plan.new_routes))
  } else {
    io.print_error("The card stays as it is.")
    io.write_stdout(report.no_changes_table(contents.recordings))
  }
}

fn run(command: Command) {
  match command {
    :routes(folder) => print_routes(folder.path())
    :counts(folder) => print_blank_counts(folder.path())
    :plan(folder, table, terms) => preview(folder.path(), table.path(), terms)
    :apply(folder, table, terms) => apply(folder.path(), table.path(), terms)
  }
}

fn main() -> u8 {
  options = cli.read<Options>("renest") catch e { return cli.report(e) }
  run(options.command) catch e { return io.report(1, "renest: {e}") }

  0
}
