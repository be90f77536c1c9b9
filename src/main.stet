import cli
import error
import io
import sockets
import ./card
import ./changes { Lineup }
import ./counts
import ./journal
import ./moves
import ./names
import ./obstacles
import ./plan { Choice }
import ./rearrange
import ./recovery
import ./report
import ./routes
import ./saving
import ./search
import ./sources
import ./work_folder

// The only files that are ever written or deleted are the journal and the copies in a draft.
// Anything else is only renamed, to a name that's free, and a folder is removed only once it's
// empty.
claim before io.Folder.create_new(_, path, _, _, _) {
  path == ".renest/moves.json" or path.starts_with(".renest/draft/.copies/")
}

claim before io.Folder.remove(_, path, _) {
  path == ".renest/moves.json"
    or (last journal.load(_) returned planned and journal.is_a_copy(path, planned))
}

claim never uses files except [
  files.read,
  io.Folder.open_to_edit,
  io.Folder.lock,
  io.Folder.create_new,
  io.File.add,
  io.File.sync,
  io.Folder.remove,
  io.Folder.rename_new,
  io.Folder.make_folders,
  io.Folder.remove_folder_if_empty,
  io.Folder.sync,
  io.Folder.sync_tree,
]

// Only apply, which asks the threshold, starts a rearrangement.
claim never uses rearrange.carry_out except [apply]

// No recording is given a place of six digits, which would be read back as part of its name.
claim before rearrange.carry_out(_, lineup, _) { lineup.items.size <= 99_999 }

// Signals are held off while the card changes, and until a change that failed has been recovered.
claim before rearrange.carry_out(_, _, _) inside sockets.ignore_signals { true }
claim before recovery.undo_or_finish(_) inside sockets.ignore_signals { true }
claim before sockets.ignore_signals(_, _) { rearrange.carry_out never called }

// A table may be piped from another run on the same card, so it's read before taking a turn.
claim before io.read_text(_, _) { io.Folder.lock never called }

// The claims below on `write_stdout` see all that a command prints.
claim never uses Stdout except [io.write_stdout, cli.read, cli.report]

// The card, the tables and the terms are the ones on the command line.
claim before apply(path, counts_path, terms) {
  any cli.read<Options>(_, _, _, _, _) returned options {
    options.command is :apply(folder, table, given)
      and path == folder.path()
      and counts_path == table.path()
      and terms == given
  }
}

claim before preview(path, counts_path, terms) {
  any cli.read<Options>(_, _, _, _, _) returned options {
    options.command is :plan(folder, table, given)
      and path == folder.path()
      and counts_path == table.path()
      and terms == given
  }
}

// Renests the recordings on a card, so that the most played take the fewest presses.
data Options { command: Command }

type Command =
  | routes(card: cli.File)                          // print the buttons for each recording
  | counts(card: cli.File)                          // print a table of counts to fill in
  | plan(card: cli.File, counts: cli.File, Terms)   // show what would change, and change nothing
  | apply(card: cli.File, counts: cli.File, Terms)  // rearrange the card, if that saves enough
  | recover(card: cli.File)                         // finish or undo an interrupted apply

data Terms {
  threshold: Size,     // rearrange only to save more presses than this, after relearning
  relearn: u32 = 5,    // the presses that one wrong try at a changed route wastes
  changes: cli.File?,  // a table of recordings to add, replace and withdraw
  max_depth: Size?,    // the most folders that a recording may be inside
}

Options is cli.Cli { command as "COMMAND" }

Terms is cli.Cli {
  threshold as "--threshold PRESSES",
  relearn as "--relearn PRESSES",
  changes as "--changes FILE",
  max_depth as "--max-depth N"
}

// The caller holds the card's lock.
fn read_finished(top: io.Folder) -> card.Contents {
  if work_folder.is_unfinished(top) {
    fail error.other("a rearrangement was interrupted: run renest recover on this card")
  }

  card.read(top)
}

fn read_card(path: Path) -> card.Contents {
  top = io.Folder.open_to_read(path)
  _lock = top.lock(shared: true)
  read_finished(top)
}

fn print_routes(path: Path) {
  // It prints one table, of the routes on a card that has no recordings hidden in a draft.
  claim before io.write_stdout(table) {
    last work_folder.is_unfinished returned false
      and last card.read returned contents
      and report.shows_routes(table, contents.recordings)
  }

  claim if succeeds { io.write_stdout.calls.size == 1 }
  claim never uses files except [files.read, io.Folder.lock]

  contents = read_card(path)
  io.write_stdout(report.routes_table(contents.recordings))
}

fn print_blank_counts(path: Path) {
  claim never uses files except [files.read, io.Folder.lock]

  contents = read_card(path)
  io.write_stdout(counts.blank(contents.recordings))
}

// The plans are the search's answers for the card that was last read, and for the changes, plays
// and pins in the owner's files. That leaves no choice, so plan and apply get the same ones from
// the same inputs.
spec fn is_for_the_inputs(choice: Choice, lineup: Lineup, counts_path: Path, terms: Terms) -> Bool {
  last card.read returned found
    and last read_changes(given) returned rows
    and given == terms
    and Lineup.new(found, rows) returns listed
    and listed == lineup
    and last io.read_text(path, _) returned table
    and path == counts_path
    and is_for_the_counts(choice, lineup, table, terms)
}

spec fn is_for_the_counts(choice: Choice, lineup: Lineup, table: Str, terms: Terms) -> Bool {
  counts.are_notices_of(choice.best.notices, lineup.items, table)
    and counts.keeps_pins(choice.best.new_routes, lineup.items, table)
    and (if choice.gentle is some(gentle) {
      counts.keeps_pins(gentle.new_routes, lineup.items, table)
    })
    and plan.is_searched(
      choice,
      choice.best.notices,
      terms.relearn,
      asks_for_changes(lineup, terms),
      terms.max_depth,
    )
}

// Giving a limit that the card is deeper than counts as asking for changes.
spec fn asks_for_changes(lineup: Lineup, terms: Terms) -> Bool {
  lineup.has_changes or any recording in lineup.contents.recordings {
    not routes.stays_within(recording.route, terms.max_depth)
  }
}

// The table gives the chosen plan's buttons if there is one, and otherwise those that the card has.
spec fn shows_decision(table: [u8], lineup: Lineup, choice: Choice, threshold: Size) -> Bool {
  if choice.plan(threshold) is some(chosen) {
    report.shows_changes(table, lineup.items, lineup.withdrawn, chosen.new_routes)
  } else {
    report.shows_no_changes(table, lineup.contents.recordings)
  }
}

// None of the routes that `shows_decision` gives for the card as it will be enters more folders
// than the limit allows. The last enter plays the recording.
spec fn keeps_limit(lineup: Lineup, choice: Choice, terms: Terms) -> Bool {
  most = terms.max_depth else return true
  if choice.plan(terms.threshold) is some(chosen) {
    every route in chosen.new_routes { route.size <= most + 1 }
  } else {
    every recording in lineup.contents.recordings { recording.route.size <= most + 1 }
  }
}

fn read_changes(terms: Terms) -> List<changes.Row> {
  claim if succeeds {
    if terms.changes is some(named) {
      last io.read_text(path, _) returned table
        and path == named.path()
        and changes.read_rows(table) returns rows
        and result == rows
    } else {
      result.is_empty()
    }
  }

  file = terms.changes else return []
  text = io.read_text(file.path())
  changes.read_rows(text) catch e { fail error.other("in the changes, {e}") }
}

fn make_lineup(contents: card.Contents, rows: [changes.Row]) -> Lineup {
  claim if succeeds {
    Lineup.new(contents, rows) returns listed and result == listed
  }

  claim never uses files except [files.read]

  {
    lineup = Lineup.new(contents, rows)
    for item in lineup.items {
      if item.source is some(source) { sources.check(source) }
    }

    lineup
  } catch e {
    fail error.other("in the changes, {e}")
  }
}

fn make_plans(lineup: Lineup, table: Str, terms: Terms) -> Choice {
  claim if succeeds { is_for_the_counts(result, lineup, table, terms) }

  notices = counts.notices_for(lineup.items, table) catch e {
    if lineup.has_changes {
      fail error.other("in the counts, once the changes are made, {e}")
    }

    fail error.other("in the counts, {e}")
  }

  must_change = lineup.has_changes or lineup.contents.is_deeper_than(terms.max_depth)
  Choice.new(notices, terms.relearn, must_change, terms.max_depth) catch search.LostPin(lost) {
    name = lineup.items[lost.index].name
    when: LogLine = if lineup.has_changes { "after these changes, " } else { "" }
    nesting: LogLine = if terms.max_depth is none { "nesting" } else { "nesting within the limit" }
    fail error.other("{when}no {nesting} keeps the pin of {name} and those before it")
  }
}

// All that plan and apply decide is decided here, so that they can't disagree. It prints the sums,
// refuses a plan that's chosen but can't be carried out, and lists the folders whose titles it
// drops.
fn decide(top: io.Folder, lineup: Lineup, table: Str, terms: Terms) -> Choice {
  claim if succeeds { keeps_limit(lineup, result, terms) }
  claim if succeeds and result.plan(terms.threshold) is some(picked) {
    last moves.lost_titles(seen, new_routes) returned lost
      and seen == lineup
      and new_routes == picked.new_routes
      and last report.list_lost_titles(listed) returned _
      and listed == lost
  }

  claim never uses files except [files.read]

  if lineup.items.size > names.max_recordings {
    fail error.other("a card of over {names.max_recordings} recordings can't be rearranged")
  }

  if terms.max_depth is some(most) and lineup.contents.is_deeper_than(most) {
    io.print_error("The card is deeper than the limit of {most}.")
  }

  choice = make_plans(lineup, table, terms)
  io.print_error(report.summary(choice, terms.threshold))
  chosen = choice.plan(terms.threshold) else return choice

  found = obstacles.find(top, lineup, chosen)
  report.list_obstacles(found)
  if not found.is_empty() { fail error.other("clear what's listed above, and try again") }

  report.list_lost_titles(moves.lost_titles(lineup, chosen.new_routes))
  choice
}

fn preview(path: Path, counts_path: Path, terms: Terms) {
  // It prints one table, of what it decided for a card that has no recordings hidden in a draft.
  claim before io.write_stdout(table) {
    last work_folder.is_unfinished returned false
      and last decide(_, shown, _, _) returned decided
      and is_for_the_inputs(decided, shown, counts_path, terms)
      and shows_decision(table, shown, decided, terms.threshold)
  }

  // Those buttons go no deeper than the owner's limit.
  claim before io.write_stdout(_) {
    last decide(_, shown, _, _) returned decided and keeps_limit(shown, decided, terms)
  }

  claim if succeeds { io.write_stdout.calls.size == 1 }

  // No buttons are shown for a plan unless nothing was found in its way.
  claim before io.write_stdout(_) {
    last decide(_, shown, _, _) returned decided
      and (decided.plan(terms.threshold) is none
        or (last obstacles.find(_, seen, checked) returned found
          and found.is_empty()
          and seen == shown
          and decided.plan(terms.threshold) == checked))
  }

  claim never uses files except [files.read, io.Folder.lock]

  top = io.Folder.open_to_read(path)
  rows = read_changes(terms)
  counted = io.read_text(counts_path)
  lock = top.lock(shared: true)
  contents = read_finished(top)
  lineup = make_lineup(contents, rows)
  choice = decide(top, lineup, counted, terms)
  drop(lock)  // Whatever reads the table may want a turn too.

  if choice.plan(terms.threshold) is some(chosen) {
    io.print_error("The card would be rearranged.")
    io.write_stdout(report.changes_table(lineup.items, lineup.withdrawn, chosen.new_routes))
  } else {
    io.print_error("The card would stay as it is.")
    io.write_stdout(report.no_changes_table(contents.recordings))
  }
}

fn apply(path: Path, counts_path: Path, terms: Terms) {
  // What's carried out keeps the owner's pins, and was weighed by the owner's counts.
  claim before rearrange.carry_out(_, moved, done) {
    last decide(_, shown, _, _) returned decided
      and moved == shown
      and is_for_the_inputs(decided, shown, counts_path, terms)
      and decided.plan(terms.threshold) == done
  }

  // It prints one table, of what it decided. New buttons wait until that plan has been carried out,
  // and old ones are only printed if no rearrangement was started.
  claim before io.write_stdout(table) {
    last decide(_, shown, _, _) returned decided
      and shows_decision(table, shown, decided, terms.threshold)
      and if decided.plan(terms.threshold) is some(picked) {
        last rearrange.carry_out(_, moved, done) returned _ and moved == shown and done == picked
      } else {
        rearrange.carry_out never called and is_for_the_inputs(decided, shown, counts_path, terms)
      }
  }

  // Those buttons go no deeper than the owner's limit.
  claim before io.write_stdout(_) {
    last decide(_, shown, _, _) returned decided and keeps_limit(shown, decided, terms)
  }

  claim if succeeds { io.write_stdout.calls.size == 1 }
  claim before rearrange.carry_out(_, _, _) { io.write_stdout never called }

  // Unless the owner asks for changes, the card is rearranged only if the saving, less the
  // relearning, exceeds the threshold.
  claim before rearrange.carry_out(_, moved, done) {
    asks_for_changes(moved, terms)
      or saving.presses_saved(done.notices, done.new_routes)
          - saving.relearning(done.notices, done.new_routes, terms.relearn)
        > terms.threshold
  }

  // With them, the gentle routes are used unless those that are used are cheaper by more than that.
  claim before rearrange.carry_out(_, moved, done) {
    if asks_for_changes(moved, terms) {
      search.gentle_routes(done.notices, terms.relearn, terms.max_depth) returns gentle
        and (done.new_routes == gentle
          or saving.net_of(done.notices, done.new_routes, terms.relearn)
              - saving.net_of(done.notices, gentle, terms.relearn)
            > terms.threshold)
    }
  }

  // No rearrangement puts a recording deeper than the owner's limit.
  claim before rearrange.carry_out(_, _, done) {
    every route in done.new_routes { routes.stays_within(route, terms.max_depth) }
  }

  // Nothing was found in the plan's way.
  claim before rearrange.carry_out(_, moved, done) {
    last obstacles.find(_, seen, checked) returned found
      and found.is_empty()
      and seen == moved
      and checked == done
  }

  // No plan is made from a card that has recordings hidden in a draft.
  claim before decide(_, _, _, _) {
    last work_folder.is_unfinished returned false or recovery.undo_or_finish returned _
  }

  // A card that isn't halfway through a rearrangement is untouched until it's been accepted.
  claim before recovery.undo_or_finish(_) {
    work_folder.is_unfinished returned true or decide returned _
  }

  claim never uses files except [
    files.read,
    io.Folder.open_to_edit,
    io.Folder.lock,
    recovery.undo_or_finish,
    rearrange.carry_out,
  ]

  top = io.Folder.open_to_edit(path)
  rows = read_changes(terms)
  counted = io.read_text(counts_path)
  lock = top.lock()
  if work_folder.is_unfinished(top) { recovery.recover(top) }

  contents = card.read(top)
  lineup = make_lineup(contents, rows)
  choice = decide(top, lineup, counted, terms)
  recovery.clear_work_folder(top)
  if choice.plan(terms.threshold) is some(chosen) {
    work_folder.without_interruption(() => {
      rearrange.carry_out(top, lineup, chosen) catch e {
        recovery.recover_after_failure(top)
        fail e
      }

      io.print_error("The card has been rearranged.")
    })
  }

  drop(lock)  // Whatever reads the table may want a turn too.
  if choice.plan(terms.threshold) is some(chosen) {
    io.write_stdout(report.changes_table(lineup.items, lineup.withdrawn, chosen.new_routes))
  } else {
    io.print_error("The card stays as it is.")
    prove lineup.contents.recordings == contents.recordings
    io.write_stdout(report.no_changes_table(contents.recordings))
  }
}

fn recover(path: Path) {
  top = io.Folder.open_to_edit(path)
  _lock = top.lock()
  recovery.recover(top)
}

fn run(command: Command) {
  match command {
    :routes(folder) => print_routes(folder.path())
    :counts(folder) => print_blank_counts(folder.path())
    :plan(folder, table, terms) => preview(folder.path(), table.path(), terms)
    :apply(folder, table, terms) => apply(folder.path(), table.path(), terms)
    :recover(folder) => recover(folder.path())
  }
}

fn main() -> u8 {
  options = cli.read<Options>("renest") catch e { return cli.report(e) }
  run(options.command) catch e { return io.report(1, "renest: {e}") }

  0
}
