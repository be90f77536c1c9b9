// The five commands. Each takes its turn on the card, and its claims say what it may print and
// change.
import error
import io
import ./card
import ./changes { Lineup }
import ./counts
import ./decision { asks_for_changes, decide, is_for_the_inputs, keeps_limit, shows_decision }
import ./obstacles
import ./plan { Plan }
import ./rearrange
import ./recovery
import ./report
import ./routes
import ./saving
import ./search
import ./terms { Terms }
import ./work_folder

pub fn print_routes(path: Path) {
  // It prints one table, of the routes on a card that has no recordings hidden in a draft.
  claim before io.write_stdout(table) {
    last work_folder.is_unfinished returned false
      and last card.read returned contents
      and report.shows_routes(table, contents.recordings)
  }

  claim if succeeds { io.write_stdout.calls.size == 1 }
  claim never uses files except [files.read, io.Folder.lock]

  contents = read_card(path)
  io.write_stdout(report.routes_table(contents.recordings))
}

pub fn print_blank_counts(path: Path) {
  claim never uses files except [files.read, io.Folder.lock]

  contents = read_card(path)
  io.write_stdout(counts.blank(contents.recordings))
}

fn read_card(path: Path) -> card.Contents {
  top = io.Folder.open_to_read(path)
  _lock = top.lock(shared: true)
  read_finished(top)
}

// The caller holds the card's lock.
fn read_finished(top: io.Folder) -> card.Contents {
  if work_folder.is_unfinished(top) {
    fail error.other("a rearrangement was interrupted: run renest recover on this card")
  }

  card.read(top)
}

pub fn preview(path: Path, counts_path: Path, terms: Terms) {
  // It prints one table, of what it decided for a card that has no recordings hidden in a draft.
  claim before io.write_stdout(table) {
    last work_folder.is_unfinished returned false
      and last decide(_, shown, _, _) returned decided
      and is_for_the_inputs(decided, shown, counts_path, terms)
      and shows_decision(table, shown, decided, terms.threshold)
  }

  // Those buttons go no deeper than the owner's limit.
  claim before io.write_stdout(_) {
    last decide(_, shown, _, _) returned decided and keeps_limit(shown, decided, terms)
  }

  claim if succeeds { io.write_stdout.calls.size == 1 }

  // No buttons are shown for a plan unless nothing was found in its way.
  claim before io.write_stdout(_) {
    last decide(_, shown, _, _) returned decided
      and (decided.plan(terms.threshold) is none
        or (last obstacles.find(_, seen, checked) returned found
          and found.is_empty()
          and seen == shown
          and decided.plan(terms.threshold) == checked))
  }

  claim never uses files except [files.read, io.Folder.lock]

  top = io.Folder.open_to_read(path)
  rows = decision.read_changes(terms)
  counted = io.read_text(counts_path)
  lock = top.lock(shared: true)
  contents = read_finished(top)
  lineup = decision.make_lineup(contents, rows)
  choice = decide(top, lineup, counted, terms)
  drop(lock)  // Whatever reads the table may want a turn too.

  if choice.plan(terms.threshold) is some(chosen) {
    io.print_error("The card would be rearranged.")
    io.write_stdout(report.changes_table(lineup.items, lineup.withdrawn, chosen.new_routes))
  } else {
    io.print_error("The card would stay as it is.")
    io.write_stdout(report.no_changes_table(contents.recordings))
  }
}

pub fn apply(path: Path, counts_path: Path, terms: Terms) {
  // What's carried out keeps the owner's pins, and was weighed by the owner's counts.
  claim before rearrange.carry_out(_, moved, done) {
    last decide(_, shown, _, _) returned decided
      and moved == shown
      and is_for_the_inputs(decided, shown, counts_path, terms)
      and decided.plan(terms.threshold) == done
  }

  // It prints one table, of what it decided. New buttons wait until that plan has been carried out,
  // and old ones are only printed if no rearrangement was started.
  claim before io.write_stdout(table) {
    last decide(_, shown, _, _) returned decided
      and shows_decision(table, shown, decided, terms.threshold)
      and if decided.plan(terms.threshold) is some(picked) {
        last rearrange.carry_out(_, moved, done) returned _ and moved == shown and done == picked
      } else {
        rearrange.carry_out never called and is_for_the_inputs(decided, shown, counts_path, terms)
      }
  }

  // Those buttons go no deeper than the owner's limit.
  claim before io.write_stdout(_) {
    last decide(_, shown, _, _) returned decided and keeps_limit(shown, decided, terms)
  }

  claim if succeeds { io.write_stdout.calls.size == 1 }
  claim before rearrange.carry_out(_, _, _) { io.write_stdout never called }

  // Unless the owner asks for changes, the card is rearranged only if the saving, less the
  // relearning, exceeds the threshold.
  claim before rearrange.carry_out(_, moved, done) {
    asks_for_changes(moved, terms)
      or saving.presses_saved(done.notices, done.new_routes)
          - saving.relearning(done.notices, done.new_routes, terms.relearn)
        > terms.threshold
  }

  // With them, the gentle routes are used unless those that are used are cheaper by more than that.
  claim before rearrange.carry_out(_, moved, done) {
    if asks_for_changes(moved, terms) {
      search.gentle_routes(done.notices, terms.relearn, terms.max_depth) returns gentle
        and (done.new_routes == gentle
          or saving.net_of(done.notices, done.new_routes, terms.relearn)
              - saving.net_of(done.notices, gentle, terms.relearn)
            > terms.threshold)
    }
  }

  // No rearrangement puts a recording deeper than the owner's limit.
  claim before rearrange.carry_out(_, _, done) {
    every route in done.new_routes { routes.stays_within(route, terms.max_depth) }
  }

  // Nothing was found in the plan's way.
  claim before rearrange.carry_out(_, moved, done) {
    last obstacles.find(_, seen, checked) returned found
      and found.is_empty()
      and seen == moved
      and checked == done
  }

  // No plan is made from a card that has recordings hidden in a draft.
  claim before decide(_, _, _, _) {
    last work_folder.is_unfinished returned false or recovery.undo_or_finish returned _
  }

  // A card that isn't halfway through a rearrangement is untouched until it's been accepted.
  claim before recovery.undo_or_finish(_) {
    work_folder.is_unfinished returned true or decide returned _
  }

  claim never uses files except [
    files.read,
    io.Folder.open_to_edit,
    io.Folder.lock,
    recovery.undo_or_finish,
    rearrange.carry_out,
  ]

  top = io.Folder.open_to_edit(path)
  rows = decision.read_changes(terms)
  counted = io.read_text(counts_path)
  lock = top.lock()
  if work_folder.is_unfinished(top) { recovery.recover(top) }

  contents = card.read(top)
  lineup = decision.make_lineup(contents, rows)
  choice = decide(top, lineup, counted, terms)
  recovery.clear_work_folder(top)

  buttons = if choice.plan(terms.threshold) is some(chosen) {
    rearrange_or_recover(top, lineup, chosen)
    report.changes_table(lineup.items, lineup.withdrawn, chosen.new_routes)
  } else {
    io.print_error("The card stays as it is.")
    prove lineup.contents.recordings == contents.recordings
    report.no_changes_table(contents.recordings)
  }

  drop(lock)  // Whatever reads the table may want a turn too.
  io.write_stdout(buttons)
}

fn rearrange_or_recover(top: io.Folder, lineup: Lineup, chosen: Plan) {
  work_folder.without_interruption(() => {
    rearrange.carry_out(top, lineup, chosen) catch e {
      recovery.recover_after_failure(top)
      fail e
    }

    io.print_error("The card has been rearranged.")
  })
}

pub fn recover(path: Path) {
  top = io.Folder.open_to_edit(path)
  _lock = top.lock()
  recovery.recover(top)
}
