// What plan and apply decide, from the card, the owner's tables and the terms. Nothing here changes
// the card. The spec functions at the end let the commands claim that they keep to the decision.
import error
import io
import ./card
import ./changes { Lineup }
import ./counts
import ./names
import ./obstacles
import ./plan { Choice }
import ./report
import ./routes
import ./search
import ./sources
import ./terms { Terms }
import ./titles

pub fn read_changes(terms: Terms) -> List<changes.Row> {
  claim if succeeds {
    if terms.changes is some(named) {
      last io.read_text(path, _) returned table
        and path == named.path()
        and changes.read_rows(table) returns rows
        and result == rows
    } else {
      result.is_empty()
    }
  }

  file = terms.changes else return []
  text = io.read_text(file.path())
  changes.read_rows(text) catch e { fail error.other("in the changes, {e}") }
}

pub fn make_lineup(contents: card.Contents, rows: [changes.Row]) -> Lineup {
  claim if succeeds {
    Lineup.new(contents, rows) returns listed and result == listed
  }

  claim never uses files except [files.read]

  {
    lineup = Lineup.new(contents, rows)
    for item in lineup.items {
      if item.source is some(source) { sources.check(source) }
    }

    lineup
  } catch e {
    fail error.other("in the changes, {e}")
  }
}

// All that plan and apply decide is decided here, so that they can't disagree. It prints the sums,
// refuses a plan that's chosen but can't be carried out, and lists the folders whose titles it
// drops.
pub fn decide(top: io.Folder, lineup: Lineup, table: Str, terms: Terms) -> Choice {
  claim if succeeds { keeps_limit(lineup, result, terms) }
  claim if succeeds and result.plan(terms.threshold) is some(picked) {
    last titles.lost_titles(seen, new_routes) returned lost
      and seen == lineup
      and new_routes == picked.new_routes
      and last report.list_lost_titles(listed) returned _
      and listed == lost
  }

  claim never uses files except [files.read]

  if lineup.items.size > names.max_recordings {
    fail error.other("a card of over {names.max_recordings} recordings can't be rearranged")
  }

  if terms.max_depth is some(most) and lineup.contents.is_deeper_than(most) {
    io.print_error("The card is deeper than the limit of {most}.")
  }

  choice = make_plans(lineup, table, terms)
  io.print_error(report.summary(choice, terms.threshold))
  chosen = choice.plan(terms.threshold) else return choice

  found = obstacles.find(top, lineup, chosen)
  report.list_obstacles(found)
  if not found.is_empty() { fail error.other("clear what's listed above, and try again") }

  report.list_lost_titles(titles.lost_titles(lineup, chosen.new_routes))
  choice
}

fn make_plans(lineup: Lineup, table: Str, terms: Terms) -> Choice {
  claim if succeeds { is_for_the_counts(result, lineup, table, terms) }

  notices = counts.notices_for(lineup.items, table) catch e {
    if lineup.has_changes {
      fail error.other("in the counts, once the changes are made, {e}")
    }

    fail error.other("in the counts, {e}")
  }

  must_change = lineup.has_changes or lineup.contents.is_deeper_than(terms.max_depth)
  Choice.new(notices, terms.relearn, must_change, terms.max_depth) catch search.LostPin(lost) {
    name = lineup.items[lost.index].name
    when: LogLine = if lineup.has_changes { "after these changes, " } else { "" }
    nesting: LogLine = if terms.max_depth is none { "nesting" } else { "nesting within the limit" }
    fail error.other("{when}no {nesting} keeps the pin of {name} and those before it")
  }
}

// The plans are the search's answers for the card that was last read, and for the changes, plays
// and pins in the owner's files. That leaves no choice, so plan and apply get the same ones from
// the same inputs.
pub spec fn is_for_the_inputs(
  choice: Choice,
  lineup: Lineup,
  counts_path: Path,
  terms: Terms,
) -> Bool {
  last card.read returned found
    and last read_changes(given) returned rows
    and given == terms
    and Lineup.new(found, rows) returns listed
    and listed == lineup
    and last io.read_text(path, _) returned table
    and path == counts_path
    and is_for_the_counts(choice, lineup, table, terms)
}

spec fn is_for_the_counts(choice: Choice, lineup: Lineup, table: Str, terms: Terms) -> Bool {
  counts.are_notices_of(choice.best.notices, lineup.items, table)
    and counts.keeps_pins(choice.best.new_routes, lineup.items, table)
    and (if choice.gentle is some(gentle) {
      counts.keeps_pins(gentle.new_routes, lineup.items, table)
    })
    and plan.is_searched(
      choice,
      choice.best.notices,
      terms.relearn,
      asks_for_changes(lineup, terms),
      terms.max_depth,
    )
}

// Giving a limit that the card is deeper than counts as asking for changes.
pub spec fn asks_for_changes(lineup: Lineup, terms: Terms) -> Bool {
  lineup.has_changes or any recording in lineup.contents.recordings {
    not routes.stays_within(recording.route, terms.max_depth)
  }
}

// The table gives the chosen plan's buttons if there is one, and otherwise those that the card has.
pub spec fn shows_decision(table: [u8], lineup: Lineup, choice: Choice, threshold: Size) -> Bool {
  if choice.plan(threshold) is some(chosen) {
    report.shows_changes(table, lineup.items, lineup.withdrawn, chosen.new_routes)
  } else {
    report.shows_no_changes(table, lineup.contents.recordings)
  }
}

// None of the routes that `shows_decision` gives for the card as it will be enters more folders
// than the limit allows. The last enter plays the recording.
pub spec fn keeps_limit(lineup: Lineup, choice: Choice, terms: Terms) -> Bool {
  most = terms.max_depth else return true
  if choice.plan(terms.threshold) is some(chosen) {
    every route in chosen.new_routes { route.size <= most + 1 }
  } else {
    every recording in lineup.contents.recordings { recording.route.size <= most + 1 }
  }
}
