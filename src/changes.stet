// The owner's table of recordings to add, replace and withdraw, and the list that it leads to.
import csv
import error
import ./card { Contents, Recording }
import ./names

// `change` is read as text, so that an unknown one is refused by its recording's name.
pub data Row { change: Text, recording: Text, after: Text }
Row is csv.Csv

type Change = add | replace | withdraw

// A recording that the card will have. `present` is the one that has its name now, unless it's
// added. `source` is the path of the file to copy, if it's added or replaced.
pub data Item { name: Text, present: Recording?, source: Text? = none }
  where present is not none or source is not none

pub fn unchanged(recordings: [Recording]) -> List<Item> {
  claim result.size == recordings.size and every index, item in result {
    item.name == recordings[index].name
      and item.present == recordings[index]
      and item.source is none
  }

  recordings.map(recording => Item { name: recording.name, present: recording })
}

// What the card has, and what it will have.
pub type Lineup {
  pub readonly contents: Contents,
  pub readonly items: List<Item>,           // in the player's order
  pub readonly withdrawn: List<Recording>,  // in their old order
  pub readonly has_changes: Bool,
}

pub fn read_rows(table: Str) -> List<Row> {
  separator = csv.guess_separator(table)
  rows = csv.decode<Row>(table, separator, csv.RecordOptions { unescape_formulas: true })
  rows.filter(row => row != Row { change: "", recording: "", after: "" })
}

// Rows take effect from the top. It doesn't look at the sources.
pub fn Lineup.new(contents: Contents, rows: [Row] = []) -> Lineup {
  var items = unchanged(contents.recordings)
  var changed = Set<Text>()
  for row in rows {
    change = Change.from_name(row.change) else fail error.other(
      "{row.recording} has the change {row.change}: write add, replace or withdraw"
    )
    if change is not :add and not row.after.is_empty() {
      fail error.other("{row.recording} isn't being added, so leave its after empty")
    }

    name = if change is :withdraw { row.recording[..] } else { source_name(row.recording) }
    if changed.has(name) { fail error.other("{row.recording} is changed twice") }
    changed.add(name)
    match change {
      :add => add(edit items, name, row)
      :replace => items[place_of(items, name, row)].source = row.recording
      :withdraw => _ = items.remove(place_of(items, name, row))
    }
  }

  if items.is_empty() and rows.last() is some(row) {
    fail error.other("withdrawing {row.recording} would leave the card with no recordings")
  }

  staying = Set.of(items.map(item => item.name))
  withdrawn = contents.recordings.filter(recording => not staying.has(recording.name))
  Lineup { contents, items, withdrawn, has_changes: not rows.is_empty() }
}

// The recordings whose files go out of play, because they're withdrawn or replaced.
pub fn Lineup.retired(self) -> List<Recording> {
  @withdrawn + @items.filter(item => item.source is not none).filter_map(item => copy item.present)
}

// The name that a file will be known by on the card.
fn source_name(path: Str) -> Str {
  file = names.last_in(path)
  if names.is_hidden(file) or not names.is_audio(file) {
    fail error.other("{path} isn't a recording")
  }

  names.without_number(file)
}

fn add(edit items: List<Item>, name: Str, row: Row) {
  if items.any(item => item.name == name) {
    fail error.other("{row.recording} can't be added, since {name} is on the card")
  }

  var place = 0
  if not row.after.is_empty() {
    before = items.find_where(item => item.name == row.after) else fail error.other(
      "{row.recording} can't follow {row.after}, which isn't on the card by then"
    )
    place = before + 1
  }

  items.insert(place, Item { name, present: none, source: row.recording })
}

fn place_of(items: [Item], name: Str, row: Row) -> Size {
  items.find_where(item => item.name == name)
    else fail error.other("there's no {name} on the card for the row of {row.recording}")
}
