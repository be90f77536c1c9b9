// The owner's table of recordings to add, replace and withdraw, and the list that it leads to.
import csv
import error
import ./card { Contents, Recording }
import ./names

// `change` is read as text, so that an unknown one is refused by its recording's name.
pub data Row { change: Text, recording: Text, after: Text }
Row is csv.Csv

type Change = add | replace | withdraw

// A recording that the card will have. `present` is the one that has its name now, unless it's
// added. `source` is the path of the file to copy, if it's added or replaced.
pub data Item { name: Text, present: Recording?, source: Text? = none }
  where present is not none or source is not none

pub fn unchanged(recordings: [Recording]) -> List<Item> {
  claim are_unchanged(result, recordings)

  recordings.map(recording => Item { name: recording.name, present: recording })
}

spec fn are_unchanged(items: [Item], recordings: [Recording]) -> Bool {
  items.size == recordings.size and every index, item in items {
    item.name == recordings[index].name
      and item.present == recordings[index]
      and item.source is none
  }
}

// What the card has, and what it will have.
pub type Lineup {
  pub readonly contents: Contents,
  pub readonly items: List<Item>,           // in the player's order
  pub readonly withdrawn: List<Recording>,  // in their old order
  pub readonly has_changes: Bool,
}

pub fn read_rows(table: Str) -> List<Row> {
  separator = csv.guess_separator(table)
  rows = csv.decode<Row>(table, separator, csv.RecordOptions { unescape_formulas: true })
  rows.filter(row => row != Row { change: "", recording: "", after: "" })
}

// Rows take effect from the top. It doesn't look at the sources.
pub fn Lineup.new(contents: Contents, rows: [Row] = []) -> Lineup {
  claim if succeeds {
    result.contents == contents and result.has_changes == (rows.size > 0)
  }

  claim if succeeds { leads_to(contents.recordings, rows, result.items) }

  // Just the recordings that a row withdraws go out of play, and the rest keep their order.
  claim if succeeds {
    result.items.filter_map(item => item.present)
      == contents.recordings.filter(recording => not withdraws(rows, recording.name))
  }

  claim if succeeds {
    result.withdrawn == contents.recordings.filter(recording => withdraws(rows, recording.name))
  }

  // A file that has the very name of a recording on the card never goes in as another one.
  claim if succeeds {
    every item in result.items { is_unmistaken(item, contents.recordings) }
  }

  var items = unchanged(contents.recordings), changed = Set<Text>()
  for index, row in rows {
    invariant leads_to(contents.recordings, rows[..index], items)
    invariant every item in items {
      if item.present is some(recording) { recording.name == item.name }
    }

    invariant every item in items { is_unmistaken(item, contents.recordings) }
    invariant items.filter_map(item => item.present)
      == contents.recordings.filter(recording => not withdraws(rows[..index], recording.name))

    spec before = items
    follow(edit items, edit changed, row, contents.recordings)
    proof row_keeps_order(row, before, items)
    proof one_more_row(contents.recordings, rows, index)
  }

  if items.is_empty() and rows.last() is some(row) {
    fail error.other("withdrawing {row.recording} would leave the card with no recordings")
  }

  gone = Set.of(rows.filter(row => row.change == "withdraw").map(row => row.recording))
  prove every name: Text { gone.has(name) == withdraws(rows, name) }
  withdrawn = contents.recordings.filter(recording => gone.has(recording.name))
  Lineup { contents, items, withdrawn, has_changes: not rows.is_empty() }
}

spec fn is_unmistaken(item: Item, recordings: [Recording]) -> Bool {
  source = item.source else return true
  every recording in recordings {
    if recording.name == names.last_in(source) { item.name == recording.name }
  }
}

spec fn withdraws(rows: [Row], name: Str) -> Bool {
  any row in rows { row.change == "withdraw" and row.recording == name }
}

proof fn row_keeps_order(row: Row, before: [Item], after: [Item]) {
  require is_followed(row, before, after)
  require every item in before {
    if item.present is some(recording) { recording.name == item.name }
  }

  claim after.filter_map(item => item.present) == before
    .filter_map(item => item.present)
    .filter(recording => not withdraws([row], recording.name))

  if row.change == "withdraw" {
    withdrawal_keeps_order(row, before)
  } else {
    filter_all(
      before.filter_map(item => item.present),
      recording => not withdraws([row], recording.name),
    )
    prove after.filter_map(item => item.present) == before.filter_map(item => item.present) by {
      cases row.change == "add"
    }
  }
}

proof fn withdrawal_keeps_order(row: Row, before: [Item]) {
  require row.change == "withdraw"
  require every item in before {
    if item.present is some(recording) { recording.name == item.name }
  }

  claim before.filter(item => item.name != row.recording).filter_map(item => item.present)
    == before
      .filter_map(item => item.present)
      .filter(recording => not withdraws([row], recording.name))

  if before.size > 0 { withdrawal_keeps_order(row, before[..before.size - 1]) }
}

proof fn one_more_row(recordings: [Recording], rows: [Row], index: Size) {
  require index < rows.size
  claim recordings
      .filter(recording => not withdraws(rows[..index], recording.name))
      .filter(recording => not withdraws([rows[index]], recording.name))
    == recordings.filter(recording => not withdraws(rows[..index + 1], recording.name))
}

// Following the rows in turn makes `items` from the card's recordings.
spec fn leads_to(recordings: [Recording], rows: [Row], items: [Item]) -> Bool {
  row = rows.last() else return are_unchanged(items, recordings)
  any earlier: List<Item> {
    leads_to(recordings, rows[..rows.size - 1], earlier) and is_followed(row, earlier, items)
  }
}

spec fn is_followed(row: Row, before: [Item], after: [Item]) -> Bool {
  if row.change == "withdraw" {
    return after == before.filter(item => item.name != row.recording)
  }

  any at in 0..after.size {
    after[at].source == row.recording
      and after[at].name == names.without_place(names.last_in(row.recording))
      and if row.change == "add" {
        after[at].present is none
          and after[..at] + after[at + 1..] == before
          and if row.after == "" { at == 0 } else { at > 0 and after[at - 1].name == row.after }
      } else {
        row.change == "replace"
          and after.size == before.size
          and after[at].name == before[at].name
          and after[at].present == before[at].present
          and every other in 0..after.size { other == at or after[other] == before[other] }
      }
  }
}

// The recordings whose files go out of play, because they're withdrawn or replaced.
pub fn Lineup.retired(self) -> List<Recording> {
  claim every recording in @withdrawn { result.has(recording) }
  claim every item in @items {
    if item.source is not none and item.present is some(recording) { result.has(recording) }
  }

  @withdrawn + @items.filter(item => item.source is not none).filter_map(item => copy item.present)
}

// `changed` has the names that earlier rows changed, and `recordings` are those on the card now.
fn follow(edit items: List<Item>, edit changed: Set<Text>, row: Row, recordings: [Recording]) {
  claim if succeeds { is_followed(row, old items, items) }

  change = Change.from_name(row.change) else fail error.other(
    "{row.recording} has the change {row.change}: write add, replace or withdraw"
  )
  if change is not :add and not row.after.is_empty() {
    fail error.other("{row.recording} isn't being added, so leave its after empty")
  }

  name = if change is :withdraw {
    row.recording[..]
  } else {
    source_name(row.recording, items, recordings)
  }

  if changed.has(name) { fail error.other("{row.recording} is changed twice") }
  changed.add(name)
  if change is :add { return add(edit items, name, row) }

  index = items.find_where(item => item.name == name)
    else fail error.other("there's no {name} on the card for the row of {row.recording}")
  if change is :replace {
    items[index].source = row.recording
  } else {
    items.retain(item => item.name != name)
  }
}

// The name that a source will be known by on the card, which is its own without any place. It's
// refused if its own is a recording's too, since it could then mean either.
fn source_name(path: Str, items: [Item], recordings: [Recording]) -> Str {
  from path

  file = names.last_in(path)
  if names.is_skipped(file) or not names.is_audio(file) {
    fail error.other("{path} isn't a recording")
  }

  name = names.without_place(file)
  if name != file and is_known(file, items, recordings) {
    fail error.other(
      "{path} could mean {file} or {name}: call it 001__ followed by the name that you mean"
    )
  }

  name
}

// Whether a recording on the card has this name, even a withdrawn one, or an earlier row adds it.
fn is_known(name: Str, items: [Item], recordings: [Recording]) -> Bool {
  recordings.any(recording => recording.name == name)
    or items.any(item => item.present is none and item.name == name)
}

fn add(edit items: List<Item>, name: Str, row: Row) {
  if items.any(item => item.name == name) {
    fail error.other("{row.recording} can't be added, since {name} is on the card")
  }

  var index = 0
  if not row.after.is_empty() {
    before = items.find_where(item => item.name == row.after) else fail error.other(
      "{row.recording} can't follow {row.after}, which isn't on the card by then"
    )
    index = before + 1
  }

  items.insert(index, Item { name, present: none, source: row.recording })
}
