// The helpers that run the real main on a simulated machine, and look at its card and at what it
// said. The tests that use them are in scenes/, by subject.
import file_details
import tasks
import server/scenarios { CommandResult, main_host, run_command, write_file }

// Runs a scene on a machine whose folder "card" has these files. Each holds its own first path.
pub fn with_card(paths: [Text], scene: fn()) {
  scenarios.run(main, autostart: false, () => {
    for path in paths { write_file("card/{path}", path) }
    scene()
  })
}

// Runs a scene with a card, and with these sources in the folder "nuevos".
pub fn with_sources(paths: [Text], source_names: [Text], scene: fn()) {
  with_card(paths, () => {
    for name in source_names { write_file("nuevos/{name}", "newer {name}") }
    scene()
  })
}

// Writes both tables from their rows, which have spaces between them.
pub fn write_tables(change_rows: Str, count_rows: Str) {
  write_file("changes", "change,recording,after\n{change_rows.replace(" ", "\n")}\n")
  write_file("counts", "recording,plays,pinned\n{count_rows.replace(" ", "\n")}\n")
}

pub const journal_path = ".renest/moves.json"
pub const spares = ".renest-spares/"

// The tests spell the format themselves, so that an older run's journal has to stay readable.
pub fn journal_of(moves: [(Text, Text)]) -> Text {
  spelled = moves.map(((from, to)) => "\{\"from\":\"{from}\",\"to\":\"{to}\"}")
  "[{spelled.join(",")}]"
}

pub fn write_journal(moves: [(Text, Text)]) { write_file("card/{journal_path}", journal_of(moves)) }

// A journal whose end is missing.
pub const cut_short = `[{"from":"a.mp3","to`

// Unless the new file `is_newer`, it keeps the old one's time.
pub fn replace_file(path: Str, contents: Str, is_newer: Bool) {
  if not is_newer {
    return main_host().edit_disk(disk => { disk.files[path] = copy contents.bytes })
  }

  _ = tasks.sleep(2s)
  write_file(path, contents)
}

pub fn remove_from_card(entry: Str) {
  main_host().edit_disk(disk => {
    with Fs, Disk, FileInfo, FileControl = edit disk {
      io.Folder.open_to_edit("card").remove_tree(entry)
    }
  })
}

pub fn make_unreadable(path: Path) {
  main_host().edit_disk(disk => {
    with Fs, Disk, FileInfo, FileControl = edit disk { file_details.chmod(path, 0) }
  })
}

// A card's file system has neither links nor swaps.
pub fn make_disk_like_a_card() {
  main_host().edit_disk(disk => {
    disk.supports_links = false
    disk.supports_swaps = false
  })
}

// Lists each file on the card as "path < contents", but for those whose paths start as in `but`.
pub fn card_files(but: [Str] = []) -> List<Text> {
  main_host()
    .edit_disk(disk => {
      disk.files.filter_map(
        (path, bytes) => "{try path.strip_prefix("card/")} < {bytes.utf8_lossy()}"
      )
    })
    .filter(file => not but.any(start => file.starts_with(start)))
    .sorted()
}

pub fn path_of(file: Str) -> Text { copy file.cut_text(" < ").0 }

pub fn contents_of(file: Str) -> Text {
  copy file.cut_text(" < ").1 else panic("a file has contents")
}

// The paths of these files, but for those in a top entry that starts with a dot.
pub fn paths_in_play(files: [Text]) -> List<Text> {
  files.map(file => path_of(file)).filter(path => not path.starts_with("."))
}

pub fn recordings_in_work_folder() -> List<Text> {
  card_files()
    .map(file => path_of(file))
    .filter(path => path.starts_with(".renest/") and path.ends_with(".mp3"))
}

pub fn is_in_draft(contents: Str) -> Bool {
  card_files().any(file => file.starts_with(".renest/draft/") and contents_of(file) == contents)
}

pub const apply_any_saving = "apply card counts --threshold 0"

pub const changes_terms = "--changes changes --threshold 0"

pub fn changes_command(verb: Str, threshold: Int = 10_000) -> Text {
  "{verb} card counts --changes changes --threshold {threshold}"
}

pub fn limit_command(verb: Str, threshold: Int, max_depth: Int) -> Text {
  "{verb} card counts --threshold {threshold} --max-depth {max_depth}"
}

pub const interrupted = "a rearrangement was interrupted: run renest recover on this card"

pub fn refusal(message: Str) -> CommandResult {
  CommandResult { exit_code: 1, stderr: "renest: {message}\n" }
}

// Expects plan and apply to refuse these terms alike, and to leave the card alone. Returns what
// they say.
pub fn shared_refusal(terms: Str) -> CommandResult {
  before = card_files()
  planned = run_command("plan card counts {terms}")
  expect planned.exit_code == 1 and planned.stdout == ""
  expect not planned.stderr.contains("rearranged")
  expect run_command("apply card counts {terms}") == planned
  expect card_files() == before
  planned
}

// Expects just these paths to begin the lines between the three of sums and the closing one.
pub fn expect_obstacles(paths: [Text], terms: Str = "--threshold 0") {
  lines = shared_refusal(terms).stderr.lines().filter(line => not line.starts_with("renest: "))
  expect lines[3..].map(line => copy line.cut(' ').0).sorted() == paths.sorted()
}

// The recordings in the player's order. It expects a card that the program accepts.
pub fn listed_recordings() -> List<Text> {
  listed = run_command("routes card")
  expect listed.exit_code == 0
  listed.stdout.lines()[1..].map(line => copy line.cut(',').0.trim_chars(`"`))
}

// Whether the owner was told that the old buttons no longer hold.
pub fn tells_of_new_routes(done: CommandResult) -> Bool {
  done.stderr.contains("has been rearranged") or done.stderr.contains("new routes")
}

pub fn says_which_routes(done: CommandResult) -> Bool {
  done.stderr.contains("old routes") or done.stderr.contains("new routes")
}

// The paths that begin the lines of standard error that end with `ending`.
pub fn listed_before(ending: Str, done: CommandResult) -> List<Text> {
  done.stderr.lines().filter_map(line => copy (try line.strip_suffix(ending)))
}

pub fn listed_as_taken(done: CommandResult) -> List<Text> {
  listed_before(" is in a hidden recording's way: move it away, and run renest recover", done)
}

pub fn listed_as_hidden(done: CommandResult) -> List<Text> {
  listed_before(" is a hidden recording", done)
}

// The lines that list an extra or a missing recording.
pub fn differences(done: CommandResult) -> List<Text> {
  done.stderr.lines()
    .filter(line => line.ends_with(" is extra") or line.ends_with(" is missing"))
    .map(line => copy line)
}
