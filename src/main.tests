// These tests run the real main on a simulated machine.
import file_details
import sim
import tasks
import unix
import ./card
import ./least
import ./model
import ./names
import ./saving
import server/scenarios {
  CommandResult, HostProcess, check_all_or_nothing, check_concurrent, start_command, main_host,
  run_command, read_file, write_file,
}

// Runs a scene on a machine whose folder "card" has these files. Each holds its own first path.
fn with_card(paths: [Text], scene: fn()) {
  scenarios.run(main, autostart: false, () => {
    for path in paths { write_file("card/{path}", path) }
    scene()
  })
}

fn refusal(message: Str) -> CommandResult {
  CommandResult { exit_code: 1, stderr: "renest: {message}\n" }
}

test "routes follows the player's order, and skips what the player doesn't show" with scenarios {
  shown: List<Text> = ["aviso.mp3", "Bote/1__cupón.mp3", "Bote/2__rasca.WAV", "cierre.ogg"]
  skipped: List<Text> = ["._aviso.mp3", "a.txt", "Bote/0.jpg", "System Volume Information/a"]
  with_card(shown + skipped, () => {
    expect run_command("routes card") == CommandResult {
      stdout: """
        recording,presses,buttons
        aviso.mp3,1,enter
        cupón.mp3,3,"next, enter, enter"
        rasca.WAV,4,"next, enter, next, enter"
        cierre.ogg,3,"next 2 times, enter"

        """,
    }
  })
}

test "a folder without recordings is refused" with scenarios {
  with_card(["a.mp3", "photos/a.jpg"], () => {
    expect run_command("routes card") == refusal(`"card/photos" has no recordings`)
    expect run_command("routes card/photos") == refusal(`"card/photos" has no recordings`)
    expect run_command("routes other") == refusal(`"other": no such file or folder`)
  })
}

test "two recordings with one name are refused" with scenarios {
  with_card(["1__a.mp3", "more/a.mp3"], () => {
    expect run_command("routes card") == refusal(`"1__a.mp3" and more/a.mp3 need different names`)
  })
}

test "an order that depends on the player is refused" with scenarios {
  with_card(["2.mp3", "10.mp3"], () => {
    expect run_command("routes card")
      == refusal("players disagree on the order of 10.mp3 and 2.mp3: number them 01, 02 and so on")
  })
}

test "counts prints a row to fill in for each recording" with scenarios {
  with_card(["1__b.mp3", "more/a.mp3"], () => {
    expect run_command("counts card")
      == CommandResult { stdout: "recording,plays,pinned\nb.mp3,0,no\na.mp3,0,no\n" }
  })
}

// Runs a scene with a flat card whose last recording is the favorite, and its counts.
fn with_favorite_last(scene: fn()) {
  with_card(["a.mp3", "b.mp3", "c.mp3"], () => {
    write_file("counts", "recording,plays,pinned\na.mp3,4,\nb.mp3,0,\nc.mp3,100,\n")
    scene()
  })
}

const favorite_forward = """
  recording,presses,buttons,old buttons
  a.mp3,2,"enter, enter",enter
  b.mp3,3,"enter, next, enter","next, enter"
  c.mp3,2,"next, enter","next 2 times, enter"

  """

const favorite_left = """
  recording,presses,buttons,old buttons
  a.mp3,1,enter,
  b.mp3,2,"next, enter",
  c.mp3,3,"next 2 times, enter",

  """

test "plan shows the new routes only if they're worthwhile, and changes nothing" with scenarios {
  with_favorite_last(() => {
    before = run_command("routes card")
    expect run_command("plan card counts --threshold 25") == CommandResult {
      stdout: favorite_forward,
      stderr: """
        The counted plays take 304 presses, and the best nesting takes 208.
        It changes 3 of 3 routes, which cost 70 presses to relearn.
        The saving of 26 exceeds the threshold of 25.
        The card would be rearranged.

        """,
    }

    expect run_command("plan card counts --threshold 26").stdout == favorite_left
    expect run_command("plan card counts --threshold 26 --relearn 4").stdout == favorite_forward
    expect run_command("routes card") == before
  })
}

test "plan needs a threshold, and counts that match the card" with scenarios {
  with_favorite_last(() => {
    expect run_command("plan card counts").exit_code == 2
    expect run_command("plan card counts --threshold=-1").exit_code == 2
    write_file("card/d.mp3", "")
    expect run_command("plan card counts --threshold 0")
      == refusal(`in the counts, "d.mp3" has no row`)
  })
}

const journal_path = ".renest/moves.json"
const spares = ".renest-spares/"

// Lists each file on the card as "path < contents", but for those whose paths start as in `but`.
fn card_files(but: [Str] = []) -> List<Text> {
  main_host()
    .edit_disk(disk => {
      disk.files.filter_map(
        (path, bytes) => "{try path.strip_prefix("card/")} < {bytes.utf8_lossy()}"
      )
    })
    .filter(file => not but.any(start => file.starts_with(start)))
    .sorted()
}

fn path_of(file: Str) -> Text { copy file.cut_text(" < ").0 }

fn contents_of(file: Str) -> Text {
  copy file.cut_text(" < ").1 else panic("a file has contents")
}

// The paths of these files, but for those in a top entry that starts with a dot.
fn paths_in_play(files: [Text]) -> List<Text> {
  files.map(file => path_of(file)).filter(path => not path.starts_with("."))
}

// The tests spell the format themselves, so that an older run's journal has to stay readable.
fn journal_of(moves: [(Text, Text)]) -> Text {
  spelled = moves.map(((from, to)) => "\{\"from\":\"{from}\",\"to\":\"{to}\"}")
  "[{spelled.join(",")}]"
}

fn write_journal(moves: [(Text, Text)]) { write_file("card/{journal_path}", journal_of(moves)) }

fn make_unreadable(path: Path) {
  main_host().edit_disk(disk => {
    with Fs, Disk, FileInfo, FileControl = edit disk { file_details.chmod(path, 0) }
  })
}

// A card's file system has neither links nor swaps.
fn make_disk_like_a_card() {
  main_host().edit_disk(disk => {
    disk.supports_links = false
    disk.supports_swaps = false
  })
}

test "apply rearranges the card only above the threshold, and only once" with scenarios {
  with_favorite_last(() => {
    write_file("card/read me.txt", "mine")
    before = card_files()
    expect run_command("apply card counts --threshold 26").stdout == favorite_left
    expect card_files() == before

    applied = run_command("apply card counts --threshold 25")
    expect applied.exit_code == 0 and applied.stdout == favorite_forward
    expect applied.stderr.ends_with("The card has been rearranged.\n")
    after = card_files()
    expect after == [
      "001-002/001__a.mp3 < a.mp3",
      "001-002/002__b.mp3 < b.mp3",
      "003__c.mp3 < c.mp3",
      "read me.txt < mine",
    ]

    expect run_command("apply card counts --threshold 0").stderr.ends_with("stays as it is.\n")
    expect card_files() == after
  })
}

test "a nested card is renested when the counts change" with scenarios {
  with_card(["001-002/001__a.mp3", "001-002/002__b.mp3", "003__c.mp3"], () => {
    write_file("counts", "recording,plays,pinned\na.mp3,500,\nb.mp3,0,\nc.mp3,0,\n")
    expect run_command("apply card counts --threshold 0").exit_code == 0
    expect card_files() == [
      "001__a.mp3 < 001-002/001__a.mp3",
      "002__b.mp3 < 001-002/002__b.mp3",
      "003__c.mp3 < 003__c.mp3",
    ]
    expect run_command("routes card").exit_code == 0
  })
}

test "a card is left as it was if another file is in the way" with scenarios {
  obstacle = each("a/cover.jpg", "001-003")
  with_card(["a/a.mp3", "b.mp3", "c.mp3", "d.mp3", obstacle], () => {
    write_file("counts", "recording,plays,pinned\na.mp3,500,\nb.mp3,0,\nc.mp3,0,\nd.mp3,500,\n")
    expect_obstacles([obstacle])
  })
}

// Runs a scene on a disk like a card's, where the best nesting has a folder with an old one's name.
fn with_nested_card(scene: fn()) {
  with_card(["001-003/001-002/a.mp3", "001-003/001-002/b.mp3", "001-003/c.mp3", "d.mp3"], () => {
    write_file("counts", "recording,plays,pinned\na.mp3,500,\nb.mp3,0,\nc.mp3,0,\nd.mp3,0,yes\n")
    make_disk_like_a_card()
    scene()
  })
}

const apply_any_saving = "apply card counts --threshold 0"
const interrupted = "a rearrangement was interrupted: run renest recover on this card"

const nested_before: List<Text> = [
  "001-003/001-002/a.mp3 < 001-003/001-002/a.mp3",
  "001-003/001-002/b.mp3 < 001-003/001-002/b.mp3",
  "001-003/c.mp3 < 001-003/c.mp3",
  "d.mp3 < d.mp3",
]

const nested_after: List<Text> = [
  "001-003/001__a.mp3 < 001-003/001-002/a.mp3",
  "001-003/002__b.mp3 < 001-003/001-002/b.mp3",
  "001-003/003__c.mp3 < 001-003/c.mp3",
  "004__d.mp3 < d.mp3",
]

// Runs a scene on a fresh card with `first`, and then with every `step`th number after that, until
// the scene returns true to say that it's past the end.
fn sweep(with_fresh_card: fn(fn()), first: Int, step: Int, scene: fn(Int) -> Bool) {
  var number = first, is_past_the_end = false
  while not is_past_the_end {
    with_fresh_card(() => { is_past_the_end = scene(number) })
    number += step
  }
}

// Pauses a command before one of its file operations, to call `meddle`. It also returns what that
// returned, which is none if the command ended first.
fn run_with_pause(
  command: Str,
  operation: Int,
  meddle: fn(HostProcess) -> Bool,
) -> (CommandResult, Bool?) {
  process = start_command(command)
  (ended, meddled) = sim.pause_at_file_operation(
    operation,
    1m,
    () => process.wait_for_exit(1m),
    _ => meddle(process),
  )
  exit_code = ended else panic("a command ends within a minute")
  (CommandResult { exit_code, stdout: process.stdout(), stderr: process.stderr() }, meddled)
}

// Calls `meddle` at every `step`th file operation of a command, each time on a fresh card, and then
// `check` with the command's result. `meddle` returns false at a moment that needs no check.
fn at_each_pause(
  with_fresh_card: fn(fn()),
  command: Str,
  step: Int,
  meddle: fn(HostProcess) -> Bool,
  check: fn(CommandResult),
) {
  var checks = 0
  sweep(with_fresh_card, 1, step, operation => {
    (done, meddled) = run_with_pause(command, operation, meddle)
    if meddled == true {
      checks += 1
      check(done)
    }

    meddled is none
  })

  expect checks > 0
}

// Runs a scene after each kill, at every `step`th file operation, that leaves the card needing
// recovery. The scene is told whether the run was committed to.
fn after_each_kill(with_fresh_card: fn(fn()), command: Str, step: Int, scene: fn(Bool)) {
  var stages = Set<Bool>()
  at_each_pause(
    with_fresh_card,
    command,
    step,
    process => send(process, :kill),
    _ => {
      shown = run_command("routes card")
      if shown.exit_code == 0 { return }
      expect shown == refusal(interrupted)

      is_committed = main_host().edit_disk(disk => disk.is_folder("card/.renest/ready"))
      stages.add(is_committed)
      scene(is_committed)
    },
  )

  expect stages.size == 2
}

// Any moment is worth a check after a signal.
fn send(process: HostProcess, signal: unix.SignalKind) -> Bool {
  process.signal(signal)
  true
}

// Fails each of a command's calls to the disk in turn, and if it `stays_broken`, the rest too. The
// disk is then mended and the card recovered, and `check` gets the results of both runs.
fn after_each_disk_failure(
  with_fresh_card: fn(fn()),
  command: Str,
  stays_broken: Bool,
  check: fn(CommandResult, CommandResult),
) {
  later_failures = List.filled(if stays_broken { 1000 } else { 0 }, Size(0))
  sweep(with_fresh_card, 0, 1, calls => {
    main_host().edit_disk(disk => { disk.failing_calls = [Size(calls)] + later_failures })
    done = run_command(command)
    still_to_come = main_host().edit_disk(disk => replace(edit disk.failing_calls, []))
    recovered = run_command("recover card")
    expect recovered.exit_code == 0
    check(done, recovered)
    still_to_come.size > later_failures.size
  })
}

test "whatever fails, the routes are the old ones or the new ones" with scenarios {
  with_nested_card(() => check_all_or_nothing(apply_any_saving, reads: [
    "recover card", "routes card",
  ]))
}

test "whatever fails, no recording is lost and no wrong route is printed" with scenarios {
  with_nested_card(() => {
    routes_before = run_command("routes card")
    applied = simulate(() => run_command(apply_any_saving))
    routes_meanwhile = run_command("routes card")

    expect run_command("recover card").exit_code == 0
    files = card_files(but: [spares])
    expect files == nested_after or (files == nested_before and applied.exit_code != 0)
    routes_now = run_command("routes card")
    expect routes_now.exit_code == 0 and (routes_now == routes_before) == (files == nested_before)
    expect routes_meanwhile == routes_now or routes_meanwhile == refusal(interrupted)
  })
}

test "recover deletes no recording that it can't put back" with scenarios {
  journal = each(
    `[{`,
    journal_of([]),
    journal_of([("a.mp3", "001__a.mp3")]),
    journal_of([("../a.mp3", "001__a.mp3")]),
  )
  with_card(["a.mp3", ".renest/draft/001__a.mp3"], () => {
    write_file("card/{journal_path}", journal)
    before = card_files()
    expect run_command("recover card").exit_code == 1
    expect card_files() == before
  })
}

test "a recording that a power cut left with two names is shown once" with scenarios {
  with_card(["a.mp3"], () => {
    write_file("card/.renest/ready/a.mp3", "a.mp3")
    expect run_command("recover card").exit_code == 0
    expect card_files() == [".renest-spares/1 < a.mp3", "a.mp3 < a.mp3"]
  })
}

test "a spare name never replaces an earlier one" with scenarios {
  with_card(["a.mp3", ".renest-spares/1"], () => {
    write_file("card/.renest/ready/a.mp3", "a.mp3")
    expect run_command("recover card").exit_code == 0
    expect card_files()
      == [".renest-spares/1 < .renest-spares/1", ".renest-spares/2 < a.mp3", "a.mp3 < a.mp3"]
  })
}

test "two commands at once act as if one ran after the other" with scenarios {
  set_time_limit(120s)
  other = each(apply_any_saving, "plan card counts --threshold 0", "recover card", "routes card")
  (first, second) = each((apply_any_saving, other), (other, apply_any_saving))
  with_nested_card(() => check_concurrent(first, second))
}

test "Ctrl-C never leaves the card half rearranged" with scenarios {
  set_time_limit(120s)
  at_each_pause(
    with_nested_card,
    apply_any_saving,
    10,
    process => send(process, :int),
    _ => {
      expect card_files() == nested_before or card_files() == nested_after
    },
  )
}

test "no other request to stop cuts the moves short" with scenarios {
  set_time_limit(120s)
  signal: unix.SignalKind = each(:term, :hup, :quit)
  at_each_pause(
    with_nested_card,
    apply_any_saving,
    40,
    process => {
      is_moving = card_files().any(file => file.starts_with(".renest/"))
      process.signal(signal)
      is_moving
    },
    _ => { expect card_files() == nested_after },
  )
}

test "a recording that's added during apply is neither lost nor left out of the routes"
    with scenarios {
  set_time_limit(120s)
  folder = each("", "001-003/")
  at_each_pause(
    with_nested_card,
    apply_any_saving,
    5,
    _ => {
      // Once the draft is being checked, it's too late to notice.
      is_in_time = card_files().has("d.mp3 < d.mp3")
      if is_in_time { write_file("card/{folder}0.mp3", "new") }
      is_in_time
    },
    applied => {
      expect applied.exit_code == 1
      expect card_files() == (nested_before + ["{folder}0.mp3 < new"]).sorted()
    },
  )
}

test "a recording that's replaced during apply has the rearrangement undone" with scenarios {
  set_time_limit(120s)

  // One differs from the old recording only in its size, and the other only in its time.
  (other, is_newer) = each(("another notice", false), ("e.mp3", true))
  at_each_pause(
    with_nested_card,
    apply_any_saving,
    20,
    _ => {
      files = card_files()
      is_moving = files.has("d.mp3 < d.mp3") and files.any(file => file.starts_with(".renest/"))
      if is_moving { replace_file("card/d.mp3", other, is_newer) }
      is_moving
    },
    applied => {
      expect applied.exit_code == 1 and applied.stdout == ""
      expect card_files() == nested_before[..3] + ["d.mp3 < {other}"]
    },
  )
}

fn replace_file(path: Str, contents: Str, is_newer: Bool) {
  if not is_newer {
    return main_host().edit_disk(disk => { disk.files[path] = copy contents.bytes })
  }

  _ = tasks.sleep(2s)
  write_file(path, contents)
}

test "a file that takes a new folder's name during apply has the rearrangement undone"
    with scenarios {
  set_time_limit(120s)
  at_each_pause(
    with_favorite_last,
    apply_any_saving,
    5,
    _ => {
      is_moving = card_files().has("c.mp3 < c.mp3") and not card_files().has("a.mp3 < a.mp3")
      if is_moving { write_file("card/001-002", "new") }
      is_moving
    },
    applied => {
      expect applied.exit_code == 1 and applied.stdout == ""
      expect applied.stderr.contains("has been undone")
      expect card_files() == ["001-002 < new", "a.mp3 < a.mp3", "b.mp3 < b.mp3", "c.mp3 < c.mp3"]
    },
  )
}

test "recover undoes a draft that stopped at a name that's too long for the disk" with scenarios {
  long = "{"b".repeat(250)}.mp3"
  with_card([".renest/draft/001__a.mp3", long], () => {
    write_journal([("a.mp3", "001__a.mp3"), (long, "002__{long}")])
    recovered = run_command("recover card")
    expect recovered.exit_code == 0 and recovered.stderr.contains("has been undone")
    expect card_files() == ["a.mp3 < .renest/draft/001__a.mp3", "{long} < {long}"]
  })
}

// Expects plan and apply to refuse these terms alike, and to leave the card alone. Returns what
// they say.
fn shared_refusal(terms: Str) -> CommandResult {
  before = card_files()
  planned = run_command("plan card counts {terms}")
  expect planned.exit_code == 1 and planned.stdout == ""
  expect not planned.stderr.contains("rearranged")
  expect run_command("apply card counts {terms}") == planned
  expect card_files() == before
  planned
}

// Expects just these paths to begin the lines between the three of sums and the closing one.
fn expect_obstacles(paths: [Text], terms: Str = "--threshold 0") {
  lines = shared_refusal(terms).stderr.lines().filter(line => not line.starts_with("renest: "))
  expect lines[3..].map(line => copy line.cut(' ').0).sorted() == paths.sorted()
}

// Runs a scene with these other files, on a card where the best nesting saves 950 presses.
fn with_pinned_folder(others: [Text], scene: fn()) {
  with_card(["1/a.mp3", "1/b.mp3", "c.mp3", "d.mp3", "e.mp3"] + others, () => {
    write_file(
      "counts",
      "recording,plays,pinned\na.mp3,1,yes\nb.mp3,1,yes\nc.mp3,0,\nd.mp3,0,\ne.mp3,500,\n",
    )
    scene()
  })
}

test "all that the player skips in a folder is an obstacle" with scenarios {
  skipped: List<Text> = each(["1/Thumbs.db"], ["1/._a.mp3", "1/._b.mp3"])
  with_pinned_folder(skipped, () => expect_obstacles(skipped))
}

test "an obstacle stops nothing if the card stays as it is" with scenarios {
  command = each("plan", "apply")
  with_pinned_folder(["1/Thumbs.db"], () => {
    before = card_files()
    done = run_command("{command} card counts --threshold 950")
    expect done.exit_code == 0 and card_files() == before
    expect done.stdout == """
      recording,presses,buttons,old buttons
      a.mp3,2,"enter, enter",
      b.mp3,3,"enter, next, enter",
      c.mp3,2,"next, enter",
      d.mp3,3,"next 2 times, enter",
      e.mp3,4,"next 3 times, enter",

      """
  })
}

test "what the player skips at the top is no obstacle, if its name isn't needed" with scenarios {
  command = each("plan", "apply")
  with_pinned_folder(["Thumbs.db"], () => {
    done = run_command("{command} card counts --threshold 949")
    expect done.exit_code == 0 and card_files().has("Thumbs.db < Thumbs.db")
    expect done.stdout == """
      recording,presses,buttons,old buttons
      a.mp3,2,"enter, enter",
      b.mp3,3,"enter, next, enter",
      c.mp3,4,"enter, next 2 times, enter","next, enter"
      d.mp3,5,"enter, next 3 times, enter","next 2 times, enter"
      e.mp3,2,"next, enter","next 3 times, enter"

      """
  })
}

test "a file at the top with a new folder's name is an obstacle" with scenarios {
  with_favorite_last(() => {
    write_file("card/001-002", "mine")
    expect_obstacles(["001-002"])
  })
}

test "a recording's new name may have 255 bytes, and no more" with scenarios {
  size = each(250, 251)
  long = "{"b".repeat(size - 4)}.mp3"
  with_card(["a.mp3", long, "c.mp3"], () => {
    write_file("counts", "recording,plays,pinned\na.mp3,0,\n{long},0,\nc.mp3,100,\n")
    if size == 251 { return expect_obstacles([long]) }

    applied = run_command(apply_any_saving)
    expect applied.exit_code == 0 and applied.stdout == favorite_forward.replace("b.mp3", long)
  })
}

// Runs a scene on a card whose folder keeps its title, as 001-002__TITLE, while 004-005 is made.
fn with_kept_title(title: Str, fourth: Str, scene: fn()) {
  with_card(["{title}/a.mp3", "{title}/b.mp3", "w.mp3", fourth, "y.mp3", "z.mp3"], () => {
    pins = "a.mp3,0,yes\nb.mp3,0,yes\nw.mp3,0,yes\n"
    write_file("counts", "recording,plays,pinned\n{pins}{fourth},0,\ny.mp3,0,\nz.mp3,500,\n")
    scene()
  })
}

test "obstacles of every kind are named together, each on a line of its own" with scenarios {
  title = "A".repeat(247)
  long = "{"x".repeat(247)}.mp3"
  with_kept_title(title, long, () => {
    write_file("card/{title}/dos\nlíneas.txt", "mine")
    write_file("card/004-005", "mine")
    expect_obstacles([title, "{title}/dos\\x0alíneas.txt", long, "004-005"])
  })
}

test "a name that differs only in case is an obstacle if the disk ignores case" with scenarios {
  ignores_case = each(true, false)
  with_kept_title("Cupón", "x.mp3", () => {
    main_host().edit_disk(disk => { disk.ignores_case = ignores_case })
    write_file("card/001-002__CUPÓN", "mine")
    if ignores_case { return expect_obstacles(["001-002__CUPÓN"]) }

    expect run_command(apply_any_saving).exit_code == 0
    expect card_files().has("001-002__Cupón/001__a.mp3 < Cupón/a.mp3")
  })
}

// A drawn card has four recordings, a.mp3 to d.mp3. A folder is named for its first one, as in B.
type Index = Int where 0 <= it <= 3
data DrawnRecording { leaves_folder: Bool, opens_folder: Bool, is_popular: Bool, pin: Index }

// Each may or may not be an obstacle. That depends on the nesting that's chosen.
type Oddity =
  | litter_beside(Index, Litter)
  | long_name(Index, fits: Bool)
  | long_title(Index, fits: Bool)
  | range_names_at_top(Index)
  | litter_in_work_folder(Litter)
  | leftover_journal

type Oddities = List<Oddity> where it.size <= 4

table Litter | entry: Str  | file: Str {
  picture    | "cover.jpg" | "cover.jpg"
  dot_file   | "._x.mp3"   | "._x.mp3"
  trash      | ".Trashes"  | ".Trashes/501/x.mp3"
}

const letters = ["a", "b", "c", "d"]

fn drawn_paths(drawn: [DrawnRecording; 4]) -> List<Text> {
  var folders = List<Text>(), paths = List<Text>()
  for index, recording in drawn {
    if recording.leaves_folder { _ = folders.pop() }
    if recording.opens_folder { folders.push(letters[index].upper_ascii()) }
    paths.push((folders + ["{letters[index]}.mp3"]).join("/"))
  }

  paths
}

fn drawn_counts(drawn: [DrawnRecording; 4], paths: [Text]) -> Text {
  var table = "recording,plays,pinned\n"
  for index, recording in drawn {
    name = paths[index].split('/').last() else panic("a path has a name")
    plays = if recording.is_popular { 500 } else { 0 }
    table.add("{name},{plays},{if recording.pin == 3 { "yes" } else { "no" }}\n")
  }

  table
}

// Lengthens a name to `size` bytes, with letters that take two.
fn lengthened(name: Str, size: Int) -> Text {
  added = size - name.size
  "{name[..1]}{"ó".repeat(added / 2)}{"x".repeat(added % 2)}{name[1..]}"
}

// A card with oddities, and which of them stand in the way of a nesting.
data OddCard { recordings: List<Text>, others: List<Text> = [], obstacles: Set<Text> = Set() }

// `nested` lists the files that the card without its oddities was rearranged into.
fn odd_card(plain: [Text], nested: [Text], oddities: [Oddity]) -> OddCard {
  var long_names = Map<Text, Text>(), too_long = Set<Text>()
  for oddity in oddities {
    (name, number, fits) = match oddity {
      :long_name(index, fits) => ("{letters[index]}.mp3", "001__", fits)
      :long_title(index, fits) => (letters[index].upper_ascii(), "001-002__", fits)
      else => continue
    }

    if long_names.has(name) { continue }
    long_names[name] = lengthened(name, (if fits { 255 } else { 256 }) - number.size)
    if not fits and nested.any(file => file.contains("__{name}")) { too_long.add(long_names[name]) }
  }

  var odd = OddCard {
    recordings: plain.map(
      path => path.split('/').map(name => copy long_names.get(name) else copy name).join("/")
    ),
  }

  for path in copy odd.recordings {
    parts = path.split('/').list()
    for depth, name in parts {
      if too_long.has(name) { odd.obstacles.add(parts[..depth + 1].join("/")) }
    }
  }

  for oddity in oddities {
    if oddity is :litter_beside(index, litter) {
      (folder, some(_)) = odd.recordings[index].cut_last('/') else {
        odd.others.push(litter.file)
        continue
      }

      odd.others.push("{folder}/{litter.file}")
      odd.obstacles.add("{folder}/{litter.entry}")
    } else if oddity is :range_names_at_top(first) {
      for last in first..4 {
        range = "00{first + 1}-00{last + 1}"
        odd.others.push(range)
        if nested.any(file => file.starts_with("{range}/")) { odd.obstacles.add(range) }
      }
    } else if oddity is :litter_in_work_folder(litter) {
      odd.others.push(".renest/{litter.file}")
    } else if oddity is :leftover_journal {
      odd.others.push(journal_path)
    }
  }

  odd
}

test "apply gives the buttons that plan showed, or both refuse and name every obstacle" (
  drawn: [DrawnRecording; 4],
  oddities: Oddities,
) with scenarios {
  set_time_limit(120s)
  plain = drawn_paths(drawn)
  var nested = List<Text>(), is_worthwhile = false
  with_card(plain, () => {
    write_file("counts", drawn_counts(drawn, plain))
    before = card_files()
    expect run_command(apply_any_saving).exit_code == 0
    nested = card_files()
    is_worthwhile = nested != before
  })

  odd = odd_card(plain, nested, oddities)
  with_card(odd.recordings + odd.others, () => {
    write_file("counts", drawn_counts(drawn, odd.recordings))
    if is_worthwhile and not odd.obstacles.is_empty() {
      return expect_obstacles(odd.obstacles.keys())
    }

    kept = card_files(but: [journal_path])
    planned = run_command("plan card counts --threshold 0")
    applied = run_command(apply_any_saving)
    expect planned.exit_code == 0 and applied.exit_code == 0 and applied.stdout == planned.stdout
    expect (card_files() != kept) == is_worthwhile
  })
}

test "what else is in the work folder stays there, and stops neither command" with scenarios {
  stray = each(".DS_Store", "notes/mine.txt")
  (threshold, buttons) = each((25, favorite_forward), (26, favorite_left))
  with_favorite_last(() => {
    write_file("card/.renest/{stray}", "mine")
    for command in ["plan", "apply"] {
      done = run_command("{command} card counts --threshold {threshold}")
      expect done.exit_code == 0 and done.stdout == buttons
    }

    expect card_files().has(".renest/{stray} < mine")
  })
}

test "what has the work folder's name, or the journal's, is an obstacle" with scenarios {
  (file, obstacle) = each((".renest", ".renest"), (".renest/moves.json/x", ".renest/moves.json"))
  with_favorite_last(() => {
    write_file("card/{file}", "mine")
    expect_obstacles([obstacle])
    for command in ["plan", "apply"] {
      done = run_command("{command} card counts --threshold 26")
      expect done.exit_code == 0 and done.stdout == favorite_left
    }
  })
}

test "a journal that was left behind is removed, unless the card is refused" with scenarios {
  with_favorite_last(() => {
    before = card_files()
    write_journal([])
    expect run_command("apply card counts --threshold 26").exit_code == 0
    expect card_files() == before

    write_journal([])
    write_file("card/001-002", "mine")
    expect_obstacles(["001-002"])
  })
}

test "apply prints no buttons while a draft that was beside a ready one has recordings"
    with scenarios {
  with_card([".renest/ready/001__a.mp3", ".renest/draft/002__b.mp3"], () => {
    write_tables("", "a.mp3,1,")
    refused = run_command(apply_any_saving)
    expect refused.exit_code == 1 and refused.stdout == ""
    expect listed_as_hidden(refused) == [".renest/draft/002__b.mp3"]
  })
}

test "apply recovers an interrupted card before it looks for obstacles" with scenarios {
  with_card(["a.mp3", "b.mp3", ".renest/ready/c.mp3", "001-002"], () => {
    write_file("counts", "recording,plays,pinned\na.mp3,0,\nb.mp3,0,\nc.mp3,100,\n")
    refused = run_command(apply_any_saving)
    expect refused.exit_code == 1 and refused.stderr.contains("\n001-002 has a name")
    expect card_files().has("c.mp3 < .renest/ready/c.mp3")
  })
}

// Whether the owner was told that the old buttons no longer hold.
fn tells_of_new_routes(done: CommandResult) -> Bool {
  done.stderr.contains("has been rearranged") or done.stderr.contains("new routes")
}

test "an apply that fails at its very last change says that the routes are new" with scenarios {
  var changes = 0
  with_nested_card(() => {
    expect run_command(apply_any_saving).exit_code == 0
    changes = main_host().edit_disk(disk => disk.changes_tried)
  })

  with_nested_card(() => {
    main_host().edit_disk(disk => { disk.failing_changes = [changes - disk.changes_tried - 1] })
    applied = run_command(apply_any_saving)
    expect applied.exit_code == 1 and card_files() == nested_after
    expect tells_of_new_routes(applied)
  })
}

// Fails the disk throughout an apply. The card has to end with the files `after` if the owner was
// told of new routes, and otherwise with those `before`.
fn expect_told_of_new_routes(with_fresh_card: fn(fn()), apply: Str, before: [Text], after: [Text]) {
  after_each_disk_failure(with_fresh_card, apply, each(false, true), (applied, recovered) => {
    is_told = tells_of_new_routes(applied) or tells_of_new_routes(recovered)
    expect card_files() == if is_told { after } else { before }
  })
}

test "wherever the disk fails, the owner is told of new routes just if there are some"
    with scenarios {
  set_time_limit(120s)
  expect_told_of_new_routes(with_nested_card, apply_any_saving, nested_before, nested_after)
}

// Runs a scene on a card whose run was cut off with one entry left to go to the top.
fn with_nearly_finished_card(journal: Str, scene: fn()) {
  with_card([".renest/ready/002__b.mp3", "001__a.mp3"], () => {
    write_file("card/{journal_path}", journal)
    scene()
  })
}

test "wherever the disk fails, a recovery that finishes the moves says so" with scenarios {
  stays_broken = each(false, true)
  journal = each(cut_short, journal_of([("a.mp3", "001__a.mp3"), ("b.mp3", "002__b.mp3")]))
  after_each_disk_failure(
    scene => with_nearly_finished_card(journal, scene),
    "recover card",
    stays_broken,
    (first, second) => {
      expect [first, second].any(done => {
        tells_of_new_routes(done) or done.stderr.contains("has been finished. Ask renest routes")
      })
    },
  )
}

test "recover doesn't add hidden recordings to a card that was refilled from a copy"
    with scenarios {
  command = each("recover card", apply_any_saving)
  with_favorite_last(() => {
    for name in ["001-002/001__a.mp3", "001-002/002__b.mp3", "003__c.mp3"] {
      write_file("card/.renest/ready/{name}", name)
    }

    before = card_files()
    refused = run_command(command)
    expect refused.exit_code == 1 and card_files() == before
    expect ["a.mp3", "b.mp3", "c.mp3"].all(name => refused.stderr.contains(" {name} "))

    main_host().edit_disk(disk => disk.files.retain((path, _) => path.contains("__")))
    expect run_command("recover card").exit_code == 0
    expect run_command("routes card").exit_code == 0
  })
}

// The recordings in the player's order. It expects a card that the program accepts.
fn listed_recordings() -> List<Text> {
  listed = run_command("routes card")
  expect listed.exit_code == 0
  listed.stdout.lines()[1..].map(line => copy line.cut(',').0.trim_chars(`"`))
}

const all_four: List<Text> = ["a.mp3", "b.mp3", "c.mp3", "d.mp3"]

test "whatever was copied back, recovery leaves each recording there once, or moves nothing"
    with scenarios {
  set_time_limit(120s)

  // The copy is of the card as it was, or from before it had any folders.
  is_as_it_was = each(true, false)
  paths = if is_as_it_was { paths_in_play(nested_before) } else { all_four }
  copies = paths[..each(1, 4)]
  after_each_kill(with_nested_card, apply_any_saving, 7, is_committed => {
    for path in copies { write_file("card/{path}", path) }
    before = card_files()
    if run_command("recover card").exit_code == 0 {
      expect listed_recordings() == all_four
    } else {
      expect card_files() == before and (is_committed or not is_as_it_was)
    }
  })
}

test "a file that a computer left among the hidden recordings doesn't keep them hidden"
    with scenarios {
  with_card([".DS_Store", ".renest/ready/.DS_Store", ".renest/ready/001__a.mp3"], () => {
    expect run_command("recover card").exit_code == 0
    expect listed_recordings() == ["a.mp3"]
  })
}

test "whatever the player skips, in any folder, recovery keeps it and shows every recording"
    with scenarios {
  set_time_limit(120s)
  litter = each(Litter.all)
  after_each_kill(with_nested_card, apply_any_saving, 7, _ => {
    folders = main_host().edit_disk(disk => disk.folders.keys())
    littered = folders.filter(folder => folder == "card" or folder.starts_with("card/.renest"))
    expect littered.size >= 3
    for folder in littered { write_file("{folder}/{litter.file}", "litter of {folder}") }

    expect run_command("recover card").exit_code == 0
    expect listed_recordings() == all_four
    files = card_files()
    expect littered.all(folder => files.any(file => contents_of(file) == "litter of {folder}"))
  })
}

test "undoing doesn't bring back a folder that the owner has renamed" with scenarios {
  with_card([".renest/draft/001__a.mp3", "Cupones/b.mp3", "c.mp3"], () => {
    write_journal([("a.mp3", "001__a.mp3"), ("Bote/b.mp3", "002__b.mp3")])
    recovered = run_command("recover card")
    expect recovered.exit_code == 1
    expect differences(recovered)
      == ["Bote/b.mp3 is missing", "Cupones/b.mp3 is extra", "c.mp3 is extra"]
    expect listed_recordings() == ["a.mp3", "c.mp3", "b.mp3"]
  })
}

test "whatever was taken off an interrupted card, recovery shows just the recordings that are left"
    with scenarios {
  set_time_limit(120s)
  taken = each("card/001-003/001-002", "card/001-003", "card/d.mp3")
  after_each_kill(with_nested_card, apply_any_saving, 7, _ => {
    main_host().edit_disk(disk => {
      disk.files.retain((path, _) => not path.starts_with(taken))
      disk.folders.retain((path, _) => not path.starts_with(taken))
    })

    files = card_files()
    left = all_four.filter(name => files.any(file => file.ends_with(name)))
    recovered = run_command("recover card")
    expect recovered.exit_code == if left == all_four { 0 } else { 1 }
    expect differences(recovered).size == 4 - left.size and listed_recordings() == left
  })
}

fn listed_as_taken(done: CommandResult) -> List<Text> {
  listed_before(" is in a hidden recording's way: move it away, and run renest recover", done)
}

test "a replaced file keeps only its own recording hidden" with scenarios {
  with_card(["1.mp3", "z.mp3"], () => {
    write_journal([
      ("1.mp3", "001-003/001__1.mp3"),
      ("2/b.mp3", "001-003/002__b.mp3"),
      ("2/c.mp3", "001-003/003__c.mp3"),
      ("z.mp3", "004__z.mp3"),
    ])
    for path in ["001-003/001__1.mp3", "001-003/002__b.mp3", "001-003/003__c.mp3", "004__z.mp3"] {
      write_file("card/.renest/draft/{path}", "older {path}")
    }

    recovered = run_command("recover card")
    expect card_files(but: [journal_path]) == [
      ".renest/draft/001-003/001__1.mp3 < older 001-003/001__1.mp3",
      ".renest/draft/004__z.mp3 < older 004__z.mp3",
      "1.mp3 < 1.mp3",
      "2/b.mp3 < older 001-003/002__b.mp3",
      "2/c.mp3 < older 001-003/003__c.mp3",
      "z.mp3 < z.mp3",
    ]
    expect recovered.exit_code == 1 and recovered.stdout == ""
    expect listed_as_taken(recovered) == ["1.mp3", "z.mp3"]
    expect run_command("routes card/2") == CommandResult {
      stdout: "recording,presses,buttons\nb.mp3,1,enter\nc.mp3,2,\"next, enter\"\n",
    }

    expect run_command("routes card") == refusal(interrupted)
  })
}

// What became of a recording's path, or a top entry's, while the card was interrupted.
type Fate =
  | on_show
  | free
  | copied_back
  | taken_by_file
  | taken_by_folder
  | file_at_folder(Index)  // a file has the path of the folder at that depth, if there's one

// The files of an interrupted card, with what each holds, before and after a recovery.
data Interrupted {
  before: Map<Text, Text> = Map(),
  after: Map<Text, Text> = Map(),
  taken: Set<Text> = Set(),
}

fn Interrupted.write_card(self) {
  for path, contents in @before { write_file("card/{path}", contents) }
}

fn Interrupted.files_after(self) -> List<Text> {
  @after.map((path, contents) => "{path} < {contents}").sorted()
}

fn Interrupted.stays(edit self, path: Str, contents: Str) {
  @before[path] = contents
  @after[path] = contents
}

// Adds a recording that belongs at `path`. Its fate is that of `entry`, which is or holds it.
fn Interrupted.add(edit self, path: Str, hidden: Str, entry: Str, fate: Fate) {
  match fate {
    :on_show => @stays(path, path)
    :free | :file_at_folder(_) => {
      @before[hidden] = path
      @after[path] = path
    }
    :copied_back if entry == path => {
      @stays(path, path)
      @before[hidden] = path
      @after[".renest-spares/{@after.count((file, _) => file.contains("spares")) + 1}"] = path
    }
    :copied_back | :taken_by_file | :taken_by_folder => {
      @stays(hidden, path)
      @taken.add(entry)
      match fate {
        :copied_back => @stays(path, path)
        :taken_by_file => @stays(entry, path.upper_ascii())
        else => @stays("{entry}/notes.txt", "mine")
      }
    }
  }
}

fn card_to_undo(paths: [Text], fates: [Fate; 4]) -> Interrupted {
  var replaced_folders = List<Text>()
  for index, fate in fates {
    parts = paths[index].split('/').list()
    if fate is :file_at_folder(depth) and depth < parts.size - 1 {
      replaced_folders.push(parts[..depth + 1].join("/"))
    }
  }

  var drawn = Interrupted {}, moves = List<(Text, Text)>()
  for index, path in paths {
    drafted = "001-004/00{index + 1}__{letters[index]}.mp3"
    moves.push((path, drafted))
    if replaced_folders.sorted().first_where(folder => path.starts_with("{folder}/")) is some(top) {
      drawn.add(path, ".renest/draft/{drafted}", top, :taken_by_file)
    } else {
      drawn.add(path, ".renest/draft/{drafted}", path, fates[index])
    }
  }

  drawn.before[journal_path] = journal_of(moves)
  drawn
}

// A top entry has the fate of the recording that it's named for.
fn card_to_finish(paths: [Text], fates: [Fate; 4]) -> Interrupted {
  var drawn = Interrupted {}
  for path in paths {
    fate = fates[Int(path[0].lower_ascii() - 'a')]
    drawn.add(path, ".renest/ready/{path}", path.cut('/').0, fate)
  }

  drawn
}

fn remove_from_card(entry: Str) {
  main_host().edit_disk(disk => {
    with Fs, Disk, FileInfo, FileControl = edit disk {
      io.Folder.open_to_edit("card").remove_tree(entry)
    }
  })
}

test "whatever has taken some paths, recovery names them and keeps hidden only what goes there" (
  nesting: [DrawnRecording; 4],
  fates: [Fate; 4],
  is_committed: Bool,
  is_apply: Bool,
) with scenarios {
  set_time_limit(120s)
  paths = drawn_paths(nesting)
  drawn = if is_committed { card_to_finish(paths, fates) } else { card_to_undo(paths, fates) }
  command = if is_apply { "apply card counts --threshold 1000000" } else { "recover card" }
  with_card([], () => {
    write_file("counts", drawn_counts(nesting, paths))
    drawn.write_card()

    // Trying again changes nothing more.
    for _ in 0..2 {
      done = run_command(command)
      expect card_files(but: [journal_path]) == drawn.files_after()
      expect listed_as_taken(done) == drawn.taken.keys().sorted()
      expect done.exit_code == if drawn.taken.is_empty() { 0 } else { 1 }
      if drawn.taken.is_empty() { continue }

      expect done.stdout == "" and tells_of_new_routes(done) == is_committed
      expect run_command("routes card") == refusal(interrupted)
    }

    for path in drawn.taken { remove_from_card(path) }
    expect run_command(command).exit_code == 0
    expect listed_recordings() == all_four
    expect card_files(but: [spares]) == paths.map(path => "{path} < {path}").sorted()
  })
}

test "a path that's taken during apply keeps only what goes there hidden" with scenarios {
  set_time_limit(120s)

  // The first is an old path, which stops the undoing, and the second stops the finishing.
  (taken, stage) = each(("a.mp3", "draft"), ("001-002", "ready"))
  hidden = ".renest/{stage}/001-002/001__a.mp3 < a.mp3"
  others: List<Text> = if stage == "draft" {
    ["b.mp3 < b.mp3", "c.mp3 < c.mp3"]
  } else {
    [".renest/ready/001-002/002__b.mp3 < b.mp3", "003__c.mp3 < c.mp3"]
  }

  at_each_pause(
    with_favorite_last,
    apply_any_saving,
    3,
    _ => {
      files = card_files()
      is_in_time = files.has(hidden) and (stage == "ready" or files.has("c.mp3 < c.mp3"))
      if is_in_time { write_file("card/{taken}", "new") }
      is_in_time
    },
    applied => {
      expect card_files(but: [journal_path]) == (others + [hidden, "{taken} < new"]).sorted()
      expect applied.exit_code == 1 and applied.stdout == ""
      expect listed_as_taken(applied) == [taken]
      expect tells_of_new_routes(applied) == (stage == "ready")
    },
  )
}

test "whatever fails while a path is taken, recovery loses no file" with scenarios {
  paths: List<Text> = ["a.mp3", "B/b.mp3", "B/c.mp3", "d.mp3"]
  fates: [Fate; 4] = [:taken_by_file, :free, :free, :free]
  drawn = each(card_to_undo(paths, fates), card_to_finish(paths, fates))
  with_card([], () => {
    drawn.write_card()
    expect simulate(() => run_command("recover card")).exit_code != 0

    expect listed_as_taken(run_command("recover card")) == ["a.mp3"]
    expect card_files(but: [journal_path, spares]) == drawn.files_after()
  })
}

test "a link, or a file that can't be read, takes a path like any other file" with scenarios {
  paths: List<Text> = ["A/a.mp3", "b.mp3", "c.mp3", "d.mp3"]
  drawn = card_to_undo(paths, [:free, :free, :taken_by_file, :free])
  with_card([], () => {
    drawn.write_card()
    main_host().edit_disk(disk => {
      with Fs, Disk, FileInfo, FileControl = edit disk {
        file_details.make_symlink("elsewhere", "card/A")
        file_details.make_symlink("elsewhere", "card/b.mp3")
      }
    })

    make_unreadable("card/c.mp3")
    expect listed_as_taken(run_command("recover card")) == ["A", "b.mp3", "c.mp3"]
    expect card_files().has("d.mp3 < d.mp3")
  })
}

test "a date before the mark is part of a recording's name" with scenarios {
  dated: List<Text> = ["100000__premio.mp3", "20270109__sorteo.mp3", "20270116__sorteo.mp3"]
  with_card(["00001__aviso.mp3"] + dated, () => {
    blank = CommandResult {
      stdout: """
        recording,plays,pinned
        aviso.mp3,0,no
        100000__premio.mp3,0,no
        20270109__sorteo.mp3,0,no
        20270116__sorteo.mp3,0,no

        """,
    }

    expect run_command("counts card") == blank

    write_file("counts", blank.stdout.replace("16__sorteo.mp3,0", "16__sorteo.mp3,500"))
    applied = run_command(apply_any_saving)
    expect applied.exit_code == 0 and applied.stdout == """
      recording,presses,buttons,old buttons
      aviso.mp3,2,"enter, enter",enter
      100000__premio.mp3,3,"enter, next, enter","next, enter"
      20270109__sorteo.mp3,4,"enter, next 2 times, enter","next 2 times, enter"
      20270116__sorteo.mp3,2,"next, enter","next 3 times, enter"

      """
    expect card_files() == [
      "001-003/001__aviso.mp3 < 00001__aviso.mp3",
      "001-003/002__100000__premio.mp3 < 100000__premio.mp3",
      "001-003/003__20270109__sorteo.mp3 < 20270109__sorteo.mp3",
      "004__20270116__sorteo.mp3 < 20270116__sorteo.mp3",
    ]
    expect run_command("counts card") == blank
  })
}

type DigitCount = Int where 1 <= it <= 22

test "however often a card is rearranged, just the numbers of six digits or more stay in its names" (
  digit_count: DigitCount,
  is_padded: Bool,
) with scenarios {
  set_time_limit(120s)
  [first, second, last] = ["1", "2", "3"].map(digit => {
    if is_padded { digit.pad_start(digit_count, '0') } else { digit.pad_end(digit_count, '0') }
  }) else panic("there are three")

  // The pins keep the folder together, and its name covers the numbers in it.
  folder = "{first}-{last}"
  numbered: List<Text> = ["{first}__a.mp3", "{second}__b.mp3", "{last}__x.mp3"]
  known: List<Text> = if digit_count >= 6 { numbered } else { ["a.mp3", "b.mp3", "x.mp3"] }
  title = if 3 <= digit_count <= 5 { "" } else { "__{folder}" }
  with_card(["{folder}/{numbered[0]}", "{folder}/{numbered[1]}", "w.mp3", "y.mp3", "z.mp3"], () => {
    write_file("card/{numbered[2]}", "")
    for favorite in ["z.mp3", "w.mp3", "z.mp3"] {
      pins = known.map(name => "{name},0,yes\n").join("")
      counts = "recording,plays,pinned\n{pins}w.mp3,0,\ny.mp3,0,\nz.mp3,0,\n"
      write_file("counts", counts.replace("{favorite},0", "{favorite},500"))
      expect run_command(apply_any_saving).stderr.ends_with("The card has been rearranged.\n")
      expect listed_recordings() == known + ["w.mp3", "y.mp3", "z.mp3"]
      expect card_files()[0].starts_with("001-002{title}/001__{known[0]} < ")
    }
  })
}

test "an order that depends on how accents are read is refused" with scenarios {
  with_card(["bote.mp3", "último.mp3", "zona.mp3"], () => {
    expect run_command("routes card") == refusal(
      `players disagree on the order of zona.mp3 and "último.mp3": number them 01, 02 and so on`
    )
  })
}

test "accents that leave the order alone are accepted" with scenarios {
  with_card(["año.mp3", "cupon.mp3", "cupón.mp3", "Último.mp3"], () => {
    expect run_command("routes card") == CommandResult {
      stdout: """
        recording,presses,buttons
        año.mp3,1,enter
        cupon.mp3,2,"next, enter"
        cupón.mp3,3,"next 2 times, enter"
        Último.mp3,4,"next 3 times, enter"

        """,
    }
  })
}

// A piece of a name, and how it sorts on a player that goes by the alphabet.
table Piece   | written: Str | unaccented: Str {
  a           | "a"          | "a"
  a_acute     | "á"          | "a"
  n           | "N"          | "n"
  n_tilde     | "ñ"          | "n"
  u           | "u"          | "u"
  u_capital   | "Ú"          | "u"
  u_diaeresis | "ü"          | "u"
  u_and_mark  | "u\u{301}"   | "u\u{301}"
  c_cedilla   | "ç"          | "ç"
  space       | " "          | " "
  underscore  | "_"          | "_"
  two         | "(2)"        | "(2)"
  ten         | "(10)"       | "(10)"
}

data DrawnEntry { pieces: [Piece; 2], is_folder: Bool }

// Where an entry sorts on each kind of player. The first goes by bytes, and ignores case.
fn DrawnEntry.keys(self) -> List<Text> {
  ending = if @is_folder { "" } else { ".mp3" }
  by_bytes = @pieces.map(piece => piece.written.lower_ascii()).join("") + ending
  by_alphabet = @pieces.map(piece => copy piece.unaccented).join("") + ending
  [by_bytes, by_alphabet, by_bytes.replace("(2)", "(02)"), by_alphabet.replace("(2)", "(02)")]
}

test "a card gets buttons just if no kind of player would swap two entries of a folder" (
  drawn: [DrawnEntry; 3],
  is_nested: Bool,
) with scenarios {
  set_time_limit(120s)
  var entries = drawn.sorted_by(entry => entry.keys())
  entries.dedup()
  is_plain = entries.all(first => entries.all(second => {
    first.keys()[0] >= second.keys()[0]
      or List.filled_by(4, kind => first.keys()[kind] <= second.keys()[kind]).all(agrees => agrees)
  }))

  var paths = List<Text>()
  for index, entry in entries {
    name = entry.pieces.map(piece => copy piece.written).join("")
    file = if entry.is_folder { "{name}/{index}.mp3" } else { "{name}.mp3" }
    paths.push(if is_nested { "Cupones/{file}" } else { file })
  }

  with_card(paths, () => {
    if is_plain {
      expect listed_recordings() == paths.map(path => copy names.last_in(path))
      return
    }

    write_file("counts", "recording,plays,pinned\n")
    for command in ["routes card", "plan card counts --threshold 0", apply_any_saving] {
      refused = run_command(command)
      expect refused.exit_code == 1 and refused.stdout == ""
      expect refused.stderr.starts_with("renest: players disagree on the order of ")
    }
  })
}

const four_notices: List<Text> = ["aviso.mp3", "bote.mp3", "cupon.mp3", "rasca.mp3"]

// Writes both tables from their rows, which have spaces between them.
fn write_tables(change_rows: Str, count_rows: Str) {
  write_file("changes", "change,recording,after\n{change_rows.replace(" ", "\n")}\n")
  write_file("counts", "recording,plays,pinned\n{count_rows.replace(" ", "\n")}\n")
}

const changes_terms = "--changes changes --threshold 0"

fn changes_command(verb: Str, threshold: Int = 10_000) -> Text {
  "{verb} card counts --changes changes --threshold {threshold}"
}

test "a recording is withdrawn whatever the threshold, and is kept" with scenarios {
  with_card(["aviso.mp3", "bote.mp3", "cupon.mp3", "Rascas/7__rasca.mp3"], () => {
    write_tables("withdraw,rasca.mp3,", "aviso.mp3,1, bote.mp3,1, cupon.mp3,1,yes")
    applied = run_command(changes_command("apply"))
    expect applied.exit_code == 0 and applied.stderr.contains("card/.renest-withdrawn/1")
    expect applied.stdout == """
      recording,presses,buttons,old buttons
      aviso.mp3,1,enter,
      bote.mp3,2,"next, enter",
      cupon.mp3,3,"next 2 times, enter",
      rasca.mp3,,withdrawn,"next 3 times, enter, enter"

      """
    expect card_files() == [
      ".renest-withdrawn/1/rasca.mp3 < Rascas/7__rasca.mp3",
      "001__aviso.mp3 < aviso.mp3",
      "002__bote.mp3 < bote.mp3",
      "003__cupon.mp3 < cupon.mp3",
    ]
    expect run_command("plan card counts --threshold 0").exit_code == 0
  })
}

test "withdrawn recordings get the lowest free number" with scenarios {
  with_card(["a.mp3", "b.mp3", ".renest-withdrawn/1", ".renest-withdrawn/3/b.mp3"], () => {
    write_tables("withdraw,b.mp3,", "a.mp3,1,")
    expect run_command(changes_command("apply")).exit_code == 0
    expect card_files() == [
      ".renest-withdrawn/1 < .renest-withdrawn/1",
      ".renest-withdrawn/2/b.mp3 < b.mp3",
      ".renest-withdrawn/3/b.mp3 < .renest-withdrawn/3/b.mp3",
      "001__a.mp3 < a.mp3",
    ]
  })
}

test "a table of changes without rows is like none" with scenarios {
  threshold = each(25, 26)
  with_favorite_last(() => {
    write_file("changes", "change,recording,after\n")
    before = card_files()
    expect run_command(changes_command("plan", threshold))
      == run_command("plan card counts --threshold {threshold}")
    expect run_command(changes_command("apply", threshold)).exit_code == 0
    expect (card_files() == before) == (threshold == 26)
  })
}

test "changes that can't keep the pins are refused, by the first pin that's lost" with scenarios {
  with_card(four_notices, () => {
    write_tables("withdraw,bote.mp3,", "aviso.mp3,9,yes cupon.mp3,9,yes rasca.mp3,9,yes")
    expect shared_refusal(changes_terms).stderr
      == "renest: after these changes, no nesting keeps the pin of cupon.mp3 and those before it\n"
  })
}

test "the counts have no row for a withdrawn recording" with scenarios {
  with_card(four_notices, () => {
    write_tables(
      "withdraw,rasca.mp3,",
      "aviso.mp3,9,no bote.mp3,9,no cupon.mp3,9,no rasca.mp3,9,yes",
    )
    expect shared_refusal(changes_terms).stderr.contains("rasca.mp3")
  })
}

// Runs a scene with a card, and with these sources in the folder "nuevos".
fn with_sources(paths: [Text], source_names: [Text], scene: fn()) {
  with_card(paths, () => {
    for name in source_names { write_file("nuevos/{name}", "newer {name}") }
    scene()
  })
}

test "an added recording shares a folder with a neighbor, to keep a pin" with scenarios {
  with_sources(four_notices, ["verano.mp3"], () => {
    write_tables(
      "add,nuevos/verano.mp3,aviso.mp3",
      "aviso.mp3,50,no verano.mp3,20,no bote.mp3,5,no cupon.mp3,100,yes rasca.mp3,10,no",
    )
    before = card_files()
    planned = run_command(changes_command("plan"))
    expect planned.exit_code == 0 and card_files() == before
    expect planned.stdout == """
      recording,presses,buttons,old buttons
      aviso.mp3,1,enter,
      verano.mp3,3,"next, enter, enter",new
      bote.mp3,4,"next, enter, next, enter","next, enter"
      cupon.mp3,3,"next 2 times, enter",
      rasca.mp3,4,"next 3 times, enter",

      """
  })
}

test "one run adds, replaces and withdraws, and loses no file" with scenarios {
  avisos: List<Text> = ["A Avisos/apertura.mp3", "A Avisos/cierre.mp3"]
  rascas: List<Text> = ["B Rascas/navidad.mp3", "B Rascas/oro.mp3"]
  with_sources(avisos + rascas + ["cupon.mp3"], ["verano.mp3", "cupon.mp3"], () => {
    write_tables(
      "withdraw,navidad.mp3, add,nuevos/verano.mp3,cierre.mp3 replace,nuevos/cupon.mp3,",
      "apertura.mp3,30,no cierre.mp3,30,no verano.mp3,60,no oro.mp3,20,no cupon.mp3,100,yes",
    )
    applied = run_command(changes_command("apply"))
    expect applied.exit_code == 0 and applied.stdout == """
      recording,presses,buttons,old buttons
      apertura.mp3,2,"enter, enter",
      cierre.mp3,3,"enter, next, enter",
      verano.mp3,3,"next, enter, enter",new
      oro.mp3,4,"next, enter, next, enter",
      cupon.mp3,3,"next 2 times, enter",
      navidad.mp3,,withdrawn,"next, enter, enter"

      """
    expect card_files() == [
      ".renest-withdrawn/1/cupon.mp3 < cupon.mp3",
      ".renest-withdrawn/1/navidad.mp3 < B Rascas/navidad.mp3",
      "001-002__A Avisos/001__apertura.mp3 < A Avisos/apertura.mp3",
      "001-002__A Avisos/002__cierre.mp3 < A Avisos/cierre.mp3",
      "003-004__B Rascas/003__verano.mp3 < newer verano.mp3",
      "003-004__B Rascas/004__oro.mp3 < B Rascas/oro.mp3",
      "005__cupon.mp3 < newer cupon.mp3",
    ]
    expect read_file("nuevos/verano.mp3") == "newer verano.mp3"
    expect read_file("nuevos/cupon.mp3") == "newer cupon.mp3"
    expect run_command("routes 'card/003-004__B Rascas'").stdout
      == "recording,presses,buttons\nverano.mp3,1,enter\noro.mp3,2,\"next, enter\"\n"
    expect run_command("routes card/.renest-withdrawn/1").stdout
      == "recording,presses,buttons\ncupon.mp3,1,enter\nnavidad.mp3,2,\"next, enter\"\n"
  })
}

// Runs a scene whose best nesting is cheaper than its gentle one by 560 presses.
fn with_added_favorite(scene: fn()) {
  with_sources(four_notices, ["zona.mp3", "verano.mp3"], () => {
    write_tables(
      "add,nuevos/zona.mp3, withdraw,aviso.mp3, add,nuevos/verano.mp3,rasca.mp3",
      "zona.mp3,4,no bote.mp3,3,no cupon.mp3,2,no rasca.mp3,1,no verano.mp3,200,yes",
    )
    scene()
  })
}

test "the gentle nesting is used if the best one's saving only reaches the threshold"
    with scenarios {
  with_added_favorite(() => {
    applied = run_command(changes_command("apply", 560))
    expect applied.exit_code == 0 and applied.stdout == """
      recording,presses,buttons,old buttons
      zona.mp3,1,enter,new
      bote.mp3,2,"next, enter",
      cupon.mp3,3,"next 2 times, enter",
      rasca.mp3,4,"next 3 times, enter",
      verano.mp3,5,"next 4 times, enter",new
      aviso.mp3,,withdrawn,enter

      """
    expect applied.stderr.lines()[..3] == [
      "The gentle nesting takes 1020 presses. It changes 0 of 3 routes, which cost 0 presses to relearn.",
      "The best nesting takes 430 presses. It changes 3 of 3 routes, which cost 30 presses to relearn.",
      "The saving of 560 doesn't exceed the threshold of 560, so the gentle one is used.",
    ]
  })
}

test "the best nesting is used if its saving exceeds the threshold" with scenarios {
  with_added_favorite(() => {
    applied = run_command(changes_command("apply", 559))
    expect applied.exit_code == 0 and applied.stdout == """
      recording,presses,buttons,old buttons
      zona.mp3,2,"enter, enter",new
      bote.mp3,3,"enter, next, enter","next, enter"
      cupon.mp3,4,"enter, next 2 times, enter","next 2 times, enter"
      rasca.mp3,5,"enter, next 3 times, enter","next 3 times, enter"
      verano.mp3,2,"next, enter",new
      aviso.mp3,,withdrawn,enter

      """
    expect applied.stderr.contains("exceeds the threshold of 559, so the best one is used.\n")
  })
}

test "a source that's missing, unreadable or not a recording is refused" with scenarios {
  source = each("nuevos/missing.mp3", "nuevos/locked.mp3", "nuevos/folder.mp3", "nuevos/x.txt")
  with_sources(["a.mp3"], ["locked.mp3", "folder.mp3/a.mp3", "x.txt"], () => {
    make_unreadable("nuevos/locked.mp3")
    write_tables("add,{source},", "a.mp3,1, {names.last_in(source)},1,")
    said = shared_refusal(changes_terms).stderr
    expect said.starts_with("renest: in the changes, ") and said.contains(source)
  })
}

test "a withdrawn recording can be added again from where it's kept" with scenarios {
  with_card(["a.mp3", ".renest-withdrawn/1/b.mp3"], () => {
    write_tables("add,card/.renest-withdrawn/1/b.mp3,", "a.mp3,1, b.mp3,1,")
    expect run_command(changes_command("apply")).exit_code == 0
    expect card_files() == [
      ".renest-withdrawn/1/b.mp3 < .renest-withdrawn/1/b.mp3",
      "001__b.mp3 < .renest-withdrawn/1/b.mp3",
      "002__a.mp3 < a.mp3",
    ]
    expect not main_host().edit_disk(disk => disk.is_folder("card/.renest-withdrawn/2"))
  })
}

test "changes have their obstacles named, even if the best nesting saves nothing" with scenarios {
  (added, withdrawn) = ("{"x".repeat(247)}.mp3", "{"y".repeat(251)}.mp3")
  others: List<Text> = ["B/Thumbs.db", ".renest-withdrawn"]
  with_sources(["a.mp3", "B/{withdrawn}"] + others, [added], () => {
    write_tables("add,nuevos/{added},a.mp3 withdraw,{withdrawn},", "a.mp3,0, {added},0,")
    expect_obstacles([".renest-withdrawn", "B/Thumbs.db", "nuevos/{added}"], changes_terms)
  })
}

test "a file with the name of the withdrawn recordings' folder doesn't stop an addition"
    with scenarios {
  with_sources(["a.mp3", ".renest-withdrawn"], ["x.mp3"], () => {
    write_tables("add,nuevos/x.mp3,", "a.mp3,0, x.mp3,0,")
    expect run_command(changes_command("apply")).exit_code == 0
    expect card_files().has(".renest-withdrawn < .renest-withdrawn")
  })
}

test "withdrawn names that differ only in case are an obstacle if the disk ignores case"
    with scenarios {
  ignores_case = each(true, false)
  with_card(["1__oro.mp3", "B/2__Oro.mp3", "c.mp3"], () => {
    main_host().edit_disk(disk => { disk.ignores_case = ignores_case })
    write_tables("withdraw,oro.mp3, withdraw,Oro.mp3,", "c.mp3,0,")
    if ignores_case { return expect_obstacles(["B/2__Oro.mp3"], changes_terms) }

    expect run_command(changes_command("apply")).exit_code == 0
    expect card_files().count(file => file.starts_with(".renest-withdrawn/1/")) == 2
  })
}

// Runs a scene with a change of each kind, on a disk like a card's.
fn with_each_change(scene: fn()) {
  with_sources(["A/a.mp3", "A/b.mp3", "c.mp3"], ["x.mp3", "c.mp3"], () => {
    write_tables(
      "withdraw,a.mp3, add,nuevos/x.mp3,b.mp3 replace,nuevos/c.mp3,",
      "b.mp3,1, x.mp3,1, c.mp3,1,yes",
    )
    make_disk_like_a_card()
    scene()
    expect read_file("nuevos/x.mp3") == "newer x.mp3" and read_file("nuevos/c.mp3") == "newer c.mp3"
  })
}

const no_change: List<Text> = ["A/a.mp3 < A/a.mp3", "A/b.mp3 < A/b.mp3", "c.mp3 < c.mp3"]

const each_change: List<Text> = [
  ".renest-withdrawn/1/a.mp3 < A/a.mp3",
  ".renest-withdrawn/1/c.mp3 < c.mp3",
  "001-002__A/001__b.mp3 < A/b.mp3",
  "001-002__A/002__x.mp3 < newer x.mp3",
  "003__c.mp3 < newer c.mp3",
]

test "whatever fails, recovery leaves all of the changes or none" with scenarios {
  set_time_limit(120s)
  has_archive = each(false, true)
  with_each_change(() => {
    if has_archive { write_file("card/.renest-withdrawn/2/z.mp3", "earlier") }
    applied = simulate(() => {
      done = run_command(changes_command("apply"))
      _ = run_command("recover card")
      done
    })

    expect run_command("recover card").exit_code == 0
    expect card_files().has(".renest-withdrawn/2/z.mp3 < earlier") == has_archive
    files = card_files(but: [spares]).filter(file => contents_of(file) != "earlier")
    expect files == each_change or (files == no_change and applied.exit_code != 0)
    expect listed_recordings().size == 3
  })
}

test "wherever the disk fails, the changes are made just if the owner is told of new routes"
    with scenarios {
  set_time_limit(120s)
  expect_told_of_new_routes(with_each_change, changes_command("apply"), no_change, each_change)
}

test "changes that fill the card are undone, with no copy left behind" with scenarios {
  set_time_limit(120s)
  sweep(with_each_change, 0, 5, room => {
    main_host().edit_disk(disk => { disk.free_bytes = room })
    applied = run_command(changes_command("apply"))
    fits = applied.exit_code == 0
    expect card_files() == if fits { each_change } else { no_change }
    expect fits == (applied.stdout != "") and listed_recordings().size == 3
    if fits { expect room >= 100 }
    fits
  })
}

fn is_in_draft(contents: Str) -> Bool {
  card_files().any(file => file.starts_with(".renest/draft/") and contents_of(file) == contents)
}

test "a recording that's rewritten as it's being withdrawn has the changes undone" with scenarios {
  set_time_limit(120s)
  at_each_pause(
    with_each_change,
    changes_command("apply"),
    4,
    _ => {
      is_in_time = is_in_draft("newer x.mp3") and card_files().has("A/a.mp3 < A/a.mp3")
      if is_in_time {
        replace_file("card/A/a.mp3", "another notice", is_newer: false)
      }

      is_in_time
    },
    applied => {
      expect applied.exit_code == 1
      expect card_files() == ["A/a.mp3 < another notice"] + no_change[1..]
    },
  )
}

test "a replaced recording stays hidden while its path is taken, and only the copies are deleted"
    with scenarios {
  set_time_limit(120s)
  at_each_pause(
    with_each_change,
    changes_command("apply"),
    4,
    _ => {
      is_in_time = is_in_draft("c.mp3") and main_host().edit_disk(disk => disk.is_folder("card/A"))
      if is_in_time {
        write_file("card/c.mp3", "mine")
        write_file("card/.renest/draft/.copies/mine.mp3", "mine too")
      }

      is_in_time
    },
    applied => {
      expect applied.exit_code == 1 and listed_as_taken(applied) == ["c.mp3"]
      expect is_in_draft("c.mp3") and card_files().has("c.mp3 < mine")

      remove_from_card("c.mp3")
      expect run_command("recover card").exit_code == 0
      expect card_files() == [".renest/leftovers-1/.copies/mine.mp3 < mine too"] + no_change
    },
  )
}

test "a file in the way of the withdrawn recordings keeps only those hidden" with scenarios {
  waiting = ".renest/ready/.renest-withdrawn/1/b.mp3"
  with_card([".renest-withdrawn", waiting, ".renest/ready/001__a.mp3"], () => {
    expect listed_as_taken(run_command("recover card")) == [".renest-withdrawn"]
    expect card_files().has("001__a.mp3 < .renest/ready/001__a.mp3")

    remove_from_card(".renest-withdrawn")
    expect run_command("recover card").exit_code == 0
    expect card_files()
      == [".renest-withdrawn/1/b.mp3 < {waiting}", "001__a.mp3 < .renest/ready/001__a.mp3"]
  })
}

test "a copy that a power cut left with two names isn't deleted" with scenarios {
  with_card(["a.mp3"], () => {
    write_journal([(".renest/draft/.copies/0", "001__x.mp3"), ("a.mp3", "002__a.mp3")])
    for path in [".copies/0", "001__x.mp3"] { write_file("card/.renest/draft/{path}", "x") }
    expect run_command("recover card").exit_code == 0
    expect card_files() == [".renest-spares/1 < x", ".renest-spares/2 < x", "a.mp3 < a.mp3"]
  })
}

test "undoing brings back a withdrawn recording whose name starts with a dot" with scenarios {
  with_card(["a.mp3", ".renest/draft/.renest-withdrawn/1/.b.mp3"], () => {
    write_journal([("a.mp3", "001__a.mp3"), ("1__.b.mp3", ".renest-withdrawn/1/.b.mp3")])
    expect run_command("recover card").exit_code == 0
    expect listed_recordings() == [".b.mp3", "a.mp3"]
  })
}

test "changes and another command at once act as if one ran after the other" with scenarios {
  set_time_limit(120s)
  other = each(changes_command("apply"), changes_command("plan"))
  with_each_change(() => check_concurrent(changes_command("apply"), other))
}

// An index is one of the four letters. An added recording's name has an x before its letter.
type DrawnChange =
  | add_first(Index)
  | add_after(Index, old_one: Index)
  | add_after_added(Index, added: Index)
  | replace(Index)
  | withdraw(Index)

type DrawnChanges = List<DrawnChange> where 1 <= it.size <= 3

// The change, the recording's name and the name that it follows.
fn DrawnChange.cells(self) -> (Text, Text, Text) {
  match self {
    :add_first(at) => ("add", "x{letters[at]}.mp3", "")
    :add_after(at, other) => ("add", "x{letters[at]}.mp3", "{letters[other]}.mp3")
    :add_after_added(at, other) => ("add", "x{letters[at]}.mp3", "x{letters[other]}.mp3")
    :replace(at) => ("replace", "{letters[at]}.mp3", "")
    :withdraw(at) => ("withdraw", "{letters[at]}.mp3", "")
  }
}

// The routes of these files, which are in the player's order.
fn routes_to(paths: [Text]) -> model.Nesting {
  var entries = Map<Text, List<Text>>(), nesting = model.Nesting()
  for path in paths {
    var folder = "", route = List<Size>()
    for name in path.split('/') {
      edit seen = entries.get_or_insert(folder, [])
      seen.push_unique(name)
      route.push(seen.size - 1)
      folder.add("/{name}")
    }

    nesting.push(route)
  }

  nesting
}

test "drawn changes are refused by name, or made as asked with the fewest routes changed" (
  drawn: [DrawnRecording; 4],
  drawn_changes: DrawnChanges,
) with scenarios {
  set_time_limit(120s)
  paths = drawn_paths(drawn)
  old_routes = routes_to(paths)
  var order = copy all_four, rows = List<Text>(), done = Map<Text, Text>(), faulty: Text? = none
  for (change, name, after) in drawn_changes.map(each_one => each_one.cells()) {
    rows.push("{change},{if change == "withdraw" { "" } else { "nuevos/" }}{name},{after}")
    if done.has(name) or (after != "" and not order.has(after)) {
      faulty = name
      break
    }

    done[name] = change
    if change == "add" {
      order.insert(order.find(after).map(at => at + 1) else 0, name)
    }

    if change == "withdraw" { order.retain(other => other != name) }
  }

  var notices = List<saving.Notice>(), count_rows = List<Text>()
  for name in order {
    notice = match all_four.find(name) {
      some(at) => saving.Notice {
        route: old_routes[at],
        plays: if drawn[at].is_popular { 500 } else { 1 },
        is_pinned: drawn[at].pin == 3,
      }
      none => saving.Notice { route: none, plays: 20 }
    }

    notices.push(notice)
    count_rows.push("{name},{notice.plays},{notice.is_pinned or notice.route is none}")
  }

  with_sources(paths, all_four + all_four.map(name => "x{name}"), () => {
    write_tables(rows.join(" "), count_rows.join(" "))
    if faulty is some(name) {
      expect shared_refusal(changes_terms).stderr.contains(name)
      return
    }

    (fewest, _, _) = least.score(notices, 5, is_gentle: true) else {
      expect shared_refusal(changes_terms).stderr.contains("no nesting keeps the pin")
      return
    }

    planned = run_command(changes_command("plan", 1_000_000))
    applied = run_command(changes_command("apply", 1_000_000))
    expect applied.exit_code == 0 and applied.stdout == planned.stdout

    in_play = card_files(but: ["."])
    expect in_play.map(file => contents_of(file)) == order.map(name => {
      if done.has(name) { "newer {name}" } else { copy paths[Int(name[0] - 'a')] }
    })

    new_routes = routes_to(paths_in_play(in_play))
    var moved = 0
    for index, notice in notices {
      if notice.route is none or notice.route == new_routes[index] { continue }
      expect not notice.is_pinned
      moved += 1
    }

    expect moved == fewest

    retired = all_four.filter(name => done.has(name))
    expect card_files().filter(file => file.starts_with("."))
      == retired.map(name => ".renest-withdrawn/1/{name} < {paths[Int(name[0] - 'a')]}")
    expect run_command("plan card counts --threshold 0").exit_code == 0  // The counts still fit.
  })
}

fn limit_command(verb: Str, threshold: Int, max_depth: Int) -> Text {
  "{verb} card counts --threshold {threshold} --max-depth {max_depth}"
}

// Runs a scene with a flat card whose best nesting goes more than one folder deep.
fn with_eight_notices(scene: fn()) {
  stems = ["aviso", "bote", "cupon", "extra", "oro", "rasca", "sueldazo", "verano"]
  plays = [1, 2, 4, 30, 3, 150, 20, 900]
  with_card(stems.map(stem => "{stem}.mp3"), () => {
    write_tables("", List.filled_by(8, index => "{stems[index]}.mp3,{plays[index]},no").join(" "))
    scene()
  })
}

test "the best nesting is chosen among those within the limit" with scenarios {
  with_eight_notices(() => {
    expect run_command(limit_command("plan", 4939, 1)) == CommandResult {
      stdout: """
        recording,presses,buttons,old buttons
        aviso.mp3,2,"enter, enter",enter
        bote.mp3,3,"enter, next, enter","next, enter"
        cupon.mp3,4,"enter, next 2 times, enter","next 2 times, enter"
        extra.mp3,5,"enter, next 3 times, enter","next 3 times, enter"
        oro.mp3,6,"enter, next 4 times, enter","next 4 times, enter"
        rasca.mp3,7,"enter, next 5 times, enter","next 5 times, enter"
        sueldazo.mp3,8,"enter, next 6 times, enter","next 6 times, enter"
        verano.mp3,2,"next, enter","next 7 times, enter"

        """,
      stderr: """
        The counted plays take 8392 presses, and the best nesting takes 3202.
        It changes 8 of 8 routes, which cost 250 presses to relearn.
        The saving of 4940 exceeds the threshold of 4939.
        The card would be rearranged.

        """,
    }
  })
}

test "a card that's within the limit still needs a saving over the threshold" with scenarios {
  command = each(limit_command("apply", 4940, 1), limit_command("plan", 0, 0))
  with_eight_notices(() => {
    before = card_files()
    done = run_command(command)
    expect done.exit_code == 0 and card_files() == before
    expect done.stdout == """
      recording,presses,buttons,old buttons
      aviso.mp3,1,enter,
      bote.mp3,2,"next, enter",
      cupon.mp3,3,"next 2 times, enter",
      extra.mp3,4,"next 3 times, enter",
      oro.mp3,5,"next 4 times, enter",
      rasca.mp3,6,"next 5 times, enter",
      sueldazo.mp3,7,"next 6 times, enter",
      verano.mp3,8,"next 7 times, enter",

      """
  })
}

// Runs a scene with a card that's two folders deep. Within one, the best nesting is cheaper than
// the gentle one by 315 presses.
fn with_deep_card(scene: fn()) {
  diarios: List<Text> = ["1 Avisos/1 Diarios/apertura.mp3", "1 Avisos/1 Diarios/cierre.mp3"]
  rascas: List<Text> = ["2 Rascas/navidad.mp3", "2 Rascas/oro.mp3"]
  with_card(diarios + ["1 Avisos/2 festivos.mp3"] + rascas + ["cupon.mp3"], () => {
    write_file(
      "counts",
      """
        recording,plays,pinned
        apertura.mp3,12,no
        cierre.mp3,8,no
        2 festivos.mp3,5,no
        navidad.mp3,3,no
        oro.mp3,2,no
        cupon.mp3,400,no
        """,
    )
    scene()
  })
}

test "a card that's too deep gets the best nesting if its saving exceeds the threshold"
    with scenarios {
  with_deep_card(() => {
    expect run_command(limit_command("plan", 314, 1)) == CommandResult {
      stdout: """
        recording,presses,buttons,old buttons
        apertura.mp3,2,"enter, enter","enter, enter, enter"
        cierre.mp3,3,"enter, next, enter","enter, enter, next, enter"
        2 festivos.mp3,4,"enter, next 2 times, enter","enter, next, enter"
        navidad.mp3,5,"enter, next 3 times, enter","next, enter, enter"
        oro.mp3,6,"enter, next 4 times, enter","next, enter, next, enter"
        cupon.mp3,2,"next, enter","next 2 times, enter"

        """,
      stderr: """
        The card is deeper than the limit of 1.
        The gentle nesting takes 1285 presses. It changes 3 of 6 routes, which cost 115 presses to relearn.
        The best nesting takes 895 presses. It changes 6 of 6 routes, which cost 190 presses to relearn.
        The saving of 315 exceeds the threshold of 314, so the best one is used.
        1 Avisos loses its name
        1 Avisos/1 Diarios loses its name
        2 Rascas loses its name
        The card would be rearranged.

        """,
    }
  })
}

test "a card that's too deep otherwise gets the gentle nesting, and then stays as it is"
    with scenarios {
  with_deep_card(() => {
    applied = run_command(limit_command("apply", 315, 1))
    expect applied.exit_code == 0 and applied.stdout == """
      recording,presses,buttons,old buttons
      apertura.mp3,2,"enter, enter","enter, enter, enter"
      cierre.mp3,3,"enter, next, enter","enter, enter, next, enter"
      2 festivos.mp3,4,"enter, next 2 times, enter","enter, next, enter"
      navidad.mp3,3,"next, enter, enter",
      oro.mp3,4,"next, enter, next, enter",
      cupon.mp3,3,"next 2 times, enter",

      """
    expect card_files() == [
      "001-003__1 Avisos/001__apertura.mp3 < 1 Avisos/1 Diarios/apertura.mp3",
      "001-003__1 Avisos/002__cierre.mp3 < 1 Avisos/1 Diarios/cierre.mp3",
      "001-003__1 Avisos/003__2 festivos.mp3 < 1 Avisos/2 festivos.mp3",
      "004-005__2 Rascas/004__navidad.mp3 < 2 Rascas/navidad.mp3",
      "004-005__2 Rascas/005__oro.mp3 < 2 Rascas/oro.mp3",
      "006__cupon.mp3 < cupon.mp3",
    ]

    planned = run_command(limit_command("plan", 315, 1))
    expect planned.exit_code == 0 and not planned.stderr.contains("deeper")
    expect planned.stdout == """
      recording,presses,buttons,old buttons
      apertura.mp3,2,"enter, enter",
      cierre.mp3,3,"enter, next, enter",
      2 festivos.mp3,4,"enter, next 2 times, enter",
      navidad.mp3,3,"next, enter, enter",
      oro.mp3,4,"next, enter, next, enter",
      cupon.mp3,3,"next 2 times, enter",

      """
  })
}

test "changes are made within the limit" with scenarios {
  with_sources(four_notices, ["verano.mp3"], () => {
    write_tables(
      "add,nuevos/verano.mp3,aviso.mp3",
      "aviso.mp3,50,no verano.mp3,20,no bote.mp3,5,no cupon.mp3,100,no rasca.mp3,10,no",
    )
    applied = run_command("{changes_command("apply")} --max-depth 0")
    expect applied.exit_code == 0 and applied.stdout == """
      recording,presses,buttons,old buttons
      aviso.mp3,1,enter,
      verano.mp3,2,"next, enter",new
      bote.mp3,3,"next 2 times, enter","next, enter"
      cupon.mp3,4,"next 3 times, enter","next 2 times, enter"
      rasca.mp3,5,"next 4 times, enter","next 3 times, enter"

      """
  })
}

test "a limit has to be a whole number from 0" with scenarios {
  (command, value) = (each("plan", "apply"), each(" two", " -1", "=-1", " 1.5", "=", ""))
  with_favorite_last(() => {
    done = run_command("{command} card counts --threshold 0 --max-depth{value}")
    expect done.exit_code == 2 and done.stdout == "" and done.stderr.contains("--max-depth")
  })
}

test "a limit that can't keep the pins is refused, by the first pin that's lost" with scenarios {
  // The first is too deep itself, and the second has too many before it.
  (command, pinned) = (each("plan", "apply"), each("b.mp3", "c.mp3"))
  with_card(["1/a.mp3", "1/b.mp3", "c.mp3"], () => {
    write_tables("", "a.mp3,1,no b.mp3,1,{pinned == "b.mp3"} c.mp3,1,yes")
    before = card_files()
    expect run_command(limit_command(command, 0, 0)) == CommandResult {
      exit_code: 1,
      stderr: """
        The card is deeper than the limit of 0.
        renest: no nesting within the limit keeps the pin of {pinned} and those before it

        """,
    }

    expect card_files() == before
  })
}

test "what the player skips doesn't count toward the limit" with scenarios {
  skipped = each(".renest-withdrawn/1/c.mp3", "System Volume Information/a/c.mp3")
  with_card(["a.mp3", "b.mp3", skipped], () => {
    write_tables("", "a.mp3,1, b.mp3,1,")
    before = card_files()
    expect run_command(limit_command("apply", 0, 0)) == run_command(apply_any_saving)
    expect card_files() == before
  })
}

test "the limit isn't remembered" with scenarios {
  with_eight_notices(() => {
    expect run_command(limit_command("apply", 0, 1)).exit_code == 0
    expect depth_on_card() == 1
    expect run_command(apply_any_saving).exit_code == 0
    expect depth_on_card() > 1
  })
}

fn depth_on_card() -> Int {
  paths_in_play(card_files()).map(path => path.count("/")).max() else 0
}

test "a card that's too deep has its obstacles named, whatever the threshold" with scenarios {
  with_card(["1/a.mp3", "1/Thumbs.db", "b.mp3"], () => {
    write_tables("", "a.mp3,1, b.mp3,1,")
    said = shared_refusal("--threshold 1000 --max-depth 0").stderr
    expect said.contains("\n1/Thumbs.db isn't a recording")
  })
}

test "a withdrawn recording's old buttons may be deeper than the limit" with scenarios {
  with_card(["a.mp3", "b/b.mp3"], () => {
    write_tables("withdraw,b.mp3,", "a.mp3,1,yes")
    applied = run_command("{changes_command("apply")} --max-depth 0")
    expect applied.stderr.starts_with("The card is deeper than the limit of 0.\n")
    expect applied.exit_code == 0 and applied.stdout == """
      recording,presses,buttons,old buttons
      a.mp3,1,enter,
      b.mp3,,withdrawn,"next, enter, enter"

      """
  })
}

test "a drawn card ends up within the limit, with the nesting that the threshold picks" (
  drawn: [DrawnRecording; 4],
  max_depth: Index,
  is_threshold_high: Bool,
) with scenarios {
  set_time_limit(120s)
  paths = drawn_paths(drawn)
  old_routes = routes_to(paths)
  is_too_deep = paths.any(path => path.count("/") > max_depth)
  threshold = if is_threshold_high { 500 } else { 0 }

  // Of each nesting that keeps the pins: its presses with the relearning, and the routes it
  // changes.
  var scores = Map<model.Nesting, (Int, Int)>()
  for nesting in model.all_nestings(4, max_depth + 1) {
    moved = [0, 1, 2, 3].filter(at => nesting[at] != old_routes[at])
    if moved.any(at => drawn[at].pin == 3) { continue }
    cost = [0, 1, 2, 3]
      .filter(at => drawn[at].is_popular)
      .sum(at => 500 * model.count_presses(nesting[at]) + if moved.has(at) { 50 } else { 0 })
    scores[nesting] = (cost, moved.size)
  }

  with_card(paths, () => {
    write_file("counts", drawn_counts(drawn, paths))
    before = card_files()
    planned = run_command(limit_command("plan", threshold, max_depth))
    applied = run_command(limit_command("apply", threshold, max_depth))
    expect applied.exit_code == planned.exit_code and applied.stdout == planned.stdout
    expect applied.stderr.contains("deeper than the limit") == is_too_deep
    best = scores.values().min() else {
      expect applied.exit_code == 1 and applied.stdout == "" and card_files() == before
      return
    }

    expect applied.exit_code == 0 and depth_on_card() <= max_depth
    gentle = scores.values().min_by(((cost, moved)) => (moved, cost)) else panic("there's a best")
    is_worthwhile = gentle.0 - best.0 > threshold
    if not is_too_deep and not is_worthwhile {
      expect card_files() == before
    } else {
      expect scores.get(routes_to(paths_in_play(card_files())))
        == if is_worthwhile { best } else { gentle }
    }
  })
}

// Runs a scene on a card whose tables say 2027__sorteo.mp3 and sorteo.mp3.
fn with_two_draws(source_name: Text, scene: fn()) {
  with_sources(["001__2027__sorteo.mp3", "002__sorteo.mp3"], [source_name], () => {
    write_tables("replace,nuevos/{source_name},", "2027__sorteo.mp3,30,no sorteo.mp3,20,no")
    scene()
  })
}

test "a source that has one recording's name, and another's after its place, is refused"
    with scenarios {
  with_two_draws("2027__sorteo.mp3", () => {
    said = shared_refusal(changes_terms).stderr
    expect said.starts_with("renest: in the changes, ") and said.contains("nuevos/2027__sorteo.mp3")
  })
}

test "a source with a place before a recording's whole name replaces that one" with scenarios {
  with_two_draws("001__2027__sorteo.mp3", () => {
    applied = run_command(changes_command("apply", 0))
    expect applied.exit_code == 0 and applied.stdout == """
      recording,presses,buttons,old buttons
      2027__sorteo.mp3,1,enter,
      sorteo.mp3,2,"next, enter",

      """
    expect card_files() == [
      ".renest-withdrawn/1/2027__sorteo.mp3 < 001__2027__sorteo.mp3",
      "001__2027__sorteo.mp3 < newer 001__2027__sorteo.mp3",
      "002__sorteo.mp3 < 002__sorteo.mp3",
    ]
  })
}

test "an empty source is refused" with scenarios {
  (row, added) =
    each(("replace,nuevos/cupon.mp3,", ""), ("add,nuevos/verano.mp3,cupon.mp3", "verano.mp3,10,no"))
  source = row.split(',').list()[1]
  with_card(["aviso.mp3", "cupon.mp3"], () => {
    write_file(source, "")
    write_tables(row, "aviso.mp3,30,no cupon.mp3,20,no {added}")
    expect shared_refusal(changes_terms) == refusal("in the changes, \"{source}\" is empty")
  })
}

test "an empty recording that's already on the card still counts" with scenarios {
  with_sources(["a.mp3"], ["x.mp3"], () => {
    write_file("card/b.mp3", "")
    write_tables("add,nuevos/x.mp3,b.mp3", "a.mp3,1, b.mp3,1, x.mp3,1,")
    expect run_command(changes_command("apply")).exit_code == 0
    expect card_files() == ["001__a.mp3 < a.mp3", "002__b.mp3 < ", "003__x.mp3 < newer x.mp3"]
  })
}

test "whenever a source is emptied, no empty file is put in play" with scenarios {
  set_time_limit(120s)
  name = each("x.mp3", "c.mp3")
  sweep(with_each_change, 1, 1, operation => {
    (applied, emptied) = run_with_pause(changes_command("apply"), operation, _ => {
      replace_file("nuevos/{name}", "", is_newer: false)
      true
    })

    expect card_files() == if applied.exit_code == 0 { each_change } else { no_change }
    expect applied.exit_code == 0 or applied.stderr.contains("nuevos/{name}")
    write_file("nuevos/{name}", "newer {name}")
    emptied is none or applied.exit_code == 0  // It's been copied by now.
  })
}

// The paths that begin the lines of standard error that end with `ending`.
fn listed_before(ending: Str, done: CommandResult) -> List<Text> {
  done.stderr.lines().filter_map(line => copy (try line.strip_suffix(ending)))
}

fn listed_as_hidden(done: CommandResult) -> List<Text> {
  listed_before(" is a hidden recording", done)
}

fn says_which_routes(done: CommandResult) -> Bool {
  done.stderr.contains("old routes") or done.stderr.contains("new routes")
}

const cut_short = `[{"from":"a.mp3","to`

test "with a damaged journal, recovery moves nothing and lists the hidden recordings"
    with scenarios {
  hidden: List<Text> = [".renest/draft/001-002/001__a.mp3", ".renest/draft/001-002/002__b.mp3"]
  with_card(hidden + ["c.mp3"], () => {
    write_file("card/{journal_path}", cut_short)
    before = card_files()
    refused = run_command("recover card")
    expect refused.exit_code == 1 and refused.stdout == "" and card_files() == before
    expect listed_as_hidden(refused) == hidden
    expect refused.stderr.contains("is damaged")
      and refused.stderr.contains("by hand")
      and refused.stderr.contains("don't delete .renest")
  })
}

test "with a damaged journal, apply goes on once the hidden recordings are out" with scenarios {
  thumbnails = ".renest/draft/001-002/Thumbs.db"
  with_card([thumbnails, "001__a.mp3", "002__b.mp3", "c.mp3"], () => {
    write_file("card/{journal_path}", cut_short)
    write_tables("", "a.mp3,30,no b.mp3,20,no c.mp3,10,no")
    applied = run_command(apply_any_saving)
    expect applied.exit_code == 0 and applied.stdout == favorite_left
    expect not says_which_routes(applied)
    expect card_files().has(".renest/leftovers-1/001-002/Thumbs.db < {thumbnails}")
  })
}

type Damage = cut_short | emptied | no_moves | wrong_paths | deleted | unreadable | now_a_folder

fn damage_journal(damage: Damage) {
  path = "card/{journal_path}"
  saved = read_file(path) else panic("an unfinished card has a journal")
  match damage {
    :cut_short => write_file(path, saved[..saved.size - 1])
    :emptied => write_file(path, "")
    :no_moves => write_journal([])
    :wrong_paths => write_file(path, saved.replace("A/b.mp3", "../b.mp3"))
    :deleted => remove_from_card(journal_path)
    :unreadable => make_unreadable("card/.renest/moves.json")
    :now_a_folder => {
      remove_from_card(journal_path)
      write_file("{path}/Thumbs.db", "mine")
    }
  }
}

// What the files on the card hold, wherever they are.
fn contents_but_journal() -> List<Text> {
  card_files(but: [journal_path]).map(file => contents_of(file)).sorted()
}

fn recordings_in_work_folder() -> List<Text> {
  card_files()
    .map(file => path_of(file))
    .filter(path => path.starts_with(".renest/") and path.ends_with(".mp3"))
}

test "whatever became of the journal, doing as recovery says leaves no recording in .renest"
    with scenarios {
  set_time_limit(120s)
  damage = each(Damage.all)
  after_each_kill(with_each_change, changes_command("apply"), 11, is_committed => {
    damage_journal(damage)
    write_file("card/.renest/{if is_committed { "ready" } else { "draft" }}/Thumbs.db", "mine")
    contents = contents_but_journal()
    hidden = if is_committed { [] } else { recordings_in_work_folder() }
    for index, path in hidden {
      before = card_files()
      refused = run_command(if index % 2 == 0 { "recover card" } else { apply_any_saving })
      expect refused.exit_code == 1 and refused.stdout == "" and card_files() == before
      expect listed_as_hidden(refused) == hidden[index..] and not says_which_routes(refused)

      write_file("card/{index}.mp3", read_file("card/{path}") else panic("it was listed"))
      remove_from_card(path)
    }

    recovered = run_command("recover card")
    expect recovered.exit_code == 0 and (is_committed or not says_which_routes(recovered))
    expect recordings_in_work_folder().is_empty() and contents_but_journal() == contents
    expect run_command("recover card").stderr == "There was nothing to recover.\n"
  })
}

test "the recordings that a journal leaves out are listed, once the rest are back" with scenarios {
  left_out: List<Text> = [".renest/draft/.renest-withdrawn/1/c.mp3", ".renest/draft/002__b\n.mp3"]
  hidden = left_out[..each(1, 2)]
  litter = ".renest/draft/.renest-withdrawn/1/._c.mp3"
  with_card(hidden + [litter, ".renest/draft/001__a.mp3"], () => {
    write_journal([("a.mp3", "001__a.mp3")])
    refused = run_command("recover card")
    expect refused.exit_code == 1 and card_files().has("a.mp3 < .renest/draft/001__a.mp3")
    expect listed_as_hidden(refused) == hidden.map(path => path.replace("\n", "\\x0a"))
  })
}

test "without a journal, a withdrawn recording is listed even if its name starts with a dot"
    with scenarios {
  kept = ".renest/draft/.renest-withdrawn/1"
  with_card(["a.mp3", "{kept}/.b.mp3", "{kept}/Thumbs.db"], () => {
    expect listed_as_hidden(run_command("recover card")) == ["{kept}/.b.mp3"]
  })
}

// The lines that list an extra or a missing recording.
fn differences(done: CommandResult) -> List<Text> {
  done.stderr.lines()
    .filter(line => line.ends_with(" is extra") or line.ends_with(" is missing"))
    .map(line => copy line)
}

test "recovery lists what was changed meanwhile, and doesn't say which routes the card has"
    with scenarios {
  command = each("recover card", apply_any_saving)
  hidden: List<Text> = [".renest/draft/001-002/001__a.mp3", ".renest/draft/001-002/002__b.mp3"]
  with_card(hidden + ["x.mp3", "y.mp3"], () => {
    write_journal([
      ("a.mp3", "001-002/001__a.mp3"),
      ("b.mp3", "001-002/002__b.mp3"),
      ("c.mp3", "003__c.mp3"),
    ])
    write_tables("", "a.mp3,1, b.mp3,1, x.mp3,1, y.mp3,1,")
    done = run_command(command)
    expect done.exit_code == 1 and done.stdout == "" and not says_which_routes(done)
    expect done.stderr.contains("changed meanwhile")
    expect differences(done) == ["c.mp3 is missing", "x.mp3 is extra", "y.mp3 is extra"]
    expect run_command("routes card").stdout == """
      recording,presses,buttons
      a.mp3,1,enter
      b.mp3,2,"next, enter"
      x.mp3,3,"next 2 times, enter"
      y.mp3,4,"next 3 times, enter"

      """
  })
}

// What the owner does to an interrupted card.
type Meddling =
  | nothing
  | delete_hidden
  | delete_shown
  | rename
  | rewrite
  | add_beside
  | add_at_top
  | add_litter
  | add_folder_of_photos
  | lose_journal

fn meddle(meddling: Meddling) {
  (hidden, shown) = (recordings_in_work_folder().last(), paths_in_play(card_files()).first())
  match meddling {
    :nothing => {}
    :delete_hidden => if hidden is some(path) { remove_from_card(path) }
    :delete_shown => if shown is some(path) { remove_from_card(path) }
    :rename => if shown is some(path) {
      remove_from_card(path)
      write_file("card/{path}.mp3", "renamed")
    }
    :rewrite => if shown is some(path) { write_file("card/{path}", "another notice") }
    :add_beside => if shown is some(path) { write_file("card/{path}\n.mp3", "added") }
    :add_at_top => write_file("card/000.mp3", "added")
    :add_litter => write_file("card/.Trashes/x.mp3", "mine")
    :add_folder_of_photos => write_file("card/000/cover.jpg", "mine")
    :lose_journal => remove_from_card(journal_path)
  }
}

test "whatever was done to an interrupted card, it's said to have routes only if it has them"
    with scenarios {
  set_time_limit(120s)
  var tables = List<CommandResult>()
  with_each_change(() => {
    tables.push(run_command("routes card"))
    expect run_command(changes_command("apply")).exit_code == 0
    tables.push(run_command("routes card"))
  })

  (meddling, other) = (each(Meddling.all), each(Meddling.nothing, Meddling.add_at_top))
  after_each_kill(with_each_change, changes_command("apply"), 17, is_committed => {
    meddle(meddling)
    meddle(other)
    done = run_command("recover card")
    has_its_routes = run_command("routes card") == tables[if is_committed { 1 } else { 0 }]
    if meddling is :lose_journal {
      expect not says_which_routes(done) and differences(done).is_empty()
      return
    }

    expect says_which_routes(done) == has_its_routes
    expect tells_of_new_routes(done) == (has_its_routes and is_committed)

    due = paths_in_play(if is_committed { each_change } else { no_change })
    found = paths_in_play(card_files()).filter(path => path.ends_with(".mp3"))
    differing = (due + found).filter(path => due.has(path) != found.has(path)).sorted()
    expect differences(done) == differing.map(path => {
      "{path.replace("\n", "\\x0a")} is {if due.has(path) { "missing" } else { "extra" }}"
    })

    expect done.exit_code == if differing.is_empty() { 0 } else { 1 }
    expect recordings_in_work_folder().is_empty()
    expect run_command("recover card").stderr == "There was nothing to recover.\n"
  })
}

test "an apply that's undone for a recording that was added meanwhile lists it" with scenarios {
  set_time_limit(120s)
  at_each_pause(
    with_each_change,
    changes_command("apply"),
    4,
    _ => {
      is_in_time = is_in_draft("newer x.mp3") and card_files().has("c.mp3 < c.mp3")
      if is_in_time { write_file("card/0.mp3", "added") }
      is_in_time
    },
    applied => {
      expect applied.exit_code == 1 and applied.stdout == "" and not says_which_routes(applied)
      expect differences(applied) == ["0.mp3 is extra"] and not applied.stderr.contains("hidden")
      expect card_files() == ["0.mp3 < added"] + no_change
    },
  )
}

fn lost_titles(done: CommandResult) -> List<Text> { listed_before(" loses its name", done) }

test "plan and apply list the folders that lose their names" with scenarios {
  command = each("plan", "apply")
  avisos: List<Text> = ["1 Avisos/apertura.mp3", "1 Avisos/cierre.mp3"]
  with_card(avisos + ["2 Rascas/navidad.mp3", "2 Rascas/oro.mp3", "cupon.mp3"], () => {
    write_tables(
      "",
      "apertura.mp3,12,no cierre.mp3,8,no navidad.mp3,3,no oro.mp3,2,no cupon.mp3,400,no",
    )
    expect lost_titles(run_command("{command} card counts --threshold 1000")).is_empty()

    done = run_command("{command} card counts --threshold 0")
    expect lost_titles(done) == ["1 Avisos", "2 Rascas"]
    expect done.exit_code == 0 and done.stdout == """
      recording,presses,buttons,old buttons
      apertura.mp3,2,"enter, enter",
      cierre.mp3,3,"enter, next, enter",
      navidad.mp3,4,"enter, next 2 times, enter","next, enter, enter"
      oro.mp3,5,"enter, next 3 times, enter","next, enter, next, enter"
      cupon.mp3,2,"next, enter","next 2 times, enter"

      """
  })
}

// How the folder that a recording opens is named. Each owner's name has that folder's letter.
type Naming = by_owner | by_owner_with_line_break | by_range | by_range_and_owner

// Renames each folder on these paths. Returns the new paths, and each owner's name by its folder's
// path.
fn rename_folders(paths: [Text], namings: [Naming; 4]) -> (List<Text>, Map<Text, Text>) {
  var renamed = List<Text>(), titles = Map<Text, Text>()
  for index, path in paths {
    var folder = ""
    for letter in path.split('/').list()[..path.count("/")] {
      first = Int(letter[0] - 'A')
      range = "00{first + 1}-00{first + paths.count(other => other.contains("{letter}/"))}"
      (name, title) = match namings[first] {
        :by_owner => ("00{first + 1} {letter}", "00{first + 1} {letter}")
        :by_owner_with_line_break => ("00{first + 1}\n{letter}", "00{first + 1}\n{letter}")
        :by_range => (range, "")
        :by_range_and_owner => ("{range}__{letter}", "{letter}")
      }

      folder = card.path_in(folder, name)
      if not title.is_empty() { titles[folder] = title }
    }

    renamed.push(card.path_in(folder, "00{index + 1}__{letters[index]}.mp3"))
  }

  (renamed, titles)
}

test "each name that the owner gave a folder is either kept or listed" (
  drawn: [DrawnRecording; 4],
  namings: [Naming; 4],
  withdrawn: [Bool; 4],
  is_adding: Bool,
  max_depth: Index,
) with scenarios {
  set_time_limit(120s)
  (paths, titles) = rename_folders(drawn_paths(drawn), namings)
  var rows = List<Text>(), count_rows = List<Text>()
  if is_adding or withdrawn.all(is_withdrawn => is_withdrawn) {
    rows.push("add,nuevos/x.mp3,a.mp3")
    count_rows.push("x.mp3,20,")
  }

  for index, name in all_four {
    if withdrawn[index] {
      rows.push("withdraw,{name},")
    } else {
      count_rows.push("{name},{if drawn[index].is_popular { 500 } else { 1 }},")
    }
  }

  with_sources(paths, ["x.mp3"], () => {
    write_tables(rows.join(" "), count_rows.join(" "))
    planned = run_command("{changes_command("plan", 0)} --max-depth {max_depth}")
    applied = run_command("{changes_command("apply", 0)} --max-depth {max_depth}")
    expect planned.exit_code == 0 and applied.exit_code == 0

    folders = paths_in_play(card_files()).flat_map(path => path.split('/').map(name => copy name))
    lost = titles.filter_map((path, title) => {
      if folders.any(name => name == title or name.ends_with("__{title}")) {
        none
      } else {
        copy path
      }
    })

    expect lost_titles(applied) == lost.sorted().map(path => path.replace("\n", "\\x0a"))
    expect lost_titles(planned) == lost_titles(applied)
  })
}

fn with_one_titled_folder(scene: fn()) {
  with_card(["Avisos/a.mp3"], () => {
    write_tables("", "a.mp3,1,")
    scene()
  })
}

test "a folder's name is listed before it's dropped, in case apply is cut off" with scenarios {
  set_time_limit(120s)
  flatten = limit_command("apply", 0, 0)
  after_each_disk_failure(with_one_titled_folder, flatten, stays_broken: true, (applied, _) => {
    expect paths_in_play(card_files()) == ["Avisos/a.mp3"] or lost_titles(applied) == ["Avisos"]
  })
}
