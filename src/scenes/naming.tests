// What a rearrangement keeps of the owner's names: dates before a mark, and folders' titles.
import server/scenarios { CommandResult, run_command, write_file }
import /src/card
import /src/main {
  apply_any_saving, card_files, changes_command, limit_command, listed_before, listed_recordings,
  paths_in_play, with_card, with_sources, write_tables,
}
import ./cards { DrawnRecording, Index, all_four, drawn_paths, letters }
import ./sweeps { after_each_disk_failure }

test "a date before the mark is part of a recording's name" with scenarios {
  dated: List<Text> = ["100000__premio.mp3", "20270109__sorteo.mp3", "20270116__sorteo.mp3"]
  with_card(["00001__aviso.mp3"] + dated, () => {
    blank = CommandResult {
      stdout: """
        recording,plays,pinned
        aviso.mp3,0,no
        100000__premio.mp3,0,no
        20270109__sorteo.mp3,0,no
        20270116__sorteo.mp3,0,no

        """,
    }

    expect run_command("counts card") == blank

    write_file("counts", blank.stdout.replace("16__sorteo.mp3,0", "16__sorteo.mp3,500"))
    applied = run_command(apply_any_saving)
    expect applied.exit_code == 0 and applied.stdout == """
      recording,presses,buttons,old buttons
      aviso.mp3,2,"enter, enter",enter
      100000__premio.mp3,3,"enter, next, enter","next, enter"
      20270109__sorteo.mp3,4,"enter, next 2 times, enter","next 2 times, enter"
      20270116__sorteo.mp3,2,"next, enter","next 3 times, enter"

      """
    expect card_files() == [
      "001-003/001__aviso.mp3 < 00001__aviso.mp3",
      "001-003/002__100000__premio.mp3 < 100000__premio.mp3",
      "001-003/003__20270109__sorteo.mp3 < 20270109__sorteo.mp3",
      "004__20270116__sorteo.mp3 < 20270116__sorteo.mp3",
    ]
    expect run_command("counts card") == blank
  })
}

type DigitCount = Int where 1 <= it <= 22

test "however often a card is rearranged, just the numbers of six digits or more stay in its names" (
  digit_count: DigitCount,
  is_padded: Bool,
) with scenarios {
  set_time_limit(120s)
  [first, second, last] = ["1", "2", "3"].map(digit => {
    if is_padded { digit.pad_start(digit_count, '0') } else { digit.pad_end(digit_count, '0') }
  }) else panic("there are three")

  // The pins keep the folder together, and its name covers the numbers in it.
  folder = "{first}-{last}"
  numbered: List<Text> = ["{first}__a.mp3", "{second}__b.mp3", "{last}__x.mp3"]
  known: List<Text> = if digit_count >= 6 { numbered } else { ["a.mp3", "b.mp3", "x.mp3"] }
  title = if 3 <= digit_count <= 5 { "" } else { "__{folder}" }
  with_card(["{folder}/{numbered[0]}", "{folder}/{numbered[1]}", "w.mp3", "y.mp3", "z.mp3"], () => {
    write_file("card/{numbered[2]}", "")
    for favorite in ["z.mp3", "w.mp3", "z.mp3"] {
      pins = known.map(name => "{name},0,yes\n").join("")
      counts = "recording,plays,pinned\n{pins}w.mp3,0,\ny.mp3,0,\nz.mp3,0,\n"
      write_file("counts", counts.replace("{favorite},0", "{favorite},500"))
      expect run_command(apply_any_saving).stderr.ends_with("The card has been rearranged.\n")
      expect listed_recordings() == known + ["w.mp3", "y.mp3", "z.mp3"]
      expect card_files()[0].starts_with("001-002{title}/001__{known[0]} < ")
    }
  })
}

fn lost_titles(done: CommandResult) -> List<Text> { listed_before(" loses its name", done) }

test "plan and apply list the folders that lose their names" with scenarios {
  command = each("plan", "apply")
  avisos: List<Text> = ["1 Avisos/apertura.mp3", "1 Avisos/cierre.mp3"]
  with_card(avisos + ["2 Rascas/navidad.mp3", "2 Rascas/oro.mp3", "cupon.mp3"], () => {
    write_tables(
      "",
      "apertura.mp3,12,no cierre.mp3,8,no navidad.mp3,3,no oro.mp3,2,no cupon.mp3,400,no",
    )
    expect lost_titles(run_command("{command} card counts --threshold 1000")).is_empty()

    done = run_command("{command} card counts --threshold 0")
    expect lost_titles(done) == ["1 Avisos", "2 Rascas"]
    expect done.exit_code == 0 and done.stdout == """
      recording,presses,buttons,old buttons
      apertura.mp3,2,"enter, enter",
      cierre.mp3,3,"enter, next, enter",
      navidad.mp3,4,"enter, next 2 times, enter","next, enter, enter"
      oro.mp3,5,"enter, next 3 times, enter","next, enter, next, enter"
      cupon.mp3,2,"next, enter","next 2 times, enter"

      """
  })
}

// How the folder that a recording opens is named. Each owner's name has that folder's letter.
type Naming = by_owner | by_owner_with_line_break | by_range | by_range_and_owner

// Renames each folder on these paths. Returns the new paths, and each owner's name by its folder's
// path.
fn rename_folders(paths: [Text], namings: [Naming; 4]) -> (List<Text>, Map<Text, Text>) {
  var renamed = List<Text>(), titles = Map<Text, Text>()
  for index, path in paths {
    var folder = ""
    for letter in path.split('/').list()[..path.count("/")] {
      first = Int(letter[0] - 'A')
      range = "00{first + 1}-00{first + paths.count(other => other.contains("{letter}/"))}"
      (name, title) = match namings[first] {
        :by_owner => ("00{first + 1} {letter}", "00{first + 1} {letter}")
        :by_owner_with_line_break => ("00{first + 1}\n{letter}", "00{first + 1}\n{letter}")
        :by_range => (range, "")
        :by_range_and_owner => ("{range}__{letter}", "{letter}")
      }

      folder = card.path_in(folder, name)
      if not title.is_empty() { titles[folder] = title }
    }

    renamed.push(card.path_in(folder, "00{index + 1}__{letters[index]}.mp3"))
  }

  (renamed, titles)
}

test "each name that the owner gave a folder is either kept or listed" (
  drawn: [DrawnRecording; 4],
  namings: [Naming; 4],
  withdrawn: [Bool; 4],
  is_adding: Bool,
  max_depth: Index,
) with scenarios {
  set_time_limit(120s)
  (paths, titles) = rename_folders(drawn_paths(drawn), namings)
  var rows = List<Text>(), count_rows = List<Text>()
  if is_adding or withdrawn.all(is_withdrawn => is_withdrawn) {
    rows.push("add,nuevos/x.mp3,a.mp3")
    count_rows.push("x.mp3,20,")
  }

  for index, name in all_four {
    if withdrawn[index] {
      rows.push("withdraw,{name},")
    } else {
      count_rows.push("{name},{if drawn[index].is_popular { 500 } else { 1 }},")
    }
  }

  with_sources(paths, ["x.mp3"], () => {
    write_tables(rows.join(" "), count_rows.join(" "))
    planned = run_command("{changes_command("plan", 0)} --max-depth {max_depth}")
    applied = run_command("{changes_command("apply", 0)} --max-depth {max_depth}")
    expect planned.exit_code == 0 and applied.exit_code == 0

    folders = paths_in_play(card_files()).flat_map(path => path.split('/').map(name => copy name))
    lost = titles.filter_map((path, title) => {
      if folders.any(name => name == title or name.ends_with("__{title}")) {
        none
      } else {
        copy path
      }
    })

    expect lost_titles(applied) == lost.sorted().map(path => path.replace("\n", "\\x0a"))
    expect lost_titles(planned) == lost_titles(applied)
  })
}

fn with_one_titled_folder(scene: fn()) {
  with_card(["Avisos/a.mp3"], () => {
    write_tables("", "a.mp3,1,")
    scene()
  })
}

test "a folder's name is listed before it's dropped, in case apply is cut off" with scenarios {
  set_time_limit(120s)
  flatten = limit_command("apply", 0, 0)
  after_each_disk_failure(with_one_titled_folder, flatten, stays_broken: true, (applied, _) => {
    expect paths_in_play(card_files()) == ["Avisos/a.mp3"] or lost_titles(applied) == ["Avisos"]
  })
}
