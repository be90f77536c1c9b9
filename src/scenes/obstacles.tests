// What stands in the way of a rearrangement, which plan and apply have to refuse alike.
import server/scenarios { main_host, run_command, write_file }
import /src/main {
  apply_any_saving, card_files, changes_command, changes_terms, expect_obstacles, journal_path,
  shared_refusal, with_card, with_sources, write_tables,
}
import ./cards {
  DrawnRecording, Index, Litter, drawn_counts, drawn_paths, favorite_forward, favorite_left,
  letters, with_favorite_last,
}

test "a card is left as it was if another file is in the way" with scenarios {
  obstacle = each("a/cover.jpg", "001-003")
  with_card(["a/a.mp3", "b.mp3", "c.mp3", "d.mp3", obstacle], () => {
    write_file("counts", "recording,plays,pinned\na.mp3,500,\nb.mp3,0,\nc.mp3,0,\nd.mp3,500,\n")
    expect_obstacles([obstacle])
  })
}

// Runs a scene with these other files, on a card where the best nesting saves 950 presses.
fn with_pinned_folder(others: [Text], scene: fn()) {
  with_card(["1/a.mp3", "1/b.mp3", "c.mp3", "d.mp3", "e.mp3"] + others, () => {
    write_file(
      "counts",
      "recording,plays,pinned\na.mp3,1,yes\nb.mp3,1,yes\nc.mp3,0,\nd.mp3,0,\ne.mp3,500,\n",
    )
    scene()
  })
}

test "all that the player skips in a folder is an obstacle" with scenarios {
  skipped: List<Text> = each(["1/Thumbs.db"], ["1/._a.mp3", "1/._b.mp3"])
  with_pinned_folder(skipped, () => expect_obstacles(skipped))
}

test "an obstacle stops nothing if the card stays as it is" with scenarios {
  command = each("plan", "apply")
  with_pinned_folder(["1/Thumbs.db"], () => {
    before = card_files()
    done = run_command("{command} card counts --threshold 950")
    expect done.exit_code == 0 and card_files() == before
    expect done.stdout == """
      recording,presses,buttons,old buttons
      a.mp3,2,"enter, enter",
      b.mp3,3,"enter, next, enter",
      c.mp3,2,"next, enter",
      d.mp3,3,"next 2 times, enter",
      e.mp3,4,"next 3 times, enter",

      """
  })
}

test "what the player skips at the top is no obstacle, if its name isn't needed" with scenarios {
  command = each("plan", "apply")
  with_pinned_folder(["Thumbs.db"], () => {
    done = run_command("{command} card counts --threshold 949")
    expect done.exit_code == 0 and card_files().has("Thumbs.db < Thumbs.db")
    expect done.stdout == """
      recording,presses,buttons,old buttons
      a.mp3,2,"enter, enter",
      b.mp3,3,"enter, next, enter",
      c.mp3,4,"enter, next 2 times, enter","next, enter"
      d.mp3,5,"enter, next 3 times, enter","next 2 times, enter"
      e.mp3,2,"next, enter","next 3 times, enter"

      """
  })
}

test "a file at the top with a new folder's name is an obstacle" with scenarios {
  with_favorite_last(() => {
    write_file("card/001-002", "mine")
    expect_obstacles(["001-002"])
  })
}

test "a recording's new name may have 255 bytes, and no more" with scenarios {
  size = each(250, 251)
  long = "{"b".repeat(size - 4)}.mp3"
  with_card(["a.mp3", long, "c.mp3"], () => {
    write_file("counts", "recording,plays,pinned\na.mp3,0,\n{long},0,\nc.mp3,100,\n")
    if size == 251 { return expect_obstacles([long]) }

    applied = run_command(apply_any_saving)
    expect applied.exit_code == 0 and applied.stdout == favorite_forward.replace("b.mp3", long)
  })
}

// Runs a scene on a card whose folder keeps its title, as 001-002__TITLE, while 004-005 is made.
fn with_kept_title(title: Str, fourth: Str, scene: fn()) {
  with_card(["{title}/a.mp3", "{title}/b.mp3", "w.mp3", fourth, "y.mp3", "z.mp3"], () => {
    pins = "a.mp3,0,yes\nb.mp3,0,yes\nw.mp3,0,yes\n"
    write_file("counts", "recording,plays,pinned\n{pins}{fourth},0,\ny.mp3,0,\nz.mp3,500,\n")
    scene()
  })
}

test "obstacles of every kind are named together, each on a line of its own" with scenarios {
  title = "A".repeat(247)
  long = "{"x".repeat(247)}.mp3"
  with_kept_title(title, long, () => {
    write_file("card/{title}/dos\nlíneas.txt", "mine")
    write_file("card/004-005", "mine")
    expect_obstacles([title, "{title}/dos\\x0alíneas.txt", long, "004-005"])
  })
}

test "a name that differs only in case is an obstacle if the disk ignores case" with scenarios {
  ignores_case = each(true, false)
  with_kept_title("Cupón", "x.mp3", () => {
    main_host().edit_disk(disk => { disk.ignores_case = ignores_case })
    write_file("card/001-002__CUPÓN", "mine")
    if ignores_case { return expect_obstacles(["001-002__CUPÓN"]) }

    expect run_command(apply_any_saving).exit_code == 0
    expect card_files().has("001-002__Cupón/001__a.mp3 < Cupón/a.mp3")
  })
}

test "what else is in the work folder stays there, and stops neither command" with scenarios {
  stray = each(".DS_Store", "notes/mine.txt")
  (threshold, buttons) = each((25, favorite_forward), (26, favorite_left))
  with_favorite_last(() => {
    write_file("card/.renest/{stray}", "mine")
    for command in ["plan", "apply"] {
      done = run_command("{command} card counts --threshold {threshold}")
      expect done.exit_code == 0 and done.stdout == buttons
    }

    expect card_files().has(".renest/{stray} < mine")
  })
}

test "what has the work folder's name, or the journal's, is an obstacle" with scenarios {
  (file, obstacle) = each((".renest", ".renest"), (".renest/moves.json/x", ".renest/moves.json"))
  with_favorite_last(() => {
    write_file("card/{file}", "mine")
    expect_obstacles([obstacle])
    for command in ["plan", "apply"] {
      done = run_command("{command} card counts --threshold 26")
      expect done.exit_code == 0 and done.stdout == favorite_left
    }
  })
}

test "changes have their obstacles named, even if the best nesting saves nothing" with scenarios {
  (added, withdrawn) = ("{"x".repeat(247)}.mp3", "{"y".repeat(251)}.mp3")
  others: List<Text> = ["B/Thumbs.db", ".renest-withdrawn"]
  with_sources(["a.mp3", "B/{withdrawn}"] + others, [added], () => {
    write_tables("add,nuevos/{added},a.mp3 withdraw,{withdrawn},", "a.mp3,0, {added},0,")
    expect_obstacles([".renest-withdrawn", "B/Thumbs.db", "nuevos/{added}"], changes_terms)
  })
}

test "a file with the name of the withdrawn recordings' folder doesn't stop an addition"
    with scenarios {
  with_sources(["a.mp3", ".renest-withdrawn"], ["x.mp3"], () => {
    write_tables("add,nuevos/x.mp3,", "a.mp3,0, x.mp3,0,")
    expect run_command(changes_command("apply")).exit_code == 0
    expect card_files().has(".renest-withdrawn < .renest-withdrawn")
  })
}

test "withdrawn names that differ only in case are an obstacle if the disk ignores case"
    with scenarios {
  ignores_case = each(true, false)
  with_card(["1__oro.mp3", "B/2__Oro.mp3", "c.mp3"], () => {
    main_host().edit_disk(disk => { disk.ignores_case = ignores_case })
    write_tables("withdraw,oro.mp3, withdraw,Oro.mp3,", "c.mp3,0,")
    if ignores_case { return expect_obstacles(["B/2__Oro.mp3"], changes_terms) }

    expect run_command(changes_command("apply")).exit_code == 0
    expect card_files().count(file => file.starts_with(".renest-withdrawn/1/")) == 2
  })
}

test "a card that's too deep has its obstacles named, whatever the threshold" with scenarios {
  with_card(["1/a.mp3", "1/Thumbs.db", "b.mp3"], () => {
    write_tables("", "a.mp3,1, b.mp3,1,")
    said = shared_refusal("--threshold 1000 --max-depth 0").stderr
    expect said.contains("\n1/Thumbs.db isn't a recording")
  })
}

// Each may or may not be an obstacle. That depends on the nesting that's chosen.
type Oddity =
  | litter_beside(Index, Litter)
  | long_name(Index, fits: Bool)
  | long_title(Index, fits: Bool)
  | range_names_at_top(Index)
  | litter_in_work_folder(Litter)
  | leftover_journal

type Oddities = List<Oddity> where it.size <= 4

// Lengthens a name to `size` bytes, with letters that take two.
fn lengthened(name: Str, size: Int) -> Text {
  added = size - name.size
  "{name[..1]}{"ó".repeat(added / 2)}{"x".repeat(added % 2)}{name[1..]}"
}

// A card with oddities, and which of them stand in the way of a nesting.
data OddCard { recordings: List<Text>, others: List<Text> = [], obstacles: Set<Text> = Set() }

// `nested` lists the files that the card without its oddities was rearranged into.
fn odd_card(plain: [Text], nested: [Text], oddities: [Oddity]) -> OddCard {
  var long_names = Map<Text, Text>(), too_long = Set<Text>()
  for oddity in oddities {
    (name, number, fits) = match oddity {
      :long_name(index, fits) => ("{letters[index]}.mp3", "001__", fits)
      :long_title(index, fits) => (letters[index].upper_ascii(), "001-002__", fits)
      else => continue
    }

    if long_names.has(name) { continue }
    long_names[name] = lengthened(name, (if fits { 255 } else { 256 }) - number.size)
    if not fits and nested.any(file => file.contains("__{name}")) { too_long.add(long_names[name]) }
  }

  var odd = OddCard {
    recordings: plain.map(
      path => path.split('/').map(name => copy long_names.get(name) else copy name).join("/")
    ),
  }

  for path in copy odd.recordings {
    parts = path.split('/').list()
    for depth, name in parts {
      if too_long.has(name) { odd.obstacles.add(parts[..depth + 1].join("/")) }
    }
  }

  for oddity in oddities {
    if oddity is :litter_beside(index, litter) {
      (folder, some(_)) = odd.recordings[index].cut_last('/') else {
        odd.others.push(litter.file)
        continue
      }

      odd.others.push("{folder}/{litter.file}")
      odd.obstacles.add("{folder}/{litter.entry}")
    } else if oddity is :range_names_at_top(first) {
      for last in first..4 {
        range = "00{first + 1}-00{last + 1}"
        odd.others.push(range)
        if nested.any(file => file.starts_with("{range}/")) { odd.obstacles.add(range) }
      }
    } else if oddity is :litter_in_work_folder(litter) {
      odd.others.push(".renest/{litter.file}")
    } else if oddity is :leftover_journal {
      odd.others.push(journal_path)
    }
  }

  odd
}

test "apply gives the buttons that plan showed, or both refuse and name every obstacle" (
  drawn: [DrawnRecording; 4],
  oddities: Oddities,
) with scenarios {
  set_time_limit(120s)
  plain = drawn_paths(drawn)
  var nested = List<Text>(), is_worthwhile = false
  with_card(plain, () => {
    write_file("counts", drawn_counts(drawn, plain))
    before = card_files()
    expect run_command(apply_any_saving).exit_code == 0
    nested = card_files()
    is_worthwhile = nested != before
  })

  odd = odd_card(plain, nested, oddities)
  with_card(odd.recordings + odd.others, () => {
    write_file("counts", drawn_counts(drawn, odd.recordings))
    if is_worthwhile and not odd.obstacles.is_empty() {
      return expect_obstacles(odd.obstacles.keys())
    }

    kept = card_files(but: [journal_path])
    planned = run_command("plan card counts --threshold 0")
    applied = run_command(apply_any_saving)
    expect planned.exit_code == 0 and applied.exit_code == 0 and applied.stdout == planned.stdout
    expect (card_files() != kept) == is_worthwhile
  })
}
