// Recovering when other files have taken the paths that hidden recordings need.
import file_details
import server/scenarios { CommandResult, main_host, run_command, write_file }
import /src/main {
  apply_any_saving, card_files, changes_command, interrupted, is_in_draft, journal_of, journal_path,
  listed_as_taken, listed_recordings, make_unreadable, refusal, remove_from_card, spares,
  tells_of_new_routes, with_card, write_journal,
}
import ./cards {
  DrawnRecording, Index, all_four, drawn_counts, drawn_paths, letters, no_change, with_each_change,
  with_favorite_last,
}
import ./sweeps { at_each_pause }

test "a replaced file keeps only its own recording hidden" with scenarios {
  with_card(["1.mp3", "z.mp3"], () => {
    write_journal([
      ("1.mp3", "001-003/001__1.mp3"),
      ("2/b.mp3", "001-003/002__b.mp3"),
      ("2/c.mp3", "001-003/003__c.mp3"),
      ("z.mp3", "004__z.mp3"),
    ])
    for path in ["001-003/001__1.mp3", "001-003/002__b.mp3", "001-003/003__c.mp3", "004__z.mp3"] {
      write_file("card/.renest/draft/{path}", "older {path}")
    }

    recovered = run_command("recover card")
    expect card_files(but: [journal_path]) == [
      ".renest/draft/001-003/001__1.mp3 < older 001-003/001__1.mp3",
      ".renest/draft/004__z.mp3 < older 004__z.mp3",
      "1.mp3 < 1.mp3",
      "2/b.mp3 < older 001-003/002__b.mp3",
      "2/c.mp3 < older 001-003/003__c.mp3",
      "z.mp3 < z.mp3",
    ]
    expect recovered.exit_code == 1 and recovered.stdout == ""
    expect listed_as_taken(recovered) == ["1.mp3", "z.mp3"]
    expect run_command("routes card/2") == CommandResult {
      stdout: "recording,presses,buttons\nb.mp3,1,enter\nc.mp3,2,\"next, enter\"\n",
    }

    expect run_command("routes card") == refusal(interrupted)
  })
}

test "a file in the way of the withdrawn recordings keeps only those hidden" with scenarios {
  waiting = ".renest/ready/.renest-withdrawn/1/b.mp3"
  with_card([".renest-withdrawn", waiting, ".renest/ready/001__a.mp3"], () => {
    expect listed_as_taken(run_command("recover card")) == [".renest-withdrawn"]
    expect card_files().has("001__a.mp3 < .renest/ready/001__a.mp3")

    remove_from_card(".renest-withdrawn")
    expect run_command("recover card").exit_code == 0
    expect card_files()
      == [".renest-withdrawn/1/b.mp3 < {waiting}", "001__a.mp3 < .renest/ready/001__a.mp3"]
  })
}

test "a path that's taken during apply keeps only what goes there hidden" with scenarios {
  set_time_limit(120s)

  // The first is an old path, which stops the undoing, and the second stops the finishing.
  (taken, stage) = each(("a.mp3", "draft"), ("001-002", "ready"))
  hidden = ".renest/{stage}/001-002/001__a.mp3 < a.mp3"
  others: List<Text> = if stage == "draft" {
    ["b.mp3 < b.mp3", "c.mp3 < c.mp3"]
  } else {
    [".renest/ready/001-002/002__b.mp3 < b.mp3", "003__c.mp3 < c.mp3"]
  }

  at_each_pause(
    with_favorite_last,
    apply_any_saving,
    3,
    _ => {
      files = card_files()
      is_in_time = files.has(hidden) and (stage == "ready" or files.has("c.mp3 < c.mp3"))
      if is_in_time { write_file("card/{taken}", "new") }
      is_in_time
    },
    applied => {
      expect card_files(but: [journal_path]) == (others + [hidden, "{taken} < new"]).sorted()
      expect applied.exit_code == 1 and applied.stdout == ""
      expect listed_as_taken(applied) == [taken]
      expect tells_of_new_routes(applied) == (stage == "ready")
    },
  )
}

test "a replaced recording stays hidden while its path is taken, and only the copies are deleted"
    with scenarios {
  set_time_limit(120s)
  at_each_pause(
    with_each_change,
    changes_command("apply"),
    4,
    _ => {
      is_in_time = is_in_draft("c.mp3") and main_host().edit_disk(disk => disk.is_folder("card/A"))
      if is_in_time {
        write_file("card/c.mp3", "mine")
        write_file("card/.renest/draft/.copies/mine.mp3", "mine too")
      }

      is_in_time
    },
    applied => {
      expect applied.exit_code == 1 and listed_as_taken(applied) == ["c.mp3"]
      expect is_in_draft("c.mp3") and card_files().has("c.mp3 < mine")

      remove_from_card("c.mp3")
      expect run_command("recover card").exit_code == 0
      expect card_files() == [".renest/leftovers-1/.copies/mine.mp3 < mine too"] + no_change
    },
  )
}

// What became of a recording's path, or a top entry's, while the card was interrupted.
type Fate =
  | on_show
  | free
  | copied_back
  | taken_by_file
  | taken_by_folder
  | file_at_folder(Index)  // a file has the path of the folder at that depth, if there's one

// The files of an interrupted card, with what each holds, before and after a recovery.
data Interrupted {
  before: Map<Text, Text> = Map(),
  after: Map<Text, Text> = Map(),
  taken: Set<Text> = Set(),
}

fn Interrupted.write_card(self) {
  for path, contents in @before { write_file("card/{path}", contents) }
}

fn Interrupted.files_after(self) -> List<Text> {
  @after.map((path, contents) => "{path} < {contents}").sorted()
}

fn Interrupted.stays(edit self, path: Str, contents: Str) {
  @before[path] = contents
  @after[path] = contents
}

// Adds a recording that belongs at `path`. Its fate is that of `entry`, which is or holds it.
fn Interrupted.add(edit self, path: Str, hidden: Str, entry: Str, fate: Fate) {
  match fate {
    :on_show => @stays(path, path)
    :free | :file_at_folder(_) => {
      @before[hidden] = path
      @after[path] = path
    }
    :copied_back if entry == path => {
      @stays(path, path)
      @before[hidden] = path
      @after[".renest-spares/{@after.count((file, _) => file.contains("spares")) + 1}"] = path
    }
    :copied_back | :taken_by_file | :taken_by_folder => {
      @stays(hidden, path)
      @taken.add(entry)
      match fate {
        :copied_back => @stays(path, path)
        :taken_by_file => @stays(entry, path.upper_ascii())
        else => @stays("{entry}/notes.txt", "mine")
      }
    }
  }
}

fn card_to_undo(paths: [Text], fates: [Fate; 4]) -> Interrupted {
  var replaced_folders = List<Text>()
  for index, fate in fates {
    parts = paths[index].split('/').list()
    if fate is :file_at_folder(depth) and depth < parts.size - 1 {
      replaced_folders.push(parts[..depth + 1].join("/"))
    }
  }

  var drawn = Interrupted {}, moves = List<(Text, Text)>()
  for index, path in paths {
    drafted = "001-004/00{index + 1}__{letters[index]}.mp3"
    moves.push((path, drafted))
    if replaced_folders.sorted().first_where(folder => path.starts_with("{folder}/")) is some(top) {
      drawn.add(path, ".renest/draft/{drafted}", top, :taken_by_file)
    } else {
      drawn.add(path, ".renest/draft/{drafted}", path, fates[index])
    }
  }

  drawn.before[journal_path] = journal_of(moves)
  drawn
}

// A top entry has the fate of the recording that it's named for.
fn card_to_finish(paths: [Text], fates: [Fate; 4]) -> Interrupted {
  var drawn = Interrupted {}
  for path in paths {
    fate = fates[Int(path[0].lower_ascii() - 'a')]
    drawn.add(path, ".renest/ready/{path}", path.cut('/').0, fate)
  }

  drawn
}

test "whatever has taken some paths, recovery names them and keeps hidden only what goes there" (
  nesting: [DrawnRecording; 4],
  fates: [Fate; 4],
  is_committed: Bool,
  is_apply: Bool,
) with scenarios {
  set_time_limit(120s)
  paths = drawn_paths(nesting)
  drawn = if is_committed { card_to_finish(paths, fates) } else { card_to_undo(paths, fates) }
  command = if is_apply { "apply card counts --threshold 1000000" } else { "recover card" }
  with_card([], () => {
    write_file("counts", drawn_counts(nesting, paths))
    drawn.write_card()

    // Trying again changes nothing more.
    for _ in 0..2 {
      done = run_command(command)
      expect card_files(but: [journal_path]) == drawn.files_after()
      expect listed_as_taken(done) == drawn.taken.keys().sorted()
      expect done.exit_code == if drawn.taken.is_empty() { 0 } else { 1 }
      if drawn.taken.is_empty() { continue }

      expect done.stdout == "" and tells_of_new_routes(done) == is_committed
      expect run_command("routes card") == refusal(interrupted)
    }

    for path in drawn.taken { remove_from_card(path) }
    expect run_command(command).exit_code == 0
    expect listed_recordings() == all_four
    expect card_files(but: [spares]) == paths.map(path => "{path} < {path}").sorted()
  })
}

test "whatever fails while a path is taken, recovery loses no file" with scenarios {
  paths: List<Text> = ["a.mp3", "B/b.mp3", "B/c.mp3", "d.mp3"]
  fates: [Fate; 4] = [:taken_by_file, :free, :free, :free]
  drawn = each(card_to_undo(paths, fates), card_to_finish(paths, fates))
  with_card([], () => {
    drawn.write_card()
    expect simulate(() => run_command("recover card")).exit_code != 0

    expect listed_as_taken(run_command("recover card")) == ["a.mp3"]
    expect card_files(but: [journal_path, spares]) == drawn.files_after()
  })
}

test "a link, or a file that can't be read, takes a path like any other file" with scenarios {
  paths: List<Text> = ["A/a.mp3", "b.mp3", "c.mp3", "d.mp3"]
  drawn = card_to_undo(paths, [:free, :free, :taken_by_file, :free])
  with_card([], () => {
    drawn.write_card()
    main_host().edit_disk(disk => {
      with Fs, Disk, FileInfo, FileControl = edit disk {
        file_details.make_symlink("elsewhere", "card/A")
        file_details.make_symlink("elsewhere", "card/b.mp3")
      }
    })

    make_unreadable("card/c.mp3")
    expect listed_as_taken(run_command("recover card")) == ["A", "b.mp3", "c.mp3"]
    expect card_files().has("d.mp3 < d.mp3")
  })
}
