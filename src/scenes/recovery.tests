// Undoing and finishing, even after a power cut or among litter, and how apply does that first.
import server/scenarios { main_host, run_command, write_file }
import /src/main {
  apply_any_saving, card_files, contents_of, cut_short, expect_obstacles, journal_of, journal_path,
  listed_as_hidden, listed_recordings, tells_of_new_routes, with_card, write_journal, write_tables,
}
import ./cards { Litter, all_four, with_favorite_last, with_nested_card }
import ./sweeps { after_each_disk_failure, after_each_kill }

test "recover undoes a draft that stopped at a name that's too long for the disk" with scenarios {
  long = "{"b".repeat(250)}.mp3"
  with_card([".renest/draft/001__a.mp3", long], () => {
    write_journal([("a.mp3", "001__a.mp3"), (long, "002__{long}")])
    recovered = run_command("recover card")
    expect recovered.exit_code == 0 and recovered.stderr.contains("has been undone")
    expect card_files() == ["a.mp3 < .renest/draft/001__a.mp3", "{long} < {long}"]
  })
}

test "undoing brings back a withdrawn recording whose name starts with a dot" with scenarios {
  with_card(["a.mp3", ".renest/draft/.renest-withdrawn/1/.b.mp3"], () => {
    write_journal([("a.mp3", "001__a.mp3"), ("1__.b.mp3", ".renest-withdrawn/1/.b.mp3")])
    expect run_command("recover card").exit_code == 0
    expect listed_recordings() == [".b.mp3", "a.mp3"]
  })
}

// Runs a scene on a card whose run was cut off with one entry left to go to the top.
fn with_nearly_finished_card(journal: Str, scene: fn()) {
  with_card([".renest/ready/002__b.mp3", "001__a.mp3"], () => {
    write_file("card/{journal_path}", journal)
    scene()
  })
}

test "wherever the disk fails, a recovery that finishes the moves says so" with scenarios {
  stays_broken = each(false, true)
  journal = each(cut_short, journal_of([("a.mp3", "001__a.mp3"), ("b.mp3", "002__b.mp3")]))
  after_each_disk_failure(
    scene => with_nearly_finished_card(journal, scene),
    "recover card",
    stays_broken,
    (first, second) => {
      expect [first, second].any(done => {
        tells_of_new_routes(done) or done.stderr.contains("has been finished. Ask renest routes")
      })
    },
  )
}

test "a recording that a power cut left with two names is shown once" with scenarios {
  with_card(["a.mp3"], () => {
    write_file("card/.renest/ready/a.mp3", "a.mp3")
    expect run_command("recover card").exit_code == 0
    expect card_files() == [".renest-spares/1 < a.mp3", "a.mp3 < a.mp3"]
  })
}

test "a spare name never replaces an earlier one" with scenarios {
  with_card(["a.mp3", ".renest-spares/1"], () => {
    write_file("card/.renest/ready/a.mp3", "a.mp3")
    expect run_command("recover card").exit_code == 0
    expect card_files()
      == [".renest-spares/1 < .renest-spares/1", ".renest-spares/2 < a.mp3", "a.mp3 < a.mp3"]
  })
}

test "a copy that a power cut left with two names isn't deleted" with scenarios {
  with_card(["a.mp3"], () => {
    write_journal([(".renest/draft/.copies/0", "001__x.mp3"), ("a.mp3", "002__a.mp3")])
    for path in [".copies/0", "001__x.mp3"] { write_file("card/.renest/draft/{path}", "x") }
    expect run_command("recover card").exit_code == 0
    expect card_files() == [".renest-spares/1 < x", ".renest-spares/2 < x", "a.mp3 < a.mp3"]
  })
}

test "a file that a computer left among the hidden recordings doesn't keep them hidden"
    with scenarios {
  with_card([".DS_Store", ".renest/ready/.DS_Store", ".renest/ready/001__a.mp3"], () => {
    expect run_command("recover card").exit_code == 0
    expect listed_recordings() == ["a.mp3"]
  })
}

test "whatever the player skips, in any folder, recovery keeps it and shows every recording"
    with scenarios {
  set_time_limit(120s)
  litter = each(Litter.all)
  after_each_kill(with_nested_card, apply_any_saving, 7, _ => {
    folders = main_host().edit_disk(disk => disk.folders.keys())
    littered = folders.filter(folder => folder == "card" or folder.starts_with("card/.renest"))
    expect littered.size >= 3
    for folder in littered { write_file("{folder}/{litter.file}", "litter of {folder}") }

    expect run_command("recover card").exit_code == 0
    expect listed_recordings() == all_four
    files = card_files()
    expect littered.all(folder => files.any(file => contents_of(file) == "litter of {folder}"))
  })
}

test "apply recovers an interrupted card before it looks for obstacles" with scenarios {
  with_card(["a.mp3", "b.mp3", ".renest/ready/c.mp3", "001-002"], () => {
    write_file("counts", "recording,plays,pinned\na.mp3,0,\nb.mp3,0,\nc.mp3,100,\n")
    refused = run_command(apply_any_saving)
    expect refused.exit_code == 1 and refused.stderr.contains("\n001-002 has a name")
    expect card_files().has("c.mp3 < .renest/ready/c.mp3")
  })
}

test "a journal that was left behind is removed, unless the card is refused" with scenarios {
  with_favorite_last(() => {
    before = card_files()
    write_journal([])
    expect run_command("apply card counts --threshold 26").exit_code == 0
    expect card_files() == before

    write_journal([])
    write_file("card/001-002", "mine")
    expect_obstacles(["001-002"])
  })
}

test "apply prints no buttons while a draft that was beside a ready one has recordings"
    with scenarios {
  with_card([".renest/ready/001__a.mp3", ".renest/draft/002__b.mp3"], () => {
    write_tables("", "a.mp3,1,")
    refused = run_command(apply_any_saving)
    expect refused.exit_code == 1 and refused.stdout == ""
    expect listed_as_hidden(refused) == [".renest/draft/002__b.mp3"]
  })
}
