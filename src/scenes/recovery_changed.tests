// Recovering a card that was refilled, emptied or otherwise changed while it was interrupted.
import server/scenarios { CommandResult, main_host, run_command, write_file }
import /src/main {
  apply_any_saving, card_files, changes_command, differences, journal_path, listed_recordings,
  paths_in_play, recordings_in_work_folder, remove_from_card, says_which_routes,
  tells_of_new_routes, with_card, write_journal, write_tables,
}
import ./cards {
  all_four, each_change, nested_before, no_change, with_each_change, with_favorite_last,
  with_nested_card,
}
import ./sweeps { after_each_kill }

test "recover doesn't add hidden recordings to a card that was refilled from a copy"
    with scenarios {
  command = each("recover card", apply_any_saving)
  with_favorite_last(() => {
    for name in ["001-002/001__a.mp3", "001-002/002__b.mp3", "003__c.mp3"] {
      write_file("card/.renest/ready/{name}", name)
    }

    before = card_files()
    refused = run_command(command)
    expect refused.exit_code == 1 and card_files() == before
    expect ["a.mp3", "b.mp3", "c.mp3"].all(name => refused.stderr.contains(" {name} "))

    main_host().edit_disk(disk => disk.files.retain((path, _) => path.contains("__")))
    expect run_command("recover card").exit_code == 0
    expect run_command("routes card").exit_code == 0
  })
}

test "whatever was copied back, recovery leaves each recording there once, or moves nothing"
    with scenarios {
  set_time_limit(120s)

  // The copy is of the card as it was, or from before it had any folders.
  is_as_it_was = each(true, false)
  paths = if is_as_it_was { paths_in_play(nested_before) } else { all_four }
  copies = paths[..each(1, 4)]
  after_each_kill(with_nested_card, apply_any_saving, 7, is_committed => {
    for path in copies { write_file("card/{path}", path) }
    before = card_files()
    if run_command("recover card").exit_code == 0 {
      expect listed_recordings() == all_four
    } else {
      expect card_files() == before and (is_committed or not is_as_it_was)
    }
  })
}

test "undoing doesn't bring back a folder that the owner has renamed" with scenarios {
  with_card([".renest/draft/001__a.mp3", "Cupones/b.mp3", "c.mp3"], () => {
    write_journal([("a.mp3", "001__a.mp3"), ("Bote/b.mp3", "002__b.mp3")])
    recovered = run_command("recover card")
    expect recovered.exit_code == 1
    expect differences(recovered)
      == ["Bote/b.mp3 is missing", "Cupones/b.mp3 is extra", "c.mp3 is extra"]
    expect listed_recordings() == ["a.mp3", "c.mp3", "b.mp3"]
  })
}

test "whatever was taken off an interrupted card, recovery shows just the recordings that are left"
    with scenarios {
  set_time_limit(120s)
  taken = each("card/001-003/001-002", "card/001-003", "card/d.mp3")
  after_each_kill(with_nested_card, apply_any_saving, 7, _ => {
    main_host().edit_disk(disk => {
      disk.files.retain((path, _) => not path.starts_with(taken))
      disk.folders.retain((path, _) => not path.starts_with(taken))
    })

    files = card_files()
    left = all_four.filter(name => files.any(file => file.ends_with(name)))
    recovered = run_command("recover card")
    expect recovered.exit_code == if left == all_four { 0 } else { 1 }
    expect differences(recovered).size == 4 - left.size and listed_recordings() == left
  })
}

test "recovery lists what was changed meanwhile, and doesn't say which routes the card has"
    with scenarios {
  command = each("recover card", apply_any_saving)
  hidden: List<Text> = [".renest/draft/001-002/001__a.mp3", ".renest/draft/001-002/002__b.mp3"]
  with_card(hidden + ["x.mp3", "y.mp3"], () => {
    write_journal([
      ("a.mp3", "001-002/001__a.mp3"),
      ("b.mp3", "001-002/002__b.mp3"),
      ("c.mp3", "003__c.mp3"),
    ])
    write_tables("", "a.mp3,1, b.mp3,1, x.mp3,1, y.mp3,1,")
    done = run_command(command)
    expect done.exit_code == 1 and done.stdout == "" and not says_which_routes(done)
    expect done.stderr.contains("changed meanwhile")
    expect differences(done) == ["c.mp3 is missing", "x.mp3 is extra", "y.mp3 is extra"]
    expect run_command("routes card").stdout == """
      recording,presses,buttons
      a.mp3,1,enter
      b.mp3,2,"next, enter"
      x.mp3,3,"next 2 times, enter"
      y.mp3,4,"next 3 times, enter"

      """
  })
}

// What the owner does to an interrupted card.
type Meddling =
  | nothing
  | delete_hidden
  | delete_shown
  | rename
  | rewrite
  | add_beside
  | add_at_top
  | add_litter
  | add_folder_of_photos
  | lose_journal

fn meddle(meddling: Meddling) {
  (hidden, shown) = (recordings_in_work_folder().last(), paths_in_play(card_files()).first())
  match meddling {
    :nothing => {}
    :delete_hidden => if hidden is some(path) { remove_from_card(path) }
    :delete_shown => if shown is some(path) { remove_from_card(path) }
    :rename => if shown is some(path) {
      remove_from_card(path)
      write_file("card/{path}.mp3", "renamed")
    }
    :rewrite => if shown is some(path) { write_file("card/{path}", "another notice") }
    :add_beside => if shown is some(path) { write_file("card/{path}\n.mp3", "added") }
    :add_at_top => write_file("card/000.mp3", "added")
    :add_litter => write_file("card/.Trashes/x.mp3", "mine")
    :add_folder_of_photos => write_file("card/000/cover.jpg", "mine")
    :lose_journal => remove_from_card(journal_path)
  }
}

test "whatever was done to an interrupted card, it's said to have routes only if it has them"
    with scenarios {
  set_time_limit(120s)
  var tables = List<CommandResult>()
  with_each_change(() => {
    tables.push(run_command("routes card"))
    expect run_command(changes_command("apply")).exit_code == 0
    tables.push(run_command("routes card"))
  })

  (meddling, other) = (each(Meddling.all), each(Meddling.nothing, Meddling.add_at_top))
  after_each_kill(with_each_change, changes_command("apply"), 17, is_committed => {
    meddle(meddling)
    meddle(other)
    done = run_command("recover card")
    has_its_routes = run_command("routes card") == tables[if is_committed { 1 } else { 0 }]
    if meddling is :lose_journal {
      expect not says_which_routes(done) and differences(done).is_empty()
      return
    }

    expect says_which_routes(done) == has_its_routes
    expect tells_of_new_routes(done) == (has_its_routes and is_committed)

    due = paths_in_play(if is_committed { each_change } else { no_change })
    found = paths_in_play(card_files()).filter(path => path.ends_with(".mp3"))
    differing = (due + found).filter(path => due.has(path) != found.has(path)).sorted()
    expect differences(done) == differing.map(path => {
      "{path.replace("\n", "\\x0a")} is {if due.has(path) { "missing" } else { "extra" }}"
    })

    expect done.exit_code == if differing.is_empty() { 0 } else { 1 }
    expect recordings_in_work_folder().is_empty()
    expect run_command("recover card").stderr == "There was nothing to recover.\n"
  })
}
