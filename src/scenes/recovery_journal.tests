// Recovering when the journal is damaged or missing, or leaves recordings out.
import server/scenarios { read_file, run_command, write_file }
import /src/main {
  apply_any_saving, card_files, changes_command, contents_of, cut_short, journal_of, journal_path,
  listed_as_hidden, make_unreadable, recordings_in_work_folder, remove_from_card, says_which_routes,
  with_card, write_journal, write_tables,
}
import ./cards { favorite_left, with_each_change }
import ./sweeps { after_each_kill }

test "recover deletes no recording that it can't put back" with scenarios {
  journal = each(
    `[{`,
    journal_of([]),
    journal_of([("a.mp3", "001__a.mp3")]),
    journal_of([("../a.mp3", "001__a.mp3")]),
  )
  with_card(["a.mp3", ".renest/draft/001__a.mp3"], () => {
    write_file("card/{journal_path}", journal)
    before = card_files()
    expect run_command("recover card").exit_code == 1
    expect card_files() == before
  })
}

test "with a damaged journal, recovery moves nothing and lists the hidden recordings"
    with scenarios {
  hidden: List<Text> = [".renest/draft/001-002/001__a.mp3", ".renest/draft/001-002/002__b.mp3"]
  with_card(hidden + ["c.mp3"], () => {
    write_file("card/{journal_path}", cut_short)
    before = card_files()
    refused = run_command("recover card")
    expect refused.exit_code == 1 and refused.stdout == "" and card_files() == before
    expect listed_as_hidden(refused) == hidden
    expect refused.stderr.contains("is damaged")
      and refused.stderr.contains("by hand")
      and refused.stderr.contains("don't delete .renest")
  })
}

test "with a damaged journal, apply goes on once the hidden recordings are out" with scenarios {
  thumbnails = ".renest/draft/001-002/Thumbs.db"
  with_card([thumbnails, "001__a.mp3", "002__b.mp3", "c.mp3"], () => {
    write_file("card/{journal_path}", cut_short)
    write_tables("", "a.mp3,30,no b.mp3,20,no c.mp3,10,no")
    applied = run_command(apply_any_saving)
    expect applied.exit_code == 0 and applied.stdout == favorite_left
    expect not says_which_routes(applied)
    expect card_files().has(".renest/leftovers-1/001-002/Thumbs.db < {thumbnails}")
  })
}

type Damage = cut_short | emptied | no_moves | wrong_paths | deleted | unreadable | now_a_folder

fn damage_journal(damage: Damage) {
  path = "card/{journal_path}"
  saved = read_file(path) else panic("an unfinished card has a journal")
  match damage {
    :cut_short => write_file(path, saved[..saved.size - 1])
    :emptied => write_file(path, "")
    :no_moves => write_journal([])
    :wrong_paths => write_file(path, saved.replace("A/b.mp3", "../b.mp3"))
    :deleted => remove_from_card(journal_path)
    :unreadable => make_unreadable("card/.renest/moves.json")
    :now_a_folder => {
      remove_from_card(journal_path)
      write_file("{path}/Thumbs.db", "mine")
    }
  }
}

// What the files on the card hold, wherever they are.
fn contents_but_journal() -> List<Text> {
  card_files(but: [journal_path]).map(file => contents_of(file)).sorted()
}

test "whatever became of the journal, doing as recovery says leaves no recording in .renest"
    with scenarios {
  set_time_limit(120s)
  damage = each(Damage.all)
  after_each_kill(with_each_change, changes_command("apply"), 11, is_committed => {
    damage_journal(damage)
    write_file("card/.renest/{if is_committed { "ready" } else { "draft" }}/Thumbs.db", "mine")
    contents = contents_but_journal()
    hidden = if is_committed { [] } else { recordings_in_work_folder() }
    for index, path in hidden {
      before = card_files()
      refused = run_command(if index % 2 == 0 { "recover card" } else { apply_any_saving })
      expect refused.exit_code == 1 and refused.stdout == "" and card_files() == before
      expect listed_as_hidden(refused) == hidden[index..] and not says_which_routes(refused)

      write_file("card/{index}.mp3", read_file("card/{path}") else panic("it was listed"))
      remove_from_card(path)
    }

    recovered = run_command("recover card")
    expect recovered.exit_code == 0 and (is_committed or not says_which_routes(recovered))
    expect recordings_in_work_folder().is_empty() and contents_but_journal() == contents
    expect run_command("recover card").stderr == "There was nothing to recover.\n"
  })
}

test "the recordings that a journal leaves out are listed, once the rest are back" with scenarios {
  left_out: List<Text> = [".renest/draft/.renest-withdrawn/1/c.mp3", ".renest/draft/002__b\n.mp3"]
  hidden = left_out[..each(1, 2)]
  litter = ".renest/draft/.renest-withdrawn/1/._c.mp3"
  with_card(hidden + [litter, ".renest/draft/001__a.mp3"], () => {
    write_journal([("a.mp3", "001__a.mp3")])
    refused = run_command("recover card")
    expect refused.exit_code == 1 and card_files().has("a.mp3 < .renest/draft/001__a.mp3")
    expect listed_as_hidden(refused) == hidden.map(path => path.replace("\n", "\\x0a"))
  })
}

test "without a journal, a withdrawn recording is listed even if its name starts with a dot"
    with scenarios {
  kept = ".renest/draft/.renest-withdrawn/1"
  with_card(["a.mp3", "{kept}/.b.mp3", "{kept}/Thumbs.db"], () => {
    expect listed_as_hidden(run_command("recover card")) == ["{kept}/.b.mp3"]
  })
}
