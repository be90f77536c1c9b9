// Which files can be copied in, and as which recordings.
import server/scenarios { main_host, run_command, write_file }
import /src/main {
  card_files, changes_command, changes_terms, make_unreadable, refusal, replace_file,
  shared_refusal, with_card, with_sources, write_tables,
}
import /src/names
import ./cards { each_change, no_change, with_each_change }
import ./sweeps { run_with_pause, sweep }

test "a source that's missing, unreadable or not a recording is refused" with scenarios {
  source = each("nuevos/missing.mp3", "nuevos/locked.mp3", "nuevos/folder.mp3", "nuevos/x.txt")
  with_sources(["a.mp3"], ["locked.mp3", "folder.mp3/a.mp3", "x.txt"], () => {
    make_unreadable("nuevos/locked.mp3")
    write_tables("add,{source},", "a.mp3,1, {names.last_in(source)},1,")
    said = shared_refusal(changes_terms).stderr
    expect said.starts_with("renest: in the changes, ") and said.contains(source)
  })
}

test "a withdrawn recording can be added again from where it's kept" with scenarios {
  with_card(["a.mp3", ".renest-withdrawn/1/b.mp3"], () => {
    write_tables("add,card/.renest-withdrawn/1/b.mp3,", "a.mp3,1, b.mp3,1,")
    expect run_command(changes_command("apply")).exit_code == 0
    expect card_files() == [
      ".renest-withdrawn/1/b.mp3 < .renest-withdrawn/1/b.mp3",
      "001__b.mp3 < .renest-withdrawn/1/b.mp3",
      "002__a.mp3 < a.mp3",
    ]
    expect not main_host().edit_disk(disk => disk.is_folder("card/.renest-withdrawn/2"))
  })
}

// Runs a scene on a card whose tables say 2027__sorteo.mp3 and sorteo.mp3.
fn with_two_draws(source_name: Text, scene: fn()) {
  with_sources(["001__2027__sorteo.mp3", "002__sorteo.mp3"], [source_name], () => {
    write_tables("replace,nuevos/{source_name},", "2027__sorteo.mp3,30,no sorteo.mp3,20,no")
    scene()
  })
}

test "a source that has one recording's name, and another's after its place, is refused"
    with scenarios {
  with_two_draws("2027__sorteo.mp3", () => {
    said = shared_refusal(changes_terms).stderr
    expect said.starts_with("renest: in the changes, ") and said.contains("nuevos/2027__sorteo.mp3")
  })
}

test "a source with a place before a recording's whole name replaces that one" with scenarios {
  with_two_draws("001__2027__sorteo.mp3", () => {
    applied = run_command(changes_command("apply", 0))
    expect applied.exit_code == 0 and applied.stdout == """
      recording,presses,buttons,old buttons
      2027__sorteo.mp3,1,enter,
      sorteo.mp3,2,"next, enter",

      """
    expect card_files() == [
      ".renest-withdrawn/1/2027__sorteo.mp3 < 001__2027__sorteo.mp3",
      "001__2027__sorteo.mp3 < newer 001__2027__sorteo.mp3",
      "002__sorteo.mp3 < 002__sorteo.mp3",
    ]
  })
}

test "an empty source is refused" with scenarios {
  (row, added) =
    each(("replace,nuevos/cupon.mp3,", ""), ("add,nuevos/verano.mp3,cupon.mp3", "verano.mp3,10,no"))
  source = row.split(',').list()[1]
  with_card(["aviso.mp3", "cupon.mp3"], () => {
    write_file(source, "")
    write_tables(row, "aviso.mp3,30,no cupon.mp3,20,no {added}")
    expect shared_refusal(changes_terms) == refusal("in the changes, \"{source}\" is empty")
  })
}

test "an empty recording that's already on the card still counts" with scenarios {
  with_sources(["a.mp3"], ["x.mp3"], () => {
    write_file("card/b.mp3", "")
    write_tables("add,nuevos/x.mp3,b.mp3", "a.mp3,1, b.mp3,1, x.mp3,1,")
    expect run_command(changes_command("apply")).exit_code == 0
    expect card_files() == ["001__a.mp3 < a.mp3", "002__b.mp3 < ", "003__x.mp3 < newer x.mp3"]
  })
}

test "whenever a source is emptied, no empty file is put in play" with scenarios {
  set_time_limit(120s)
  name = each("x.mp3", "c.mp3")
  sweep(with_each_change, 1, 1, operation => {
    (applied, emptied) = run_with_pause(changes_command("apply"), operation, _ => {
      replace_file("nuevos/{name}", "", is_newer: false)
      true
    })

    expect card_files() == if applied.exit_code == 0 { each_change } else { no_change }
    expect applied.exit_code == 0 or applied.stderr.contains("nuevos/{name}")
    write_file("nuevos/{name}", "newer {name}")
    emptied is none or applied.exit_code == 0  // It's been copied by now.
  })
}
