// An apply that's cut off by a kill, a power cut, a signal, or a full or failing disk.
import unix
import server/scenarios { check_all_or_nothing, main_host, run_command, write_file }
import /src/main {
  apply_any_saving, card_files, changes_command, contents_of, interrupted, listed_recordings,
  refusal, spares, tells_of_new_routes,
}
import ./cards {
  each_change, nested_after, nested_before, no_change, with_each_change, with_nested_card,
}
import ./sweeps { after_each_disk_failure, at_each_pause, send, sweep }

test "whatever fails, the routes are the old ones or the new ones" with scenarios {
  with_nested_card(() => check_all_or_nothing(apply_any_saving, reads: [
    "recover card", "routes card",
  ]))
}

test "whatever fails, no recording is lost and no wrong route is printed" with scenarios {
  with_nested_card(() => {
    routes_before = run_command("routes card")
    applied = simulate(() => run_command(apply_any_saving))
    routes_meanwhile = run_command("routes card")

    expect run_command("recover card").exit_code == 0
    files = card_files(but: [spares])
    expect files == nested_after or (files == nested_before and applied.exit_code != 0)
    routes_now = run_command("routes card")
    expect routes_now.exit_code == 0 and (routes_now == routes_before) == (files == nested_before)
    expect routes_meanwhile == routes_now or routes_meanwhile == refusal(interrupted)
  })
}

test "whatever fails, recovery leaves all of the changes or none" with scenarios {
  set_time_limit(120s)
  has_archive = each(false, true)
  with_each_change(() => {
    if has_archive { write_file("card/.renest-withdrawn/2/z.mp3", "earlier") }
    applied = simulate(() => {
      done = run_command(changes_command("apply"))
      _ = run_command("recover card")
      done
    })

    expect run_command("recover card").exit_code == 0
    expect card_files().has(".renest-withdrawn/2/z.mp3 < earlier") == has_archive
    files = card_files(but: [spares]).filter(file => contents_of(file) != "earlier")
    expect files == each_change or (files == no_change and applied.exit_code != 0)
    expect listed_recordings().size == 3
  })
}

test "an apply that fails at its very last change says that the routes are new" with scenarios {
  var changes = 0
  with_nested_card(() => {
    expect run_command(apply_any_saving).exit_code == 0
    changes = main_host().edit_disk(disk => disk.changes_tried)
  })

  with_nested_card(() => {
    main_host().edit_disk(disk => { disk.failing_changes = [changes - disk.changes_tried - 1] })
    applied = run_command(apply_any_saving)
    expect applied.exit_code == 1 and card_files() == nested_after
    expect tells_of_new_routes(applied)
  })
}

// Fails the disk throughout an apply. The card has to end with the files `after` if the owner was
// told of new routes, and otherwise with those `before`.
fn expect_told_of_new_routes(with_fresh_card: fn(fn()), apply: Str, before: [Text], after: [Text]) {
  after_each_disk_failure(with_fresh_card, apply, each(false, true), (applied, recovered) => {
    is_told = tells_of_new_routes(applied) or tells_of_new_routes(recovered)
    expect card_files() == if is_told { after } else { before }
  })
}

test "wherever the disk fails, the owner is told of new routes just if there are some"
    with scenarios {
  set_time_limit(120s)
  expect_told_of_new_routes(with_nested_card, apply_any_saving, nested_before, nested_after)
}

test "wherever the disk fails, the changes are made just if the owner is told of new routes"
    with scenarios {
  set_time_limit(120s)
  expect_told_of_new_routes(with_each_change, changes_command("apply"), no_change, each_change)
}

test "changes that fill the card are undone, with no copy left behind" with scenarios {
  set_time_limit(120s)
  sweep(with_each_change, 0, 5, room => {
    main_host().edit_disk(disk => { disk.free_bytes = room })
    applied = run_command(changes_command("apply"))
    fits = applied.exit_code == 0
    expect card_files() == if fits { each_change } else { no_change }
    expect fits == (applied.stdout != "") and listed_recordings().size == 3
    if fits { expect room >= 100 }
    fits
  })
}

test "Ctrl-C never leaves the card half rearranged" with scenarios {
  set_time_limit(120s)
  at_each_pause(
    with_nested_card,
    apply_any_saving,
    10,
    process => send(process, :int),
    _ => {
      expect card_files() == nested_before or card_files() == nested_after
    },
  )
}

test "no other request to stop cuts the moves short" with scenarios {
  set_time_limit(120s)
  signal: unix.SignalKind = each(:term, :hup, :quit)
  at_each_pause(
    with_nested_card,
    apply_any_saving,
    40,
    process => {
      is_moving = card_files().any(file => file.starts_with(".renest/"))
      process.signal(signal)
      is_moving
    },
    _ => { expect card_files() == nested_after },
  )
}
