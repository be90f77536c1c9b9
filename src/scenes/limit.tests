// Limiting how deep the folders go.
import server/scenarios { CommandResult, run_command, write_file }
import /src/main {
  apply_any_saving, card_files, changes_command, limit_command, paths_in_play, with_card,
  with_sources, write_tables,
}
import /src/model
import ./cards {
  DrawnRecording, Index, drawn_counts, drawn_paths, four_notices, routes_to, with_favorite_last,
}

// Runs a scene with a flat card whose best nesting goes more than one folder deep.
fn with_eight_notices(scene: fn()) {
  stems = ["aviso", "bote", "cupon", "extra", "oro", "rasca", "sueldazo", "verano"]
  plays = [1, 2, 4, 30, 3, 150, 20, 900]
  with_card(stems.map(stem => "{stem}.mp3"), () => {
    write_tables("", List.filled_by(8, index => "{stems[index]}.mp3,{plays[index]},no").join(" "))
    scene()
  })
}

test "the best nesting is chosen among those within the limit" with scenarios {
  with_eight_notices(() => {
    expect run_command(limit_command("plan", 4939, 1)) == CommandResult {
      stdout: """
        recording,presses,buttons,old buttons
        aviso.mp3,2,"enter, enter",enter
        bote.mp3,3,"enter, next, enter","next, enter"
        cupon.mp3,4,"enter, next 2 times, enter","next 2 times, enter"
        extra.mp3,5,"enter, next 3 times, enter","next 3 times, enter"
        oro.mp3,6,"enter, next 4 times, enter","next 4 times, enter"
        rasca.mp3,7,"enter, next 5 times, enter","next 5 times, enter"
        sueldazo.mp3,8,"enter, next 6 times, enter","next 6 times, enter"
        verano.mp3,2,"next, enter","next 7 times, enter"

        """,
      stderr: """
        The counted plays take 8392 presses, and the best nesting takes 3202.
        It changes 8 of 8 routes, which cost 250 presses to relearn.
        The saving of 4940 exceeds the threshold of 4939.
        The card would be rearranged.

        """,
    }
  })
}

test "a card that's within the limit still needs a saving over the threshold" with scenarios {
  command = each(limit_command("apply", 4940, 1), limit_command("plan", 0, 0))
  with_eight_notices(() => {
    before = card_files()
    done = run_command(command)
    expect done.exit_code == 0 and card_files() == before
    expect done.stdout == """
      recording,presses,buttons,old buttons
      aviso.mp3,1,enter,
      bote.mp3,2,"next, enter",
      cupon.mp3,3,"next 2 times, enter",
      extra.mp3,4,"next 3 times, enter",
      oro.mp3,5,"next 4 times, enter",
      rasca.mp3,6,"next 5 times, enter",
      sueldazo.mp3,7,"next 6 times, enter",
      verano.mp3,8,"next 7 times, enter",

      """
  })
}

// Runs a scene with a card that's two folders deep. Within one, the best nesting is cheaper than
// the gentle one by 315 presses.
fn with_deep_card(scene: fn()) {
  diarios: List<Text> = ["1 Avisos/1 Diarios/apertura.mp3", "1 Avisos/1 Diarios/cierre.mp3"]
  rascas: List<Text> = ["2 Rascas/navidad.mp3", "2 Rascas/oro.mp3"]
  with_card(diarios + ["1 Avisos/2 festivos.mp3"] + rascas + ["cupon.mp3"], () => {
    write_file(
      "counts",
      """
        recording,plays,pinned
        apertura.mp3,12,no
        cierre.mp3,8,no
        2 festivos.mp3,5,no
        navidad.mp3,3,no
        oro.mp3,2,no
        cupon.mp3,400,no
        """,
    )
    scene()
  })
}

test "a card that's too deep gets the best nesting if its saving exceeds the threshold"
    with scenarios {
  with_deep_card(() => {
    expect run_command(limit_command("plan", 314, 1)) == CommandResult {
      stdout: """
        recording,presses,buttons,old buttons
        apertura.mp3,2,"enter, enter","enter, enter, enter"
        cierre.mp3,3,"enter, next, enter","enter, enter, next, enter"
        2 festivos.mp3,4,"enter, next 2 times, enter","enter, next, enter"
        navidad.mp3,5,"enter, next 3 times, enter","next, enter, enter"
        oro.mp3,6,"enter, next 4 times, enter","next, enter, next, enter"
        cupon.mp3,2,"next, enter","next 2 times, enter"

        """,
      stderr: """
        The card is deeper than the limit of 1.
        The gentle nesting takes 1285 presses. It changes 3 of 6 routes, which cost 115 presses to relearn.
        The best nesting takes 895 presses. It changes 6 of 6 routes, which cost 190 presses to relearn.
        The saving of 315 exceeds the threshold of 314, so the best one is used.
        1 Avisos loses its name
        1 Avisos/1 Diarios loses its name
        2 Rascas loses its name
        The card would be rearranged.

        """,
    }
  })
}

test "a card that's too deep otherwise gets the gentle nesting, and then stays as it is"
    with scenarios {
  with_deep_card(() => {
    applied = run_command(limit_command("apply", 315, 1))
    expect applied.exit_code == 0 and applied.stdout == """
      recording,presses,buttons,old buttons
      apertura.mp3,2,"enter, enter","enter, enter, enter"
      cierre.mp3,3,"enter, next, enter","enter, enter, next, enter"
      2 festivos.mp3,4,"enter, next 2 times, enter","enter, next, enter"
      navidad.mp3,3,"next, enter, enter",
      oro.mp3,4,"next, enter, next, enter",
      cupon.mp3,3,"next 2 times, enter",

      """
    expect card_files() == [
      "001-003__1 Avisos/001__apertura.mp3 < 1 Avisos/1 Diarios/apertura.mp3",
      "001-003__1 Avisos/002__cierre.mp3 < 1 Avisos/1 Diarios/cierre.mp3",
      "001-003__1 Avisos/003__2 festivos.mp3 < 1 Avisos/2 festivos.mp3",
      "004-005__2 Rascas/004__navidad.mp3 < 2 Rascas/navidad.mp3",
      "004-005__2 Rascas/005__oro.mp3 < 2 Rascas/oro.mp3",
      "006__cupon.mp3 < cupon.mp3",
    ]

    planned = run_command(limit_command("plan", 315, 1))
    expect planned.exit_code == 0 and not planned.stderr.contains("deeper")
    expect planned.stdout == """
      recording,presses,buttons,old buttons
      apertura.mp3,2,"enter, enter",
      cierre.mp3,3,"enter, next, enter",
      2 festivos.mp3,4,"enter, next 2 times, enter",
      navidad.mp3,3,"next, enter, enter",
      oro.mp3,4,"next, enter, next, enter",
      cupon.mp3,3,"next 2 times, enter",

      """
  })
}

test "changes are made within the limit" with scenarios {
  with_sources(four_notices, ["verano.mp3"], () => {
    write_tables(
      "add,nuevos/verano.mp3,aviso.mp3",
      "aviso.mp3,50,no verano.mp3,20,no bote.mp3,5,no cupon.mp3,100,no rasca.mp3,10,no",
    )
    applied = run_command("{changes_command("apply")} --max-depth 0")
    expect applied.exit_code == 0 and applied.stdout == """
      recording,presses,buttons,old buttons
      aviso.mp3,1,enter,
      verano.mp3,2,"next, enter",new
      bote.mp3,3,"next 2 times, enter","next, enter"
      cupon.mp3,4,"next 3 times, enter","next 2 times, enter"
      rasca.mp3,5,"next 4 times, enter","next 3 times, enter"

      """
  })
}

test "a limit has to be a whole number from 0" with scenarios {
  (command, value) = (each("plan", "apply"), each(" two", " -1", "=-1", " 1.5", "=", ""))
  with_favorite_last(() => {
    done = run_command("{command} card counts --threshold 0 --max-depth{value}")
    expect done.exit_code == 2 and done.stdout == "" and done.stderr.contains("--max-depth")
  })
}

test "a limit that can't keep the pins is refused, by the first pin that's lost" with scenarios {
  // The first is too deep itself, and the second has too many before it.
  (command, pinned) = (each("plan", "apply"), each("b.mp3", "c.mp3"))
  with_card(["1/a.mp3", "1/b.mp3", "c.mp3"], () => {
    write_tables("", "a.mp3,1,no b.mp3,1,{pinned == "b.mp3"} c.mp3,1,yes")
    before = card_files()
    expect run_command(limit_command(command, 0, 0)) == CommandResult {
      exit_code: 1,
      stderr: """
        The card is deeper than the limit of 0.
        renest: no nesting within the limit keeps the pin of {pinned} and those before it

        """,
    }

    expect card_files() == before
  })
}

test "what the player skips doesn't count toward the limit" with scenarios {
  skipped = each(".renest-withdrawn/1/c.mp3", "System Volume Information/a/c.mp3")
  with_card(["a.mp3", "b.mp3", skipped], () => {
    write_tables("", "a.mp3,1, b.mp3,1,")
    before = card_files()
    expect run_command(limit_command("apply", 0, 0)) == run_command(apply_any_saving)
    expect card_files() == before
  })
}

test "the limit isn't remembered" with scenarios {
  with_eight_notices(() => {
    expect run_command(limit_command("apply", 0, 1)).exit_code == 0
    expect depth_on_card() == 1
    expect run_command(apply_any_saving).exit_code == 0
    expect depth_on_card() > 1
  })
}

fn depth_on_card() -> Int {
  paths_in_play(card_files()).map(path => path.count("/")).max() else 0
}

test "a withdrawn recording's old buttons may be deeper than the limit" with scenarios {
  with_card(["a.mp3", "b/b.mp3"], () => {
    write_tables("withdraw,b.mp3,", "a.mp3,1,yes")
    applied = run_command("{changes_command("apply")} --max-depth 0")
    expect applied.stderr.starts_with("The card is deeper than the limit of 0.\n")
    expect applied.exit_code == 0 and applied.stdout == """
      recording,presses,buttons,old buttons
      a.mp3,1,enter,
      b.mp3,,withdrawn,"next, enter, enter"

      """
  })
}

test "a drawn card ends up within the limit, with the nesting that the threshold picks" (
  drawn: [DrawnRecording; 4],
  max_depth: Index,
  is_threshold_high: Bool,
) with scenarios {
  set_time_limit(120s)
  paths = drawn_paths(drawn)
  old_routes = routes_to(paths)
  is_too_deep = paths.any(path => path.count("/") > max_depth)
  threshold = if is_threshold_high { 500 } else { 0 }

  // Of each nesting that keeps the pins: its presses with the relearning, and the routes it
  // changes.
  var scores = Map<model.Nesting, (Int, Int)>()
  for nesting in model.all_nestings(4, max_depth + 1) {
    moved = [0, 1, 2, 3].filter(at => nesting[at] != old_routes[at])
    if moved.any(at => drawn[at].pin == 3) { continue }
    cost = [0, 1, 2, 3]
      .filter(at => drawn[at].is_popular)
      .sum(at => 500 * model.count_presses(nesting[at]) + if moved.has(at) { 50 } else { 0 })
    scores[nesting] = (cost, moved.size)
  }

  with_card(paths, () => {
    write_file("counts", drawn_counts(drawn, paths))
    before = card_files()
    planned = run_command(limit_command("plan", threshold, max_depth))
    applied = run_command(limit_command("apply", threshold, max_depth))
    expect applied.exit_code == planned.exit_code and applied.stdout == planned.stdout
    expect applied.stderr.contains("deeper than the limit") == is_too_deep
    best = scores.values().min() else {
      expect applied.exit_code == 1 and applied.stdout == "" and card_files() == before
      return
    }

    expect applied.exit_code == 0 and depth_on_card() <= max_depth
    gentle = scores.values().min_by(((cost, moved)) => (moved, cost)) else panic("there's a best")
    is_worthwhile = gentle.0 - best.0 > threshold
    if not is_too_deep and not is_worthwhile {
      expect card_files() == before
    } else {
      expect scores.get(routes_to(paths_in_play(card_files())))
        == if is_worthwhile { best } else { gentle }
    }
  })
}
