// Adding, replacing and withdrawing recordings.
import server/scenarios { read_file, run_command, write_file }
import /src/least
import /src/main {
  card_files, changes_command, changes_terms, contents_of, paths_in_play, shared_refusal, with_card,
  with_sources, write_tables,
}
import /src/saving
import ./cards {
  DrawnRecording, Index, all_four, drawn_paths, four_notices, letters, routes_to,
  with_favorite_last,
}

test "a recording is withdrawn whatever the threshold, and is kept" with scenarios {
  with_card(["aviso.mp3", "bote.mp3", "cupon.mp3", "Rascas/7__rasca.mp3"], () => {
    write_tables("withdraw,rasca.mp3,", "aviso.mp3,1, bote.mp3,1, cupon.mp3,1,yes")
    applied = run_command(changes_command("apply"))
    expect applied.exit_code == 0 and applied.stderr.contains("card/.renest-withdrawn/1")
    expect applied.stdout == """
      recording,presses,buttons,old buttons
      aviso.mp3,1,enter,
      bote.mp3,2,"next, enter",
      cupon.mp3,3,"next 2 times, enter",
      rasca.mp3,,withdrawn,"next 3 times, enter, enter"

      """
    expect card_files() == [
      ".renest-withdrawn/1/rasca.mp3 < Rascas/7__rasca.mp3",
      "001__aviso.mp3 < aviso.mp3",
      "002__bote.mp3 < bote.mp3",
      "003__cupon.mp3 < cupon.mp3",
    ]
    expect run_command("plan card counts --threshold 0").exit_code == 0
  })
}

test "withdrawn recordings get the lowest free number" with scenarios {
  with_card(["a.mp3", "b.mp3", ".renest-withdrawn/1", ".renest-withdrawn/3/b.mp3"], () => {
    write_tables("withdraw,b.mp3,", "a.mp3,1,")
    expect run_command(changes_command("apply")).exit_code == 0
    expect card_files() == [
      ".renest-withdrawn/1 < .renest-withdrawn/1",
      ".renest-withdrawn/2/b.mp3 < b.mp3",
      ".renest-withdrawn/3/b.mp3 < .renest-withdrawn/3/b.mp3",
      "001__a.mp3 < a.mp3",
    ]
  })
}

test "a table of changes without rows is like none" with scenarios {
  threshold = each(25, 26)
  with_favorite_last(() => {
    write_file("changes", "change,recording,after\n")
    before = card_files()
    expect run_command(changes_command("plan", threshold))
      == run_command("plan card counts --threshold {threshold}")
    expect run_command(changes_command("apply", threshold)).exit_code == 0
    expect (card_files() == before) == (threshold == 26)
  })
}

test "changes that can't keep the pins are refused, by the first pin that's lost" with scenarios {
  with_card(four_notices, () => {
    write_tables("withdraw,bote.mp3,", "aviso.mp3,9,yes cupon.mp3,9,yes rasca.mp3,9,yes")
    expect shared_refusal(changes_terms).stderr
      == "renest: after these changes, no nesting keeps the pin of cupon.mp3 and those before it\n"
  })
}

test "the counts have no row for a withdrawn recording" with scenarios {
  with_card(four_notices, () => {
    write_tables(
      "withdraw,rasca.mp3,",
      "aviso.mp3,9,no bote.mp3,9,no cupon.mp3,9,no rasca.mp3,9,yes",
    )
    expect shared_refusal(changes_terms).stderr.contains("rasca.mp3")
  })
}

test "an added recording shares a folder with a neighbor, to keep a pin" with scenarios {
  with_sources(four_notices, ["verano.mp3"], () => {
    write_tables(
      "add,nuevos/verano.mp3,aviso.mp3",
      "aviso.mp3,50,no verano.mp3,20,no bote.mp3,5,no cupon.mp3,100,yes rasca.mp3,10,no",
    )
    before = card_files()
    planned = run_command(changes_command("plan"))
    expect planned.exit_code == 0 and card_files() == before
    expect planned.stdout == """
      recording,presses,buttons,old buttons
      aviso.mp3,1,enter,
      verano.mp3,3,"next, enter, enter",new
      bote.mp3,4,"next, enter, next, enter","next, enter"
      cupon.mp3,3,"next 2 times, enter",
      rasca.mp3,4,"next 3 times, enter",

      """
  })
}

test "one run adds, replaces and withdraws, and loses no file" with scenarios {
  avisos: List<Text> = ["A Avisos/apertura.mp3", "A Avisos/cierre.mp3"]
  rascas: List<Text> = ["B Rascas/navidad.mp3", "B Rascas/oro.mp3"]
  with_sources(avisos + rascas + ["cupon.mp3"], ["verano.mp3", "cupon.mp3"], () => {
    write_tables(
      "withdraw,navidad.mp3, add,nuevos/verano.mp3,cierre.mp3 replace,nuevos/cupon.mp3,",
      "apertura.mp3,30,no cierre.mp3,30,no verano.mp3,60,no oro.mp3,20,no cupon.mp3,100,yes",
    )
    applied = run_command(changes_command("apply"))
    expect applied.exit_code == 0 and applied.stdout == """
      recording,presses,buttons,old buttons
      apertura.mp3,2,"enter, enter",
      cierre.mp3,3,"enter, next, enter",
      verano.mp3,3,"next, enter, enter",new
      oro.mp3,4,"next, enter, next, enter",
      cupon.mp3,3,"next 2 times, enter",
      navidad.mp3,,withdrawn,"next, enter, enter"

      """
    expect card_files() == [
      ".renest-withdrawn/1/cupon.mp3 < cupon.mp3",
      ".renest-withdrawn/1/navidad.mp3 < B Rascas/navidad.mp3",
      "001-002__A Avisos/001__apertura.mp3 < A Avisos/apertura.mp3",
      "001-002__A Avisos/002__cierre.mp3 < A Avisos/cierre.mp3",
      "003-004__B Rascas/003__verano.mp3 < newer verano.mp3",
      "003-004__B Rascas/004__oro.mp3 < B Rascas/oro.mp3",
      "005__cupon.mp3 < newer cupon.mp3",
    ]
    expect read_file("nuevos/verano.mp3") == "newer verano.mp3"
    expect read_file("nuevos/cupon.mp3") == "newer cupon.mp3"
    expect run_command("routes 'card/003-004__B Rascas'").stdout
      == "recording,presses,buttons\nverano.mp3,1,enter\noro.mp3,2,\"next, enter\"\n"
    expect run_command("routes card/.renest-withdrawn/1").stdout
      == "recording,presses,buttons\ncupon.mp3,1,enter\nnavidad.mp3,2,\"next, enter\"\n"
  })
}

// Runs a scene whose best nesting is cheaper than its gentle one by 560 presses.
fn with_added_favorite(scene: fn()) {
  with_sources(four_notices, ["zona.mp3", "verano.mp3"], () => {
    write_tables(
      "add,nuevos/zona.mp3, withdraw,aviso.mp3, add,nuevos/verano.mp3,rasca.mp3",
      "zona.mp3,4,no bote.mp3,3,no cupon.mp3,2,no rasca.mp3,1,no verano.mp3,200,yes",
    )
    scene()
  })
}

test "the gentle nesting is used if the best one's saving only reaches the threshold"
    with scenarios {
  with_added_favorite(() => {
    applied = run_command(changes_command("apply", 560))
    expect applied.exit_code == 0 and applied.stdout == """
      recording,presses,buttons,old buttons
      zona.mp3,1,enter,new
      bote.mp3,2,"next, enter",
      cupon.mp3,3,"next 2 times, enter",
      rasca.mp3,4,"next 3 times, enter",
      verano.mp3,5,"next 4 times, enter",new
      aviso.mp3,,withdrawn,enter

      """
    expect applied.stderr.lines()[..3] == [
      "The gentle nesting takes 1020 presses. It changes 0 of 3 routes, which cost 0 presses to relearn.",
      "The best nesting takes 430 presses. It changes 3 of 3 routes, which cost 30 presses to relearn.",
      "The saving of 560 doesn't exceed the threshold of 560, so the gentle one is used.",
    ]
  })
}

test "the best nesting is used if its saving exceeds the threshold" with scenarios {
  with_added_favorite(() => {
    applied = run_command(changes_command("apply", 559))
    expect applied.exit_code == 0 and applied.stdout == """
      recording,presses,buttons,old buttons
      zona.mp3,2,"enter, enter",new
      bote.mp3,3,"enter, next, enter","next, enter"
      cupon.mp3,4,"enter, next 2 times, enter","next 2 times, enter"
      rasca.mp3,5,"enter, next 3 times, enter","next 3 times, enter"
      verano.mp3,2,"next, enter",new
      aviso.mp3,,withdrawn,enter

      """
    expect applied.stderr.contains("exceeds the threshold of 559, so the best one is used.\n")
  })
}

// An index is one of the four letters. An added recording's name has an x before its letter.
type DrawnChange =
  | add_first(Index)
  | add_after(Index, old_one: Index)
  | add_after_added(Index, added: Index)
  | replace(Index)
  | withdraw(Index)

type DrawnChanges = List<DrawnChange> where 1 <= it.size <= 3

// The change, the recording's name and the name that it follows.
fn DrawnChange.cells(self) -> (Text, Text, Text) {
  match self {
    :add_first(at) => ("add", "x{letters[at]}.mp3", "")
    :add_after(at, other) => ("add", "x{letters[at]}.mp3", "{letters[other]}.mp3")
    :add_after_added(at, other) => ("add", "x{letters[at]}.mp3", "x{letters[other]}.mp3")
    :replace(at) => ("replace", "{letters[at]}.mp3", "")
    :withdraw(at) => ("withdraw", "{letters[at]}.mp3", "")
  }
}

test "drawn changes are refused by name, or made as asked with the fewest routes changed" (
  drawn: [DrawnRecording; 4],
  drawn_changes: DrawnChanges,
) with scenarios {
  set_time_limit(120s)
  paths = drawn_paths(drawn)
  old_routes = routes_to(paths)
  var order = copy all_four, rows = List<Text>(), done = Map<Text, Text>(), faulty: Text? = none
  for (change, name, after) in drawn_changes.map(each_one => each_one.cells()) {
    rows.push("{change},{if change == "withdraw" { "" } else { "nuevos/" }}{name},{after}")
    if done.has(name) or (after != "" and not order.has(after)) {
      faulty = name
      break
    }

    done[name] = change
    if change == "add" {
      order.insert(order.find(after).map(at => at + 1) else 0, name)
    }

    if change == "withdraw" { order.retain(other => other != name) }
  }

  var notices = List<saving.Notice>(), count_rows = List<Text>()
  for name in order {
    notice = match all_four.find(name) {
      some(at) => saving.Notice {
        route: old_routes[at],
        plays: if drawn[at].is_popular { 500 } else { 1 },
        is_pinned: drawn[at].pin == 3,
      }
      none => saving.Notice { route: none, plays: 20 }
    }

    notices.push(notice)
    count_rows.push("{name},{notice.plays},{notice.is_pinned or notice.route is none}")
  }

  with_sources(paths, all_four + all_four.map(name => "x{name}"), () => {
    write_tables(rows.join(" "), count_rows.join(" "))
    if faulty is some(name) {
      expect shared_refusal(changes_terms).stderr.contains(name)
      return
    }

    (fewest, _, _) = least.score(notices, 5, is_gentle: true) else {
      expect shared_refusal(changes_terms).stderr.contains("no nesting keeps the pin")
      return
    }

    planned = run_command(changes_command("plan", 1_000_000))
    applied = run_command(changes_command("apply", 1_000_000))
    expect applied.exit_code == 0 and applied.stdout == planned.stdout

    in_play = card_files(but: ["."])
    expect in_play.map(file => contents_of(file)) == order.map(name => {
      if done.has(name) { "newer {name}" } else { copy paths[Int(name[0] - 'a')] }
    })

    new_routes = routes_to(paths_in_play(in_play))
    var moved = 0
    for index, notice in notices {
      if notice.route is none or notice.route == new_routes[index] { continue }
      expect not notice.is_pinned
      moved += 1
    }

    expect moved == fewest

    retired = all_four.filter(name => done.has(name))
    expect card_files().filter(file => file.starts_with("."))
      == retired.map(name => ".renest-withdrawn/1/{name} < {paths[Int(name[0] - 'a')]}")
    expect run_command("plan card counts --threshold 0").exit_code == 0  // The counts still fit.
  })
}
