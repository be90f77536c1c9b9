// Reading a card as the player shows it, and refusing one that's unclear.
import server/scenarios { CommandResult, run_command, write_file }
import /src/main { apply_any_saving, listed_recordings, refusal, with_card }
import /src/names

test "routes follows the player's order, and skips what the player doesn't show" with scenarios {
  shown: List<Text> = ["aviso.mp3", "Bote/1__cupón.mp3", "Bote/2__rasca.WAV", "cierre.ogg"]
  skipped: List<Text> = ["._aviso.mp3", "a.txt", "Bote/0.jpg", "System Volume Information/a"]
  with_card(shown + skipped, () => {
    expect run_command("routes card") == CommandResult {
      stdout: """
        recording,presses,buttons
        aviso.mp3,1,enter
        cupón.mp3,3,"next, enter, enter"
        rasca.WAV,4,"next, enter, next, enter"
        cierre.ogg,3,"next 2 times, enter"

        """,
    }
  })
}

test "counts prints a row to fill in for each recording" with scenarios {
  with_card(["1__b.mp3", "more/a.mp3"], () => {
    expect run_command("counts card")
      == CommandResult { stdout: "recording,plays,pinned\nb.mp3,0,no\na.mp3,0,no\n" }
  })
}

test "a folder without recordings is refused" with scenarios {
  with_card(["a.mp3", "photos/a.jpg"], () => {
    expect run_command("routes card") == refusal(`"card/photos" has no recordings`)
    expect run_command("routes card/photos") == refusal(`"card/photos" has no recordings`)
    expect run_command("routes other") == refusal(`"other": no such file or folder`)
  })
}

test "two recordings with one name are refused" with scenarios {
  with_card(["1__a.mp3", "more/a.mp3"], () => {
    expect run_command("routes card") == refusal(`"1__a.mp3" and more/a.mp3 need different names`)
  })
}

test "an order that depends on the player is refused" with scenarios {
  with_card(["2.mp3", "10.mp3"], () => {
    expect run_command("routes card")
      == refusal("players disagree on the order of 10.mp3 and 2.mp3: number them 01, 02 and so on")
  })
}

test "an order that depends on how accents are read is refused" with scenarios {
  with_card(["bote.mp3", "último.mp3", "zona.mp3"], () => {
    expect run_command("routes card") == refusal(
      `players disagree on the order of zona.mp3 and "último.mp3": number them 01, 02 and so on`
    )
  })
}

test "accents that leave the order alone are accepted" with scenarios {
  with_card(["año.mp3", "cupon.mp3", "cupón.mp3", "Último.mp3"], () => {
    expect run_command("routes card") == CommandResult {
      stdout: """
        recording,presses,buttons
        año.mp3,1,enter
        cupon.mp3,2,"next, enter"
        cupón.mp3,3,"next 2 times, enter"
        Último.mp3,4,"next 3 times, enter"

        """,
    }
  })
}

// A piece of a name, and how it sorts on a player that goes by the alphabet.
table Piece   | written: Str | unaccented: Str {
  a           | "a"          | "a"
  a_acute     | "á"          | "a"
  n           | "N"          | "n"
  n_tilde     | "ñ"          | "n"
  u           | "u"          | "u"
  u_capital   | "Ú"          | "u"
  u_diaeresis | "ü"          | "u"
  u_and_mark  | "u\u{301}"   | "u\u{301}"
  c_cedilla   | "ç"          | "ç"
  space       | " "          | " "
  underscore  | "_"          | "_"
  two         | "(2)"        | "(2)"
  ten         | "(10)"       | "(10)"
}

data DrawnEntry { pieces: [Piece; 2], is_folder: Bool }

// Where an entry sorts on each kind of player. The first goes by bytes, and ignores case.
fn DrawnEntry.keys(self) -> List<Text> {
  ending = if @is_folder { "" } else { ".mp3" }
  by_bytes = @pieces.map(piece => piece.written.lower_ascii()).join("") + ending
  by_alphabet = @pieces.map(piece => copy piece.unaccented).join("") + ending
  [by_bytes, by_alphabet, by_bytes.replace("(2)", "(02)"), by_alphabet.replace("(2)", "(02)")]
}

test "a card gets buttons just if no kind of player would swap two entries of a folder" (
  drawn: [DrawnEntry; 3],
  is_nested: Bool,
) with scenarios {
  set_time_limit(120s)
  var entries = drawn.sorted_by(entry => entry.keys())
  entries.dedup()
  is_plain = entries.all(first => entries.all(second => {
    first.keys()[0] >= second.keys()[0]
      or List.filled_by(4, kind => first.keys()[kind] <= second.keys()[kind]).all(agrees => agrees)
  }))

  var paths = List<Text>()
  for index, entry in entries {
    name = entry.pieces.map(piece => copy piece.written).join("")
    file = if entry.is_folder { "{name}/{index}.mp3" } else { "{name}.mp3" }
    paths.push(if is_nested { "Cupones/{file}" } else { file })
  }

  with_card(paths, () => {
    if is_plain {
      expect listed_recordings() == paths.map(path => copy names.last_in(path))
      return
    }

    write_file("counts", "recording,plays,pinned\n")
    for command in ["routes card", "plan card counts --threshold 0", apply_any_saving] {
      refused = run_command(command)
      expect refused.exit_code == 1 and refused.stdout == ""
      expect refused.stderr.starts_with("renest: players disagree on the order of ")
    }
  })
}
