// These tests run the real main on a simulated machine.
import server/scenarios { CommandResult, run_command, write_file }

// Runs a scene on a machine whose folder "card" has these files. Each holds its own first path.
fn with_card(paths: [Text], scene: fn()) {
  scenarios.run(main, autostart: false, () => {
    for path in paths { write_file("card/{path}", path) }
    scene()
  })
}

fn refusal(message: Str) -> CommandResult {
  CommandResult { exit_code: 1, stderr: "renest: {message}\n" }
}

test "routes follows the player's order, and skips what the player doesn't show" with scenarios {
  shown: List<Text> = ["aviso.mp3", "Bote/1__cupón.mp3", "Bote/2__rasca.WAV", "cierre.ogg"]
  skipped: List<Text> = ["._aviso.mp3", "a.txt", "Bote/0.jpg", "System Volume Information/a"]
  with_card(shown + skipped, () => {
    expect run_command("routes card") == CommandResult {
      stdout: """
        recording,presses,buttons
        aviso.mp3,1,enter
        cupón.mp3,3,"next, enter, enter"
        rasca.WAV,4,"next, enter, next, enter"
        cierre.ogg,3,"next 2 times, enter"

        """,
    }
  })
}

test "a folder without recordings is refused" with scenarios {
  with_card(["a.mp3", "photos/a.jpg"], () => {
    expect run_command("routes card") == refusal(`"card/photos" has no recordings`)
    expect run_command("routes card/photos") == refusal(`"card/photos" has no recordings`)
    expect run_command("routes other") == refusal(`"other": no such file or folder`)
  })
}

test "two recordings with one name are refused" with scenarios {
  with_card(["1__a.mp3", "more/a.mp3"], () => {
    expect run_command("routes card") == refusal(`"1__a.mp3" and more/a.mp3 need different names`)
  })
}

test "an order that depends on the player is refused" with scenarios {
  with_card(["2.mp3", "10.mp3"], () => {
    expect run_command("routes card")
      == refusal("players disagree on the order of 10.mp3 and 2.mp3: number them 01, 02 and so on")
  })
}

test "counts prints a row to fill in for each recording" with scenarios {
  with_card(["1__b.mp3", "more/a.mp3"], () => {
    expect run_command("counts card")
      == CommandResult { stdout: "recording,plays,pinned\nb.mp3,0,no\na.mp3,0,no\n" }
  })
}
