// Planning and rearranging for a saving, with no changes and no limit.
import server/scenarios { CommandResult, run_command, write_file }
import /src/main { card_files, refusal, with_card }
import ./cards { favorite_forward, favorite_left, with_favorite_last }

test "plan shows the new routes only if they're worthwhile, and changes nothing" with scenarios {
  with_favorite_last(() => {
    before = run_command("routes card")
    expect run_command("plan card counts --threshold 25") == CommandResult {
      stdout: favorite_forward,
      stderr: """
        The counted plays take 304 presses, and the best nesting takes 208.
        It changes 3 of 3 routes, which cost 70 presses to relearn.
        The saving of 26 exceeds the threshold of 25.
        The card would be rearranged.

        """,
    }

    expect run_command("plan card counts --threshold 26").stdout == favorite_left
    expect run_command("plan card counts --threshold 26 --relearn 4").stdout == favorite_forward
    expect run_command("routes card") == before
  })
}

test "plan needs a threshold, and counts that match the card" with scenarios {
  with_favorite_last(() => {
    expect run_command("plan card counts").exit_code == 2
    expect run_command("plan card counts --threshold=-1").exit_code == 2
    write_file("card/d.mp3", "")
    expect run_command("plan card counts --threshold 0")
      == refusal(`in the counts, "d.mp3" has no row`)
  })
}

test "apply rearranges the card only above the threshold, and only once" with scenarios {
  with_favorite_last(() => {
    write_file("card/read me.txt", "mine")
    before = card_files()
    expect run_command("apply card counts --threshold 26").stdout == favorite_left
    expect card_files() == before

    applied = run_command("apply card counts --threshold 25")
    expect applied.exit_code == 0 and applied.stdout == favorite_forward
    expect applied.stderr.ends_with("The card has been rearranged.\n")
    after = card_files()
    expect after == [
      "001-002/001__a.mp3 < a.mp3",
      "001-002/002__b.mp3 < b.mp3",
      "003__c.mp3 < c.mp3",
      "read me.txt < mine",
    ]

    expect run_command("apply card counts --threshold 0").stderr.ends_with("stays as it is.\n")
    expect card_files() == after
  })
}

test "a nested card is renested when the counts change" with scenarios {
  with_card(["001-002/001__a.mp3", "001-002/002__b.mp3", "003__c.mp3"], () => {
    write_file("counts", "recording,plays,pinned\na.mp3,500,\nb.mp3,0,\nc.mp3,0,\n")
    expect run_command("apply card counts --threshold 0").exit_code == 0
    expect card_files() == [
      "001__a.mp3 < 001-002/001__a.mp3",
      "002__b.mp3 < 001-002/002__b.mp3",
      "003__c.mp3 < 003__c.mp3",
    ]
    expect run_command("routes card").exit_code == 0
  })
}
