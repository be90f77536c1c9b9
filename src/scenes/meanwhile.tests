// Other runs and other programs that use the card during an apply.
import server/scenarios { check_concurrent, write_file }
import /src/main {
  apply_any_saving, card_files, changes_command, differences, is_in_draft, replace_file,
  says_which_routes,
}
import ./cards { nested_before, no_change, with_each_change, with_favorite_last, with_nested_card }
import ./sweeps { at_each_pause }

test "two commands at once act as if one ran after the other" with scenarios {
  set_time_limit(120s)
  other = each(apply_any_saving, "plan card counts --threshold 0", "recover card", "routes card")
  (first, second) = each((apply_any_saving, other), (other, apply_any_saving))
  with_nested_card(() => check_concurrent(first, second))
}

test "changes and another command at once act as if one ran after the other" with scenarios {
  set_time_limit(120s)
  other = each(changes_command("apply"), changes_command("plan"))
  with_each_change(() => check_concurrent(changes_command("apply"), other))
}

test "a recording that's added during apply is neither lost nor left out of the routes"
    with scenarios {
  set_time_limit(120s)
  folder = each("", "001-003/")
  at_each_pause(
    with_nested_card,
    apply_any_saving,
    5,
    _ => {
      // Once the draft is being checked, it's too late to notice.
      is_in_time = card_files().has("d.mp3 < d.mp3")
      if is_in_time { write_file("card/{folder}0.mp3", "new") }
      is_in_time
    },
    applied => {
      expect applied.exit_code == 1
      expect card_files() == (nested_before + ["{folder}0.mp3 < new"]).sorted()
    },
  )
}

test "a recording that's replaced during apply has the rearrangement undone" with scenarios {
  set_time_limit(120s)

  // One differs from the old recording only in its size, and the other only in its time.
  (other, is_newer) = each(("another notice", false), ("e.mp3", true))
  at_each_pause(
    with_nested_card,
    apply_any_saving,
    20,
    _ => {
      files = card_files()
      is_moving = files.has("d.mp3 < d.mp3") and files.any(file => file.starts_with(".renest/"))
      if is_moving { replace_file("card/d.mp3", other, is_newer) }
      is_moving
    },
    applied => {
      expect applied.exit_code == 1 and applied.stdout == ""
      expect card_files() == nested_before[..3] + ["d.mp3 < {other}"]
    },
  )
}

test "a file that takes a new folder's name during apply has the rearrangement undone"
    with scenarios {
  set_time_limit(120s)
  at_each_pause(
    with_favorite_last,
    apply_any_saving,
    5,
    _ => {
      is_moving = card_files().has("c.mp3 < c.mp3") and not card_files().has("a.mp3 < a.mp3")
      if is_moving { write_file("card/001-002", "new") }
      is_moving
    },
    applied => {
      expect applied.exit_code == 1 and applied.stdout == ""
      expect applied.stderr.contains("has been undone")
      expect card_files() == ["001-002 < new", "a.mp3 < a.mp3", "b.mp3 < b.mp3", "c.mp3 < c.mp3"]
    },
  )
}

test "a recording that's rewritten as it's being withdrawn has the changes undone" with scenarios {
  set_time_limit(120s)
  at_each_pause(
    with_each_change,
    changes_command("apply"),
    4,
    _ => {
      is_in_time = is_in_draft("newer x.mp3") and card_files().has("A/a.mp3 < A/a.mp3")
      if is_in_time {
        replace_file("card/A/a.mp3", "another notice", is_newer: false)
      }

      is_in_time
    },
    applied => {
      expect applied.exit_code == 1
      expect card_files() == ["A/a.mp3 < another notice"] + no_change[1..]
    },
  )
}

test "an apply that's undone for a recording that was added meanwhile lists it" with scenarios {
  set_time_limit(120s)
  at_each_pause(
    with_each_change,
    changes_command("apply"),
    4,
    _ => {
      is_in_time = is_in_draft("newer x.mp3") and card_files().has("c.mp3 < c.mp3")
      if is_in_time { write_file("card/0.mp3", "added") }
      is_in_time
    },
    applied => {
      expect applied.exit_code == 1 and applied.stdout == "" and not says_which_routes(applied)
      expect differences(applied) == ["0.mp3 is extra"] and not applied.stderr.contains("hidden")
      expect card_files() == ["0.mp3 < added"] + no_change
    },
  )
}
