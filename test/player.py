#!/usr/bin/env python3
"""Runs the built program on real folders, for what the simulated disk can't show.

- It presses the printed buttons on a model of the player, after rearranging, changing and limiting
  cards of up to 1,000 recordings, and cards that were nested by hand.
- It gives the program a pipe and links, as sources and on the card.
- It reads the lists of obstacles, lost titles, hidden recordings and differences on large cards.
- It has a card of 100,000 recordings refused.
"""
import csv
import io
import json
import os
import random
import re
import subprocess
from pathlib import Path

SKIPPED_FILES = ("._aviso.mp3", "léeme.txt")
SYSTEM_FOLDER = "System Volume Information"
WITHDRAWN = ".renest-withdrawn"
SKIPPED = (*SKIPPED_FILES, SYSTEM_FOLDER, WITHDRAWN)


def run(*arguments):
    return subprocess.run([os.environ["PROGRAM"], *arguments], capture_output=True, text=True)


def printed_rows(done):
    assert done.returncode == 0, done.stderr
    return list(csv.DictReader(io.StringIO(done.stdout)))


def renest(*arguments):
    return printed_rows(run(*arguments))


def write_table(path, heading, rows):
    with open(path, "w", newline="") as file:
        csv.writer(file).writerows([heading, *rows])


def write_counts(rows):
    write_table("counts.csv", ("recording", "plays", "pinned"), rows)


def write_changes(rows):
    write_table("changes.csv", ("change", "recording", "after"), rows)


def read_tree(path):
    """A folder is a list, and a recording is the text that it holds."""
    if path.is_file():
        return path.read_text()
    shown = [entry for entry in path.iterdir() if entry.name not in SKIPPED]
    return [read_tree(entry) for entry in sorted(shown, key=lambda it: it.name.encode().lower())]


def press(tree, buttons):
    """Returns what plays, and how many presses that took."""
    chosen, position, presses = tree, 0, 0
    for word in buttons.split(", "):
        assert isinstance(chosen, list), "a recording played too soon"
        if word == "enter":
            chosen, position, presses = chosen[position], 0, presses + 1
        else:
            times = int(re.fullmatch(r"next(?: (\d+) times)?", word)[1] or 1)
            position, presses = position + times, presses + times
    return chosen, presses


def in_order(tree):
    return [tree] if isinstance(tree, str) else [name for entry in tree for name in in_order(entry)]


def check_apply(card, names, rng, pin_chance, threshold, most_plays=10_000):
    plays = {name: most_plays // rng.randint(1, 20_000) for name in names}
    pins = {name for name in names if rng.random() < pin_chance}
    write_counts((name, plays[name], "yes" if name in pins else "no") for name in names)

    old_files, old_tree = sorted(card.rglob("*")), read_tree(card)
    old_buttons = {row["recording"]: row["buttons"] for row in renest("routes", card)}
    shown = renest("plan", card, "counts.csv", f"--threshold={threshold}")
    rows = renest("apply", card, "counts.csv", f"--threshold={threshold}")
    assert rows == shown
    tree = read_tree(card)
    assert in_order(tree) == names == [row["recording"] for row in rows]

    saving = 0
    for name, row in zip(names, rows):
        assert press(tree, row["buttons"]) == (name, int(row["presses"]))
        played, old_presses = press(old_tree, old_buttons[name])
        assert played == name
        if row["buttons"] == old_buttons[name]:
            assert row["old buttons"] == ""
        else:
            assert name not in pins and row["old buttons"] == old_buttons[name]
            saving += plays[name] * (old_presses - int(row["presses"])) - 5 * min(plays[name], 10)

    is_rearranged = sorted(card.rglob("*")) != old_files
    assert is_rearranged == (saving > threshold)
    return is_rearranged


def check_changes(card, names, rng, threshold):
    """Adds, replaces and withdraws a tenth of the recordings each. Returns the new names."""
    count = len(names) // 10
    chosen = rng.sample(names, 2 * count)
    replaced, withdrawn = chosen[:count], chosen[count:]
    order = [name for name in names if name not in withdrawn]
    changes = [("withdraw", name, "") for name in withdrawn]
    folder = Path(f"nuevos {len(names)} {threshold}")
    folder.mkdir()
    ways_there = (folder, folder.resolve(), Path("..", Path.cwd().name, folder))
    for name in replaced + [f"nuevo {threshold} {number}.mp3" for number in range(count)]:
        (folder / name).write_text(name)
        after = "" if name in replaced else rng.choice(order)
        changes.append(("add" if after else "replace", rng.choice(ways_there) / name, after))
        if after:
            order.insert(order.index(after) + 1, name)
    write_changes(changes)
    write_counts((name, 10_000 // rng.randint(1, 20_000), "no") for name in order)

    old_buttons = {row["recording"]: row["buttons"] for row in renest("routes", card)}
    rows = renest("apply", card, "counts.csv", "--changes=changes.csv", f"--threshold={threshold}")
    tree = read_tree(card)
    assert in_order(tree) == order
    assert [row["recording"] for row in rows] == order + [it for it in names if it in withdrawn]
    for name, row in zip(order, rows):
        assert press(tree, row["buttons"]) == (name, int(row["presses"]))
        assert (row["old buttons"] or row["buttons"]) == old_buttons.get(name, "new")
    kept = max((card / WITHDRAWN).iterdir())
    assert {path.name: path.read_text() for path in kept.iterdir()} == {it: it for it in chosen}
    assert len(os.listdir(folder)) == 2 * count
    return order


def depth_of(tree):
    """The most folders that a recording is inside, not counting this one."""
    return max(0 if isinstance(entry, str) else 1 + depth_of(entry) for entry in tree)


def check_limit(card, names, max_depth, threshold):
    """Uses the counts that were written last. Returns how many folders deep the card then is."""
    was_too_deep = depth_of(read_tree(card)) > max_depth
    done = run("apply", card, "counts.csv", f"--threshold={threshold}", f"--max-depth={max_depth}")
    rows = printed_rows(done)
    assert ("deeper than the limit" in done.stderr) == was_too_deep
    tree = read_tree(card)
    assert in_order(tree) == names == [row["recording"] for row in rows]
    for name, row in zip(names, rows):
        assert press(tree, row["buttons"]) == (name, int(row["presses"]))
    return depth_of(tree)


def check_odd_sources(card, names):
    """A pipe isn't a recording, and mustn't be waited for. A link is followed to a long one."""
    os.mkfifo("pipe.mp3")
    sound = random.Random(2).randbytes(20_000_000)
    Path("sound").write_bytes(sound)
    Path("link.mp3").symlink_to("sound")
    for source, exit_code in (("pipe.mp3", 1), ("link.mp3", 0)):
        write_changes([("add", source, "")])
        write_counts((name, 1, "no") for name in [source, *names])
        done = run("apply", card, "counts.csv", "--changes=changes.csv", "--threshold=0")
        assert done.returncode == exit_code and (exit_code == 0 or source in done.stderr)
    [copy] = card.rglob("001__link.mp3")
    assert not copy.is_symlink() and copy.read_bytes() == sound


def check_obstacles(card, names):
    """Gives each recording the ._ file that a Mac would, and has the last one played most."""
    litter = [path.with_name(f"._{path.name}") for path in card.rglob("*.mp3")]
    for path in litter:
        path.touch()
    write_counts((name, 10**6 if name == names[-1] else 0, "no") for name in names)

    old_files = sorted(card.rglob("*"))
    obstacles = sorted(str(path.relative_to(card)) for path in litter if path.parent != card)
    for command in ("plan", "apply"):
        done = run(command, card, "counts.csv", "--threshold=0")
        assert (done.returncode, done.stdout) == (1, "")
        assert re.findall(r"^(.*) isn't a recording", done.stderr, re.MULTILINE) == obstacles
    assert sorted(card.rglob("*")) == old_files


def check_link(card, target):
    """A link would put a recording on the card twice."""
    (card / "z.mp3").symlink_to(target)
    old_files = sorted(card.rglob("*"))
    done = run("apply", card, "counts.csv", "--threshold=0")
    assert (done.returncode, done.stdout) == (1, "")
    assert "neither a plain file nor a folder" in done.stderr
    assert sorted(card.rglob("*")) == old_files


def check_too_many(card, names):
    """The last place would have six digits, and be read back as a number of the owner's."""
    assert [row["recording"] for row in renest("routes", card)] == names
    Path("counts.csv").write_text(run("counts", card).stdout)
    for command in ("plan", "apply"):
        done = run(command, card, "counts.csv", "--threshold=0")
        assert (done.returncode, done.stdout) == (1, "") and "over 99999" in done.stderr
    assert sorted(os.listdir(card)) == names

    (card / names[0]).rename(names[0])
    write_changes([("add", names[0], "")])
    done = run("apply", card, "counts.csv", "--changes=changes.csv", "--threshold=0")
    assert (done.returncode, done.stdout) == (1, "") and "over 99999" in done.stderr


def listed(ending, done):
    return re.findall(f"^(.*) {ending}$", done.stderr, re.MULTILINE)


def check_lost_titles(card, names):
    """Each recording is given a titled folder of its own, which a limit of 0 then takes away."""
    folders = [name.removesuffix(".mp3") for name in names]
    for folder, name in zip(folders, names):
        (card / folder).mkdir()
        (card / name).rename(card / folder / name)
    Path("counts.csv").write_text(run("counts", card).stdout)
    for command in ("plan", "apply"):
        done = run(command, card, "counts.csv", "--threshold=0", "--max-depth=0")
        assert done.returncode == 0 and listed("loses its name", done) == folders


def check_recovery(card, names):
    """Half of the card is hidden, with its journal cut short and then with its rest replaced."""
    half = len(names) // 2
    moves = [{"from": name, "to": f"{at + 1:05}__{name}"} for at, name in enumerate(names)]
    (card / ".renest/draft").mkdir(parents=True)
    for move in moves[:half]:
        (card / move["from"]).rename(card / ".renest/draft" / move["to"])
    (card / ".renest/moves.json").write_text(json.dumps(moves)[:-1])
    done = run("recover", card)
    hidden = [f".renest/draft/{move['to']}" for move in moves[:half]]
    assert done.returncode == 1 and listed("is a hidden recording", done) == hidden

    (card / ".renest/moves.json").write_text(json.dumps(moves))
    newer = [f"nuevo {name}" for name in names[half:]]
    for name, new_name in zip(names[half:], newer):
        (card / name).rename(card / new_name)
    done = run("recover", card)
    assert done.returncode == 1 and "old routes" not in done.stderr
    assert (listed("is missing", done), listed("is extra", done)) == (names[half:], newer)
    assert sorted(os.listdir(card)) == names[:half] + newer


def make_card(count):
    card = Path(f"card of {count}")
    card.mkdir()
    names = [f"aviso {number:05}, cupón.mp3" for number in range(count)]
    for name in names:
        (card / name).write_text(name)
    return card, names


def fill_by_hand(folder, names, rng, depth):
    """Nests as an owner might: titles, either case, folders among recordings, lone entries."""
    folder.mkdir()
    for letter in sorted(rng.sample("abcdefghijklmnopqrstuvwxyz", rng.randint(1, 5))):
        start = rng.choice((letter, letter.upper())) + rng.choice(("", "_", "__", " 2027-01 "))
        if depth > 0 and rng.random() < 0.4:
            fill_by_hand(folder / f"{start}Cupón", names, rng, depth - 1)
        else:
            names.append(f'{start}"aviso"; {len(names)}.{rng.choice(("mp3", "WAV"))}')
            (folder / names[-1]).write_text(names[-1])


rng = random.Random(1)
outcomes = set()
for count in (1, 2, 7, 30, 120):
    card, names = make_card(count)
    for threshold in (0, 10**9, 0, 100, 0):
        outcomes.add(check_apply(card, names, rng, 0.1, threshold))
assert outcomes == {False, True}

# Without pins the search has the most to try, both on a flat card and on a nested one.
card, names = make_card(1000)
assert check_apply(card, names, rng, 0, 0) and check_apply(card, names, rng, 0, 0)
assert check_limit(card, names, 10**6, 0) > 3
assert check_limit(card, names, 3, 10**9) == 3
check_obstacles(card, names)

for count in (40, 500):
    card, names = make_card(count)
    for threshold in (10**9, 0, 10**8):
        names = check_changes(card, names, rng, threshold)
check_odd_sources(*make_card(4))

# The proofs take the program's reading of a card on trust, and so does its check of the draft.
outcomes = set()
for number in range(25):
    card, names = Path(f"card by hand {number}"), []
    fill_by_hand(card, names, rng, 4)
    for name in SKIPPED_FILES:
        (card / name).touch()
    (card / SYSTEM_FOLDER).mkdir()
    for _ in range(2):
        outcomes.add(check_apply(card, names, rng, 0.1, 0, most_plays=10**6))
assert outcomes == {False, True}

card, names = make_card(3)
check_link(card, names[0])

check_lost_titles(*make_card(300))
check_recovery(*make_card(2000))
check_too_many(*make_card(100_000))
