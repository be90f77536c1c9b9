#!/usr/bin/env python3
"""Holds Ctrl-C down while an apply succeeds, and while one fails and is wholly or partly undone.

The simulated machine can only send a signal at a file operation, and not between two of them.
"""
import os
import signal
import subprocess
from pathlib import Path

NAMES = [f"aviso {number:03}.mp3" for number in range(300)]


def stop_midway(card):
    """Starts an apply, and returns it stopped among its moves, or None if it was too quick."""
    card.mkdir()
    for name in NAMES:
        (card / name).write_text(name)
    command = [os.environ["PROGRAM"], "apply", card, "counts.csv", "--threshold=0"]
    apply = subprocess.Popen(command, stdout=subprocess.DEVNULL, stderr=subprocess.PIPE)
    while (card / NAMES[0]).exists():
        assert apply.poll() is None or not (card / NAMES[0]).exists(), "nothing was moved"

    apply.send_signal(signal.SIGSTOP)
    if apply.returncode is None:
        os.waitid(os.P_PID, apply.pid, os.WSTOPPED | os.WEXITED | os.WNOWAIT)
    if (card / NAMES[-1]).exists():
        return apply
    apply.kill()
    apply.wait()


def hold_ctrl_c(apply):
    """Returns what the owner was told."""
    apply.send_signal(signal.SIGCONT)
    while apply.poll() is None:
        apply.send_signal(signal.SIGINT)
    return apply.stderr.read()


def check_undone(card, apply):
    (card / "nuevo.mp3").touch()
    hold_ctrl_c(apply)
    assert sorted(os.listdir(card)) == NAMES + ["nuevo.mp3"], "recordings were left hidden"


def check_partly_undone(card, apply):
    (card / NAMES[0]).write_text("newer")
    told = hold_ctrl_c(apply)
    assert sorted(os.listdir(card)) == [".renest"] + NAMES, "other recordings were left hidden"
    assert (card / NAMES[0]).read_text() == "newer"
    assert f"{NAMES[0]} is in a hidden recording's way".encode() in told


def check_rearranged(card, apply):
    told = hold_ctrl_c(apply)
    assert (card / f"300__{NAMES[-1]}").exists(), "the moves were cut short"
    assert b"has been rearranged" in told, "the routes changed without a word"


rows = [f"{name},{500 if name == NAMES[-1] else 0},no\n" for name in NAMES]
Path("counts.csv").write_text("recording,plays,pinned\n" + "".join(rows))

for check in (check_undone, check_partly_undone, check_rearranged):
    checked = 0
    for attempt in range(100):
        card = Path(f"{check.__name__} {attempt}")
        if apply := stop_midway(card):
            check(card, apply)
            checked += 1
            if checked == 5:
                break
    assert checked > 0, "apply was never stopped in time"
