#!/usr/bin/env python3
"""Holds Ctrl-C down while an apply fails and is undone.

The simulated machine can only send a signal at a file operation, and not between two of them.
"""
import os
import signal
import subprocess
from pathlib import Path

NAMES = [f"aviso {number:03}.mp3" for number in range(300)]


def stop_midway(card):
    """Starts an apply, and returns it stopped among its moves, or None if it was too quick."""
    card.mkdir()
    for name in NAMES:
        (card / name).write_text(name)
    command = [os.environ["PROGRAM"], "apply", card, "counts.csv", "--threshold=0"]
    apply = subprocess.Popen(command, stdout=subprocess.DEVNULL, stderr=subprocess.DEVNULL)
    while (card / NAMES[0]).exists():
        assert apply.poll() is None or not (card / NAMES[0]).exists(), "nothing was moved"

    apply.send_signal(signal.SIGSTOP)
    if apply.returncode is None:
        os.waitid(os.P_PID, apply.pid, os.WSTOPPED | os.WEXITED | os.WNOWAIT)
    if (card / NAMES[-1]).exists():
        return apply
    apply.kill()
    apply.wait()


rows = [f"{name},{500 if name == NAMES[-1] else 0},no\n" for name in NAMES]
Path("counts.csv").write_text("recording,plays,pinned\n" + "".join(rows))

undone = 0
for attempt in range(100):
    card = Path(f"card {attempt}")
    if apply := stop_midway(card):
        (card / "nuevo.mp3").touch()
        apply.send_signal(signal.SIGCONT)
        while apply.poll() is None:
            apply.send_signal(signal.SIGINT)
        assert sorted(os.listdir(card)) == NAMES + ["nuevo.mp3"], "recordings were left hidden"
        undone += 1
        if undone == 5:
            break
assert undone > 0, "apply was never stopped in time"
