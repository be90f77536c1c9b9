#!/usr/bin/env python3
"""Joins runs on one card by pipes, where neither may keep the other waiting for its turn."""
import os
import subprocess
import time
from pathlib import Path

NAMES = [f"{number:03} {'aviso ' * 35}.mp3" for number in range(500)]


def start(*arguments, **streams):
    return subprocess.Popen([os.environ["PROGRAM"], *arguments], **streams)


def output_of(*arguments):
    command = [os.environ["PROGRAM"], *arguments]
    return subprocess.run(command, stdout=subprocess.PIPE, timeout=30, check=True).stdout


def check_piped_counts(command):
    """As in `renest counts card | add-the-plays | renest apply card /dev/stdin`."""
    pipes = {"stdin": subprocess.PIPE, "stdout": subprocess.PIPE}
    with start(command, "card", "/dev/stdin", "--threshold=0", **pipes) as reader:
        time.sleep(0.5)  # The end of a pipeline may well start first.
        buttons, _ = reader.communicate(output_of("counts", "card"))
    assert reader.returncode == 0 and buttons.count(b"\n") == len(NAMES) + 1


os.mkdir("card")
for name in NAMES:
    Path("card", name).touch()

for command in ("plan", "apply"):
    check_piped_counts(command)
