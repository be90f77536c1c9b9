#!/usr/bin/env python3
"""Joins runs on one card by pipes, where neither may keep the other waiting for its turn."""
import os
import subprocess
import time
from pathlib import Path

NAMES = [f"{number:03} {'aviso ' * 35}.mp3" for number in range(500)]


def start(*arguments, **streams):
    return subprocess.Popen([os.environ["PROGRAM"], *arguments], **streams)


def output_of(*arguments):
    command = [os.environ["PROGRAM"], *arguments]
    return subprocess.run(command, stdout=subprocess.PIPE, timeout=30, check=True).stdout


def check_piped_counts(command):
    """As in `renest counts card | add-the-plays | renest apply card /dev/stdin`."""
    pipes = {"stdin": subprocess.PIPE, "stdout": subprocess.PIPE}
    with start(command, "card", "/dev/stdin", "--threshold=0", **pipes) as reader:
        time.sleep(0.5)  # The end of a pipeline may well start first.
        buttons, _ = reader.communicate(output_of("counts", "card"))
    assert reader.returncode == 0 and buttons.count(b"\n") == len(NAMES) + 1


def check_slow_reader(*arguments):
    """The table is more than a pipe holds, and its reader wants a turn before it reads on."""
    with start(*arguments, stdout=subprocess.PIPE) as writer:
        first = writer.stdout.read(1)
        output_of("recover", "card")
        table = first + writer.stdout.read()
    assert writer.returncode == 0 and len(table) > 100_000


os.mkdir("card")
for name in NAMES:
    Path("card", name).touch()
Path("counts.csv").write_bytes(output_of("counts", "card").replace(b",0,no", b",100,no"))

for command in ("routes", "counts"):
    check_slow_reader(command, "card")
for command in ("plan", "apply"):
    check_slow_reader(command, "card", "counts.csv", "--threshold=0")
    check_piped_counts(command)
