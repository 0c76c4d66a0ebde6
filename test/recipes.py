#!/usr/bin/env python3
"""Runs README.md's own commands, as they're printed there, beside the built program, $PROGRAM."""
import os
import re
import subprocess
import textwrap
import time
from pathlib import Path

PROGRAM = os.environ["PROGRAM"]
README = (Path(__file__).resolve().parent.parent / "README.md").read_text()


def recipe(pattern):
    blocks = re.findall(r"(?:^    .*\n)+", README, re.MULTILINE)
    [block] = [block for block in blocks if "flock" in block and re.search(pattern, block)]
    return textwrap.dedent(block)


def run(*arguments):
    return subprocess.check_output([PROGRAM, *arguments], input="", text=True)


def start(*arguments):
    return subprocess.Popen(
        [PROGRAM, *arguments], stdin=subprocess.DEVNULL, stdout=subprocess.PIPE, text=True
    )


def enter_new_room(name):
    room = TOP / name / "room"
    room.mkdir(parents=True)
    os.chdir(room)


def waiting():
    return sorted(line.split()[0] for line in run("list", "sales").splitlines())


def start_repair(edit):
    """Returns once the editor is open. That runs `edit` on "$1" when it's sent a line."""
    editor = Path("../vi").resolve()
    editor.write_text(f"#!/bin/sh -e\necho open\nread -r line\n{edit}\n")
    editor.chmod(0o755)
    repair = subprocess.Popen(
        ["sh", "-c", recipe(r"\bvi\b")],
        env={"PATH": f"{editor.parent}:{os.environ['PATH']}"},
        stdin=subprocess.PIPE,
        stdout=subprocess.PIPE,
        text=True,
    )
    assert repair.stdout.readline() == "open\n"
    return repair


def deliveries_outlast_a_save_like_vims():
    enter_new_room("vim")
    run("deliver", "sales", "A")
    repair = start_repair('mv "$1" "$1~"; sleep 1; cat "$1~" > "$1"; rm "$1~"')
    parcels = [f"N-{index:02}" for index in range(20)]
    deliveries = [start("deliver", "sales", parcel) for parcel in parcels]
    time.sleep(0.2)
    repair.communicate("\n")
    assert [delivery.wait() for delivery in deliveries] == [0] * 20
    assert waiting() == ["A", *parcels]


TOP = Path.cwd()
deliveries_outlast_a_save_like_vims()
