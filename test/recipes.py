#!/usr/bin/env python3
"""Runs README.md's own commands, as they're printed there, beside the built program, $PROGRAM."""
import fcntl
import itertools
import os
import random
import re
import subprocess
import textwrap
import time
from pathlib import Path

from program import PROGRAM, run, start

README = (Path(__file__).resolve().parent.parent / "README.md").read_text()


def recipe(pattern):
    blocks = re.findall(r"(?:^    .*\n)+", README, re.MULTILINE)
    [block] = [block for block in blocks if re.search(pattern, block)]
    return textwrap.dedent(block)


def enter_new_room(name):
    room = TOP / name / "room"
    room.mkdir(parents=True)
    os.chdir(room)


def waiting():
    return sorted(line.split()[0] for line in run("list", "sales").splitlines())


def without_times_or_sizes(text):
    """A message's size depends on how many digits its time has."""
    return re.sub(r"\d{4}-\d\d-\d\dT[\d:]{8}Z|\d+(?= bytes)", "?", text)


def examples_print_what_is_shown():
    enter_new_room("examples")
    tools = Path("..").resolve()
    (tools / "mailroom").symlink_to(PROGRAM)

    def shell(pattern):
        env = {"PATH": f"{tools}:{os.environ['PATH']}"}
        return subprocess.check_output(["sh", "-ec", recipe(pattern)], env=env, text=True)

    for commands, sample in [("mailroom deliver", "^ *kept:"), ("mailroom log", "P-17 since")]:
        printed = without_times_or_sizes(shell(commands))
        assert printed.endswith(without_times_or_sizes(recipe(sample))), printed

    shell("touch")
    assert run("deliver", "sales", "A") == "#5001 Parcel A has arrived\n"


def start_repair(edit):
    """Returns once the editor is open. That runs `edit` on "$1" when it's sent a line."""
    editor = Path("../vi").resolve()
    editor.write_text(f"#!/bin/sh -e\necho open\nread -r line\n{edit}\n")
    editor.chmod(0o755)
    repair = subprocess.Popen(
        ["sh", "-c", recipe(r"\bvi\b")],
        env={"PATH": f"{editor.parent}:{os.environ['PATH']}"},
        stdin=subprocess.PIPE,
        stdout=subprocess.PIPE,
        text=True,
    )
    assert repair.stdout.readline() == "open\n"
    return repair


def deliveries_outlast_a_save_like_vims():
    enter_new_room("vim")
    run("deliver", "sales", "A")
    repair = start_repair('mv "$1" "$1~"; sleep 1; cat "$1~" > "$1"; rm "$1~"')
    parcels = [f"N-{index:02}" for index in range(20)]
    deliveries = [start("deliver", "sales", parcel) for parcel in parcels]
    time.sleep(0.2)
    repair.communicate("\n")
    assert [delivery.wait() for delivery in deliveries] == [0] * 20
    assert waiting() == ["A", *parcels]


# The ways that an editor may put the file `text` in place of "$1". Each pauses halfway.
SAVES = {
    "in place": ': > "$1"; sleep 0.2; cat text > "$1"',
    "by a rename": 'cp text new; mv new "$1"; sleep 0.2',
    "with a backup": 'mv "$1" "$1~"; sleep 0.2; cat text > "$1"; rm "$1~"',
    "after a removal": 'rm "$1"; sleep 0.2; cat text > "$1"',
}


def other_group():
    """One that our files wouldn't get anyway, if this user has one."""
    others = [os.getgid() + 1] if os.getuid() == 0 else set(os.getgroups()) - {os.getgid()}
    return min(others, default=os.getgid())


def everyone_waits_for_a_repair(saves, exit_code):
    enter_new_room(f"{saves}, exit {exit_code}")
    for parcel in "ABCD":
        run("deliver", "sales", parcel)
    run("collect", "sales", "D")
    mailbox = Path("sales.mbox")
    mailbox.write_text(mailbox.read_text().replace("Parcel A", "Parcel ?"))
    os.chown(mailbox, -1, other_group())
    mailbox.chmod(0o660)

    steps = ["umask 077", 'sed "s/Parcel ?/Parcel A/" "$1" > text', *map(SAVES.get, saves)]
    repair = start_repair("\n".join([*steps, "echo saved", "read -r line", f"exit {exit_code}"]))
    parcels = [f"N-{index}" for index in range(5)]
    waiters = [start("deliver", "sales", parcel) for parcel in parcels]
    waiters += [start("collect", "sales", "B"), start("compact", "sales")]
    time.sleep(0.2)
    print(file=repair.stdin, flush=True)
    assert repair.stdout.readline() == "saved\n"
    assert all(waiter.poll() is None for waiter in waiters), f"saved {saves}: not all waited"

    repair.communicate("\n")
    assert repair.returncode == exit_code
    assert all(waiter.wait() == 0 for waiter in waiters)
    assert waiting() == (["A"] if saves and exit_code == 0 else []) + ["C", *parcels]
    assert (mailbox.stat().st_gid, mailbox.stat().st_mode & 0o7777) == (other_group(), 0o660)


def start_archiving():
    return subprocess.Popen(["sh", "-c", recipe("archive")], stdout=subprocess.DEVNULL)


def numbers_kept():
    """Those of the notices and marks in the mailbox, the history and the archives."""
    text = "".join(path.read_text() for path in Path("..").rglob("*.mbox"))
    numbers = re.findall(r"^X-Mailroom: \S+ \d+ (\d+) \S+ \w+ A$", text, re.MULTILINE)
    return sorted(map(int, numbers))


def collect_one():
    run("deliver", "sales", "A")
    run("collect", "sales", "A")


def archiving_waits_for_a_compaction():
    enter_new_room("waiting")
    collect_one()
    run("compact", "sales")
    collect_one()
    with open("sales.mbox") as mailbox:
        fcntl.flock(mailbox, fcntl.LOCK_EX)
        compactor = start("compact", "sales")
        while subprocess.run(["flock", "-n", ".sales.lock", "true"]).returncode == 0:
            time.sleep(0.01)
        archiver = start_archiving()
        time.sleep(0.2)
        assert archiver.poll() is None

    assert compactor.wait() == 0 and archiver.wait() == 0
    assert os.listdir("history/sales") == ["000002-through-4.mbox"]
    assert numbers_kept() == [1, 2, 3, 4]


def archiving_loses_nothing_beside_killed_compactions():
    enter_new_room("killed")
    collect_one()
    run("compact", "sales")
    for _ in range(30):
        collect_one()
        compactor = start("compact", "sales")
        time.sleep(random.uniform(0, 0.01))
        archiver = start_archiving()
        compactor.kill()
        assert compactor.wait() in (0, -9) and archiver.wait() == 0

    run("compact", "sales")
    assert numbers_kept() == list(range(1, 63))


TOP = Path.cwd()
examples_print_what_is_shown()
for count in range(3):
    for saves in itertools.product(SAVES, repeat=count):
        everyone_waits_for_a_repair(saves, exit_code=0)
everyone_waits_for_a_repair(["in place"], exit_code=1)
deliveries_outlast_a_save_like_vims()
archiving_waits_for_a_compaction()
archiving_loses_nothing_beside_killed_compactions()
