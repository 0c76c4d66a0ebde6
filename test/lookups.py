#!/usr/bin/env python3
"""Runs $PROGRAM's lookups on ten years of history, into a full pipe and beside compactions."""
import random
import resource
import subprocess
import time
from concurrent.futures import ThreadPoolExecutor
from datetime import date, timedelta
from pathlib import Path

from program import PROGRAM, numbers_in, run, start

DAYS = [date(2017, 1, 1) + timedelta(days) for days in range(3653)]


def crc32c(text):
    crc = 0xFFFFFFFF
    for byte in text.encode():
        crc ^= byte
        for _ in range(8):
            crc = (crc >> 1) ^ (0x82F63B78 if crc & 1 else 0)
    return crc ^ 0xFFFFFFFF


def message(number, day, event):
    before, after = "From mailroom\nX-Mailroom: ", f" 0 {number} {day}T09:00:00Z {event}\n\n\n"
    return f"{before}{crc32c(before + after):08x}{after}"


def write_ten_years():
    folder = Path("history/stores")
    folder.mkdir(parents=True)
    Path("stores.mbox").touch()
    for index, day in enumerate(DAYS):
        last = 2 * index + 2
        text = message(last - 1, day, "notice A") + message(last, day, "collected A")
        # Run numbers start again each year, as if the folder had been archived and put back.
        (folder / f"{index % 365 + 1:06}-through-{last}.mbox").write_text(text)


def ten_years_need_few_open_files():
    def limit():
        resource.setrlimit(resource.RLIMIT_NOFILE, (64, 64))

    traced = run("trace", "stores", "A", preexec_fn=limit)
    assert numbers_in(traced) == list(range(1, 2 * len(DAYS) + 1))
    assert run("log", "stores", preexec_fn=limit).splitlines() == [
        f"A since {day}T09:00:00Z, 0 reminders, collected {day}T09:00:00Z" for day in DAYS
    ]


def numbers_go_on_from_ten_years():
    Path("stores.mbox").write_text(message(1, DAYS[0], "notice B"))
    assert numbers_in(run("deliver", "stores", "B")) == [2 * len(DAYS) + 1]
    Path("stores.mbox").write_text("")


def unread_output_holds_nobody_up(*lookup):
    expected = run(*lookup)
    with subprocess.Popen([PROGRAM, *lookup], stdout=subprocess.PIPE, text=True) as paged:
        first_line = paged.stdout.readline()
        run("--wait", "0s", "deliver", "stores", "A")
        run("--wait", "0s", "collect", "stores", "A")
        run("--wait", "0s", "compact", "stores")
        assert paged.poll() is None
        assert first_line + paged.stdout.read() == expected
    assert paged.returncode == 0


def lookups_are_right_beside_killed_compactions():
    names = []

    def collect_one():
        run("deliver", "sales", "A")
        run("collect", "sales", "A", "--by", str(len(names)))
        names.append(str(len(names)))

    def compact_and_kill():
        while not clerk.done():
            with start("compact", "sales") as job:
                time.sleep(random.uniform(0, 0.02))
                job.kill()
            assert job.returncode in (0, -9)

    collect_one()
    with ThreadPoolExecutor(3) as pool:
        clerk = pool.submit(lambda: [collect_one() for _ in range(200)])
        compactors = [pool.submit(compact_and_kill) for _ in range(2)]
        while not clerk.done():
            acknowledged = len(names)
            numbers = numbers_in(run("trace", "sales", "A"))
            assert numbers == list(range(1, len(numbers) + 1)) and len(numbers) >= 2 * acknowledged
            lines = run("log", "sales", stderr=subprocess.STDOUT).splitlines()
            logged = [int(line.split(" by ")[1]) for line in lines]
            assert logged == list(range(len(logged))) and len(logged) >= acknowledged
        for job in [clerk, *compactors]:
            job.result()


def name_has_to_be_utf8():
    run("deliver", "legal", "A")
    command = [PROGRAM, "collect", "legal", "A", "--by", b"Zo\xeb"]
    assert subprocess.run(command, stderr=subprocess.DEVNULL).returncode == 2
    assert run("log", "legal") == ""


write_ten_years()
ten_years_need_few_open_files()
numbers_go_on_from_ten_years()
unread_output_holds_nobody_up("trace", "stores", "A")
unread_output_holds_nobody_up("log", "stores")
lookups_are_right_beside_killed_compactions()
name_has_to_be_utf8()
