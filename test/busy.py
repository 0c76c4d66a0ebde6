#!/usr/bin/env python3
"""Runs the built program, $PROGRAM, against real locks, kills and a long mailbox."""
import fcntl
import mailbox
import os
import random
import signal
import time
from concurrent.futures import ThreadPoolExecutor
from pathlib import Path

from program import numbers_in, run, start


def subjects(path):
    found = [message["Subject"] for message in mailbox.mbox(path, create=False)]
    return [subject for subject in found if subject.startswith("Parcel")]


def has_open(process, file):
    links = Path(f"/proc/{process.pid}/fd").iterdir()
    return any(os.path.samestat(link.stat(), os.fstat(file.fileno())) for link in links)


def freeze_with_open(process, file):
    """A waiter reopens the mailbox at each try, so only a stopped one is sure to keep the file."""
    while True:
        process.send_signal(signal.SIGSTOP)
        assert os.WIFSTOPPED(os.waitpid(process.pid, os.WUNTRACED)[1])
        if has_open(process, file):
            return
        process.send_signal(signal.SIGCONT)
        time.sleep(0.01)


def waiter_moves_to_the_new_file():
    run("deliver", "legal", "A")
    run("collect", "legal", "A")
    with open("legal.mbox", "rb") as old:
        # A shared lock holds up the deliverer, and lets the compaction through.
        fcntl.flock(old, fcntl.LOCK_SH)
        old.read()
        waiter = start("--wait", "60s", "deliver", "legal", "B")
        try:
            freeze_with_open(waiter, old)
            assert run("compact", "legal").endswith("\nemptied: legal.mbox\n")
            assert os.fstat(old.fileno()).st_nlink == 0 and has_open(waiter, old)
            fcntl.flock(old, fcntl.LOCK_UN)
        finally:
            waiter.send_signal(signal.SIGCONT)

        assert waiter.wait() == 0
        assert old.read() == b""

    assert subjects("legal.mbox") == ["Parcel B has arrived"]


def nothing_is_lost_in_a_crowd():
    clerks, parcels_each = "abcd", 100

    def work(clerk):
        for index in range(parcels_each):
            run("deliver", "sales", f"{clerk}{index}", body="\nFrom a Mon Mar  1 09:00:00 2027\n")
            run("collect" if index % 2 else "remind", "sales", f"{clerk}{index}")

    def is_busy():
        return not all(worker.done() for worker in workers)

    def compact_and_kill():
        while is_busy():
            compactor = start("compact", "sales")
            if random.random() < 0.5:
                time.sleep(random.uniform(0, 0.02))
                compactor.kill()
            assert compactor.wait() in (0, -9)

    Path("sales.mbox").touch()
    with ThreadPoolExecutor(len(clerks) + 2) as pool:
        workers = [pool.submit(work, clerk) for clerk in clerks]
        compactors = [pool.submit(compact_and_kill) for _ in range(2)]
        shown = ""
        while is_busy():
            shown += run("read", "sales", "ann")
        for job in workers + compactors:
            job.result()

    run("compact", "sales")
    shown += run("read", "sales", "ann")
    numbers = numbers_in(shown)
    assert numbers == sorted(set(numbers))

    kept = subjects("sales.mbox")
    assert all(subject in shown for subject in kept)
    history = sorted(Path("history/sales").iterdir())
    retired = [subject for path in history for subject in subjects(path)]
    for clerk in clerks:
        for found, first, sequel in [(kept, 0, "is still waiting"), (retired, 1, "was collected")]:
            assert [subject for subject in found if subject.startswith(f"Parcel {clerk}")] == [
                f"Parcel {clerk}{index} {event}"
                for index in range(first, parcels_each, 2)
                for event in ("has arrived", sequel)
            ]


def long_mailbox_is_compacted():
    run("deliver", "stores", "done")
    run("collect", "stores", "done")
    path = Path("stores.mbox")
    finished = path.read_bytes() * 250_000
    path.write_bytes(finished)
    run("deliver", "stores", "crate", body="From here\n" * 2_000_000)
    crate = path.read_bytes()[len(finished):]

    assert "retired: 250,000 notices" in run("compact", "stores")
    assert path.read_bytes().startswith(crate)
    assert Path("history/stores/000001-through-3.mbox").read_bytes() == finished

    run("collect", "stores", "crate")
    path.write_bytes(finished + path.read_bytes())
    assert run("compact", "stores").endswith("\nemptied: stores.mbox\n")
    assert path.stat().st_size == 0
    assert run("deliver", "stores", "next") == "#5 Parcel next has arrived\n"


waiter_moves_to_the_new_file()
nothing_is_lost_in_a_crowd()
long_mailbox_is_compacted()
