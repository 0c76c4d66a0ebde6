"""Helpers for the scripts that run the built program, $PROGRAM."""
import os
import re
import subprocess

PROGRAM = os.environ["PROGRAM"]


def run(*arguments, body="", **options):
    """Runs a command that has to succeed, and returns what it printed."""
    return subprocess.check_output([PROGRAM, *arguments], input=body, text=True, **options)


def start(*arguments):
    return subprocess.Popen(
        [PROGRAM, *arguments], stdin=subprocess.DEVNULL, stdout=subprocess.DEVNULL
    )


def numbers_in(printed):
    return [int(number) for number in re.findall(r"^#(\d+)", printed, re.MULTILINE)]
