#!/usr/bin/env python3
"""Copies a job with the real `mv` and `cp` while the built recorder runs on it, and starts a second
recorder on the copy, for an instrument at E 140 N 230."""
import os
import subprocess

from program import PROGRAM, export, survey

TOP = os.getcwd()
FIRST_CHECK = ["check A 0 90 30 1.5", "check B 90 90 40 1.5"]
SECOND_CHECK = ["check A 270 90 40 1.5", "check B 180 90 30 1.5"]


def start(job):
    recorder = subprocess.Popen(
        [PROGRAM, job, "record"], stdin=subprocess.PIPE, stdout=subprocess.PIPE, bufsize=0
    )
    assert recorder.stdout.readline().startswith(b"saved ")
    return recorder


def enter(recorder, lines):
    """Waits for each line's reply, and gives up if the recorder has stopped."""
    for line in lines:
        if recorder.poll() is not None:
            return
        recorder.stdin.write(f"{line}\n".encode())
        if not recorder.stdout.readline():
            recorder.wait()


def map_of(job):
    rows = export(f"{job}.out", job=job)["confirmed"]
    return {row["point"]: (row["east"], row["north"]) for row in rows}


def play(folder, copying, copy):
    """Returns the two recorders' exit codes."""
    os.mkdir(f"{TOP}/{folder}")
    os.chdir(f"{TOP}/{folder}")
    survey("init")
    with start("site") as first:
        enter(first, ["marker A 100 230 50", "marker B 140 200 50"])
        subprocess.run(copying, shell=True, check=True)
        with start(copy) as second:
            enter(second, SECOND_CHECK + ["point gate 0 90 5 1.5"])
            enter(first, FIRST_CHECK + ["point wall 180 90 10 1.5"])
            enter(second, ["point stair 0 90 10 1.5"])
            enter(first, FIRST_CHECK)
            enter(second, SECOND_CHECK)

    return first.returncode, second.returncode


FIRST_MAP = {"wall": ("100.0000", "190.0000")}
SECOND_MAP = {"gate": ("140.0000", "235.0000"), "stair": ("140.0000", "240.0000")}

for folder, copying, copy in [
    ("restored", "mv site site.old; cp -a site.old site", "site"),
    ("linked", "cp -al site copy", "copy"),
]:
    exit_codes = play(folder, copying, copy)
    found = map_of("site")
    assert (exit_codes, found) == ((3, 0), SECOND_MAP), (folder, exit_codes, found)

assert play("copied", "cp -a site copy", "copy") == (0, 0)
assert (map_of("site"), map_of("copy")) == (FIRST_MAP, SECOND_MAP)
