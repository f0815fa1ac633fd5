#!/usr/bin/env python3
"""Kills the built recorder again and again as sightings pour in, while another process corrects a
marker. Every sighting that was acknowledged has to be confirmed in the end."""
import subprocess

from program import PROGRAM, export, survey

CHECK = "check A 0 90 30 1.5\ncheck B 90 90 40 1.5\n"


def read_journal():
    with open("site/journal", "rb") as journal:
        return journal.read()


survey("init")
survey("record", lines="marker A 100 230 50\nmarker B 140 200 50\n")
acknowledged = set()
for run in range(20):
    before = read_journal()
    recorder = subprocess.Popen(
        [PROGRAM, "site", "record"], stdin=subprocess.PIPE, stdout=subprocess.PIPE, text=True
    )
    try:
        recorder.stdin.write(CHECK + "".join(f"point P{run}-{n} 180 90 10 1.5\n" for n in range(500)))
        recorder.stdin.flush()
        replies = [recorder.stdout.readline() for _ in range(4 + run)]
        if run % 2 == 1:
            survey("correct", "B", "140", "200", f"50.{run + 1:03}")
    finally:
        recorder.kill()
        recorder.wait()

    replies += recorder.stdout.readlines()
    acknowledged |= {reply.split()[2] for reply in replies if "is awaiting a check" in reply}
    assert read_journal().startswith(before), "the journal's earlier bytes changed"

survey("record", lines=CHECK)
rows = export("out")["confirmed"]

assert len(acknowledged) >= 200 and acknowledged <= {row["point"] for row in rows}

# B ended 20 mm higher, which lifts every point by half of that.
assert {(row["east"], row["north"], row["height"]) for row in rows} == {
    ("100.0000", "190.0000", "50.0100")
}
