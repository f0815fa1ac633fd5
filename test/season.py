#!/usr/bin/env python3
"""Puts a long season through the built program: 100,000 points from 200 setups, at coordinates the
size of UTM's, read with an instrument's noise. One marker is entered wrongly, and then corrected.

The journal is written here, since recording it would wait for the disk 100,000 times."""
import csv
import json
import math
import os
import random
import subprocess
import zlib

PROGRAM = os.environ["PROGRAM"]
A, B = (812000.0, 8523000.0, -20.0), (812200.0, 8523000.0, -8.0)
rng = random.Random(1)


def survey(*arguments, lines=""):
    subprocess.run(
        [PROGRAM, "site", *arguments], input=lines, text=True, check=True, stdout=subprocess.DEVNULL
    )


def somewhere():
    return (A[0] + rng.uniform(0, 200), A[1] + rng.uniform(10, 100), rng.uniform(-30, 0))


def sighting(name, station, zero, ground):
    east, north, rise = (ground[axis] - station[axis] for axis in range(3))
    level = math.hypot(east, north)
    noise = lambda: rng.gauss(0, 2 / 3600)
    reading = {
        "horizontal": f"{(math.degrees(math.atan2(east, north)) - zero + noise()) % 360:.5f}",
        "zenith": f"{abs(math.degrees(math.atan2(level, rise + 1.5)) + noise()):.5f}",
        "distance": round(math.hypot(level, rise + 1.5) + rng.gauss(0, 0.001), 4),
        "target_height": 1.5,
    }
    return {"name": name, "reading": reading, "note": ""}


def marker(name, position):
    return {"marker": dict(zip(["name", "east", "north", "height"], [name, *position]))}


def errors_in_export(folder):
    survey("export", folder)
    with open(f"{folder}/confirmed.csv") as file:
        return [
            math.dist(truth[row["point"]], [float(row[axis]) for axis in ("east", "north", "height")])
            for row in csv.DictReader(file)
        ]


truth = {}
events = [marker("A", A), marker("B", (B[0], B[1] + 1, B[2]))]
for _ in range(200):
    station, zero = somewhere(), rng.uniform(0, 360)
    check = lambda: [{"check": sighting(n, station, zero, p)} for n, p in (("A", A), ("B", B))]
    events += ["moved"] + check()
    for _ in range(10):
        for _ in range(50):
            name = f"P{len(truth)}"
            truth[name] = somewhere()
            events.append({"point": sighting(name, station, zero, truth[name])})
        events += ["restart"] + check()

survey("init")
with open("site/journal", "a") as journal:
    for number, event in enumerate(events, 1):
        body = json.dumps({"number": number, "time": "2027-01-09T12:00:00Z", "event": event})
        journal.write(f"{zlib.crc32(body.encode()):08x} {body}\n")

assert max(errors_in_export("before")) > 0.5
survey("correct", "B", *map(str, B))
survey("record", lines="moved\n")
survey("status")
errors = errors_in_export("after")
assert len(errors) == len(truth), len(errors)
assert max(errors) < 0.02, max(errors)
