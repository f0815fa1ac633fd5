#!/usr/bin/env python3
"""Puts a long season through the built program: 100,000 points from 200 setups, at coordinates the
size of UTM's, read with an instrument's noise. One marker is entered wrongly, and then corrected.
The season is played at ground scale, and again on UTM, which is only chosen at the end. A third
season takes back a hasty `moved` before each closing check, and a fourth numbers its points afresh
at each setup.

The journal is written here, since recording it would wait for the disk 100,000 times."""
import filecmp
import json
import math
import os
import random
import zlib

from program import export, survey

TOP = os.getcwd()
A, B = (812000.0, 8523000.0, -20.0), (812200.0, 8523000.0, -8.0)
rng = random.Random(1)


def somewhere():
    return (A[0] + rng.uniform(0, 200), A[1] + rng.uniform(10, 100), rng.uniform(-30, 0))


def sighting(name, station, zero, ground, scale):
    east, north, rise = (ground[axis] - station[axis] for axis in range(3))
    level = math.hypot(east, north) / scale
    noise = lambda: rng.gauss(0, 2 / 3600)
    reading = {
        "horizontal": f"{(math.degrees(math.atan2(east, north)) - zero + noise()) % 360:.5f}",
        "zenith": f"{abs(math.degrees(math.atan2(level, rise + 1.5)) + noise()):.5f}",
        "distance": round(math.hypot(level, rise + 1.5) + rng.gauss(0, 0.001), 4),
        "target_height": 1.5,
    }
    return {"name": name, "reading": reading, "note": ""}


def marker(name, position):
    return {"marker": dict(zip(["name", "east", "north", "height"], [name, *position]))}


def errors_in(lists, truth):
    return [
        math.dist(truth[int(row["record"])], [float(row[axis]) for axis in ("east", "north", "height")])
        for row in lists["confirmed"] + lists["replaced"]
    ]


def write_season(folder, scale, before_closing=(), names=100_000):
    """Starts a job in a new working folder, and returns where each record's point really is."""
    os.mkdir(f"{TOP}/{folder}")
    os.chdir(f"{TOP}/{folder}")
    truth = {}
    events = [marker("A", A), marker("B", (B[0], B[1] + 1, B[2]))]
    for _ in range(200):
        station, zero = somewhere(), rng.uniform(0, 360)
        sight = lambda name, ground: sighting(name, station, zero, ground, scale)
        check = lambda: [{"check": sight("A", A)}, {"check": sight("B", B)}]
        events += ["moved"] + check()
        for _ in range(10):
            for _ in range(50):
                ground = somewhere()
                events.append({"point": sight(f"P{len(truth) % names}", ground)})
                truth[len(events)] = ground
            events += [*before_closing, "restart"] + check()

    survey("init")
    with open("site/journal", "a") as journal:
        for number, event in enumerate(events, 1):
            body = json.dumps({"number": number, "time": "2027-01-09T12:00:00Z", "event": event})
            journal.write(f"{zlib.crc32(body.encode()):08x} {body}\n")

    return truth


def expect_all_in_place(folder, truth, replaced=0):
    lists = export(folder)
    errors = errors_in(lists, truth)
    assert len(errors) == len(truth), len(errors)
    assert max(errors) < 0.02, max(errors)
    assert len(lists["replaced"]) == replaced


truth = write_season("ground", scale=1)
assert max(errors_in(export("before"), truth)) > 0.5
survey("correct", "B", *map(str, B))
survey("record", lines="moved\n")
survey("status")
expect_all_in_place("after", truth)

survey("grid", "utm")
assert errors_in(export("wrong_grid"), truth) == []
survey("grid", "ground")
survey("export", "back")
for name in ("confirmed.csv", "remeasure.csv", "setups.csv"):
    assert filecmp.cmp(f"after/{name}", f"back/{name}", shallow=False), name

truth = write_season("utm", scale=1.0008)  # UTM's scale at A and B, to two parts in a million
survey("correct", "B", *map(str, B))
assert errors_in(export("wrong_grid"), truth) == []
survey("record", lines="grid 0.999\ngrid utm\n")
survey("status")
expect_all_in_place("after", truth)

truth = write_season("hasty", scale=1, before_closing=["moved", "moved", "stayed"])
survey("record", lines="moved\ncorrect B {} {} {}\nstayed\n".format(*B))
expect_all_in_place("after", truth)

truth = write_season("renumbered", scale=1, names=500)
survey("correct", "B", *map(str, B))
expect_all_in_place("after", truth, replaced=99_500)
