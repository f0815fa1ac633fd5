"""What the scripts share: running the built program, and reading its exports. This isn't a script
itself, so it has no #! line."""
import csv
import os
import subprocess

PROGRAM = os.environ["PROGRAM"]


def survey(*arguments, job="site", lines=""):
    """Runs one command to its end, which has to succeed."""
    subprocess.run(
        [PROGRAM, job, *arguments], input=lines, text=True, check=True, stdout=subprocess.DEVNULL
    )


def export(folder, job="site"):
    """Exports the job to a new folder, and returns the rows of each list, such as "confirmed"."""
    survey("export", folder, job=job)
    lists = {}
    for name in ("confirmed", "remeasure", "replaced"):
        with open(f"{folder}/{name}.csv") as file:
            lists[name] = list(csv.DictReader(file))

    return lists
