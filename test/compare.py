#!/usr/bin/env python3
# Compares many grants with the built program, $PROGRAM. Trying every pair of them would take hours.
import json
import os
import pathlib
import random
import subprocess

count = 100_000
order = list(range(count))
random.Random(1).shuffle(order)


def run(*arguments):
    done = subprocess.run([os.environ["PROGRAM"], *arguments], capture_output=True, timeout=120)
    assert done.stderr == b"", done.stderr
    return done.returncode, done.stdout.decode().splitlines()


def files():
    return {path: (path.stat().st_mtime_ns, path.stat().st_size) for path in pathlib.Path().rglob("*")}


# Compares the old grants with sheets that have the new ones in another order.
def compare(name, old, new):
    pathlib.Path("old.json").write_text(json.dumps({"grants": [old(n) for n in range(count)]}))
    pathlib.Path("new.json").write_text(json.dumps({"grants": [new(n) for n in order]}))
    assert run("to-csv", "new.json", name) == (0, [])
    before = files()
    outcome = run("compare", "old.json", name)
    assert files() == before, "comparing changed a file"
    return outcome


def report(lines_for, tally):
    lines = sorted(line for at, n in enumerate(order) for line in lines_for(n, f"row {at + 2}"))
    return 4, [*lines, f"{len(lines)} differences; grants: {tally}, 0 unchanged"]


nameless = lambda n: {"place": [{"name": "Ely"}, {"name": f"{n}"}]}
assert compare("nameless", nameless, nameless) == (0, ["no differences"])

twin = lambda n: {"id": "G1"}
assert compare("twins", twin, twin) == (0, ["no differences"])

assert compare("retitled", lambda n: {"title": f"A{n}"}, lambda n: {"title": f"B{n}"}) == report(
    lambda n, row: [
        f'grants[no id]: removed {{"title":"A{n}"}}',
        f'grants[no id]: added {{"title":"B{n}"}} (grants.csv, {row}, column B)',
    ],
    f"{count} added, {count} removed, 0 changed",
)

with_zeros = lambda zeros: lambda n: {"id": f"G{n}", "r": [{"number": f"{zeros}{n}"}]}
assert compare("damaged", with_zeros("00"), with_zeros("")) == report(
    lambda n, row: [
        f'grants[id "G{n}"]/r[no id]/number: changed "00{n}" to "{n}" '
        f"(r.csv, {row}, column B) [zeros lost]"
    ],
    f"0 added, 0 removed, {count} changed",
)
