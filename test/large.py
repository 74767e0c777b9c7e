#!/usr/bin/env python3
# Takes many grants through the built program, $PROGRAM, and checks them with Python's own readers.
# An argument sets how many.
import csv
import json
import os
import pathlib
import random
import subprocess
import sys

count = int(sys.argv[1]) if len(sys.argv) > 1 else 20_000
random.seed(1)


def grant(n):
    return {
        "id": f"360G-{n:07}",
        "title": f'The "{n}" café',
        "description": "Repairs, heating\r\nand a ramp 😀. " * 5,
        "amountAwarded": f"NUMBER{n}.10NUMBER",
        "currency": "GBP",
        "awardDate": "2024-03-01",
        "fundingOrganization": [{"id": "GB-CHC-000001", "name": "The Fund"}],
        "recipientOrganization": [
            {
                "id": f"{r:03}",
                "name": f"Recipient {r} of {n}",
                "location": [{"id": "1", "name": f"Place {r} of {n}", "latitude": 53.8}],
            }
            for r in range(1 + n % 2)
        ],
        "unfamiliar": {"flag": n % 3 == 0, "mixed": [None, "", "007", 7, [], {}][n % 6]},
        "@note": ["", "'", "''"][n % 3] + "=+-@\t\r0"[n % 7] + "1",
        "balance": -n,
    }


def load(path):
    exact = lambda digits: ("number", digits)
    return json.loads(pathlib.Path(path).read_bytes(), parse_float=exact, parse_int=exact)


def run(*arguments):
    subprocess.run([os.environ["PROGRAM"], *arguments], check=True)


text = json.dumps({"title": "Ours", "grants": [grant(n) for n in range(count)]})
pathlib.Path("in.json").write_text(text.replace('"NUMBER', "").replace('NUMBER"', ""))
original = load("in.json")

run("to-csv", "in.json", "sheets")
run("to-json", "sheets", "back.json")
assert load("back.json") == original, "the round trip changed something"

# Check that no text looks like a formula, shuffle each sheet, and save it as a spreadsheet might.
for path in pathlib.Path("sheets").iterdir():
    with open(path, newline="", encoding="utf-8") as file:
        headings, *rows = csv.reader(file, strict=True)
    texts = [text for row in rows for name, text in zip(headings, row) if name != "balance:number"]
    assert not any(text.startswith(tuple("=+-@\t\r")) for text in headings + texts), path
    random.shuffle(rows)
    with open(path, "w", newline="", encoding="utf-8-sig") as file:
        csv.writer(file, quoting=csv.QUOTE_ALL).writerows([headings, *rows])

run("to-json", "sheets", "shuffled.json")
shuffled = load("shuffled.json")
shuffled["grants"].sort(key=lambda item: item["id"])
for each in shuffled["grants"]:
    each["recipientOrganization"].sort(key=lambda item: item["id"])
assert shuffled == original, "shuffling the sheets changed something"

# Give every grant a second title, a stray cell and a row with no parent. All have to be reported.
with open("sheets/grants.csv", newline="", encoding="utf-8-sig") as file:
    ids = [row[0] for row in csv.reader(file)][1:]
lines = ["id,title"]
expected = [f"grantsheets: {3 * count:,} problems, so no JSON was written"]
for index, id in enumerate(ids):
    lines += [f"{id},Other,stray", f"lost-{id},"]
    row = len(lines) - 1
    title = json.dumps(grant(int(id[5:]))["title"], ensure_ascii=False)
    expected += [
        f'cells disagree about grants[id "{id}"]/title:',
        f"  grants.csv, row {index + 2}, column B: {title}",
        f'  more.csv, row {row}, column B: "Other"',
        f"more.csv, row {row}, column C: this cell's column has no heading",
        f"more.csv, row {row + 1}, column A: this row has no parent: "
        f'there is no grants[id "lost-{id}"]',
    ]
pathlib.Path("sheets/more.csv").write_text("\n".join(lines))

refused = subprocess.run([os.environ["PROGRAM"], "to-json", "sheets"], capture_output=True)
assert (refused.returncode, refused.stdout) == (1, b""), "sheets with problems weren't refused"
assert sorted(refused.stderr.decode().splitlines()) == sorted(expected), "the report is wrong"

# Thousands of lists, each with a home of its own.
lists = {f"list{n}": [{"id": "1", "note": None, "inner": [{"x": 1}]}] for n in range(2_000)}
pathlib.Path("wide.json").write_text(json.dumps({"grants": [{"id": "G1", **lists}]}))
run("to-csv", "wide.json", "wide")
run("to-json", "wide", "wide-back.json")
assert load("wide-back.json") == load("wide.json"), "the wide round trip changed something"
