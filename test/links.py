#!/usr/bin/env python3
# Gives the built program, $PROGRAM, drawn tangles of links. Only a real run shows what the runtime
# itself prints. Python's own view of each tangle says what's right.
import collections
import errno
import os
import pathlib
import random
import subprocess

rng = random.Random(1)
files = ["s/in.txt", "s/sub/in.txt", "in.txt", "s2/in.txt", "s2/s/in.txt", "s2/s/more.csv"]
links = ["s/more.csv", "s/a", "s/sub/b"]
places = [*files, *links, "s", "s/sub", "s/a/in.txt", "s/a/b", "s/sub/b/in.txt", "s/gone", "gone"]


def draw_target(top, link, folder):
    place = rng.choice(places)
    return rng.choice([
        os.path.relpath(place, os.path.dirname(link)),
        os.path.relpath(place, os.path.dirname(link)),
        f"{top}/{place}",
        f"{top}//./{place}",
        f"{os.path.join(top, folder)}/{os.path.relpath(place, 's')}",
        "/".join(rng.choices(["..", ".", "s", "sub", "a", "b", "in.txt"], k=rng.randint(1, 4))),
    ])


# Says whether the way to a path ever goes outside the folder, which has each of `names`.
def leaves(path, names, depth=0):
    parent, name = os.path.split(path)
    if path in names or depth > 45:
        return False
    if path == "/" or leaves(parent, names, depth):
        return True
    if not os.path.isdir(parent):
        return False
    parent = os.path.realpath(parent)
    if name == "..":
        return parent == names[0]
    link = os.path.join(parent, name)
    if not os.path.islink(link):
        return False
    target = pathlib.PurePath(parent, os.readlink(link))
    return leaves(str(target), names, depth + 1)


outcomes = collections.Counter()
start = os.path.realpath(".")
for number in range(1_000):
    top = f"{start}/{number}"
    os.makedirs(f"{top}/s/sub")
    os.makedirs(f"{top}/s2/s")
    os.chdir(top)
    os.symlink("s", "alias")
    pathlib.Path("s/grants.csv").write_text("id\nG1\n")
    pathlib.Path("old.json").write_text('{"grants":[{"id":"G1"}]}')
    for name in files:
        pathlib.Path(name).write_text(f"id,from\nG1,{name}\n")

    folder = rng.choice(["s", "s", "./s", "alias", f"{top}/s", f"{top}/alias"])
    for link in links:
        os.symlink(draw_target(top, link, folder), link)

    command = rng.choice([["to-json", folder], ["compare", "old.json", folder]])
    done = subprocess.run([os.environ["PROGRAM"], *command], capture_output=True, text=True)
    story = (command, {link: os.readlink(link) for link in links}, done)
    sheet = f'grantsheets: "{folder}/more.csv"'
    if leaves(f"{top}/s/more.csv", [f"{top}/s", os.path.abspath(folder)]):
        outcome, message = "out", f"{sheet} is a link that leads out of the folder\n"
    else:
        try:
            source = pathlib.Path("s/more.csv").read_text().split(",")[-1].strip()
            outcome, message = "read", ""
        except OSError as error:
            reason = {
                errno.ENOENT: "no such file or folder",
                errno.EISDIR: "it's a folder",
                errno.ENOTDIR: "it isn't a folder",
                errno.ELOOP: "the path or the operation is invalid",
            }[error.errno]
            outcome, message = "broken", f"{sheet}: {reason}\n"

    outcomes[outcome] += 1
    assert done.stderr == message, story
    if outcome == "read":
        assert source.startswith("s/") and f'"{source}"' in done.stdout, story
    else:
        assert (done.returncode, done.stdout) == (2, ""), story

assert min(outcomes[kind] for kind in ["out", "read", "broken"]) >= 50, outcomes

# The examples in src/links.stet, with the rare links that README.md says are misjudged.
top = f"{start}/examples"
for folder in ["work/s", "other/s", "other/alias", "other/shared/sheets"]:
    os.makedirs(f"{top}/{folder}")
    pathlib.Path(f"{top}/{folder}/grants.csv").write_text("id\nG1\n")
    pathlib.Path(f"{top}/{folder}/x.csv").write_text("id\nG1\n")
os.chdir(f"{top}/work")
os.symlink("s", "alias")
os.symlink("../other/shared", "shared")

read, out, denied = "", " is a link that leads out of the folder", ": access is denied"
for folder, target, outcome in [
    ("alias", "work/s", read),
    (f"{top}/work/alias", "work/alias", read),
    ("s", "other/s", out),
    ("alias", "work/alias", read),
    ("alias", "other/alias", denied),
    ("shared/sheets", "work/shared/sheets", out),
    (f"{top}/work/shared/sheets", "work/shared/sheets", read),
]:
    os.symlink(f"{top}/{target}/x.csv", f"{folder}/more.csv")
    done = subprocess.run([os.environ["PROGRAM"], "to-json", folder], capture_output=True, text=True)
    last_line = [f'grantsheets: "{folder}/more.csv"{outcome}'] if outcome else []
    assert (done.returncode, done.stderr.splitlines()[-1:]) == (2 if outcome else 0, last_line), done
    os.remove(f"{folder}/more.csv")
