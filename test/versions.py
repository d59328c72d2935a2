#!/usr/bin/env python3
# Runs the built program on thousands of versions of one folder. Looking for near folders mustn't
# take much longer than not looking.
import itertools
import os
import subprocess

COUNT = 6000


def write(path, contents, modified=0):
    os.makedirs(os.path.dirname(path), exist_ok=True)
    with open(path, "w") as file:
        file.write(contents)
    os.utime(path, (modified, modified))


# Returns the report's lines, and the seconds that the program spent outside the system.
def run(*arguments):
    before = os.times().children_user
    command = [os.environ["PROGRAM"], *arguments]
    done = subprocess.run(command, capture_output=True, text=True, check=True, timeout=120)
    return done.stdout.splitlines(), os.times().children_user - before


# Returns the kept folder for each near one.
def near_pairs(top):
    _, plain = run("--near", "0", top)
    lines, searched = run("--near", "1000", top)
    assert searched < 2 * plain + 1, (top, searched, plain)
    return {near[9:]: keep[9:] for keep, near in zip(lines, lines[1:]) if near.startswith("  near")}


# Each version is newer than the one before, and is in a wrapper that's near no other.
for n in range(COUNT):
    for name in "abcd":
        write(f"wrapped/{n:05}/job/{name}", name)
    write(f"wrapped/{n:05}/job/plan", f"plan {n}", n)
newest = f"wrapped/{COUNT - 1:05}/job"
assert near_pairs("wrapped") == {f"wrapped/{n:05}/job": newest for n in range(COUNT - 1)}

# Each is near just the one before and the one after.
for n in range(COUNT):
    for edit in range(n, n + 5):
        write(f"chain/{n}/{edit % 5}", f"edit {edit}", edit)
assert near_pairs("chain") == {f"chain/{n}": f"chain/{n + 1}" for n in range(COUNT - 1)}

# Snapshots that share their files by hard links waste nothing.
for name in "abcd":
    write(f"snapshots/0/{name}", name)
for n in range(1, 2 * COUNT):
    write(f"snapshots/{n}/plan", f"plan {n}")
    for name in "abcd":
        os.link(f"snapshots/0/{name}", f"snapshots/{n}/{name}")
assert near_pairs("snapshots") == {}

# Each has its own pick of a few common files, and so is near a few dozen others.
picks = list(itertools.combinations(range(15), 6))
for n, names in enumerate(picks):
    for name in names:
        write(f"packs/{n}/{name}", f"file {name}", name)
assert len(near_pairs("packs")) == len(picks) - 1

# Each job's work is near its backup and the backup's parent, which makes a circle.
for n in range(COUNT // 3):
    for folder in ["work", "old", "old/backup"]:
        for name in "abcdefgh":
            write(f"circles/{n}/{folder}/{name}", f"{name} {n}")
    for time, folder in enumerate(["old/backup", "work"]):
        write(f"circles/{n}/{folder}/notes", f"notes {n}")
        write(f"circles/{n}/{folder}/plan", f"plan {time} {n}", time)
spared = {f"circles/{n}/old/backup": f"circles/{n}/work" for n in range(COUNT // 3)}
assert near_pairs("circles") == spared
