#!/usr/bin/env python3
# Runs the built program on drives whose shapes would make a naive search take quadratic time.
import itertools
import os
import subprocess

COUNT = 10_000


def write(path, contents):
    os.makedirs(os.path.dirname(path), exist_ok=True)
    with open(path, "w") as file:
        file.write(contents)


def expect_summary(top, summary, *options):
    command = [os.environ["PROGRAM"], *options, top]
    run = subprocess.run(command, capture_output=True, text=True, check=True, timeout=120)
    assert run.stdout.splitlines()[-1] == summary, (top, run.stdout[-500:])


def cpu_seconds(top, summary):
    before = os.times()
    expect_summary(top, summary, "--near", "0")
    after = os.times()
    user = after.children_user - before.children_user
    return user + after.children_system - before.children_system


# Every folder contains every other.
for n in range(COUNT):
    write(f"renamed/{n}/name{n}", "same")
expect_summary(
    "renamed", "Scanned 10,000 files in 10,001 folders: 39.1 KiB wasted in 9,999 findings."
)
expect_summary("renamed", "Left out 9,999 smaller findings.", "--min", "5")

# The same again, but they're all one file, which has one real copy.
write("links/file", "same")
write("links/real-copy", "same")
for n in range(COUNT):
    os.mkdir(f"links/{n}")
    os.link("links/file", f"links/{n}/name{n}")
expect_summary("links", "Scanned 2 files in 10,001 folders: 4 B wasted in 1 finding.")

# The first container of each folder of links is a real copy, which is itself extra.
write("replaced/a/copy/y", "same")
write("replaced/a/x", "same")
for n in range(COUNT):
    os.makedirs(f"replaced/b{n}/s")
    os.link("replaced/a/x", f"replaced/b{n}/s/one{n}")
    os.link("replaced/a/x", f"replaced/b{n}/two{n}")
expect_summary("replaced", "Scanned 2 files in 20,003 folders: 4 B wasted in 1 finding.")

# The files have the same size and the same samples, and come in pairs.
for n in range(COUNT // 2):
    write(f"alike/{n}", "x" * 5000 + f"{n // 2:05}" + "x" * 15_475)
expect_summary("alike", "Scanned 5,000 files in 1 folder: 48.8 MiB wasted in 2,500 findings.")

# Each folder has its own pick of a few common files, so none contains another. The files are holes,
# to spare the disk. These folders are near each other, which versions.py tests.
picks = list(itertools.combinations(range(1, 19), 6))
for n, sizes in enumerate(picks):
    for size in sizes:
        write(f"packs/{n}/{size}", "")
        os.truncate(f"packs/{n}/{size}", size)
searched = cpu_seconds(
    "packs", "Scanned 111,384 files in 18,565 folders: 0 B wasted in 18 findings."
)

# With a file of its own, a folder needs no search for a container.
for n in range(len(picks)):
    write(f"packs/{n}/own{n}", "")
plain = cpu_seconds("packs", "Scanned 129,948 files in 18,565 folders: 0 B wasted in 18 findings.")
assert searched < 3 * plain, (searched, plain)

# Snapshots of one folder that differ only in a name all contain each other. Their real copy comes
# last, and without it they all stay.
for name in "ab":
    write(f"moved/0/{name}", name)
for n in range(1, COUNT // 2):
    os.mkdir(f"moved/{n}")
    os.link("moved/0/a", f"moved/{n}/a")
    os.link("moved/0/b", f"moved/{n}/b{n}")
for name in ["a", "own"]:
    write(f"moved/real/{name}", name)
expect_summary("moved", "Scanned 4 files in 5,002 folders: 1 B wasted in 1 finding.")
write("moved/real/b", "b")
expect_summary("moved", "Scanned 5 files in 5,002 folders: 2 B wasted in 5,000 findings.")
