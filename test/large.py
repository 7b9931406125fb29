#!/usr/bin/env python3
"""Surveys a large ordinary tree, and trees that a student could make to slow the survey down."""
import os
import subprocess


def touch(path):
    os.close(os.open(path, os.O_CREAT | os.O_WRONLY))


def expect_summary(top, summary):
    out = subprocess.run([os.environ["PROGRAM"], top], stdout=subprocess.PIPE, timeout=50)
    last_line = out.stdout.decode().splitlines()[-1]
    assert (out.returncode, last_line) == (1, summary), (top, out.returncode, last_line)


def flat(top, names):
    os.mkdir(top)
    for name in names:
        touch(f"{top}/{name}")


def long_links(top, count, target):
    for i in range(39):
        os.symlink("./" * 2040 + (f"chain{i - 1}" if i else target), f"{top}/chain{i}")
    for i in range(count):
        os.symlink("chain38", f"{top}/link{i}")


def nested(top, folders, files=()):
    start = os.getcwd()
    for name in [top] + folders:
        os.mkdir(name)
        os.chdir(name)
    for name in files:
        touch(name)
    os.chdir(start)


for student in range(500):
    os.makedirs(f"campus/s{student}/My Work")
    for i in range(49):
        touch(f"campus/s{student}/notes{i}.txt")
        touch(f"campus/s{student}/My Work/essay {i} (final).doc")
expect_summary("campus", "50,000 names surveyed, 25,000 misread: 25,000 harmless.")

# Every name hits all the others.
flat("stars", (f"* {i}" for i in range(2000)))
expect_summary("stars", "2,000 names surveyed, 2,000 misread: 2,000 own.")

# Every name is a pattern that has to be tried on all the others.
flat("sets", (f"[2024]song{i}.mp3" for i in range(5000)))
expect_summary("sets", "5,000 names surveyed, 5,000 misread: 5,000 harmless.")

# Every name hits 300 links, each of which takes 80,000 steps to follow.
flat("links", (f"* {i}" for i in range(300)))
long_links("links", 300, "gone")
expect_summary("links", "639 names surveyed, 300 misread: 300 own.")

# The path of every file is a pattern that passes through all such links.
nested("through", ["x *"], map(str, range(600)))
long_links("through", 300, ".")
expect_summary("through", "940 names surveyed, 1 misread: 1 folder.")

# Every name has the greatest length, and wants the same replacement.
flat("alike", ("a" * 240 + f"{i:015b}".replace("0", " ").replace("1", "\t") for i in range(20000)))
expect_summary("alike", "20,000 names surveyed, 20,000 misread: 20,000 harmless.")

# The paths are far longer than Linux takes in one call.
nested("deep", ["a long name with spaces"] * 500)
expect_summary("deep", "500 names surveyed, 500 misread: 500 harmless.")

# Each file's path has 10,000 different pieces, which are cut off in 201 folders.
wordy = [" ".join(f"{depth * 50 + i:04x}" for i in range(50)) for depth in range(200)]
nested("wordy", ["x* y"] + wordy, map(str, range(1600)))
expect_summary("wordy", "1,801 names surveyed, 201 misread: 1 folder, 200 harmless.")

# Each of 300 folders cuts off a wildcard that hits 3,000 files, on the paths of 2,000 misread names.
nested("starry", ["a f* b"] * 300, (f"x {i}" for i in range(2000)))
for i in range(3000):
    touch(f"starry/f{i}")
expect_summary("starry", "5,300 names surveyed, 2,300 misread: 300 own, 2,000 harmless.")
subprocess.run(["rm", "-r", "deep", "wordy", "starry"], check=True)
