#!/usr/bin/env python3
"""Times the survey of a campus on which one large folder has a wildcard in its name.

Each run is held against one with a plain name in its place, so the machine's speed doesn't matter.
"""
import os
import shutil
import subprocess
import time


def make_files(folder, names):
    """Links to one file are quick to make, but a file may have only so many."""
    os.makedirs(folder, exist_ok=True)
    for number, name in enumerate(names):
        if number % 1000 == 0:
            open(first := f"{folder}/{name}", "w").close()
        else:
            os.link(first, f"{folder}/{name}")


def run(home, name, options, seconds):
    """Returns the output, while the home's large folder has this name."""
    os.rename(f"{home}/large", f"{home}/{name}")
    out = subprocess.run([os.environ["PROGRAM"], *options, "campus"], stdout=subprocess.PIPE, timeout=seconds)
    os.rename(f"{home}/{name}", f"{home}/large")
    assert out.returncode in (0, 1), (name, out)
    return out.stdout.decode()


def time_allowed(home):
    start = time.monotonic()
    run(home, "MNIST 28 x 28", [], 60)
    return 3 + 10 * (time.monotonic() - start)


def check_large_folder():
    """A folder of 100,000 files is surveyed and skipped under three names that people really use."""
    make_files("campus/s0/large/data", [f"{i}.jpg" for i in range(100000)])
    seconds = time_allowed("campus/s0")
    for name, rank, new_name in [("MNIST 28 * 28", "folder", "MNIST_28_28"), ("*** OLD ***", "folder", "OLD"),
                                 ("My Site [old]", "harmless", "My_Site_old")]:
        assert run("campus/s0", name, [], seconds).endswith(f"120,002 names surveyed, 1 misread: 1 {rank}.\n")
        assert run("campus/s0", name, ["--rename", "log", "--dry-run", "--skip", "data"], seconds).startswith(
            f'renamed "s0/{name}" to "{new_name}"\n1 renamed, 0 kept.\n1 skipped.\n')
    shutil.rmtree("campus/s0/large")


def check_other_layouts():
    """Wherever the wildcard is, however the files are laid out and owned, and whatever else they hit."""
    for student in range(20000):
        os.mkdir(f"campus/s{student}/data")
    make_files("campus/s1", [f"{i}.jpg" for i in range(5000)])
    make_files("campus/s0/large", [f"{i}.jpg" for i in range(5000)])
    make_files("campus/s0/large/data", [form % i for form in ["%d.png", "img %d.png"] for i in range(5000)])
    for i in range(5000):
        make_files(f"campus/s0/large/d{i}", ["index.html"])
        make_files(f"campus/s0/large/week{i} notes", ["a", "b", "c"])
        if os.geteuid() == 0:
            os.chown(f"campus/s0/large/d{i}/index.html", 1000 + i, -1)

    seconds = time_allowed("campus/s0")
    for name in ["a * b", "a *", "* *", "a s?*", "a [!a]* b", "a [old] b", "a * #b", "a * s1", "a * ", "a\n*"]:
        run("campus/s0", name, ["--at-least", "folder"], seconds)

    os.rename("campus/s0/large", "campus/large")
    for name in ["*", "*** OLD ***", "[old]"]:
        run("campus", name, ["--at-least", "folder"], seconds)


for student in range(20000):
    os.makedirs(f"campus/s{student}")
check_large_folder()
check_other_layouts()
shutil.rmtree("campus")
