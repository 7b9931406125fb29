#!/usr/bin/env python3
"""Renames and undoes on a real disk, and judges by its inode numbers and by where Linux takes links."""
import os
import random
import shutil
import subprocess
import time

PROGRAM = os.environ["PROGRAM"]
NAMES = [b"a", b"a b", b"a_b", b"a  b", b"-a", b"a\nb", b"caf\xe9", b'" to "', b"\x1b[2J\\", b"*",
         b"\xf4\x8f\xbb\xa9 x", b"a b.tar.gz", b"a_b.tar.gz", b"x" * 253 + b" y"]
MISREAD = set(NAMES) - {b"a", b"a_b", b"a_b.tar.gz"}


def run(*arguments):
    out = subprocess.run([PROGRAM, *arguments], capture_output=True, timeout=60)
    assert out.stderr == b"", (arguments, out.stderr)
    return out.returncode, out.stdout.decode().splitlines()


def touch(path):
    os.close(os.open(path, os.O_CREAT | os.O_WRONLY))


def inodes(top):
    """Maps each path below the top to its inode number."""
    found, pending = {}, [top]
    while pending:
        for entry in os.scandir(pending.pop()):
            found[entry.path] = entry.inode()
            if entry.is_dir(follow_symlinks=False):
                pending.append(entry.path)
    return found


def link_ends(paths):
    """Maps the inode of each working link to the inode that it leads to."""
    return {inode: os.stat(path).st_ino for path, inode in paths.items()
            if os.path.islink(path) and os.path.exists(path)}


def make_random_tree(top, rng):
    os.mkdir(top)
    folders, paths = [top], [top]
    for _ in range(30):
        folder = rng.choice(folders)
        path = folder + b"/" + rng.choice(NAMES)
        if os.path.lexists(path):
            continue
        other = rng.choice(paths)
        kind = rng.choice(["file", "pipe", "folder", "folder", "link", "link"])
        if kind == "folder":
            os.mkdir(path)
            folders.append(path)
        elif kind == "link":
            os.symlink(rng.choice([os.path.relpath(other, folder), os.path.abspath(other),
                                   os.path.abspath(b"alias/" + other), rng.choice(NAMES) + b"/.."]), path)
        else:
            (touch if kind == "file" else os.mkfifo)(path)
        paths.append(path)


def check_random_tree(seed):
    top, log = b"tree%d" % seed, f"log{seed}"
    make_random_tree(top, random.Random(seed))
    before = inodes(top)
    ends = link_ends(before)
    dry_code, dry_lines = run("--rename", log, "--dry-run", top)
    assert inodes(top) == before and not os.path.exists(log), seed

    code, lines = run("--rename", log, top)
    assert (dry_code, dry_lines) == (code, lines + ["Dry run: nothing was changed."]), seed
    after = inodes(top)
    assert sorted(after.values()) == sorted(before.values()), seed
    assert ends.items() <= link_ends(after).items(), seed
    kept = [line for line in lines if line.startswith("kept ")]
    assert code == min(len(kept), 1) and all(line.endswith(" needs it") for line in kept), seed
    assert sum(line.startswith("[") for line in run(top)[1]) == len(kept), seed
    assert os.stat(log).st_mode & 0o777 == 0o600, seed
    assert open(log, encoding="utf-8", newline="").read().replace("\n", "").isprintable(), seed

    assert run("--undo", log, top)[0] == 0 and inodes(top) == before, seed


def check_skipping(seed):
    """Skips some names in the tree that check_random_tree has made."""
    top, log = b"tree%d" % seed, f"skipping{seed}"
    skips = random.Random(seed).sample(NAMES, 3)
    options = [word for name in skips
               for word in ([b"--skip=" + name] if name.startswith(b"-") else [b"--skip", name])]
    before = inodes(top)
    ends = link_ends(before)
    skipped = {inode: path for path, inode in before.items() if set(path.split(b"/")) & set(skips)}
    count = sum(before.get(os.path.dirname(path)) not in skipped for path in skipped.values())
    totals, count_line = run(*options, top)[1][-2:]
    assert (int(totals.split()[0]), count_line) == (len(before) - len(skipped), f"{count} skipped."), seed

    code, lines = run("--rename", log, *options, top)
    after = inodes(top)
    names = {inode: os.path.basename(path) for path, inode in after.items()}
    assert all(names[inode] == os.path.basename(path) for inode, path in skipped.items()), seed
    assert ends.items() <= link_ends(after).items(), seed
    kept = sum(line.startswith("kept ") for line in lines)
    assert (code, lines[-1]) == (min(kept, 1), count_line), seed
    left = [path for path, inode in after.items() if inode not in skipped and names[inode] in MISREAD]
    assert len(left) == kept, seed

    # A kept name is skipped from now on if a folder above it was given one of the skipped names.
    findings = sum(line.startswith("[") for line in run(*options, top)[1])
    assert findings == sum(set(path.split(b"/")).isdisjoint(skips) for path in left), seed
    assert run("--undo", log, top)[0] == 0 and inodes(top) == before, seed


def check_long_paths():
    """The paths are far longer than Linux takes in one call, and too deep to walk a name at a time."""
    start = os.getcwd()
    for name in ["deep"] + ["a b"] * 3000:
        os.mkdir(name)
        os.chdir(name)
    os.chdir(start)
    before = run("deep")
    assert run("--rename", "deep.log", "deep")[1][-1] == "3,000 renamed, 0 kept."
    assert run("deep") == (0, ["3,000 names surveyed, none misread."])
    assert run("--undo", "deep.log", "deep")[1][-1] == "3,000 restored, 0 kept."
    assert run("deep") == before
    subprocess.run(["rm", "-r", "deep"], check=True)


def kill_once(is_partway, *arguments):
    process = subprocess.Popen([PROGRAM, *arguments], stdout=subprocess.DEVNULL)
    while process.poll() is None and not is_partway():
        time.sleep(0.001)
    process.kill()
    process.wait()


def check_campus():
    """It has 300,000 names, and each run has a minute. Links to one file are quick to make."""
    for student in range(1000):
        home = f"campus/s{student}"
        os.makedirs(f"{home}/My Work")
        touch(f"{home}/notes")
        for i in range(112):
            os.link(f"{home}/notes", f"{home}/notes{i}.txt")
        for i in range(185):
            os.link(f"{home}/notes", f"{home}/My Work/essay {i} (final).doc")
    before = inodes("campus")
    assert run("--rename", "skipped.log", "--skip", "My Work", "--skip", "notes", "campus") == (
        0, ["0 renamed, 0 kept.", "2,000 skipped."])
    assert run("--rename", "campus.log", "campus")[1][-1] == "186,000 renamed, 0 kept."
    assert run("campus") == (0, ["300,000 names surveyed, none misread."])
    assert run("--undo", "campus.log", "campus")[1][-1] == "186,000 restored, 0 kept."
    assert inodes("campus") == before

    kill_once(lambda: os.path.exists("campus/s8/My_Work"), "--rename", "killed.log", "campus")
    kill_once(lambda: os.path.exists("campus/s9/My Work"), "--undo", "killed.log", "campus")
    assert run("--undo", "killed.log", "campus")[0] == 0 and inodes("campus") == before
    shutil.rmtree("campus")


os.symlink(".", "alias")
for seed in range(200):
    check_random_tree(seed)
    check_skipping(seed)
check_long_paths()
check_campus()
