#!/usr/bin/env python3
"""Compares the survey of random trees with what real shells, xargs and Linux do with their names.

The shells only print the words that they get. `eval` is only given names that can't start a program.
An argument sets the number of trees. They have two owners if this runs as root.
"""
import itertools
import os
import random
import re
import shutil
import stat
import subprocess
import sys

PARTS = [b"a", b"b", b"a", b"b", b" ", b" ", b"\t", b"\n", b"\r", b"*", b"?", b"[ab]", b"[!a]",
         b"[", b"]", b"\\", b"'", b'"', b"-", b".", b"..", "é".encode(), b"\xff"]
SET_PARTS = [b"a", b"b", b"-", b"-", b"^", b"!", b"[", b"]", b"\\", b":", b"=", b".", b"*", b"\xff",
             "é".encode(), "Ł".encode(), b"[=a=]", b"[.a.]", b"[:alpha:]", b"[:word:]", b"[:no:]"]
EVAL_PARTS = [b"a", b"b", b"a", b" ", b"'", b"'", b'"', b'"', b"''", b"'a b'", b'"*"', b"\\", b"*", b"?",
              b"[ab]", b"{", b"}", b",", b"{a,b}", b"{a..b}", b"{a}", b"~", b"a=", b":", b"#", b")"]
# Each number is how many of those parts a name may have.
GRAMMAR_PARTS = [(5, [b"a", b" ", b"(", b")"]),
                 (3, [b"a", b" a", b" ", b"\t", b"\r", b"(", b")", b"()", b"(a)", b"{", b"}", b"'", b"\\", b"=",
                      b"!", b"#", b";", b"&", b"|", b"`", b"$", b"<", b"\n"])]
BYTE_PARTS = [(7, [b"a", b" ", b"\\"]),
              (4, [b"a", b" ", b"\\", b"\x01", b"\x7f", b"\xc3", b"\xe9", b"\xa9"]),
              (3, [b"a", b"\t", b"\\", b"'", b"\x01", b"\x81", b"\xe2\x82", b"\xf0", b"\xff"])]
LINK_TARGETS = [b".", b"..", b"a", b"../b", b"b/a", b"gone"]

# Each prints the words that a command would get for $f.
SCRIPTS = {
    "split": "set -f; show $f; set +f",
    "wildcard": "IFS=; show $f; unset IFS",
    "unquoted": "show $f",
    "lines": """printf '%s\\n' "$f" | while IFS= read -r w; do show "$w"; done""",
    "read": """printf '%s\\n' "$f" | while read w; do show "$w"; done""",
    "xargs": """printf '%s\\n' "$f" | xargs -r printf '%s\\0' 2> /dev/null""",
}
SHELLS = [("dash", "C"), ("bash", "C"), ("bash", "C.UTF-8")]
RANKS = ["harmless", "own", "option", "code", "unchecked", "other", "folder"]
OTHER_HARMS = {"taken for an option": "option", "may make the shell run": "code",
               "may hit anything": "unchecked"}
NO_READING = {"victims": set(), "ranks": set()}
QUOTED = r'"(?:[^"\\]|\\.)*"'


def make_tree(rng, folder, depth):
    names = {b"".join(rng.choices(PARTS, k=rng.randint(1, 4))) for _ in range(14 >> depth)}
    for name in sorted((names | {b"a", b"b"}) - {b".", b".."}):
        path, roll = os.path.join(folder, name), rng.random()
        if roll < 0.4 and depth < 2:
            os.mkdir(path)
            make_tree(rng, path, depth + 1)
        elif roll < 0.5:
            os.symlink(rng.choice(LINK_TARGETS), path)
        else:
            open(path, "w").close()
        if os.geteuid() == 0:
            os.lchown(path, 1001 + (depth + sum(name)) % 2, -1)


def make_flat(top, names):
    os.makedirs(top)
    for name in set(names) - {b".", b".."}:
        open(os.path.join(top, name), "w").close()


def all_names(parts_by_count):
    return sorted({b"".join(chosen) for most, parts in parts_by_count for count in range(1, most + 1)
                   for chosen in itertools.product(parts, repeat=count)})


def entries(top):
    return sorted(os.path.join(folder, name)
                  for folder, folders, files in os.walk(top) for name in folders + files)


def real_words(shell, locale, script, jobs, stdin=None):
    """Returns the words for each job, which is a working folder and the text in $f."""
    program = f"""
        shopt -u globskipdots 2> /dev/null
        show() {{ for word; do printf '%s\\0' "$word"; done; }}
        while [ $# -gt 0 ]; do cd "$1"; f=$2; shift 2; {script}; printf 'END\\0'; done"""
    out = subprocess.run([shell, "-c", program, shell, *(part for job in jobs for part in job)],
                         env={**os.environ, "LC_ALL": locale}, input=stdin, stdout=subprocess.PIPE, check=True)
    return [[word for word in words.split(b"\0") if word]
            for words in out.stdout.split(b"END\0")[:-1]]


def real_victims(top, meant, folder, words):
    """The entries that Linux finds for the words, of those in the tree or above it."""
    found = set()
    for word in words:
        path = os.path.join(folder, word)
        if not os.path.lexists(path):
            continue
        entry = os.path.realpath(path)
        if os.path.islink(path):
            entry = os.path.join(os.path.realpath(os.path.dirname(path)), os.path.basename(path))
        if entry != meant:
            found |= {entry, os.path.realpath(entry)} if os.path.exists(entry) else {entry}
    return {entry for entry in found - {meant} if os.path.commonpath([entry, top]) in (entry, top)}


def real_rank(meant, victim):
    if stat.S_ISDIR(os.lstat(victim).st_mode):
        return RANKS.index("folder")
    return RANKS.index("own" if os.lstat(victim).st_uid == os.lstat(meant).st_uid else "other")


def unquote(text):
    return text[1:-1].encode().decode("unicode_escape").encode("latin-1")


def survey(top):
    """Returns each finding's new name and rank, and the readings by (mishandling, folder, text, entry).

    The entry is the finding's, since a path may be listed for several of the names in it. If shells
    differ, a name may have more readings, whose keys have a number added."""
    out = subprocess.run([os.environ["PROGRAM"], "--all", top], stdout=subprocess.PIPE)
    assert out.returncode in (0, 1), out
    renames, ranks, readings = {}, {}, {}
    for line in out.stdout.decode().split("\n"):
        if match := re.fullmatch(rf"\[(\w+)\] ({QUOTED})", line):
            entry = os.path.join(top, unquote(match[2]))
            assert entry not in ranks, line
            ranks[entry] = RANKS.index(match[1])
        elif match := re.fullmatch(rf"  rename to ({QUOTED})", line):
            renames[entry] = unquote(match[1])
        elif line.startswith("  bash's read may garble"):
            readings["garbled", None, None, entry] = {"entry": entry, "victims": set(),
                                                      "ranks": {RANKS.index("unchecked")}}
        elif match := re.fullmatch(rf"  ([a-z, ]+): (.+?), ({QUOTED}) becomes (.*)", line):
            folder = top if match[2] == "from the top" else os.path.dirname(entry)
            meant = os.path.normpath(os.path.join(folder, unquote(match[3])))
            words = [unquote(word) for word in re.findall(QUOTED, match[4]) if word != '""']
            reading = {"entry": entry, "words": words, "victims": set(), "ranks": {0},
                       "has_pattern": "pattern " in match[4]}
            for name in match[1].split(", "):
                key = name, folder, unquote(match[3]), entry
                readings[(*key, len(readings)) if key in readings else key] = reading
        elif match := re.match(rf"    {QUOTED} hits the [a-z ]+ ({QUOTED})(?: of user (\d+))?", line):
            victim = os.path.normpath(os.path.join(top, unquote(match[1])))
            assert os.path.lexists(victim), line
            assert not victim.startswith(top) or int(match[2]) == os.lstat(victim).st_uid, line
            reading["victims"].add(victim)
            reading["ranks"].add(real_rank(meant, victim))
        elif line.startswith("    ") and line != "    no other entry is hit":
            [rank] = [rank for words, rank in OTHER_HARMS.items() if words in line]
            reading["ranks"].add(RANKS.index(rank))
    return renames, ranks, readings


def reading_in_folder(readings, name, folder, text):
    return readings.get((name, folder, text, os.path.join(folder, text)))


def ranks_apart(top, pairs):
    """Ranks each name with nothing beside it but the folder that it's paired with, if there's one."""
    for number, (name, folder) in enumerate(pairs):
        make_flat(top + b"/%d" % number, [name])
        if folder:
            os.mkdir(top + b"/%d/" % number + folder)
    ranks = survey(top)[1]
    return [ranks.get(top + b"/%d/" % number + name, 0) for number, (name, _) in enumerate(pairs)]


def check_ranks(ranks, readings):
    """The worst findings come first, and each ranks as the worst harm that it lists does on disk."""
    assert list(ranks.values()) == sorted(ranks.values(), reverse=True)
    for entry, rank in ranks.items():
        listed = [max(each["ranks"]) for each in readings.values() if each["entry"] == entry]
        assert listed and rank == max(listed), (entry, rank, listed)


def jobs_for(top):
    return [(entry, folder, text) for entry in entries(top) for folder, text in
            [os.path.split(entry), (top, b"." + entry[len(top):])]]


def check_readings(top, ranks, readings):
    jobs = jobs_for(top)
    for name, script in SCRIPTS.items():
        # Only wildcards are modeled for a UTF-8 locale, and xargs is the same under any shell.
        shells = SHELLS[:{"wildcard": 3, "unquoted": 3, "xargs": 1}.get(name, 2)]
        answers = [real_words(*shell, script, [job[1:] for job in jobs]) for shell in shells]
        for (meant, folder, text), *words in zip(jobs, *answers, strict=True):
            listed = [each for key, each in readings.items() if key[:3] == (name, folder, text)]
            victims = [real_victims(top, meant, folder, each) for each in words]
            context = (name, folder, text, words, listed)

            # Where the shells disagree, the survey may side with any of them.
            certain, possible = set.intersection(*victims), set.union(*victims)
            worst = max((rank for entry, rank in ranks.items()
                         if (meant + b"/").startswith(entry + b"/")), default=0)
            assert all(real_rank(meant, victim) <= worst for victim in certain), context
            for reading in listed:
                assert reading["victims"] <= possible, context
                assert name in ("wildcard", "unquoted") or reading["words"] in words, context
            if text.startswith(b"./"):
                for other in readings.values():
                    if (meant + b"/").startswith(other["entry"] + b"/"):
                        certain -= other["victims"]
                assert not certain, (certain, context)
            elif listed:
                assert certain <= set.union(*(each["victims"] for each in listed)), context
            else:
                assert [text] in words, context


def check_sets(rng, top):
    """Whatever any one shell matches with a set is listed, or else the set is unchecked."""
    sets = [b"[" + b"".join(rng.choices(SET_PARTS, k=rng.randint(1, 4))) + b"]" for _ in range(150)]
    make_flat(top, sets + SET_PARTS + [part + b"]" for part in SET_PARTS])
    readings = survey(top)[2]
    jobs = [(top, text) for text in sets]
    for shell in SHELLS:
        for text, words in zip(sets, real_words(*shell, SCRIPTS["wildcard"], jobs), strict=True):
            reading = reading_in_folder(readings, "wildcard", top, text) or NO_READING
            missed = real_victims(top, os.path.join(top, text), top, words) - reading["victims"]
            assert not missed or RANKS.index("unchecked") in reading["ranks"], (shell, text, words)


def check_eval(rng, top):
    """Unless a name is reported as code, it hits just what eval makes it hit, in any shell."""
    names = [b"".join(rng.choices(EVAL_PARTS, k=rng.randint(1, 5))) for _ in range(150)]
    make_flat(top, names + [b"a", b"b", b"ab", b"a b", b"*"])
    readings = survey(top)[2]
    jobs = [(top, text) for text in names]
    for shell in SHELLS[:2]:
        answers = real_words(*shell, '(eval "show $f") 2> /dev/null', jobs)
        for text, words in zip(names, answers, strict=True):
            reading = reading_in_folder(readings, "eval", top, text)
            context = (shell, text, words, reading)
            if not reading:
                assert words == [text], context
            elif RANKS.index("code") not in reading["ranks"]:
                victims = real_victims(top, os.path.join(top, text), top, words)
                assert reading["victims"] == victims, context
                assert reading["has_pattern"] or reading["words"] == words, context


def check_code(top):
    """A name that ranks below code runs no command under eval, and leaves the next command as it was."""
    names = all_names(GRAMMAR_PARTS)
    ranks = ranks_apart(top, [(name, None) for name in names])
    mild = [name for name, rank in zip(names, ranks) if rank < RANKS.index("code")]
    script = """(PATH=; exec 3>&1; a() { printf 'RAN\\0' >&3; }
                 command eval "show $f"; show NEXT; wait) 2> /dev/null"""
    for shell in SHELLS[:2]:
        for name, words in zip(mild, real_words(*shell, script, [(top, name) for name in mild]), strict=True):
            assert b"RAN" not in words and words[-1:] == [b"NEXT"], (shell, name, words)


def check_listings(top, readings):
    """A name that gets mixed up with the next one in a listing is reported as unchecked."""
    jobs = [os.path.split(entry) for entry in entries(top)]
    for name in ["lines", "read", "xargs"]:
        listings = [(folder, text + b"\nNEXT") for folder, text in jobs]
        for job, words in zip(jobs, real_words(*SHELLS[0], SCRIPTS[name], listings), strict=True):
            if any(b"NEXT" in word and word != b"NEXT" for word in words):
                reading = reading_in_folder(readings, name, *job)
                assert RANKS.index("unchecked") in reading["ranks"], (name, job, words)


def check_endings(top):
    """Of all the ways for a name to end, just those that bash joins to the next line are findings."""
    names = [b"a" + bytes([first]) + b"\x98" * count for first in range(0x80, 0x100) for count in range(7)]
    make_flat(top, names)
    renames, ranks, readings = survey(top)
    for name in ["lines", "read"]:
        listings = [(top, text + b"\nNEXT") for text in names]
        for text, words in zip(names, real_words(*SHELLS[2], SCRIPTS[name], listings), strict=True):
            reading = reading_in_folder(readings, name, top, text) or NO_READING
            assert (words != [text, b"NEXT"]) == (RANKS.index("unchecked") in reading["ranks"]), (text, words)
    check_ranks(ranks, readings)
    check_renames(top, renames)


def check_reads(top):
    """A name isn't played down beside a folder whose name any shell reads in its place."""
    others = [form % bytes([byte]) for byte in range(1, 256) if byte != ord("/")
              for form in [b"a a%s ", b" %sa", b"a\\%sa", b"a%s\\\\"]]
    names = all_names(BYTE_PARTS) + others
    ranks = ranks_apart(top + b"/alone", [(name, None) for name in names])
    mild = [name for name, rank in zip(names, ranks) if rank < RANKS.index("code")]
    listing = b"".join(name + b"\nNEXT\n" for name in mild)
    pairs = set()
    for way, shell in itertools.product(["lines", "read"], SHELLS):
        [words] = real_words(*shell, SCRIPTS[way].split(" | ")[1], [(top, b"")], listing)
        answers = b"\0".join(words + [b""]).split(b"NEXT\0")[:-1]
        for name, answer in zip(mild, answers, strict=True):
            assert answer == b"" or answer.endswith(b"\0"), (shell, way, name, "is joined to the next")
            pairs |= {(name, word) for word in answer.split(b"\0") if word not in (b"", b".", b"..", name)}

    pairs = sorted(pairs)
    for pair, rank in zip(pairs, ranks_apart(top + b"/beside", pairs)):
        assert RANKS[rank] == "folder", (pair, RANKS[rank])


def check_renames(top, renames):
    count = len(entries(top))
    for entry in sorted(renames, reverse=True):  # A folder comes after what's in it.
        new_path = os.path.join(os.path.dirname(entry), renames[entry])
        assert not os.path.lexists(new_path), new_path
        os.rename(entry, new_path)
    assert len(entries(top)) == count and survey(top) == ({}, {}, {})

    new_names = sorted(set(renames.values()))
    for shell in SHELLS[:2]:
        for script in SCRIPTS.values():
            words = real_words(*shell, script, [(top, name) for name in new_names])
            assert words == [[name] for name in new_names], (shell, script)


def main():
    if not all(shutil.which(program) for program in ["bash", "dash", "xargs"]):
        with open(os.environ["SKIP_FILE"], "w") as file:
            file.write("bash, dash or xargs is missing")
        return

    for seed in range(int(sys.argv[1]) if len(sys.argv) > 1 else 8):
        # The folders above the top are empty, so that `..` leads nowhere that changes.
        top = os.path.realpath(f"{seed}/up/up/up/up/up/up/top").encode()
        os.makedirs(top)
        make_tree(random.Random(seed), top, 0)
        renames, ranks, readings = survey(top)
        check_readings(top, ranks, readings)
        check_listings(top, readings)
        check_ranks(ranks, readings)
        check_renames(top, renames)
        check_sets(random.Random(seed), top + b"-sets")
        check_eval(random.Random(seed), top + b"-eval")
    check_endings(os.path.realpath("endings").encode())
    check_code(os.path.realpath("code").encode())
    check_reads(os.path.realpath("reads").encode())


main()
