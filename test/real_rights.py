#!/usr/bin/env python3
"""Surveys a real disk that has two owners, and folders that can't be listed or searched."""
import ctypes
import os
import re
import subprocess

PR_CAPBSET_DROP, CAP_DAC_OVERRIDE, CAP_DAC_READ_SEARCH = 24, 1, 2
ANN, BOB = 1001, 1002


def obey_modes():
    """The program that's started next is still root's, but gives up its right to ignore modes."""
    for right in [CAP_DAC_OVERRIDE, CAP_DAC_READ_SEARCH]:
        if ctypes.CDLL(None).prctl(PR_CAPBSET_DROP, right, 0, 0, 0) != 0:
            raise PermissionError


def make(path, owner):
    os.makedirs(os.path.dirname(path), exist_ok=True)
    open(path, "w").close()
    os.chown(path, owner, -1)


def survey(*arguments):
    """Returns the exit code, the findings' headings and what's on standard error."""
    out = subprocess.run([os.environ["PROGRAM"], *arguments], capture_output=True, text=True,
                         preexec_fn=obey_modes)
    return out.returncode, re.findall(r"^\[.*", out.stdout, re.MULTILINE), out.stderr


def expect(got, *wanted):
    assert got == wanted, (got, wanted)


def check_owners():
    make("owners/essay", BOB)
    make("owners/essay 2", BOB)
    make("owners/my essay", ANN)
    expect(survey("owners"), 1, ['[other] "my essay"', '[own] "essay 2"'], "")
    expect(survey("owners", "--at-least", "other"), 1, ['[other] "my essay"'], "")

    # It's the folder that cuts off ./My, which is somebody else's only to the file in it.
    make("blame/My", ANN)
    make("blame/My Docs/a b", 0)
    os.chown("blame/My Docs", ANN, -1)
    expect(survey("blame"), 1, ['[other] "My Docs"', '[harmless] "My Docs/a b"'], "")

    # A link's own owner counts, and so does that of what it leads to.
    make("links/thesis", BOB)
    make("links/ann's copy", ANN)
    make("links/bob's copy", BOB)
    os.symlink("thesis", "links/copy")
    os.lchown("links/copy", ANN, -1)
    expect(survey("links"), 1, ['[other] "ann\'s copy"', '[other] "bob\'s copy"'], "")


def check_unreadable():
    make("unlisted/ann/x /etc", ANN)
    expect(survey("unlisted", "--at-least", "own"), 1, ['[unchecked] "ann/x "'], "")
    os.chmod("unlisted/ann/x ", 0)
    expect(survey("unlisted", "--at-least", "own"), 3, ['[unchecked] "ann/x "'],
           'misread: can\'t read "ann/x ": access is denied\n')

    make("unsearched/ann/\x1b/a", ANN)
    make("unsearched/ann/\x1b b", ANN)
    os.chmod("unsearched/ann", 0o444)
    expect(survey("unsearched"), 3, [r'[folder] "ann/\x1b b"'],
           'misread: can\'t read "ann/\\x1b": access is denied\n'
           'misread: can\'t read "ann/\\x1b b": access is denied\n')


def main():
    try:
        make("probe/file", ANN)
        subprocess.run(["true"], preexec_fn=obey_modes)
    except (OSError, subprocess.SubprocessError):
        with open(os.environ["SKIP_FILE"], "w") as file:
            file.write("only root can give files away")
        return

    check_owners()
    check_unreadable()


main()
