#!/bin/sh
# Tests the output and exit codes of the built program, $PROGRAM. It runs in an empty folder.
set -eu

# Runs a command, saves what it prints in the files out and err, and checks its exit code.
expect_exit() {
  expected_code=$1
  shift
  code=0
  "$@" > out 2> err || code=$?
  if [ "$code" != "$expected_code" ]; then
    echo "$*: expected exit code $expected_code, but got $code: $(cat err)"
    exit 1
  fi
}

expect_text() {
  grep -qF -- "$2" "$1" || { echo "expected '$2' in $1, but got: $(cat "$1")"; exit 1; }
}

mkdir -p tree/ann
touch tree/ann/notes.txt
mkfifo tree/ann/pipe
ln -s / tree/ann/everything
ln -s tree link
expect_exit 0 "$PROGRAM" link
expect_text out '4 names surveyed'

# A name that's code isn't run, and bytes that aren't text are neither lost nor printed raw.
touch 'tree/$(touch ran)' "tree/$(printf 'a\033\377')" "tree/$(printf 'a\033\377 b')"
expect_exit 1 "$PROGRAM" tree
expect_text out '[code] "$(touch ran)"'
expect_text out '"a\x1b\xff" hits the file "a\x1b\xff"'
test ! -e ran
test ! -e tree/ran
test "$(LC_ALL=C tr -d '\n -~' < out | wc -c)" = 0

# Output that's lost is an error, which says whether names may have changed.
to_full_disk() { "$@" > /dev/full; }
expect_exit 2 to_full_disk "$PROGRAM" tree
expect_text err 'misread: the report is incomplete: '
expect_exit 2 to_full_disk "$PROGRAM" --rename log tree
expect_text err 'misread: the run is over, but its output is incomplete: '

expect_exit 2 "$PROGRAM" missing
expect_text err 'no such file or folder'

expect_exit 0 "$PROGRAM" --help
expect_text out usage
