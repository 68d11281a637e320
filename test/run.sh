#!/bin/sh
# Tests the output and exit codes of the built program, $PROGRAM. It runs in an empty folder.
set -eu

# Runs a command, saves what it prints in the files out and err, and checks its exit code.
expect_exit() {
  expected_code=$1
  shift
  code=0
  "$@" > out 2> err || code=$?
  if [ "$code" != "$expected_code" ]; then
    echo "$*: expected exit code $expected_code, but got $code: $(cat err)"
    exit 1
  fi
}

expect_text() {
  grep -qF -- "$2" "$1" || { echo "expected '$2' in $1, but got: $(cat "$1")"; exit 1; }
}

printf 'stations: 1\nloaded: white\n2027-01-11 | Tees | red\n' > in
expect_exit 0 "$PROGRAM" in
expect_text out 'Station 1: wash out white, load red'

# Every write to /dev/full fails as it does on a full disk. A short sheet is only written at its
# end, and a long one fails partway through.
to_full_disk() { "$@" > /dev/full; }
{ cat in; yes '2027-01-12 | Bags | red' | head -n 20000; } > long
for file in in long; do
  expect_exit 3 to_full_disk "$PROGRAM" "$file" --orders 0
  expect_text err 'inkplan: the sheet is incomplete: '
done

echo 'Monday | Bags | red' >> in
expect_exit 1 "$PROGRAM" in
expect_text err 'line 4: "Monday"'

expect_exit 2 "$PROGRAM" missing
expect_text err 'no such file or folder'

expect_exit 0 "$PROGRAM" --help
expect_text out usage
