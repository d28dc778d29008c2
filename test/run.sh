#!/bin/sh
# Tests the output and exit codes of the built program, $PROGRAM. It runs in an empty folder.
set -eu

# Runs a command, saves what it prints in the files out and err, and checks its exit code.
expect_exit() {
  expected_code=$1
  shift
  code=0
  "$@" > out 2> err || code=$?
  if [ "$code" != "$expected_code" ]; then
    echo "$*: expected exit code $expected_code, but got $code: $(cat err)"
    exit 1
  fi
}

expect_text() {
  grep -qF -- "$2" "$1" || { echo "expected '$2' in $1, but got: $(cat "$1")"; exit 1; }
}

example=$(dirname "$0")/../example
february='--from 2027-02-01 --to 2027-02-28 --zone Europe/Berlin'

# The machine's own zone plays no part.
export TZ=PST8PDT,M3.2.0,M11.1.0
expect_exit 0 "$PROGRAM" $february --client ann@client.example < "$example/work.ics"
diff "$example/february.ics" out

expect_exit 2 "$PROGRAM" --from 2027-02-01 --to 2027-02-28 < "$example/work.ics"
expect_text err --zone

echo 'Subject,Start Date' > export.csv
expect_exit 1 "$PROGRAM" $february export.csv
expect_text err 'line 1: expected BEGIN:VCALENDAR'

expect_exit 2 "$PROGRAM" $february missing
expect_text err 'no such file or folder'

expect_exit 0 "$PROGRAM" --help
expect_text out usage
