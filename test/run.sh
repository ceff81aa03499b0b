#!/bin/sh
# Tests the output and exit codes of the built program, $PROGRAM. It runs in an empty folder.
set -e

# Runs a command, saves what it prints in the files out and err, and checks its exit code.
expect_exit() {
  expected_code=$1
  shift
  code=0
  "$@" > out 2> err || code=$?
  if [ "$code" != "$expected_code" ]; then
    echo "$*: expected exit code $expected_code, but got $code: $(cat err)"
    exit 1
  fi
}

expect_text() {
  grep -qF -- "$2" "$1" || { echo "expected '$2' in $1, but got: $(cat "$1")"; exit 1; }
}

printf 'charity,budget,design\nhours,,3\nLibrary,7,2\n' > sheet.csv
expect_exit 0 "$PROGRAM" sheet.csv
expect_text out '7/3 (about 2.33)'
cat sheet.csv | "$PROGRAM" | diff out -

printf 'Zoo,5,0\n' | cat sheet.csv - > bad.csv
expect_exit 1 "$PROGRAM" bad.csv
expect_text err 'line 4: Zoo rates every skill 0'

if [ -w /dev/full ]; then
  expect_exit 3 sh -c '"$PROGRAM" sheet.csv > /dev/full'
  expect_text err 'the output is incomplete'
fi

expect_exit 2 "$PROGRAM" missing
expect_text err 'no such file or folder'

expect_exit 0 "$PROGRAM" --help
expect_text out usage
