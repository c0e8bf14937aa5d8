#!/bin/sh
# Tests the output and exit codes of the built program, $PROGRAM. It runs in an empty folder.
set -eu

# Runs a command, saves what it prints in the files out and err, and checks its exit code.
expect_exit() {
  expected_code=$1
  shift
  code=0
  "$@" > out 2> err || code=$?
  if [ "$code" != "$expected_code" ]; then
    echo "$*: expected exit code $expected_code, but got $code: $(cat err)"
    exit 1
  fi
}

expect_text() {
  grep -qF -- "$2" "$1" || { echo "expected '$2' in $1, but got: $(cat "$1")"; exit 1; }
}

printf 'id,prompt,answer\nspeak,I speak,(yo) habl[o]\n' > deck.csv
expect_exit 0 "$PROGRAM" mark deck.csv speak '¡Yo HABKO!'
expect_text out 'typo: yo hablo'

expect_exit 1 "$PROGRAM" mark deck.csv speak habló
expect_text out 'wrong ending'

# These files are as a spreadsheet saves them, with a byte-order mark and CR LF.
printf '\357\273\277id,prompt,answer\r\ndog,dog,Соба́к[а]\r\nhand,hand,рук[а]\r\n' > russian.csv
printf '\357\273\277date,card,typed\r\n2026-01-01,dog,собака\r\n2026-01-01,hand,РУКУ\r\n' > tries.csv
cat russian.csv tries.csv > before
expect_exit 0 "$PROGRAM" remark russian.csv tries.csv --keyboard russian --streak 1
expect_text out 'Wrongly counted as learned: 1'
expect_text out 'hand  hand    рука    РУКУ'
cat russian.csv tries.csv | cmp - before

if [ -w /dev/full ]; then
  expect_exit 3 sh -c '"$PROGRAM" remark russian.csv tries.csv > /dev/full'
  expect_text err 'the output is incomplete'
fi

expect_exit 2 "$PROGRAM" mark missing.csv speak hablo
expect_text err 'no such file or folder'

expect_exit 0 "$PROGRAM" --help
expect_text out usage
