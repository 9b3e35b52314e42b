#!/bin/sh
# Tests the output and exit codes of the built program, $PROGRAM. It runs in an empty folder.
set -eu

# Runs a command, saves what it prints in the files out and err, and checks its exit code.
expect_exit() {
  expected_code=$1
  shift
  code=0
  "$@" > out 2> err || code=$?
  if [ "$code" != "$expected_code" ]; then
    echo "$*: expected exit code $expected_code, but got $code: $(cat err)"
    exit 1
  fi
}

expect_text() {
  grep -qF -- "$2" "$1" || { echo "expected '$2' in $1, but got: $(cat "$1")"; exit 1; }
}

cat > sketch <<'END'
interval: 20
 +--1200--+
 | +----+ |
 | |    | |
 | +----+ |
 +--------+
END
printf 'interval: 20\n\n\nAaaaaa\n' > overlay

expect_exit 0 "$PROGRAM" sketch overlay
expect_text out '1220 m  deduced'
expect_text out 'Ascent 40 m, descent 0 m'

expect_exit 0 "$PROGRAM" sketch overlay --reverse
expect_text out 'Ascent 0 m, descent 40 m'

sed 's/+----+/+1300+/' sketch > conflicting
expect_exit 1 "$PROGRAM" conflicting
expect_text out Conflict

printf 'interval: 20\n\377\n' > damaged
expect_exit 2 "$PROGRAM" damaged
expect_text err UTF-8

expect_exit 2 "$PROGRAM" missing
expect_text err 'no such file or folder'

expect_exit 2 "$PROGRAM" sketch --backwards
expect_text err backwards

if [ -w /dev/full ]; then
  expect_exit 3 sh -c '"$PROGRAM" sketch > /dev/full'
  expect_text err 'the key is incomplete'
fi

expect_exit 0 "$PROGRAM" --help
expect_text out usage
