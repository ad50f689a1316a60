#!/bin/sh
# Tests the output and exit codes of the built program, $PROGRAM. It runs in an empty folder.
set -eu

# Runs a command, saves what it prints in the files out and err, and checks its exit code.
expect_exit() {
  expected_code=$1
  shift
  code=0
  "$@" > out 2> err || code=$?
  if [ "$code" != "$expected_code" ]; then
    echo "$*: expected exit code $expected_code, but got $code: $(cat err)"
    exit 1
  fi
}

expect_text() {
  grep -qF -- "$2" "$1" || { echo "expected '$2' in $1, but got: $(cat "$1")"; exit 1; }
}

printf 'alloc 1 0x100 8\nstore 2 0x104 4 7\n' > in
expect_exit 0 "$PROGRAM" in
expect_text out 'uint8_t unknown_0[4];'
expect_text out 'uint32_t field_4;'

if [ -w /dev/full ]; then
  expect_exit 3 sh -c '"$PROGRAM" in > /dev/full'
  expect_text err 'the output is incomplete'
fi

echo 'load 3 0x108 4' >> in
expect_exit 1 "$PROGRAM" < in
expect_text err 'line 3'
test ! -s out

# README.md's first example.
expect_exit 0 "$PROGRAM" "$(dirname "$0")/../examples/list.trace"
awk '/^```$/ { exit } is_shown { print } /^```c$/ { is_shown = 1 }' "$(dirname "$0")/../README.md" |
  diff - out

# The steps that README.md shows for shared routines.
scheduler="$(dirname "$0")/../examples/scheduler.trace"
expect_exit 0 "$PROGRAM" --joins "$scheduler"
expect_text out '0x408 in type_1: 24 bytes from 0x100, 16 bytes from 0x110'
expect_text out '0x504 in type_1: 24 bytes from 0x100, 16 bytes from 0x120'

set -- --helper 0x400-0x41f --helper 0x500-0x51f --bulk 0x604 "$scheduler"
expect_exit 0 "$PROGRAM" --joins "$@"
test ! -s out
expect_exit 0 "$PROGRAM" "$@"
test "$(grep -c '^struct' out) $(grep -c union out)" = '3 0'

# README.md's tree, whose leaves point to a static sentinel.
tree="$(dirname "$0")/../examples/tree.trace"
expect_exit 1 "$PROGRAM" "$tree"
expect_exit 0 "$PROGRAM" --skip 0x400-0x4ff --skip 0x7000-0x7fff "$tree"
test "$(grep -c 'struct type_1 \*link' out) $(grep -c union out)" = '2 0'

expect_exit 2 "$PROGRAM" missing
expect_text err 'no such file or folder'

expect_exit 0 "$PROGRAM" --help
expect_text out usage
expect_text out '--skip RANGE'
