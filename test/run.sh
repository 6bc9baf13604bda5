#!/bin/sh
# Tests the output and exit codes of the built program, $PROGRAM. It runs in an empty folder.
set -eu

# Runs a command, saves what it prints in the files out and err, and checks its exit code.
expect_exit() {
  expected_code=$1
  shift
  code=0
  "$@" > out 2> err || code=$?
  if [ "$code" != "$expected_code" ]; then
    echo "$*: expected exit code $expected_code, but got $code: $(cat err)"
    exit 1
  fi
}

expect_text() {
  grep -qF -- "$2" "$1" || { echo "expected '$2' in $1, but got: $(cat "$1")"; exit 1; }
}

examples=$(dirname "$0")/../examples

expect_exit 0 "$PROGRAM" pack "$examples/envelopes.txt" "$examples/tables.txt" -o nb180.env
expect_text err "in $(wc -c < nb180.env | tr -d ' ') bytes"

expect_exit 0 "$PROGRAM" check nb180.env "$examples/flight.txt"
expect_text out 'takeoff    64950.000   18742.991  18744.771  accepted'

printf 'aircraft NB-180\nload 80000 at 19000\ncheck takeoff\nend\n' > heavy.txt
expect_exit 1 "$PROGRAM" check nb180.env heavy.txt
expect_text out REJECTED

expect_exit 0 "$PROGRAM" compare nb180.env "$examples/envelopes.txt" "$examples/tables.txt"
expect_text out 'envelope takeoff: inside the original'

"$PROGRAM" unpack nb180.env > unpacked.txt
expect_exit 0 "$PROGRAM" pack unpacked.txt -o again.env
cmp nb180.env again.env

# The output may be standard output, whether that's a file or a pipe.
expect_exit 0 "$PROGRAM" pack unpacked.txt -o /dev/stdout
cmp nb180.env out
"$PROGRAM" pack unpacked.txt -o /dev/stdout | cmp nb180.env -

# What's already been written there stays.
for stream in /dev/stdout /dev/fd/1 /dev/./stdout; do
  { echo heading; "$PROGRAM" pack unpacked.txt -o $stream; } > out
  { echo heading; cat nb180.env; } | cmp out -
done

head -c 200 nb180.env > short.env
expect_exit 2 "$PROGRAM" unpack short.env
expect_text err 'its length'

head -c 70000 /dev/zero > long.env
expect_exit 2 "$PROGRAM" unpack long.env

# A link is another name for a source.
cp "$examples/tables.txt" tables.txt
ln -s tables.txt soft
ln tables.txt hard
for link in soft hard; do
  expect_exit 2 "$PROGRAM" pack "$examples/envelopes.txt" tables.txt -o $link
  expect_text err 'one of the sources'
  cmp $link "$examples/tables.txt"
done

# Nor is a source that wasn't given replaced, by any of its names.
for name in tables.txt soft hard /dev/fd/3; do
  code=0
  "$PROGRAM" pack "$examples/envelopes.txt" -o $name >> tables.txt 3>> tables.txt 2> err || code=$?
  test $code -eq 2
  expect_text err "$name: it isn't a packed file"
  cmp $name "$examples/tables.txt" 3< tables.txt
done

expect_exit 0 "$PROGRAM" pack "$examples/envelopes.txt" -o /dev/null

expect_exit 2 "$PROGRAM" pack missing -o other.env
expect_text err 'no such file or folder'

expect_exit 0 "$PROGRAM" --help
expect_text out usage
