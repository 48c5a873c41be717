#!/bin/sh
# Tests the output and exit codes of the built program, $PROGRAM. It runs in an empty folder.
set -eu

# Runs a command, saves what it prints in the files out and err, and checks its exit code.
expect_exit() {
  expected_code=$1
  shift
  code=0
  "$@" > out 2> err || code=$?
  if [ "$code" != "$expected_code" ]; then
    echo "$*: expected exit code $expected_code, but got $code: $(cat err)"
    exit 1
  fi
}

expect_text() {
  grep -qF -- "$2" "$1" || { echo "expected '$2' in $1, but got: $(cat "$1")"; exit 1; }
}

printf 'switch a\nhost ann a:1\nhost bob a:2\n' > pair
expect_exit 0 "$PROGRAM" pair
expect_text err '1 switch, 2 hosts'

ring="$(dirname "$0")/../examples/ring.txt"
expect_exit 1 "$PROGRAM" "$ring" --lanes 1 --out tables
expect_text err 'closes a cycle in every lane'
[ ! -e tables ]

expect_exit 0 "$PROGRAM" "$ring" --lanes 2 --out tables
expect_text tables 'ed port 3 lane 1'

expect_exit 2 "$PROGRAM" missing
expect_text err 'no such file or folder'

expect_exit 0 "$PROGRAM" --help
expect_text out usage
expect_text out '--drain SWITCH:PORT'

# A plain file is saved while the simulation runs. Links and streams take another path.
ln -s tables link
expect_exit 0 "$PROGRAM" pair --out link
[ -L link ]
expect_text tables 'bob port 2 lane 0'
mv err report

ln -s /dev/stdout stream
for target in stream /dev/stdout; do
  expect_exit 0 "$PROGRAM" pair --out "$target"
  cmp out tables
  cmp err report
done
