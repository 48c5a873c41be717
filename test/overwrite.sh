#!/bin/sh
# However the wiring is read, and whatever --out calls it, the run is refused and the wiring is
# kept. So is any other wiring. A file that holds none is still replaced.
set -eu

ring="$(dirname "$0")/../examples/ring.txt"
"$PROGRAM" "$ring" > tables 2> err
failures=0

# Runs the program with the wiring given as $1 and with $2 as --out. The files are new each time.
run() {
  rm -f wiring soft hard other unended notes
  cat "$ring" > wiring
  ln -s wiring soft
  ln wiring hard
  sed s/ann/amy/ wiring > other
  printf %s "$(cat wiring)" > unended
  tr a b < wiring > notes  # It has the wiring's size.
  cat "$2" > before
  code=0
  eval "$1 --out $2" 2> err || code=$?
}

complain() {
  echo "$1"
  failures=$((failures + 1))
}

for command in \
  '"$PROGRAM" wiring' \
  '"$PROGRAM" soft' \
  '"$PROGRAM" < wiring' \
  '"$PROGRAM" <> wiring' \
  '"$PROGRAM" /dev/stdin < wiring' \
  'cat wiring | "$PROGRAM"' \
  'grep -v "^#" wiring | "$PROGRAM"' \
  'cat wiring | "$PROGRAM" /dev/stdin'
do
  for out in wiring ./wiring soft hard other unended; do
    run "$command" "$out"
    [ "$code" = 2 ] && cmp -s "$out" before || complain "$command --out $out wasn't refused"
  done

  run "$command" notes
  [ "$code" = 0 ] && cmp -s notes tables || complain "$command --out notes wasn't written"
done

# These are far too large to read, though they take no room on the disk.
for start in tables /dev/null; do
  cat "$start" > huge
  truncate -s 100G huge
  timeout 20 "$PROGRAM" "$ring" --out huge 2> err && cmp -s huge tables ||
    complain "a huge file that begins like $start wasn't replaced"
  rm huge
done

[ "$failures" = 0 ]
