#!/bin/sh
# However the wiring is read, and whatever --out calls it, the run is refused and the wiring is
# kept. Any other file is still replaced.
set -eu

ring="$(dirname "$0")/../examples/ring.txt"
"$PROGRAM" "$ring" > tables 2> err
failures=0

# Runs the program with the wiring given as $1 and with $2 as --out. The files are new each time.
run() {
  rm -f wiring soft hard other
  cat "$ring" > wiring
  ln -s wiring soft
  ln wiring hard
  tr a b < wiring > other  # It has the wiring's size.
  code=0
  eval "$1 --out $2" 2> err || code=$?
}

complain() {
  echo "$1"
  failures=$((failures + 1))
}

for command in \
  '"$PROGRAM" wiring' \
  '"$PROGRAM" soft' \
  '"$PROGRAM" < wiring' \
  '"$PROGRAM" <> wiring' \
  '"$PROGRAM" /dev/stdin < wiring' \
  'cat wiring | "$PROGRAM"' \
  'cat wiring | "$PROGRAM" /dev/stdin'
do
  for out in wiring ./wiring soft hard; do
    run "$command" "$out"
    [ "$code" = 2 ] && cmp -s "$out" "$ring" || complain "$command --out $out wasn't refused"
  done

  run "$command" other
  [ "$code" = 0 ] && cmp -s other tables || complain "$command --out other wasn't written"
done

[ "$failures" = 0 ]
