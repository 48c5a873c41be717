#!/bin/sh
# Takes detours on tori and fat trees, and checks what they cost against the limits in NOTES.md.
set -eu

generate="$(dirname "$0")/../examples/generate.py"

# Prints the busiest channel's load and the average, from a run with these options.
loads() {
  "$PROGRAM" wiring --out tables "$@" 2> report
  grep '^routes: ' report | tr -d , | awk '{ print $6, $NF }'
}

check() {
  python3 "$generate" torus "$1" 3 3 > wiring
  shortest=$(loads --lanes 32)
  moved=$(loads --lanes 8 --detour)
  echo "torus $1: $shortest with enough lanes, and $moved in 8"
  echo "$shortest $moved" | awk -v most="$2" '{ exit !(NF == 4 && $3 <= most && $4 <= 1.1 * $2) }'
}

check 6 1800
check 8 7000
check 12 60000

# The largest gets the same tables on one core, and fits in one lane too.
STET_CORES=1 "$PROGRAM" wiring --lanes 8 --detour --out again 2> report
cmp tables again
"$PROGRAM" wiring --lanes 1 --detour --out tables 2> report
grep -q '^lanes: 1 of 1 used' report

check_core_hosts() {
  python3 "$generate" fat-tree 36 "$1" > wiring
  printf 'host io%s s%s:99\n' 0 1619 1 1600 2 1581 3 1562 >> wiring
  moved=$(loads --lanes 1 --detour)
  echo "fat-tree 36 $1 with hosts on its core: $moved in one lane"
  [ "${moved% *}" -le "$2" ]
}

check_core_hosts 0 15000
grep -q '^detours: none' report
check_core_hosts 3 30000
