#!/bin/sh
# Takes detours on tori and fat trees, and checks what they cost against the limits in NOTES.md.
set -eu

generate="$(dirname "$0")/../examples/generate.py"

# Prints the busiest channel's load and the average, from a run with these options.
loads() {
  "$PROGRAM" wiring --out tables "$@" 2> report
  grep '^routes: ' report | tr -d , | awk '{ print $6, $NF }'
}

# The arguments are the side, and the most that a channel may carry in 1, 4 and 8 lanes.
check_torus() {
  python3 "$generate" torus "$1" 3 3 > wiring
  shortest=$(loads --lanes 32)
  one=$(loads --lanes 1 --detour)
  grep -q '^lanes: 1 of 1 used' report
  four=$(loads --lanes 4 --detour)
  eight=$(loads --lanes 8 --detour)
  echo "torus $1: $shortest with enough lanes, $one in 1, $four in 4 and $eight in 8"
  [ "${one% *}" -le "$2" ]
  [ "${four% *}" -le "$3" ]
  echo "$shortest $eight" | awk -v most="$4" '{ exit !(NF == 4 && $3 <= most && $4 <= 1.1 * $2) }'
}

check_torus 6 1428 702 664
check_torus 8 7862 2572 2182
check_torus 12 56884 12709 10857

# The largest gets the same tables on one core.
STET_CORES=1 "$PROGRAM" wiring --lanes 8 --detour --out again 2> report
cmp tables again

check_core_hosts() {
  python3 "$generate" fat-tree 36 "$1" > wiring
  printf 'host io%s s%s:99\n' 0 1619 1 1600 2 1581 3 1562 >> wiring
  moved=$(loads --lanes 1 --detour)
  echo "fat-tree 36 $1 with hosts on its core: $moved in one lane"
  [ "${moved% *}" -le "$2" ]
}

check_core_hosts 0 15000
grep -q '^detours: none' report
check_core_hosts 3 30000
