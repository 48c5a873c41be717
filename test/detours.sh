#!/bin/sh
# Takes detours on tori and fat trees, and checks what they cost against the limits in NOTES.md.
set -eu

generate="$(dirname "$0")/../examples/generate.py"

# Prints the busiest channel's load and the average, from a run with these options.
loads() {
  "$PROGRAM" wiring --out tables "$@" 2> report
  grep '^routes: ' report | tr -d , | awk '{ print $6, $NF }'
}

# The arguments are the side, and the most that a channel may carry in 1, 4 and 8 lanes.
check_torus() {
  python3 "$generate" torus "$1" 3 3 > wiring
  shortest=$(loads --lanes 32)
  one=$(loads --lanes 1 --detour)
  grep -q '^lanes: 1 of 1 used' report
  four=$(loads --lanes 4 --detour)
  eight=$(loads --lanes 8 --detour)
  echo "torus $1: $shortest with enough lanes, $one in 1, $four in 4 and $eight in 8"
  [ "${one% *}" -le "$2" ]
  [ "${four% *}" -le "$3" ]
  echo "$shortest $eight" | awk -v most="$4" '{ exit !(NF == 4 && $3 <= most && $4 <= 1.1 * $2) }'
}

check_torus 6 1428 702 664
check_torus 8 7862 2572 2169
check_torus 12 56884 12709 10857

# The largest gets the same tables on one core.
STET_CORES=1 "$PROGRAM" wiring --lanes 8 --detour --out again 2> report
cmp tables again

# The arguments are the ports, the percent of cables that have failed, the most that a channel may
# carry, and any more options. Four hosts go on core switches: s1619, s1600 and so on, for 36 ports.
check_core_hosts() {
  python3 "$generate" fat-tree "$1" "$2" > wiring
  half=$(($1 / 2))
  for i in 0 1 2 3; do echo "host io$i s$((5 * half * half - 1 - i * (half + 1))):99"; done >> wiring
  moved=$(loads --lanes 1 --detour ${4-})
  echo "fat-tree $1 $2 with hosts on its core: $moved in one lane ${4-}"
  [ "${moved% *}" -le "$3" ]
}

check_core_hosts 36 0 15000
grep -q '^detours: none' report
check_core_hosts 36 3 30000
check_core_hosts 8 0 131 --max-extra=0
grep -q '^detours: none' report
grep -q '^lanes: 1 of 1 used' report

# Here there are also routes that are no longer, but their busiest channel carries 1,332.
check_core_hosts 12 0 900 --drain=s28:12
