#!/bin/sh
# Routes and simulates two damaged supercomputers on all cores: a fat tree of 1,620 switches and
# 11,664 hosts, and a torus of 1,728 switches. The checksums and reports are those of the first
# version of this program, whose routing, lanes and simulation were all plain and on one core, apart
# from a shortage's last two lines.
set -eu

generate="$(dirname "$0")/../examples/generate.py"

python3 "$generate" fat-tree 36 3 > wiring
{ "$PROGRAM" wiring 2> report || echo "exit code $?" >> report; } | wc -l > lines
cat report

hosts=$(grep '^host' wiring | grep -vc failed)
[ "$(cat lines)" -eq $((1620 * (1 + hosts))) ]
tail -n 1 report | tr -d , | grep -q "^simulation: $((32 * hosts)) of $((32 * hosts)) packets arrived"

"$PROGRAM" wiring --out tables 2> report
[ "$(cksum < tables)" = "3027962631 343051393" ]
grep -q 'in 2,555 ticks, taking 65.3 on average' report

python3 "$generate" torus 12 3 3 > wiring
"$PROGRAM" wiring --lanes 32 --out tables 2> report
[ "$(cksum < tables)" = "398991525 126653296" ]
grep -q 'in 23,806 ticks, taking 327.7 on average' report
rm tables

# With the default of 8 lanes, the report shows a cycle in each.
"$PROGRAM" wiring 2> report && exit 1
[ "$(grep -c '^try --detour' report)" = 1 ]
[ "$(grep -v '^try --detour' report | cksum)" = "3514544769 6762" ]
