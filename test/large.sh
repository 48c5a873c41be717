#!/bin/sh
# Routes and simulates a damaged supercomputer: 1,620 switches of 36 ports, and 11,664 hosts.
set -eu

python3 "$(dirname "$0")/../examples/generate.py" fat-tree 36 3 > wiring
{ "$PROGRAM" wiring 2> report || echo "exit code $?" >> report; } | wc -l > lines
cat report

hosts=$(grep '^host' wiring | grep -vc failed)
[ "$(cat lines)" -eq $((1620 * (1 + hosts))) ]
tail -n 1 report | tr -d , | grep -q "^simulation: $((32 * hosts)) of $((32 * hosts)) packets arrived"
