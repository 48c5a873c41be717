# Reviews

## 2027-01-07, at e2c9587
**No bug found.**

### Tried
- About 40,000 random wirings and options, against a checker written for this review. It checked reach, cycles, loads, detours, drains, the circle of a freeze, and that `--out` on 1 to 3 cores matches standard output on 4. They had split clusters, looped and parallel cables, switches with over 255 cables, the highest ports, and names such as `failed`, `--out` and `a->b`.
- 24 bad values of `--drain`, and 20,000 good ones at once. 570 shuffled rings in one lane all got the least possible worst detour.
- Large dragonflies, hypercubes, meshes, random graphs, tori and fat trees, up to 8,000 switches or 48,000 hosts. Two shuffled ones gave the same answers on 1, 3 and 4 cores. The slowest runs were a shortage of 60 lanes on `torus 20 3 3` (41 s), and `fat-tree 56 55` with `--lanes 1 --detour` (35 s).
- The program piped into itself, and the same wiring twice. `--out` as a link, a pipe, a folder and a full device. A kill, a file-size limit and running out of memory all kept the old tables, and two saves at once left one whole file.

### Gaps for the owner to decide
README.md or NOTES.md names each of these, so none counts as a bug. The worst is first.
1. **A wiring that's cut short gives wrong tables, with exit code 0.** `head -c -8 examples/ring.txt | tmp/main` loses the last `failed`, and routes over the dead cable with no warning. `head -n 13` loses every cable between switches. It warns, but still replaces `--out`. The wiring comes down a pipe from a scan, so a scan that dies would do this.
2. **`--out` can replace a wiring that's edited on its way through a pipe.** With a copy of the ring in `w`, `grep -v '^#' w | tmp/main --out w` exits with 0, and `w` then holds the tables.
3. **A drain that would part two hosts stops all rerouting.** `tmp/main examples/ring.txt --drain b:3 --drain b:2 --detour` exits with 2 and keeps the old tables. So if a standing `--drain` becomes the last way to a host because another cable fails, the old tables go on using the failed cable until someone changes the command. This is the open question in NOTES.md.
4. **More lanes can make `--max-extra` refuse.** `torus 8 3 3` with `--detour --max-extra 8` gets tables in one lane. In four it gets none, and says `the detours need --max-extra 12`, though the tables for one lane would do.
5. **Too many simulated packets stop good tables from being written.** `--packets 4294967295` on the ring asks for 17 GB for each host. Under a limit of 2 GB it exited with 102, and kept the old tables.

## 2027-01-07, at 7cdee40
**No bug found.** This review looked where the one above didn't, above all at how good the balance is.

### Tried
- Balance against answers that are known: parallel cables (3, 255, 256 and 257), leaf-and-spine clusters with and without a drain, and fat trees with hosts on their core switches. Gaps 1 and 2 came from this.
- About 5,600 random clusters of up to 384 switches, with random `--packets`, `--flits`, `--buffer` and `--seed`, against a new checker. They were narrow tori, chains of rings, honeycombs, butterflies, cube-connected cycles, and circulant, de Bruijn, HyperX and Slim Fly graphs. It followed every line of every table, even those that no host uses. It checked each shortage's waits against the tables for 256 lanes, lower bounds on the simulated times, and that `--compare` repeats a run that has one lane.
- Those shapes at 1,000 to 2,400 switches, in 1, 4 and 256 lanes, which all took under 6 s. Tori of 3 to 5 dimensions and up to 16,807 switches, of which the largest took 195 s and 106 lanes. No wiring that I tried needed more, so the highest lanes are untried.
- Extreme, repeated and oddly spelled options. Closed and full standard streams. An `--out` that's a dangling link, has 255 bytes or isn't UTF-8. About 144,000 Unicode characters as names.

### Gaps for the owner to decide
SPEC.md says that the command "balances routes", but sets no bound, and NOTES.md bounds only three tori. The tables in 1 and 2 are safe and their loads are reported truly, so I didn't count them as bugs. The worst is first.
1. **`--detour` can load a fat tree's busiest channel nine times as much as it needs to.** This is an undamaged fat tree, with four more hosts on core switches:

       { python3 examples/generate.py fat-tree 36 0
         printf 'host io%s s%s:99\n' 0 1619 1 1600 2 1581 3 1562
       } | tmp/main --lanes 1 --detour --out tmp/tables

   The busiest channel carries 105,300, the simulation takes 5,783 ticks, and the report says `detours: none`. In two lanes those figures are 11,667 and 2,026. One lane can have 11,667 too: I changed 16 lines of the two-lane tables, so that the four hosts reach each other through s0, and checked that no route is longer and that one lane then has no cycle. It's slow as well. `fat-tree 56 3` with four such hosts takes 77 s on four cores and 136 s on one, against 7 s in two lanes.
2. **One drained or failed cable can double the busiest channel's load.** Take 36 leaves with 18 hosts each, and 18 spines, with a cable from each leaf to each spine. Every channel carries 630. Drain one cable, and one channel into its leaf carries 1,260, while the other 16 still carry 630. `--detour` doesn't help. I built and checked shortest routes in one lane whose busiest channel carries 684, by spreading the routes to one host of that leaf over the 17 spines.
3. **When two runs overlap, the older can undo a drain.** Start `tmp/main examples/ring.txt --packets 1000000 --out t`, and meanwhile run `tmp/main examples/ring.txt --drain b:3 --out t`. Both exit with 0, and `t` ends up with the first run's tables, which use b:3. The last to finish wins, which README.md doesn't say. It matters if each scan starts a run.
