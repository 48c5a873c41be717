# Reviews

## 2027-01-07, at e2c9587
**No bug found.**

### Tried
- About 40,000 random wirings and options, against a checker written for this review. It checked reach, cycles, loads, detours, drains, the circle of a freeze, and that `--out` on 1 to 3 cores matches standard output on 4. They had split clusters, looped and parallel cables, switches with over 255 cables, the highest ports, and names such as `failed`, `--out` and `a->b`.
- 24 bad values of `--drain`, and 20,000 good ones at once. 570 shuffled rings in one lane all got the least possible worst detour.
- Large dragonflies, hypercubes, meshes, random graphs, tori and fat trees, up to 8,000 switches or 48,000 hosts. Two shuffled ones gave the same answers on 1, 3 and 4 cores. The slowest runs were a shortage of 60 lanes on `torus 20 3 3` (41 s), and `fat-tree 56 55` with `--lanes 1 --detour` (35 s).
- The program piped into itself, and the same wiring twice. `--out` as a link, a pipe, a folder and a full device. A kill, a file-size limit and running out of memory all kept the old tables, and two saves at once left one whole file.

### Gaps for the owner to decide
README.md or NOTES.md names each of these, so none counts as a bug. The worst is first.
1. **A wiring that's cut short gives wrong tables, with exit code 0.** `head -c -8 examples/ring.txt | tmp/main` loses the last `failed`, and routes over the dead cable with no warning. `head -n 13` loses every cable between switches. It warns, but still replaces `--out`. The wiring comes down a pipe from a scan, so a scan that dies would do this.
2. **`--out` can replace a wiring that's edited on its way through a pipe.** With a copy of the ring in `w`, `grep -v '^#' w | tmp/main --out w` exits with 0, and `w` then holds the tables.
3. **A drain that would part two hosts stops all rerouting.** `tmp/main examples/ring.txt --drain b:3 --drain b:2 --detour` exits with 2 and keeps the old tables. So if a standing `--drain` becomes the last way to a host because another cable fails, the old tables go on using the failed cable until someone changes the command. This is the open question in NOTES.md.
4. **More lanes can make `--max-extra` refuse.** `torus 8 3 3` with `--detour --max-extra 8` gets tables in one lane. In four it gets none, and says `the detours need --max-extra 12`, though the tables for one lane would do.
5. **Too many simulated packets stop good tables from being written.** `--packets 4294967295` on the ring asks for 17 GB for each host. Under a limit of 2 GB it exited with 102, and kept the old tables.
