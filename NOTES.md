# Notes

## Rules that must always hold
1. If working cables join two hosts, accepted tables take a packet from one to the other.
2. Accepted tables can't freeze the network: their buffers never wait on each other in a circle.
3. No route uses a failed cable.
4. If the lanes don't suffice for the shortest routes, and I've allowed no detours or too short ones, I'm told so, I'm shown a cycle that those routes really make, and I get no tables.
5. Pieces of different packets never mix within one lane.
6. Every simulated packet reaches the host that it was sent to, once, whole and in order.
7. A simulated packet keeps to the route and the lane that the tables give it, and never overfills a buffer.
8. Accepted tables use no more lanes than I have.
9. With `--detour` and no `--max-extra`, every valid wiring gets tables, in any number of lanes, unless the drains would part two hosts. Rules 1, 2, 3 and 8 hold for tables with detours too.
10. No accepted route is more than `--max-extra` cables longer than the shortest, and the report never understates a detour. The shortest is the shortest that avoids the drained cables.
11. Accepted tables send no packet over a drained cable, in either direction, with or without `--detour`.
12. A wiring that's cut anywhere inside a line gets no tables.
13. `--out` never replaces a valid wiring, or the tables of a run that began while this one was under way.

## Other rules
- A wiring is UTF-8, may begin with a byte-order mark, and has lines that end with LF or CR LF. One with no hosts is refused, so that an empty pipe can't replace good tables.
- Switches and hosts share one set of names. A name has no space, colon, `#` or control character.
- A port holds one cable, even if that cable has failed. `a:02` is `a:2`, in `--drain` too. A cable from a switch to itself is allowed and never used, but it can be drained, and then counts.
- The same wiring and options always give the same tables and report, on any number of cores. The routes and their lanes depend only on the wiring and the drained cables, and on `--lanes` if `--detour` has to move them. So a large `--lanes` shows how many the shortest routes need.
- Hosts on one switch share their route and lane to each destination. Switches are not destinations.
- Routes that were moved use at most 64 lanes, and leave no lane empty below one that's used.
- With detours, the busiest channels of README.md's tori carry no more than its table says, and in 8 lanes the average load rises by 10% at most. In one lane, with four more hosts on s1619, s1600, s1581 and s1562, the busiest carries at most 15,000 on `fat-tree 36 0` and 30,000 on `fat-tree 36 3`. Those two take under ten seconds, as does `torus 12 3 3` in 8 lanes or in one.
- An undamaged fat tree with hosts on its core gets no longer routes, even if they would balance it better. On a plain ring with a host at each switch, in one lane, the worst detour is the least possible.
- The line on detours counts the pairs of different hosts that working cables join, even two on one switch, and says "are longer" even of one route. A tie for the worst goes to the sender that's listed first, and then to the receiver. A run that `--max-extra` refuses has no such line, and reports the shortest routes' load.
- Accepted drains give the tables, and the report from the line on routes onward, that the wiring would get if those cables had failed. So a switch with no working host may be cut off, and gets an empty table. The one exception is that if the drains take the last working cable between switches, the report says `routes: every working cable between switches is drained`.
- If a drain is refused, that's all that is printed. Drains that would part two hosts are refused by naming such a pair, and one of the drains between them.
- `--out` is replaced whole or not at all, and may not be the file or pipe that's named as the wiring. It's checked for a wiring once the input has been read, and again just before it's replaced. A file that can't be read might hold one, so it's kept, with exit code 3.
- A run that gives way to `another run` prints only that, even if its wiring is bad. Any other trouble with the lock is only reported when the tables would be saved.
- The line on routes appears once the lanes are chosen, but the line on lanes and the tables wait until the simulation has ended. A hidden draft of `--out` is written beside it meanwhile, and if the run is killed, the next save removes that draft.
- `--packets`, `--flits` and `--buffer` have no cap below 2^32, and only `--packets` may be 0. Too many packets run out of memory, and the old tables are kept.
- In the simulation, each host sends its packets as fast as it can, to random other hosts that it can reach. A packet's time counts from when its first flit leaves the host. Room that's made in a buffer can be used from the next tick, so `--buffer 1` halves a lane's speed.
