# Notes

## Open questions
- **What does "the lanes don't suffice" mean?** Finding the fewest lanes for a set of routes is NP-complete. We take it to mean that a route fits in no lane beside the routes that were placed before it. Longer routes might still have fitted, and so might a cleverer assignment, as the report says. That does happen: a slow search that reorders the same routes fits `torus 8 2 5` in 4 lanes where we take 5, and `torus 6 3 3` in 9 where we take 10. Should the command search like that before it gives up? The lanes would then depend on `--lanes`.
- **What should happen when the damage splits the cluster?** We accept tables for each part, warn, and exit with 0, since the spec only asks for reachable pairs.
- **Should a wiring have to show where it ends?** One that was cut short, as by a generator that died, is taken as whole. Tables for the part that's left then replace the old ones, with exit code 0. If the cut falls just before a `failed`, as in `head -c -8 examples/ring.txt`, they use the failed cable. Requiring a last line such as `end` would catch every cut, and requiring a final newline would catch those within a line, but either would refuse wirings that are read today.
- **Should `--packets` and `--flits` have a limit?** They have none below 2^32. The time grows with both, and too many packets run out of memory, with exit code 102 or a kill by the system. The old tables are kept.
- **Which file formats?** The spec names none, so the wiring and the tables are plain text of our own.

## Rules that must always hold
1. If working cables join two hosts, accepted tables take a packet from one to the other.
2. Accepted tables can't freeze the network: their buffers never wait on each other in a circle.
3. No route uses a failed cable.
4. If the lanes don't suffice, I'm told so, I'm shown a cycle that the routes really make, and I get no tables.
5. Pieces of different packets never mix within one lane.
6. Every simulated packet reaches the host that it was sent to, once, whole and in order.
7. A simulated packet keeps to the route and the lane that the tables give it, and never overfills a buffer.
8. Accepted tables use no more lanes than I have.

## Other rules
- A route is never made longer, or moved, to save a lane. So the routes and their lanes don't depend on `--lanes`, and a large value shows how many they need.
- The same wiring and options always give the same tables and report, on any number of cores. `--seed` only changes the simulation.
- Hosts on one switch share their route and lane to each destination. Switches are not destinations.
- `--lanes` is at most 256, since a lane is stored in a byte.
- A channel's load is the number of ordered pairs of hosts whose route crosses it.
- The wiring is UTF-8. It may begin with a byte-order mark, and its lines end with LF or CR LF.
- Switches and hosts share one set of names. A name has no space, colon, `#` or control character.
- A port holds one cable, even if that cable has failed. Parallel cables are allowed, and so is one from a switch to itself, which is never used.
- A wiring with no hosts is refused, so that an empty pipe can't replace good tables.
- `--out` is replaced whole or not at all, and may not be the wiring. A pipe doesn't name its file, so any file that has just the bytes that were read counts as the wiring, even a copy. A file that was changed on its way through the pipe isn't recognized.
- No tables appear until the simulation has ended. A hidden draft of `--out` is written beside it meanwhile, and if the run is killed, the next save removes that draft.
- The report's line on the routes appears once the lanes are chosen, and the rest when the simulation has ended.
- In the simulation, each host sends its packets as fast as it can, to random other hosts that it can reach. A packet's time counts from when its first flit leaves the host.
- Room that's made in a buffer can be used from the next tick, so `--buffer 1` halves a lane's speed.
- A freeze under `--compare` doesn't change the exit code, since it isn't in the tables that are written.
