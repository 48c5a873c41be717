# Notes

## Open questions
- **What does "the lanes don't suffice" mean?** Finding the fewest lanes for a set of routes is NP-complete. We take it to mean that a route fits in no lane beside the routes that were placed before it. A cleverer assignment, or longer routes, might still have fitted.
- **What should happen when the damage splits the cluster?** We accept tables for each part, warn, and exit with 0, since the spec only asks for reachable pairs.
- **Which file formats?** The spec names none, so the wiring and the tables are plain text of our own.

## Rules that must always hold
1. If working cables join two hosts, accepted tables take a packet from one to the other.
2. Accepted tables can't freeze the network: their buffers never wait on each other in a circle.
3. No route uses a failed cable.
4. If the lanes don't suffice, I'm told so, I'm shown a cycle that the routes really make, and I get no tables.
5. Pieces of different packets never mix within one lane.
6. Every simulated packet reaches the host that it was sent to, once, whole and in order.
