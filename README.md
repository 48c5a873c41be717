# cluster-routes
Builds deadlock-free forwarding tables for a damaged cluster interconnect. It reads the wiring, balances shortest routes over the working cables, and puts each route in the first virtual lane where it closes no circle of waiting buffers. If the lanes run out, `--detour` moves or lengthens routes until they fit. Then it simulates packets through tiny buffers, a flit (one piece of a packet) at a time, and writes the tables.

## Running it
Build it with `stet build`, which makes tmp/main. The report goes to standard error, and the tables to standard output or `--out`. `--help` lists the options.

    $ tmp/main examples/ring.txt --compare --out tmp/tables
    wiring: 5 switches, 5 hosts, 11 cables (1 failed)
    routes: the busiest channel carries 3, and the average is 3.0
    lanes: 2 of 8 used, with no cycle in any
    simulation: 160 of 160 packets arrived in 1,067 ticks, taking 30.4 on average
    without lanes: FROZE after 39 ticks, when 4 of 160 packets arrived
      waiting in a circle: a:3->e, e:3->d, d:3->c, c:3->b, b:3->a

A *channel* is one direction of a cable between switches, and `a:3->e` is the one from port 3 of a to e. If the lanes don't suffice, you get a cycle for each lane, and no tables:

    $ tmp/main examples/ring.txt --lanes 1
    wiring: 5 switches, 5 hosts, 11 cables (1 failed)
    routes: the busiest channel carries 3, and the average is 3.0
    not enough lanes: the route from b to ed closes a cycle in every lane
    in lane 0:
      a:3->e waits for e:3->d on the route from a to di
      e:3->d waits for d:3->c on the route from e to cy
      d:3->c waits for c:3->b on the route from d to bob
      c:3->b waits for b:3->a on the route from c to ann
      b:3->a waits for a:3->e on the route from b to ed
    try --detour, which moves or lengthens routes until they fit
    cluster-routes: these routes don't fit in 1 lane

With more than one lane, a shortage means that the command found no way to fit the routes. It never moves a route that it has placed, so there may still be one.

The balance isn't the best possible, and **one lost cable can double the busiest channel's load.** With 36 leaves of 18 hosts each and 18 spines, one failed or drained cable takes it from 630 to 1,260.

For something larger, try a torus of 8 by 8 switches with 5% of its cables failed:

    $ python3 examples/generate.py torus 8 2 5 | tmp/main --compare --out tmp/tables

It exits with 0 if the tables are accepted, 1 if the lanes don't suffice or the detours pass `--max-extra`, 2 for bad input or options, and 3 if the tables couldn't be written or another run is using `--out`.

## Detours
With `--detour`, every valid wiring gets tables, even in one lane, unless its drains would part two hosts. If the shortest routes fit, the tables are the same as without it. Otherwise any route may be chosen again, and the report says how many are longer, counting ordered pairs of hosts, and names the worst:

    $ tmp/main examples/ring.txt --lanes 1 --detour --out tmp/tables
    wiring: 5 switches, 5 hosts, 11 cables (1 failed)
    routes: the busiest channel carries 4, and the average is 3.2
    detours: 2 of 20 routes are longer than the shortest, by at most 1 cable (from cy to ed)
    lanes: 1 of 1 used, with no cycle in any
    simulation: 160 of 160 packets arrived in 1,124 ticks, taking 30.1 on average

Add `--max-extra N` to accept at most N extra cables on any route. It never changes the routes. If one has more, you get the shortest routes' cycles and no tables, and the last line says what would be accepted, as in `the detours need --max-extra 1`.

Each lane puts the switches in an order of its own, and takes only routes that go up that order and then down, which can't make a cycle. src/hierarchy.stet and src/rerouting.stet explain it. This is what it costs, in whole runs on four cores:

| Cluster | Lanes | Busiest channel | Average load | Longer routes | Most extra cables | Simulated ticks | Time |
|-|-:|-:|-:|-:|-:|-:|-:|
| `torus 6 3 3` | 10, no detours | 979 | 606.1 | | | 4,810 | 0.05 s |
| | 8 | 664 | +0.1% | 0.2% | 4 | 4,244 | 0.1 s |
| | 4 | 702 | +0.5% | 1.1% | 6 | 4,762 | 0.1 s |
| | 1 | 1,428 | +6.1% | 13% | 4 | 13,963 | 0.05 s |
| `torus 8 3 3` | 15, no detours | 3,420 | 1,987.9 | | | 10,913 | 0.1 s |
| | 8 | 2,169 | +0.5% | 1.4% | 10 | 6,118 | 0.2 s |
| | 4 | 2,572 | +1.7% | 4.6% | 12 | 10,053 | 0.2 s |
| | 1 | 7,862 | +9.3% | 22% | 8 | 24,125 | 0.2 s |
| `torus 12 3 3` | 30, no detours | 15,173 | 9,951.5 | | | 23,806 | 0.7 s |
| | 8 | 10,857 | +0.5% | 1.9% | 16 | 12,636 | 2.6 s |
| | 4 | 12,709 | +2.0% | 7.1% | 16 | 21,575 | 2.6 s |
| | 1 | 56,884 | +12.3% | 31% | 18 | 91,496 | 1.7 s |
| `fat-tree 36 0`, four hosts on its core | 2, no detours | 11,667 | 11,497.0 | | | 2,026 | 0.7 s |
| | 1 | 11,667 | the same | none | 0 | 2,026 | 2.5 s |
| `fat-tree 36 3`, the same hosts | 2, no detours | 20,861 | 11,141.0 | | | 2,551 | 0.7 s |
| | 1 | 21,665 | +0.001% | 0.002% | 2 | 2,538 | 3.5 s |

The busiest channel can carry less than with enough lanes, because rerouting spends longer on balancing. It tries three kinds of order. It aims at that load and not at the worst detour, so more lanes don't always make the worst one shorter. On one core, `torus 12 3 3` takes 4 s. On four, `torus 20 3 3`, with 8,000 switches, takes 55 s and 1 GB, and `fat-tree 56 3` with hosts on its core takes as long in one lane.

## Draining a cable
To get the traffic off a cable before it's pulled, name either of its ends with `--drain SWITCH:PORT`. Repeat the option for more cables. The routes keep off it in both directions, and a parallel cable stays in use:

    $ tmp/main examples/ring.txt --drain b:3 --out tmp/tables
    wiring: 5 switches, 5 hosts, 11 cables (1 failed)
    drained: 1 cable
    routes: the busiest channel carries 6, and the average is 5.0
    lanes: 1 of 8 used, with no cycle in any
    simulation: 160 of 160 packets arrived in 1,090 ticks, taking 31.1 on average

A cable counts once, however it's named. One that has failed may be named but isn't counted, so the same command works once the wiring lists it as `failed`. The average load leaves out drained cables, and a detour is measured against the shortest route that avoids them.

You get exit code 2 and no tables if a value isn't SWITCH:PORT, if there's no such switch, or if the port is empty or holds a host's cable. A drained cable still works, so **drains that would part two hosts are refused** in the same way, even with `--detour`:

    $ tmp/main examples/ring.txt --drain b:3 --drain b:2
    cluster-routes: --drain "b:3": the drains would leave no route between ann and bob

## Saving to a file
**`--out` won't replace a wiring.** If the file holds a valid one, with or without its last line feed, the run exits with 2, whatever wiring it read. Other files aren't recognized, and are replaced like old tables. That includes a wiring that has a mistake in it, or no hosts.

**Only one run at a time may use an `--out` file,** from before it reads its wiring until it ends. A second run exits with 3 at once, says `another run`, and writes no tables, however the path is spelled. It isn't queued, so **retry it,** or its drain or newer wiring never takes effect. A run that's been killed blocks nobody, and runs to different files or to streams never block each other.

The runs lock a hidden file, `.NAME.cluster-routes-lock`, which stays beside the tables. That has limits:
- A run that's suspended, or waiting for its input, still blocks others.
- If the lock can't be made or opened, or the disk has no locks, the run exits with 3 and keeps the old tables. So users who share the tables all need access to that file. Runs on different machines only see each other if the disk shares its locks between them.
- If the lock is removed during a run, or `--out` comes to lead elsewhere, that run exits with 3 and saves nothing. It checks this just before it replaces the file.
- Other programs aren't kept out, and that includes a shell's `>`. So a wiring that one puts there in the last moment of a run can still be lost.
- Two hard links count as different files, since a save replaces only one of them.

## The wiring

    switch left                    # Declare a switch before you plug anything into it.
    switch right
    host ann left:1                # A host has one cable, here to port 1 of left.
    host bob right:1
    host cy right:2 failed
    cable left:3 right:3           # A cable works in both directions.
    cable left:4 right:4 failed

Every line ends with a line feed, even the last. Otherwise the wiring is refused as `cut short`, with exit code 2, whatever else is wrong with its lines. **A cut between two lines can't be seen,** since the wiring has no end marker. Tables for the part that's left then replace the old ones, with exit code 0. So check that whatever wrote the wiring finished.

## The tables
Each switch has a line for each host that it can reach, with the port to forward by. If it has hosts of its own, the line also gives the lane that *their* packets start in. A packet keeps its lane all the way.

    switch left
      ann port 1 lane 0
      bob port 3 lane 0
    switch right
      ann port 3 lane 0
      bob port 1 lane 0

## How sure it is
The proofs say that nothing wrong is produced. That a run ends, and doesn't panic, is only tested. The exact claims are in src/main.stet, src/promises.stet and src/format.stet, and for the simulation in src/stages.stet and src/simulation.stet.

**Checked on every run, by checks that are proved never to pass a bad answer.** These hold with or without `--detour`.
- Written tables take a packet from any host to any other that working cables join it to. A drained cable counts as working here, so no drain can part two hosts.
- Their buffers can never wait on each other in a circle, and they use no more lanes than `--lanes`.
- No route is more than `--max-extra` cables longer than the shortest path that avoids the drained cables.
- The measure of the detours never understates how many routes are longer, or by how many cables at most.
- If you're told that the lanes ran out, there's a route that would close a real cycle in every lane, given the routes placed before it. You then get no tables. With `--detour`, this only happens if you gave `--max-extra`.

**Proved.**
- A wiring that ends inside a line gets no tables.
- The hosts and cables that are used are just those whose lines don't say `failed`, less the cables that `--drain` names. No two share a port. So no route crosses a failed or drained cable.
- The text of each switch's table has just the ports and lanes that passed the checks above.
- In the simulation, pieces of different packets never mix in a lane, and no buffer overflows. No piece is lost, repeated or overtaken, and a packet only leaves its last buffer when its receiver has every piece.
- A simulated packet follows the tables that the simulation is given, and keeps to their lane for it. In a run without lanes, as for `--compare`, it keeps to lane 0.

**Checked on every run, by a plain count.** All the simulated packets arrive, except in the extra run of `--compare`.

**Only tested.**
- That the program reads the wiring that you name, and takes your options as you gave them, including every `--drain`.
- That a valid wiring or drain is accepted, and that a bad one is refused with exit code 2.
- That the tables and shortages which are found pass their checks, and that `--detour` always finds tables.
- The lines of a table that no packet between hosts uses. Above, a route always runs from one host to another.
- That the text reaches its file or stream, that a plain `--out` file gets every switch's table in order, and that `--out` doesn't replace a wiring.
- That runs to one `--out` file take turns.
- What the report prints: its wording, its counts and loads, and the cycles and detours that it shows. test/audit.py checks the printed tables, shortages and detours against the wiring, with code of its own.
- That without detours the routes are shortest and balanced, and that each takes the first lane that it fits in. The routing and the incremental cycle check are compared with plainer versions.
- What detours cost, that `--detour` changes nothing if the shortest routes fit, and that `--max-extra` never changes the routes.
- That detours aren't overstated, so that a refusal names the least `--max-extra` that would accept those routes. Other routes might need less.
- That the tables don't depend on which cores finish their work first.
- That the simulation is given the tables that are written, with their lanes, and the options that you gave.
- That the simulation sends each packet once, that a cable carries one flit a tick, who goes first, and that it finds a freeze when there is one. It only counts each packet's pieces, so it's compared with a plain version in src/plain/ that carries their contents.

## Size
These are whole runs with `--out` on four cores of a shared machine, with 3% of the cables failed. The times vary by a third either way.

| Cluster | Switches | Hosts | Lanes | Time | Memory |
|-|-:|-:|-:|-:|-:|
| `fat-tree 36` | 1,620 | 11,664 | 1 | 0.6 s | 44 MB |
| `fat-tree 56` | 3,920 | 43,904 | 1 | 5 s | 250 MB |
| `torus 4 3` | 64 | 128 | 4 | 0.01 s | 4 MB |
| `torus 6 3` | 216 | 432 | 10 | 0.04 s | 7 MB |
| `torus 12 3` | 1,728 | 3,456 | 30 | 0.6 s | 40 MB |

Balanced shortest routes take many lanes on a large torus, so the last two need `--lanes` above its default of 8, or `--detour`. Memory grows with switches times hosts, with the square of each switch's cables, with the length of the routes that are being simulated, and by 4 bytes for each simulated packet.

It's quickest when `--out` names a plain file, which is written while the simulation runs, and when the hosts are listed in the order of their switches, which lets lanes be chosen while the routing goes on. Explaining a shortage of lanes takes a few times as long as choosing them. `STET_CORES` limits the cores that it uses.
