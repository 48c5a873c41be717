# cluster-routes
This command builds forwarding tables for a cluster whose network has lost some cables, so that its hosts can still reach each other and the network can't freeze. A *forwarding table* tells a switch which port to send each host's packets out of.

In such a network, a packet travels in small pieces, called *flits*, and stretches across several switches at once. It holds a buffer in each of them while it waits for the next buffer to come free. If some packets come to wait for each other's buffers in a circle, or *cycle*, none of them can ever move, and the traffic behind them stops too. Routes that are improvised around failed cables can easily allow that.

A *virtual lane* is a separate set of buffers on the same cables. A packet keeps to one lane all the way, so it never waits for a buffer in another. The command balances the shortest routes over the working cables, and puts each route in the first lane where it closes no cycle. Then it checks the tables, simulates packets through tiny buffers, and writes the tables out.

## A first run
Run these commands from the top of the project. The first builds the program as tmp/main, and the second gives it a *wiring*, which describes the cluster:

```sh
stet build
tmp/main <<END
switch left
switch right
host ann left:1
host bob right:1
cable left:3 right:3
cable left:4 right:4 failed
END
```

It prints a report to standard error:

    wiring: 2 switches, 2 hosts, 4 cables (1 failed)
    routes: the busiest channel carries 1, and the average is 1.0
    lanes: 1 of 8 used, with no cycle in any
    simulation: 64 of 64 packets arrived in 546 ticks, taking 18.0 on average

Then it prints the tables to standard output:

    switch left
      ann port 1 lane 0
      bob port 3 lane 0
    switch right
      ann port 3 lane 0
      bob port 1 lane 0

You can also name a file that holds the wiring, and save the tables with `--out FILE`. Use `--lanes N` to say how many lanes your cables have, from 1 to 256, if that isn't 8. `--help` lists all the options.

The command exits with 0 if the tables are accepted, 1 if the lanes don't suffice (see "When the lanes run out"), 2 for bad input or options, and 3 if the tables couldn't be written or another run is using `--out`.

### The wiring
- `switch NAME` declares a switch. It has to come before anything is plugged into that switch.
- `host NAME SWITCH:PORT` declares a host, whose one cable goes to that port.
- `cable SWITCH:PORT SWITCH:PORT` joins two ports, in both directions.

End a `host` or `cable` line with `failed` if its cable doesn't work. A `#` begins a comment.

Every line ends with a line feed, even the last. Otherwise the wiring is refused as `cut short`, with exit code 2, whatever else is wrong with its lines. **A cut between two lines can't be seen,** since the wiring has no end marker. Tables for the part that's left then replace the old ones, with exit code 0. So check that whatever wrote the wiring finished.

### The tables
Each switch has a line for each host that it can reach, with the port to forward by. If the switch has hosts of its own, the line also gives the lane that *their* packets use.

If the damage has split the cluster, each part gets its tables and the exit code is still 0. A warning in the report names the hosts that are cut off.

### The report
A *channel* is one direction of a cable between switches. What it carries, or its *load*, is the number of ordered pairs of hosts whose route crosses it. The simulation counts time in *ticks*, and a cable carries one flit each way in a tick.

The balance isn't the best possible, and **one lost cable can double the busiest channel's load.** With 36 leaves of 18 hosts each and 18 spines, one failed or drained cable takes it from 630 to 1,260.

## Seeing a network freeze
The five switches of examples/ring.txt form a ring, and their routes need two lanes. `--compare` also simulates the same routes in a single lane, to show what the lanes prevent:

    $ tmp/main examples/ring.txt --compare --out tmp/tables
    wiring: 5 switches, 5 hosts, 11 cables (1 failed)
    routes: the busiest channel carries 3, and the average is 3.0
    lanes: 2 of 8 used, with no cycle in any
    simulation: 160 of 160 packets arrived in 1,067 ticks, taking 30.4 on average
    without lanes: FROZE after 39 ticks, when 4 of 160 packets arrived
      waiting in a circle: a:3->e, e:3->d, d:3->c, c:3->b, b:3->a

Here `a:3->e` is the channel from port 3 of switch a to switch e. The exit code is still 0, since the tables that are written do have their lanes.

For something larger, try a torus of 8 by 8 switches with 5% of its cables failed:

    $ python3 examples/generate.py torus 8 2 5 | tmp/main --compare --out tmp/tables

## When the lanes run out
If the lanes don't suffice, you get a cycle for each lane, a hint to try `--detour`, and no tables:

    $ tmp/main examples/ring.txt --lanes 1
    wiring: 5 switches, 5 hosts, 11 cables (1 failed)
    routes: the busiest channel carries 3, and the average is 3.0
    not enough lanes: the route from b to ed closes a cycle in every lane
    in lane 0:
      a:3->e waits for e:3->d on the route from a to di
      e:3->d waits for d:3->c on the route from e to cy
      d:3->c waits for c:3->b on the route from d to bob
      c:3->b waits for b:3->a on the route from c to ann
      b:3->a waits for a:3->e on the route from b to ed
    try --detour, which moves or lengthens routes until they fit
    cluster-routes: these routes don't fit in 1 lane

With more than one lane, a shortage means that the command found no way to fit the routes. It never moves a route that it has placed, so there may still be one.

`--detour` moves or lengthens routes until they fit. With it, every valid wiring gets tables, even in one lane, unless its drains would part two hosts. If the shortest routes fit, the tables are the same as without it. Otherwise any route may be chosen again, and the report says how many are longer, counting ordered pairs of hosts, and names the worst:

    $ tmp/main examples/ring.txt --lanes 1 --detour --out tmp/tables
    wiring: 5 switches, 5 hosts, 11 cables (1 failed)
    routes: the busiest channel carries 4, and the average is 3.2
    detours: 2 of 20 routes are longer than the shortest, by at most 1 cable (from cy to ed)
    lanes: 1 of 1 used, with no cycle in any
    simulation: 160 of 160 packets arrived in 1,124 ticks, taking 30.1 on average

Add `--max-extra N` to accept at most N extra cables on any route. It never changes the routes. If one has more, you get the shortest routes' cycles, exit code 1 and no tables. The last line then says what would be accepted, as in `the detours need --max-extra 1`.

To find detours, the command puts the switches in an order for each lane. That lane takes only routes that go up its order and then down, which can't make a cycle. src/hierarchy.stet and src/rerouting.stet explain it. This table shows what detours cost in clusters from examples/generate.py:

| Cluster | Lanes | Busiest channel | Average load | Longer routes | Most extra cables | Simulated ticks |
|-|-:|-:|-:|-:|-:|-:|
| `torus 6 3 3` | 10, no detours | 979 | 606.1 | | | 4,810 |
| | 8 | 664 | +0.1% | 0.2% | 4 | 4,244 |
| | 4 | 702 | +0.5% | 1.1% | 6 | 4,762 |
| | 1 | 1,428 | +6.1% | 13% | 4 | 13,963 |
| `torus 8 3 3` | 15, no detours | 3,420 | 1,987.9 | | | 10,913 |
| | 8 | 2,169 | +0.5% | 1.4% | 10 | 6,118 |
| | 4 | 2,572 | +1.7% | 4.6% | 12 | 10,053 |
| | 1 | 7,862 | +9.3% | 22% | 8 | 24,125 |
| `torus 12 3 3` | 30, no detours | 15,173 | 9,951.5 | | | 23,806 |
| | 8 | 10,857 | +0.5% | 1.9% | 16 | 12,636 |
| | 4 | 12,709 | +2.0% | 7.1% | 16 | 21,575 |
| | 1 | 56,884 | +12.3% | 31% | 18 | 91,496 |
| `fat-tree 36 0`, four hosts on its core | 2, no detours | 11,667 | 11,497.0 | | | 2,026 |
| | 1 | 11,667 | the same | none | 0 | 2,026 |
| `fat-tree 36 3`, the same hosts | 2, no detours | 20,861 | 11,141.0 | | | 2,551 |
| | 1 | 21,665 | +0.001% | 0.002% | 2 | 2,538 |

The busiest channel can carry less than with enough lanes, because rerouting spends longer on balancing. It tries three kinds of order. It aims at that load and not at the worst detour, so more lanes don't always make the worst one shorter.

## Draining a cable
To get the traffic off a cable before it's pulled, name either of its ends with `--drain SWITCH:PORT`. Repeat the option for more cables. The routes keep off it in both directions, and a parallel cable stays in use:

    $ tmp/main examples/ring.txt --drain b:3 --out tmp/tables
    wiring: 5 switches, 5 hosts, 11 cables (1 failed)
    drained: 1 cable
    routes: the busiest channel carries 6, and the average is 5.0
    lanes: 1 of 8 used, with no cycle in any
    simulation: 160 of 160 packets arrived in 1,090 ticks, taking 31.1 on average

A cable counts once, however it's named. One that has failed may be named but isn't counted, so the same command works once the wiring lists it as `failed`. The average load leaves out drained cables, and a detour is measured against the shortest route that avoids them.

You get exit code 2 and no tables if a value isn't SWITCH:PORT, if there's no such switch, or if the port is empty or holds a host's cable. A drained cable still works, so **drains that would part two hosts are refused** in the same way, even with `--detour`:

    $ tmp/main examples/ring.txt --drain b:3 --drain b:2
    cluster-routes: --drain "b:3": the drains would leave no route between ann and bob

## Saving to a file
**`--out` won't replace a wiring.** If the file holds a valid one, with or without its last line feed, the run exits with 2, whatever wiring it read. Other files aren't recognized, and are replaced like old tables. That includes a wiring that has a mistake in it, or no hosts.

**Only one run at a time may use an `--out` file,** from before it reads its wiring until it ends. A second run exits with 3 at once, says `another run`, and writes no tables, however the path is spelled. It isn't queued, so **retry it,** or its drain or newer wiring never takes effect. A run that's been killed blocks nobody, and runs to different files or to streams never block each other.

The runs lock a hidden file, `.NAME.cluster-routes-lock`, which stays beside the tables. That has limits:
- A run that's suspended, or waiting for its input, still blocks others.
- If the lock can't be made or opened, or the disk has no locks, the run exits with 3 and keeps the old tables. So users who share the tables all need access to that file. Runs on different machines only see each other if the disk shares its locks between them.
- If the lock is removed during a run, or `--out` comes to lead elsewhere, that run exits with 3 and saves nothing. It checks this just before it replaces the file.
- Other programs aren't kept out, and that includes a shell's `>`. So a wiring that one puts there in the last moment of a run can still be lost.
- Two hard links count as different files, since a save replaces only one of them.

## What's proved and what's only tested
The proofs say that nothing wrong is produced. That a run ends, and doesn't panic, is only tested. The exact claims are in src/main.stet, src/promises.stet and src/format.stet, and for the simulation in src/stages.stet and src/simulation.stet. `stet prove --thorough` checks the proofs, and `stet test --thorough --scripts` runs the tests.

**These rules are checked on every run, by checks that are proved never to pass a bad answer.** They hold with or without `--detour`.
- Written tables take a packet from any host to any other that working cables join it to. A drained cable counts as working here, so no drain can part two hosts.
- Their buffers can never wait on each other in a circle, and they use no more lanes than `--lanes`.
- No route is more than `--max-extra` cables longer than the shortest path that avoids the drained cables.
- The measure of the detours never understates how many routes are longer, or by how many cables at most.
- If you're told that the lanes ran out, there's a route that would close a real cycle in every lane, given the routes placed before it. You then get no tables. With `--detour`, this only happens if you gave `--max-extra`.

**These rules are proved.**
- A wiring that ends inside a line gets no tables.
- The hosts and cables that are used are just those whose lines don't say `failed`, less the cables that `--drain` names. No two share a port. So no route crosses a failed or drained cable.
- The text of each switch's table has just the ports and lanes that passed the checks above.
- In the simulation, pieces of different packets never mix in a lane, and no buffer overflows. No piece is lost, repeated or overtaken, and a packet only leaves its last buffer when its receiver has every piece.
- A simulated packet follows the tables that the simulation is given, and keeps to their lane for it. In a run without lanes, as for `--compare`, it keeps to lane 0.

**One rule is checked on every run by a plain count.** All the simulated packets arrive, except in the extra run of `--compare`.

**The rest is only tested.**
- The program reads the wiring that you name, and takes your options as you gave them, including every `--drain`.
- A valid wiring or drain is accepted, and a bad one is refused with exit code 2.
- The tables and shortages that are found pass their checks, and `--detour` always finds tables.
- The lines of a table that no packet between hosts uses are right too. Above, a route always runs from one host to another.
- The text reaches its file or stream, and a plain `--out` file gets every switch's table in order.
- `--out` doesn't replace a wiring, and runs to one file take turns.
- The report has the right wording, counts, loads, cycles and detours. test/audit.py checks the printed tables, shortages and detours against the wiring, with code of its own.
- Without detours, the routes are shortest and balanced, and each takes the first lane that it fits in. The routing and the incremental cycle check are compared with plainer versions.
- With detours, the busiest channels stay within the limits in NOTES.md, `--detour` changes nothing if the shortest routes fit, and `--max-extra` never changes the routes.
- Detours aren't overstated, so a refusal names the least `--max-extra` that would accept those routes. Other routes might need less.
- The tables don't depend on which cores finish their work first.
- The simulation is given the tables that are written, with their lanes, and the options that you gave.
- The simulation sends each packet once, moves one flit a tick along a cable, picks the right packet to go first, and finds a freeze when there is one. It only counts each packet's pieces, so it's compared with a plain version in src/plain/ that carries their contents.

## Time and memory
These are whole runs with `--out` on four cores of a shared machine, with 3% of the cables failed. The times vary by a third either way. The memory is that of a run with enough lanes.

| Cluster | Switches | Hosts | Lanes needed | Memory | Time with enough lanes | With detours in 4 or 8 lanes | With detours in 1 lane |
|-|-:|-:|-:|-:|-:|-:|-:|
| `fat-tree 36 3` | 1,620 | 11,664 | 1 | 44 MB | 0.6 s | | |
| the same, with four hosts on its core | 1,620 | 11,668 | 2 | 45 MB | 0.7 s | | 3.5 s |
| `fat-tree 56 3` | 3,920 | 43,904 | 1 | 250 MB | 5 s | | |
| `torus 4 3 3` | 64 | 128 | 4 | 4 MB | 0.01 s | | 0.01 s |
| `torus 6 3 3` | 216 | 432 | 10 | 7 MB | 0.04 s | 0.1 s | 0.05 s |
| `torus 8 3 3` | 512 | 1,024 | 15 | 11 MB | 0.1 s | 0.2 s | 0.2 s |
| `torus 12 3 3` | 1,728 | 3,456 | 30 | 40 MB | 0.6 s | 2.6 s | 1.7 s |

Balanced shortest routes take many lanes on a large torus, so the last three need `--lanes` above its default of 8, or `--detour`. Detours are slow in the largest clusters. `torus 20 3 3`, with 8,000 switches, takes 55 s and 1 GB, and `fat-tree 56 3` with hosts on its core takes as long in one lane. On one core, the detours of `torus 12 3 3` take 4 s.

Memory grows with switches times hosts, with the square of each switch's cables, with the length of the routes that are being simulated, and by 4 bytes for each simulated packet.

It's quickest when `--out` names a plain file, which is written while the simulation runs, and when the hosts are listed in the order of their switches, which lets lanes be chosen while the routing goes on. Explaining a shortage of lanes takes a few times as long as choosing them. `STET_CORES` limits the cores that it uses.
