# cluster-routes
Builds deadlock-free forwarding tables for a damaged cluster interconnect. It reads the wiring, balances shortest routes over the working cables, and puts each route in the first virtual lane where it closes no circle of waiting buffers. Then it simulates packets through tiny buffers, a flit (one piece of a packet) at a time, and writes the tables.

## Running it
Build it with `stet build`, which makes tmp/main. The report goes to standard error, and the tables to standard output or `--out`. `--help` lists the options.

    $ tmp/main examples/ring.txt --compare --out tmp/tables
    wiring: 5 switches, 5 hosts, 11 cables (1 failed)
    routes: the busiest channel carries 3, and the average is 3.0
    lanes: 2 of 8 used, with no cycle in any
    simulation: 160 of 160 packets arrived in 1,067 ticks, taking 30.4 on average
    without lanes: FROZE after 39 ticks, when 4 of 160 packets arrived
      waiting in a circle: a:3->e, e:3->d, d:3->c, c:3->b, b:3->a

A *channel* is one direction of a cable between switches, and `a:3->e` is the one from port 3 of a to e. If the lanes don't suffice, you get a cycle for each lane, and no tables:

    $ tmp/main examples/ring.txt --lanes 1
    wiring: 5 switches, 5 hosts, 11 cables (1 failed)
    routes: the busiest channel carries 3, and the average is 3.0
    not enough lanes: the route from b to ed closes a cycle in every lane
    in lane 0:
      a:3->e waits for e:3->d on the route from a to di
      e:3->d waits for d:3->c on the route from e to cy
      d:3->c waits for c:3->b on the route from d to bob
      c:3->b waits for b:3->a on the route from c to ann
      b:3->a waits for a:3->e on the route from b to ed
    cluster-routes: these routes don't fit in 1 lane

For something larger, try a torus of 8 by 8 switches with 5% of its cables failed:

    $ python3 examples/generate.py torus 8 2 5 | tmp/main --compare --out tmp/tables

It exits with 0 if the tables are accepted, 1 if the lanes don't suffice, 2 for bad input or options, and 3 if the tables couldn't be written.

## The wiring

    switch left                    # Declare a switch before you plug anything into it.
    switch right
    host ann left:1                # A host has one cable, here to port 1 of left.
    host bob right:1
    host cy right:2 failed
    cable left:3 right:3           # A cable works in both directions.
    cable left:4 right:4 failed

## The tables
Each switch has a line for each host that it can reach, with the port to forward by. If it has hosts of its own, the line also gives the lane that *their* packets start in. A packet keeps its lane all the way.

    switch left
      ann port 1 lane 0
      bob port 3 lane 0
    switch right
      ann port 3 lane 0
      bob port 1 lane 0

## How sure it is
**Checked on every run, by a check that's proved never to pass bad tables.** They're only written if they pass it. src/promises.stet has the exact words.
- They connect every pair of hosts that working cables join, by working cables alone.
- They have no cycle of buffer dependencies, and use no more lanes than you have.

**Proved.** In the simulation, a lane's buffer is only given to a packet while it's free, and stays taken until it's given back. That a packet's pieces only enter the buffers that it holds, and so never mix with another's, is only tested.

**Checked at run time.** Each simulated packet's route ends at its receiver, which gets as many flits as were sent, and every packet arrives. Each wait in the cycles of a lane shortage is traced to a route that makes it.

**Only tested.**
- Reading the wiring, which includes leaving out the failed cables, and printing the tables. test/audit.py checks the printed tables against the wiring with code of its own.
- That the routes are shortest and balanced, and the same as those of the plain version in src/plain/, and that the tables which it builds do pass the check.
- The incremental cycle check (src/acyclic.stet) and the choice of lanes, against plainer versions, down to ones that search from scratch.
- That the tables don't depend on which cores finish their work first.
- The simulation's timing, and that it finds a freeze when there is one. It counts the flits in each buffer, and has to give the same outcome as the plain version in src/plain/. That one carries each flit and checks it on arrival, and its buffers are proved never to mix packets or overflow.

## Size
These are whole runs with `--out` on four cores of a shared machine, with 3% of the cables failed. The times vary by a third either way.

| Cluster | Switches | Hosts | Lanes | Time | Memory |
|-|-:|-:|-:|-:|-:|
| `fat-tree 36` | 1,620 | 11,664 | 1 | 0.6 s | 44 MB |
| `fat-tree 56` | 3,920 | 43,904 | 1 | 5 s | 250 MB |
| `torus 4 3` | 64 | 128 | 4 | 0.01 s | 4 MB |
| `torus 6 3` | 216 | 432 | 10 | 0.04 s | 7 MB |
| `torus 12 3` | 1,728 | 3,456 | 30 | 0.6 s | 40 MB |

Balanced shortest routes take many lanes on a large torus, so the last two need `--lanes` above its default of 8. Memory grows with switches times hosts, with the square of each switch's cables, with the length of the routes that are being simulated, and by 4 bytes for each simulated packet.

It's quickest when `--out` names a plain file, which is written while the simulation runs, and when the hosts are listed in the order of their switches, which lets lanes be chosen while the routing goes on. Explaining a shortage of lanes takes a few times as long as choosing them. `STET_CORES` limits the cores that it uses.
