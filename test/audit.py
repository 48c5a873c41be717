#!/usr/bin/env python3
"""Checks the tables and shortages that the built program prints, knowing only the text formats.

It shares no code with the program or its claims, so it would notice a mistake that's in both.
"""
import graphlib
import os
import pathlib
import re
import subprocess
import sys

GENERATE = pathlib.Path(__file__).resolve().parent.parent / "examples" / "generate.py"


def read_wiring(text):
    """Returns each plugged-in host's switch, and what's at the far end of each working port."""
    homes, far_end = {}, {}
    for words in map(str.split, text.splitlines()):
        if words[-1] == "failed":
            continue
        if words[0] == "host":
            homes[words[1]] = words[2].split(":")[0]
            far_end[words[2]] = words[1]
        elif words[0] == "cable":
            far_end[words[1]] = words[2].split(":")[0]
            far_end[words[2]] = words[1].split(":")[0]
    return homes, far_end


def read_tables(text):
    ports, lanes = {}, {}
    for words in map(str.split, text.splitlines()):
        if len(words) == 2:
            switch = words[1]
            continue
        ports[switch, words[0]] = f"{switch}:{words[2]}"
        if len(words) == 5:
            lanes[switch, words[0]] = int(words[4])
    return ports, lanes


def reachable_from(start, far_end):
    reached, size = {start}, 0
    while len(reached) > size:
        size = len(reached)
        reached |= {far for port, far in far_end.items() if port.split(":")[0] in reached}
    return reached


def follow(source, host, ports, far_end):
    """Returns the ports that a packet leaves by."""
    at, route = source, []
    while at != host:
        assert ports[at, host] not in route, "the route loops"
        route.append(ports[at, host])
        at = far_end[route[-1]]  # A failed cable has no far end.
    return route


def audit_shortage(wiring, available, homes, far_end, ports, lanes):
    """Routes and lanes don't depend on --lanes, so the full tables show what the report should."""
    command = [os.environ["PROGRAM"], "--lanes", str(available)]
    run = subprocess.run(command, input=wiring, text=True, capture_output=True)
    assert (run.returncode, run.stdout) == (1, "")
    heading, *sections = re.split(r"\nin lane \d+:", run.stderr)
    refused = re.search(r"the route from (\S+) to (\S+) closes", heading).groups()
    assert lanes[refused] == available == len(sections)

    # The cycles only rule out one assignment of the earlier routes, and just one lane has no other.
    verdict = f"couldn't fit these routes in {available} lanes, but didn't try every assignment"
    if available == 1:
        verdict = "these routes don't fit in 1 lane"
    assert run.stderr.splitlines()[-1] == f"cluster-routes: {verdict}", run.stderr

    for lane, section in enumerate(sections):
        waits = re.findall(r"(\S+) waits for (\S+) on the route from (\S+) to (\S+)", section)
        assert refused in [wait[2:] for wait in waits]
        for (held, wanted, source, host), following in zip(waits, waits[1:] + waits[:1]):
            assert wanted == following[0]
            assert source in homes.values()
            assert (source, host) == refused or lanes[source, host] == lane
            route = [f"{port}->{far_end[port]}" for port in follow(source, host, ports, far_end)]
            assert (held, wanted) in zip(route, route[1:])


def has_cycle(routes):
    waits = graphlib.TopologicalSorter()
    for route in routes:
        for held, wanted in zip(route, route[1:]):
            waits.add(held, wanted)
    try:
        waits.prepare()
    except graphlib.CycleError:
        return True
    return False


def audit_needless_shortage():
    """These routes fit in two lanes, but not in the order that the program places them."""
    pairs = [(i, (i + 1) % 12) for i in range(12)] + [(0, 3), (1, 7)]
    wiring = "".join(f"switch s{i}\nhost h{i} s{i}:0\n" for i in range(12))
    for i, (a, b) in enumerate(pairs):
        wiring += f"cable s{a}:{2 * i + 1} s{b}:{2 * i + 2}\n"
    _, far_end = read_wiring(wiring)
    tables = subprocess.check_output([os.environ["PROGRAM"]], input=wiring, text=True)
    ports, _ = read_tables(tables)
    first, second = [], []
    for route in sorted(follow(source, host, ports, far_end) for source, host in ports):
        (second if has_cycle(first + [route]) else first).append(route)
    assert not has_cycle(first) and not has_cycle(second)

    command = [os.environ["PROGRAM"], "--lanes", "2"]
    run = subprocess.run(command, input=wiring, text=True, capture_output=True)
    assert run.returncode == 1 and "don't fit" not in run.stderr, run.stderr


def audit(shape):
    wiring = subprocess.check_output([sys.executable, GENERATE, *shape.split()], text=True)
    tables = subprocess.check_output([os.environ["PROGRAM"]], input=wiring, text=True)
    subprocess.run([os.environ["PROGRAM"], "--out", "tables"], input=wiring, text=True, check=True)
    assert pathlib.Path("tables").read_text() == tables
    homes, far_end = read_wiring(wiring)
    ports, lanes = read_tables(tables)
    waits = graphlib.TopologicalSorter()
    for source in set(homes.values()):
        reachable = reachable_from(source, far_end)
        for host in homes:
            assert ((source, host) in ports) == (host in reachable), (source, host)
            if host not in reachable:
                continue
            lane, route = lanes[source, host], follow(source, host, ports, far_end)
            assert 0 <= lane < 8
            for held, wanted in zip(route, route[1:]):
                waits.add((held, lane), (wanted, lane))
    waits.prepare()  # This raises an error if there's a cycle.
    for available in range(1, max(lanes.values()) + 1):
        audit_shortage(wiring, available, homes, far_end, ports, lanes)


for shape in ["torus 8 2 5", "torus 8 2 45", "torus 4 3 10", "fat-tree 8 0", "fat-tree 8 35"]:
    audit(shape)
audit_needless_shortage()
