#!/usr/bin/env python3
"""Checks the tables and shortages that the built program prints, knowing only the text formats.

It shares no code with the program or its claims, so it would notice a mistake that's in both.
"""
import graphlib
import os
import pathlib
import re
import subprocess
import sys

GENERATE = pathlib.Path(__file__).resolve().parent.parent / "examples" / "generate.py"


def read_wiring(text):
    """Returns each plugged-in host's switch, and what's at the far end of each working port."""
    homes, far_end = {}, {}
    for words in map(str.split, text.splitlines()):
        if words[-1] == "failed":
            continue
        if words[0] == "host":
            homes[words[1]] = words[2].split(":")[0]
            far_end[words[2]] = words[1]
        elif words[0] == "cable":
            far_end[words[1]] = words[2].split(":")[0]
            far_end[words[2]] = words[1].split(":")[0]
    return homes, far_end


def read_tables(text):
    ports, lanes = {}, {}
    for words in map(str.split, text.splitlines()):
        if len(words) == 2:
            switch = words[1]
            continue
        ports[switch, words[0]] = f"{switch}:{words[2]}"
        if len(words) == 5:
            lanes[switch, words[0]] = int(words[4])
    return ports, lanes


def reachable_from(start, far_end):
    reached, size = {start}, 0
    while len(reached) > size:
        size = len(reached)
        reached |= {far for port, far in far_end.items() if port.split(":")[0] in reached}
    return reached


def audit_shortage(wiring, available, homes, far_end, ports, lanes):
    """Routes and lanes don't depend on --lanes, so the full tables show what the report should."""
    command = [os.environ["PROGRAM"], "--lanes", str(available)]
    run = subprocess.run(command, input=wiring, text=True, capture_output=True)
    assert (run.returncode, run.stdout) == (1, "")
    heading, *sections = re.split(r"\nin lane \d+:", run.stderr)
    refused = re.search(r"the route from (\S+) to (\S+) closes", heading).groups()
    assert lanes[refused] == available == len(sections)
    for lane, section in enumerate(sections):
        waits = re.findall(r"(\S+) waits for (\S+) on the route from (\S+) to (\S+)", section)
        assert refused in [wait[2:] for wait in waits]
        for (held, wanted, source, host), following in zip(waits, waits[1:] + waits[:1]):
            assert wanted == following[0]
            assert source in homes.values()
            assert (source, host) == refused or lanes[source, host] == lane
            at, route = source, []
            while at != host:
                route.append(f"{ports[at, host]}->{far_end[ports[at, host]]}")
                at = far_end[ports[at, host]]
            assert (held, wanted) in zip(route, route[1:])


def audit(shape):
    wiring = subprocess.check_output([sys.executable, GENERATE, *shape.split()], text=True)
    tables = subprocess.check_output([os.environ["PROGRAM"]], input=wiring, text=True)
    subprocess.run([os.environ["PROGRAM"], "--out", "tables"], input=wiring, text=True, check=True)
    assert pathlib.Path("tables").read_text() == tables
    homes, far_end = read_wiring(wiring)
    ports, lanes = read_tables(tables)
    waits = graphlib.TopologicalSorter()
    for source in set(homes.values()):
        reachable = reachable_from(source, far_end)
        for host in homes:
            assert ((source, host) in ports) == (host in reachable), (source, host)
            if host not in reachable:
                continue
            lane, at, route = lanes[source, host], source, []
            assert 0 <= lane < 8
            while at != host:
                assert ports[at, host] not in route, "the route loops"
                route.append(ports[at, host])
                at = far_end[route[-1]]  # A failed cable has no far end.
            for held, wanted in zip(route, route[1:]):
                waits.add((held, lane), (wanted, lane))
    waits.prepare()  # This raises an error if there's a cycle.
    for available in range(1, max(lanes.values()) + 1):
        audit_shortage(wiring, available, homes, far_end, ports, lanes)


for shape in ["torus 8 2 5", "torus 8 2 45", "torus 4 3 10", "fat-tree 8 0", "fat-tree 8 35"]:
    audit(shape)
