#!/usr/bin/env python3
"""Checks the tables and shortages that the built program prints, knowing only the text formats.

It shares no code with the program or its claims, so it would notice a mistake that's in both.
"""
import collections
import graphlib
import os
import pathlib
import random
import re
import subprocess
import sys

GENERATE = pathlib.Path(__file__).resolve().parent.parent / "examples" / "generate.py"


def read_wiring(text):
    """Returns each plugged-in host's switch, and what's at the far end of each working port."""
    homes, far_end = {}, {}
    for words in map(str.split, text.splitlines()):
        if words[-1] == "failed":
            continue
        if words[0] == "host":
            homes[words[1]] = words[2].split(":")[0]
            far_end[words[2]] = words[1]
        elif words[0] == "cable":
            far_end[words[1]] = words[2].split(":")[0]
            far_end[words[2]] = words[1].split(":")[0]
    return homes, far_end


def read_tables(text):
    ports, lanes = {}, {}
    for words in map(str.split, text.splitlines()):
        if len(words) == 2:
            switch = words[1]
            continue
        ports[switch, words[0]] = f"{switch}:{words[2]}"
        if len(words) == 5:
            lanes[switch, words[0]] = int(words[4])
    return ports, lanes


def reachable_from(start, far_end):
    reached, size = {start}, 0
    while len(reached) > size:
        size = len(reached)
        reached |= {far for port, far in far_end.items() if port.split(":")[0] in reached}
    return reached


def follow(source, host, ports, far_end):
    """Returns the ports that a packet leaves by."""
    at, route = source, []
    while at != host:
        assert ports[at, host] not in route, "the route loops"
        route.append(ports[at, host])
        at = far_end[route[-1]]  # A failed cable has no far end.
    return route


def audit_shortage(wiring, available, homes, far_end, ports, lanes):
    """Routes and lanes don't depend on --lanes, so the full tables show what the report should."""
    command = [os.environ["PROGRAM"], "--lanes", str(available)]
    run = subprocess.run(command, input=wiring, text=True, capture_output=True)
    assert (run.returncode, run.stdout) == (1, "")
    heading, *sections = re.split(r"\nin lane \d+:", run.stderr)
    refused = re.search(r"the route from (\S+) to (\S+) closes", heading).groups()
    assert lanes[refused] == available == len(sections)

    # The cycles only rule out one assignment of the earlier routes, and just one lane has no other.
    verdict = f"couldn't fit these routes in {available} lanes, but didn't try every assignment"
    if available == 1:
        verdict = "these routes don't fit in 1 lane"
    assert run.stderr.splitlines()[-1] == f"cluster-routes: {verdict}", run.stderr

    for lane, section in enumerate(sections):
        waits = re.findall(r"(\S+) waits for (\S+) on the route from (\S+) to (\S+)", section)
        assert refused in [wait[2:] for wait in waits]
        for (held, wanted, source, host), following in zip(waits, waits[1:] + waits[:1]):
            assert wanted == following[0]
            assert source in homes.values()
            assert (source, host) == refused or lanes[source, host] == lane
            route = [f"{port}->{far_end[port]}" for port in follow(source, host, ports, far_end)]
            assert (held, wanted) in zip(route, route[1:])


def has_cycle(routes):
    waits = graphlib.TopologicalSorter()
    for route in routes:
        for held, wanted in zip(route, route[1:]):
            waits.add(held, wanted)
    try:
        waits.prepare()
    except graphlib.CycleError:
        return True
    return False


def audit_needless_shortage():
    """These routes fit in two lanes, but not in the order that the program places them."""
    pairs = [(i, (i + 1) % 12) for i in range(12)] + [(0, 3), (1, 7)]
    wiring = "".join(f"switch s{i}\nhost h{i} s{i}:0\n" for i in range(12))
    for i, (a, b) in enumerate(pairs):
        wiring += f"cable s{a}:{2 * i + 1} s{b}:{2 * i + 2}\n"
    _, far_end = read_wiring(wiring)
    tables = subprocess.check_output([os.environ["PROGRAM"]], input=wiring, text=True)
    ports, _ = read_tables(tables)
    first, second = [], []
    for route in sorted(follow(source, host, ports, far_end) for source, host in ports):
        (second if has_cycle(first + [route]) else first).append(route)
    assert not has_cycle(first) and not has_cycle(second)

    command = [os.environ["PROGRAM"], "--lanes", "2"]
    run = subprocess.run(command, input=wiring, text=True, capture_output=True)
    assert run.returncode == 1 and "don't fit" not in run.stderr, run.stderr


def distances_from(start, far_end):
    """Counts the cables to each switch and host that can be reached."""
    neighbors = collections.defaultdict(list)
    for port, far in far_end.items():
        neighbors[port.split(":")[0]].append(far)
    distances, queue = {start: 0}, [start]
    for at in queue:
        for far in neighbors[at]:
            if far not in distances:
                distances[far] = distances[at] + 1
                queue.append(far)
    return distances


def run_with(wiring, options, cores=4):
    command, env = [os.environ["PROGRAM"], *options.split()], os.environ | {"STET_CORES": str(cores)}
    run = subprocess.run(command, input=wiring, text=True, capture_output=True, env=env)
    return run.returncode, run.stdout, run.stderr.splitlines()


def audit_detours(wiring, available):
    options = f"--lanes {available} --detour"
    code, tables, report = accepted = run_with(wiring, options)
    assert code == 0, report
    usual_code, usual_tables, usual_report = run_with(wiring, f"--lanes {available}")
    assert usual_code == 1 or tables == usual_tables

    # Every switch, with hosts or not, has a route to just the hosts that it can reach.
    homes, far_end = read_wiring(wiring)
    ports, lanes = read_tables(tables)
    switches = re.findall(r"^switch (\S+)", wiring, re.MULTILINE)
    distances = {switch: distances_from(switch, far_end) for switch in switches}
    assert set(ports) == {(s, host) for s in switches for host in homes if host in distances[s]}
    routes = {pair: follow(*pair, ports, far_end) for pair in ports}

    used = set(lanes.values())
    assert used == set(range(len(used))) and len(used) <= available
    assert f"lanes: {len(used)} of {available} used, with no cycle in any" in report
    for lane in used:
        assert not has_cycle(routes[pair] for pair in lanes if lanes[pair] == lane)

    extras, load = {}, collections.Counter()
    for sender, source in homes.items():
        for receiver in homes:
            if receiver != sender and receiver in distances[source]:
                route = routes[source, receiver]
                extras[sender, receiver] = len(route) - distances[source][receiver]
                load.update(route[:-1])
    busiest, mean = max(load.values(), default=0), load.total() / (len(far_end) - len(homes))
    at = next(i for i, line in enumerate(report) if line.startswith("routes: "))
    assert report[at].startswith(f"routes: the busiest channel carries {busiest:,}, "), report
    assert abs(float(report[at].split()[-1]) - mean) < 0.0501, report

    longer, worst = sum(extra > 0 for extra in extras.values()), max(extras.values(), default=0)
    line = "detours: none"
    if longer:
        sender, receiver = max(extras, key=extras.get)  # This is the first of those that tie.
        line = f"detours: {longer:,} of {len(extras):,} routes are longer than the shortest, "
        line += f"by at most {worst} cable{'s' * (worst != 1)} (from {sender} to {receiver})"
        verdict = f"cluster-routes: the detours need --max-extra {worst}"
        refused = run_with(wiring, f"{options} --max-extra {worst - 1}")
        assert refused == (1, "", usual_report[:-2] + [verdict]), refused
    assert report[at + 1] == line, (line, report)
    assert run_with(wiring, f"{options} --max-extra {worst}", cores=1) == accepted


def audit_drains(wiring, seed):
    """Drains a few cables, and returns whether that was refused."""
    rng = random.Random(seed)
    lines = [line.split() for line in wiring.splitlines()]
    cables = [words for words in lines if words[0] == "cable"]
    values = [rng.choice(words[1:3]) for words in rng.choices(cables, k=rng.randint(1, 6))]
    drains = " ".join(f"--drain {value}" for value in values)
    drained = [words for words in cables if len(words) == 3 and set(words) & set(values)]
    pulled = "".join(" ".join(words + ["failed"] * (words in drained)) + "\n" for words in lines)

    (homes, before), (_, after) = read_wiring(wiring), read_wiring(pulled)
    joined = {host: reachable_from(home, before) for host, home in homes.items()}
    left = {host: reachable_from(home, after) for host, home in homes.items()}
    if any((joined[host] - left[host]) & set(homes) for host in homes):
        code, tables, [message] = run_with(wiring, f"--detour {drains}")
        assert (code, tables) == (2, "")
        value, one, other = re.search(r'"(\S+)": .* between (\S+) and (\S+)', message).groups()

        # The cable that's blamed leads from the one's part toward the other.
        [ends] = [{before[end] for end in words[1:]} for words in drained if value in words]
        [beyond] = ends - left[one]
        outside = {port: far for port, far in before.items() if far not in left[one]}
        assert len(ends) == 2 and other in reachable_from(beyond, outside), message
        return True

    first = run_with(wiring, "")[2][0]
    line = f"drained: {len(drained)} cable{'s' * (len(drained) != 1)}"
    for options in ["", "--lanes 1", "--lanes 1 --detour", "--lanes 1 --detour --max-extra 1"]:
        code, tables, report = run_with(pulled, options)
        at = next(i for i, text in enumerate(report) if text.startswith("routes: "))
        expected = code, tables, [first, *report[1:at], line, *report[at:]]
        assert run_with(wiring, f"{options} {drains}") == expected, (seed, options)
        assert set(read_tables(tables)[0].values()) <= set(after)
    return False


def random_wiring(seed):
    """It may be split, and has its hosts in no order and switches that have none."""
    rng = random.Random(seed)
    size = rng.randint(4, 40)
    lines = [f"switch s{i}" for i in range(size)]
    lines += [f"host h{i} s{rng.randrange(size)}:{i}" for i in range(size)]
    for i in range(rng.randint(size, 2 * size)):
        a, b, port = i % size, rng.randrange(size), size + 2 * i
        lines.append(f"cable s{a}:{port} s{b}:{port + 1}" + " failed" * (i % 10 == 9))
    return "\n".join(lines) + "\n"


def generate(shape):
    return subprocess.check_output([sys.executable, GENERATE, *shape.split()], text=True)


def audit(shape):
    wiring = generate(shape)
    tables = subprocess.check_output([os.environ["PROGRAM"]], input=wiring, text=True)
    subprocess.run([os.environ["PROGRAM"], "--out", "tables"], input=wiring, text=True, check=True)
    assert pathlib.Path("tables").read_text() == tables
    homes, far_end = read_wiring(wiring)
    ports, lanes = read_tables(tables)
    waits = graphlib.TopologicalSorter()
    for source in set(homes.values()):
        reachable = reachable_from(source, far_end)
        for host in homes:
            assert ((source, host) in ports) == (host in reachable), (source, host)
            if host not in reachable:
                continue
            lane, route = lanes[source, host], follow(source, host, ports, far_end)
            assert 0 <= lane < 8
            for held, wanted in zip(route, route[1:]):
                waits.add((held, lane), (wanted, lane))
    waits.prepare()  # This raises an error if there's a cycle.
    for available in range(1, max(lanes.values()) + 1):
        audit_shortage(wiring, available, homes, far_end, ports, lanes)


for shape in ["torus 8 2 5", "torus 8 2 45", "torus 4 3 10", "fat-tree 8 0", "fat-tree 8 35"]:
    audit(shape)
    for available in [1, 2, 4]:
        audit_detours(generate(shape), available)
audit_needless_shortage()
for seed in range(60):
    audit_detours(random_wiring(seed), 1 + seed % 2)
assert {audit_drains(random_wiring(seed), seed) for seed in range(80)} == {False, True}
