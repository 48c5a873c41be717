#!/usr/bin/env python3
"""Checks the tables and shortages that the built program prints, knowing only the text formats.

It shares no code with the program or its claims, so it would notice a mistake that's in both.
"""
import collections
import graphlib
import os
import pathlib
import random
import re
import subprocess
import sys

GENERATE = pathlib.Path(__file__).resolve().parent.parent / "examples" / "generate.py"


def run_with(wiring, options, cores=4):
    """Returns the exit code, the tables and the lines of the report."""
    command, env = [os.environ["PROGRAM"], *options.split()], os.environ | {"STET_CORES": str(cores)}
    run = subprocess.run(command, input=wiring, text=True, capture_output=True, env=env)
    return run.returncode, run.stdout, run.stderr.splitlines()


def random_wiring(seed):
    """It may be split, and has its hosts in no order and switches that have none."""
    rng = random.Random(seed)
    size = rng.randint(4, 40)
    lines = [f"switch s{i}" for i in range(size)]
    lines += [f"host h{i} s{rng.randrange(size)}:{i}" for i in range(size)]
    for i in range(rng.randint(size, 2 * size)):
        a, b, port = i % size, rng.randrange(size), size + 2 * i
        lines.append(f"cable s{a}:{port} s{b}:{port + 1}" + " failed" * (i % 10 == 9))
    return "\n".join(lines) + "\n"


def generate(shape):
    return subprocess.check_output([sys.executable, GENERATE, *shape.split()], text=True)


def read_wiring(text):
    """Returns each plugged-in host's switch, and what's at the far end of each working port."""
    homes, far_end = {}, {}
    for words in map(str.split, text.splitlines()):
        if words[-1] == "failed":
            continue
        if words[0] == "host":
            homes[words[1]] = words[2].split(":")[0]
            far_end[words[2]] = words[1]
        elif words[0] == "cable":
            far_end[words[1]] = words[2].split(":")[0]
            far_end[words[2]] = words[1].split(":")[0]
    return homes, far_end


def read_tables(text):
    ports, lanes = {}, {}
    for words in map(str.split, text.splitlines()):
        if len(words) == 2:
            switch = words[1]
            continue
        ports[switch, words[0]] = f"{switch}:{words[2]}"
        if len(words) == 5:
            lanes[switch, words[0]] = int(words[4])
    return ports, lanes


def distances_from(start, far_end):
    """Counts the cables to each switch and host that can be reached."""
    neighbors = collections.defaultdict(list)
    for port, far in far_end.items():
        neighbors[port.split(":")[0]].append(far)
    distances, queue = {start: 0}, [start]
    for at in queue:
        for far in neighbors[at]:
            if far not in distances:
                distances[far] = distances[at] + 1
                queue.append(far)
    return distances


def follow(source, host, ports, far_end):
    """Returns the ports that a packet leaves by."""
    at, route = source, []
    while at != host:
        assert ports[at, host] not in route, "the route loops"
        route.append(ports[at, host])
        at = far_end[route[-1]]  # A failed cable has no far end.
    return route


def has_cycle(routes):
    waits = graphlib.TopologicalSorter()
    for route in routes:
        for held, wanted in zip(route, route[1:]):
            waits.add(held, wanted)
    try:
        waits.prepare()
    except graphlib.CycleError:
        return True
    return False


def audit_tables(wiring, available, tables, report):
    """Checks what holds of all accepted tables, and returns the route for each of their lines."""
    homes, far_end = read_wiring(wiring)
    ports, lanes = read_tables(tables)

    # Every switch, with hosts or not, has a route to just the hosts that it can reach.
    switches = re.findall(r"^switch (\S+)", wiring, re.MULTILINE)
    reached = {switch: distances_from(switch, far_end) for switch in switches}
    assert set(ports) == {(s, host) for s in switches for host in homes if host in reached[s]}
    assert set(lanes) == {(s, host) for s, host in ports if s in homes.values()}
    routes = {pair: follow(*pair, ports, far_end) for pair in ports}

    used = set(lanes.values())
    assert used == set(range(len(used))) and len(used) <= available
    assert f"lanes: {len(used)} of {available} used, with no cycle in any" in report
    for lane in used:
        assert not has_cycle(routes[pair] for pair in lanes if lanes[pair] == lane)
    return routes


def audit_shortest_routes(wiring):
    """Checks the tables in the default of 8 lanes, and each shortage that fewer would give."""
    code, tables, report = run_with(wiring, "")
    assert code == 0, report
    assert run_with(wiring, "--out tables") == (0, "", report)
    assert pathlib.Path("tables").read_text() == tables

    routes = audit_tables(wiring, 8, tables, report)
    _, lanes = read_tables(tables)
    for available in range(1, max(lanes.values()) + 1):
        audit_shortage(wiring, available, routes, lanes)


def audit_shortage(wiring, available, routes, lanes):
    """Routes and lanes don't depend on --lanes, so the full tables show what the report should."""
    homes, far_end = read_wiring(wiring)
    code, tables, report = run_with(wiring, f"--lanes {available}")
    assert (code, tables) == (1, "")
    heading, *sections = re.split(r"\nin lane \d+:", "\n".join(report))
    refused = re.search(r"the route from (\S+) to (\S+) closes", heading).groups()
    assert lanes[refused] == available == len(sections)

    # The cycles only rule out one assignment of the earlier routes, and just one lane has no other.
    verdict = f"couldn't fit these routes in {available} lanes, but didn't try every assignment"
    if available == 1:
        verdict = "these routes don't fit in 1 lane"
    assert report[-1] == f"cluster-routes: {verdict}", report

    for lane, section in enumerate(sections):
        waits = re.findall(r"(\S+) waits for (\S+) on the route from (\S+) to (\S+)", section)
        assert refused in [wait[2:] for wait in waits]
        for (held, wanted, source, host), following in zip(waits, waits[1:] + waits[:1]):
            assert wanted == following[0]
            assert source in homes.values()
            assert (source, host) == refused or lanes[source, host] == lane
            route = [f"{port}->{far_end[port]}" for port in routes[source, host]]
            assert (held, wanted) in zip(route, route[1:])


def audit_needless_shortage():
    """These routes fit in two lanes, but not in the order that the program places them."""
    pairs = [(i, (i + 1) % 12) for i in range(12)] + [(0, 3), (1, 7)]
    wiring = "".join(f"switch s{i}\nhost h{i} s{i}:0\n" for i in range(12))
    for i, (a, b) in enumerate(pairs):
        wiring += f"cable s{a}:{2 * i + 1} s{b}:{2 * i + 2}\n"
    _, far_end = read_wiring(wiring)
    code, tables, report = run_with(wiring, "")
    assert code == 0, report
    ports, _ = read_tables(tables)
    first, second = [], []
    for route in sorted(follow(source, host, ports, far_end) for source, host in ports):
        (second if has_cycle(first + [route]) else first).append(route)
    assert not has_cycle(first) and not has_cycle(second)

    code, _, report = run_with(wiring, "--lanes 2")
    assert code == 1 and not any("don't fit" in line for line in report), report


def audit_detours(wiring, available):
    options = f"--lanes {available} --detour"
    code, tables, report = accepted = run_with(wiring, options)
    assert code == 0, report
    usual_code, usual_tables, usual_report = run_with(wiring, f"--lanes {available}")
    assert usual_code == 1 or tables == usual_tables
    routes = audit_tables(wiring, available, tables, report)

    homes, far_end = read_wiring(wiring)
    extras, load = {}, collections.Counter()
    for sender, source in homes.items():
        distances = distances_from(source, far_end)
        for receiver in homes:
            if receiver != sender and receiver in distances:
                route = routes[source, receiver]
                extras[sender, receiver] = len(route) - distances[receiver]
                load.update(route[:-1])
    busiest, mean = max(load.values(), default=0), load.total() / (len(far_end) - len(homes))
    at = next(i for i, line in enumerate(report) if line.startswith("routes: "))
    assert report[at].startswith(f"routes: the busiest channel carries {busiest:,}, "), report
    assert abs(float(report[at].split()[-1]) - mean) < 0.0501, report

    longer, worst = sum(extra > 0 for extra in extras.values()), max(extras.values(), default=0)
    line = "detours: none"
    if longer:
        sender, receiver = max(extras, key=extras.get)  # This is the first of those that tie.
        line = f"detours: {longer:,} of {len(extras):,} routes are longer than the shortest, "
        line += f"by at most {worst} cable{'s' * (worst != 1)} (from {sender} to {receiver})"
        verdict = f"cluster-routes: the detours need --max-extra {worst}"
        refused = run_with(wiring, f"{options} --max-extra {worst - 1}")
        assert refused == (1, "", usual_report[:-2] + [verdict]), refused
    assert report[at + 1] == line, (line, report)
    assert run_with(wiring, f"{options} --max-extra {worst}", cores=1) == accepted


def audit_drains(wiring, seed):
    """Drains a few cables, and returns whether that was refused."""
    rng = random.Random(seed)
    lines = [line.split() for line in wiring.splitlines()]
    cables = [words for words in lines if words[0] == "cable"]
    values = [rng.choice(words[1:3]) for words in rng.choices(cables, k=rng.randint(1, 6))]
    drains = " ".join(f"--drain {value}" for value in values)
    drained = [words for words in cables if len(words) == 3 and set(words) & set(values)]
    pulled = "".join(" ".join(words + ["failed"] * (words in drained)) + "\n" for words in lines)

    (homes, before), (_, after) = read_wiring(wiring), read_wiring(pulled)
    joined = {host: set(distances_from(home, before)) for host, home in homes.items()}
    left = {host: set(distances_from(home, after)) for host, home in homes.items()}
    if any((joined[host] - left[host]) & set(homes) for host in homes):
        code, tables, [message] = run_with(wiring, f"--detour {drains}")
        assert (code, tables) == (2, "")
        value, one, other = re.search(r'"(\S+)": .* between (\S+) and (\S+)', message).groups()

        # The cable that's blamed leads from the one's part toward the other.
        [ends] = [{before[end] for end in words[1:]} for words in drained if value in words]
        [beyond] = ends - left[one]
        outside = {port: far for port, far in before.items() if far not in left[one]}
        assert len(ends) == 2 and other in distances_from(beyond, outside), message
        return True

    first = run_with(wiring, "")[2][0]
    line = f"drained: {len(drained)} cable{'s' * (len(drained) != 1)}"
    for options in ["", "--lanes 1", "--lanes 1 --detour", "--lanes 1 --detour --max-extra 1"]:
        code, tables, report = run_with(pulled, options)
        at = next(i for i, text in enumerate(report) if text.startswith("routes: "))
        expected = code, tables, [first, *report[1:at], line, *report[at:]]
        assert run_with(wiring, f"{options} {drains}") == expected, (seed, options)
        assert set(read_tables(tables)[0].values()) <= set(after)
    return False


for shape in ["torus 8 2 5", "torus 8 2 45", "torus 4 3 10", "fat-tree 8 0", "fat-tree 8 35"]:
    audit_shortest_routes(generate(shape))
    for available in [1, 2, 4]:
        audit_detours(generate(shape), available)
audit_needless_shortage()
for seed in range(60):
    audit_detours(random_wiring(seed), 1 + seed % 2)
assert {audit_drains(random_wiring(seed), seed) for seed in range(80)} == {False, True}
