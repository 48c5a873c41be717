#!/usr/bin/env python3
"""Prints the wiring of a cluster in which some cables have failed.

usage: generate.py torus SIDE DIMENSIONS PERCENT_FAILED
       generate.py fat-tree PORTS PERCENT_FAILED
"""
import random
import sys


def torus(side, dimensions):
    """Returns the number of switches, each host's switch and each cable's two switches."""
    size = side**dimensions
    pairs = []
    for switch in range(size):
        for stride in (side**axis for axis in range(dimensions)):
            place = switch // stride % side
            pairs.append((switch, switch + ((place + 1) % side - place) * stride))
    return size, [switch for switch in range(size) for _ in range(2)], pairs


def fat_tree(ports):
    """The same for three levels of switches: leaves, then the middle of each pod, then the core."""
    half = ports // 2
    leaves = ports * half
    pairs = []
    for leaf in range(leaves):
        pod, place = divmod(leaf, half)
        for up in range(half):
            pairs.append((leaf, leaves + pod * half + up))
            pairs.append((leaves + leaf, 2 * leaves + place * half + up))
    return 2 * leaves + half * half, [leaf for leaf in range(leaves) for _ in range(half)], pairs


def main():
    try:
        shape, *sizes, percent = sys.argv[1:]
        size, homes, pairs = {"torus": torus, "fat-tree": fat_tree}[shape](*map(int, sizes))
        chance = float(percent) / 100
    except (KeyError, TypeError, ValueError):
        sys.exit(__doc__)

    rng = random.Random(1)
    ports_used = [0] * size

    def plug(switch):
        ports_used[switch] += 1
        return f"s{switch}:{ports_used[switch]}"

    def state():
        return " failed" if rng.random() < chance else ""

    for switch in range(size):
        print(f"switch s{switch}")
    for host, switch in enumerate(homes):
        print(f"host h{host} {plug(switch)}{state()}")
    for a, b in pairs:
        print(f"cable {plug(a)} {plug(b)}{state()}")


main()
