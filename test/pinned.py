#!/usr/bin/env python3
"""Runs $PROGRAM with a third of the lines pinned to a hidden timetable, which is valid."""
import random
from collections import defaultdict

from large import add_connections, check, is_valid, railway, timed_calls


def corridor(seed, line_count):
    """Lines that crowd onto three single tracks in a row, and the timetable that they fit in."""
    rng = random.Random(seed)
    network, hidden = defaultdict(list), {}
    loops = tuple(f"S0.{3 * at + 1}" for at in range(6))
    network["single_tracks"] = [{"stations": loops[at:at + 2], "margin": 1} for at in (1, 2, 3)]
    network["double_tracks"] = [{"stations": loops[:2]}, {"stations": loops[-2:]}]
    while len(hidden) < line_count:
        start = rng.randrange(len(loops) - 2)
        stations = loops[start:rng.randrange(start + 2, len(loops)) + 1][::rng.choice([1, -1])]
        calls, train = timed_calls(rng, stations)
        name = f"R {len(hidden)}"
        line = {"name": name, "passengers": rng.randint(20, 900), "calls": calls}
        with_line = {**network, "lines": network["lines"] + [line], "connections": []}
        if is_valid(with_line, {**hidden, name: train}):
            network["lines"].append(line)
            hidden[name] = train
    add_connections(rng, network, hidden, 0.05, protected_share=0.5)
    return network, hidden


def pinned(network, hidden):
    """Every third line has a window of one minute at its first call, and half of those at all."""
    for at, line in enumerate(network["lines"][::3]):
        for call, visit in zip(line["calls"][:-1 if at % 2 else 1], hidden[line["name"]]):
            call["window"] = [visit.departure % 60] * 2
    return network


if __name__ == "__main__":
    # The search only solves the second and the last of these in its steep runs.
    for seed in range(6):
        check(pinned(*corridor(seed, 33)))

    check(pinned(*railway(3, 40, 10, 1, protected_share=0.3)))
    check(pinned(*railway(7, 20, 10, 1, protected_share=0.3, is_tangled=True)))
