"""Makes up railways, each around a hidden timetable that's valid."""
import random
from collections import defaultdict
from itertools import product

from .model import (
    Visit, change_time, is_halt, is_valid, occupancy, out_of_order, track_between, visits,
)


def railway(seed, line_count, side, single_share, protected_share, is_tangled=False):
    """Builds the rules around a hidden timetable, so that a valid one exists, and returns both."""
    rng = random.Random(seed)
    network, hidden = defaultdict(list), {}
    for number in range(line_count // 2):
        stations = route(rng, side)
        for name, way in ((f"R{number} out", stations), (f"R{number} in", stations[::-1])):
            calls, hidden[name] = timed_calls(rng, tangled(rng, way) if is_tangled else way)
            passengers = rng.randint(20, 900)
            network["lines"].append({"name": name, "passengers": passengers, "calls": calls})

    held = occupancy(hidden)
    overtaken = {min(track, track[::-1]) for track, _, _ in out_of_order(hidden)}
    for track in sorted(track for track in held if track < track[::-1]):
        is_drawn = not held[track] & held[track[::-1]] and rng.random() < single_share
        if is_drawn and track not in overtaken:
            network["single_tracks"].append({"stations": track, "margin": 1})
        else:
            network["double_tracks"].append({"stations": track})

    add_connections(rng, network, hidden, 0.2, protected_share)
    return network, hidden


def corridor(seed, line_count):
    """Lines that crowd onto three single tracks in a row, and the timetable that they fit in."""
    rng = random.Random(seed)
    network, hidden = defaultdict(list), {}
    loops = tuple(f"S0.{3 * at + 1}" for at in range(6))
    network["single_tracks"] = [{"stations": loops[at:at + 2], "margin": 1} for at in (1, 2, 3)]
    network["double_tracks"] = [{"stations": loops[:2]}, {"stations": loops[-2:]}]
    while len(hidden) < line_count:
        start = rng.randrange(len(loops) - 2)
        stations = loops[start:rng.randrange(start + 2, len(loops)) + 1][::rng.choice([1, -1])]
        calls, train = timed_calls(rng, stations)
        name = f"R {len(hidden)}"
        line = {"name": name, "passengers": rng.randint(20, 900), "calls": calls}
        with_line = {**network, "lines": network["lines"] + [line], "connections": []}
        if is_valid(with_line, {**hidden, name: train}):
            network["lines"].append(line)
            hidden[name] = train
    add_connections(rng, network, hidden, 0.05, protected_share=0.5)
    return network, hidden


def pinned(network, hidden):
    """Every third line has a window of one minute at its first call, and half of those at all."""
    for at, line in enumerate(network["lines"][::3]):
        for call, visit in zip(line["calls"][:-1 if at % 2 else 1], hidden[line["name"]]):
            call["window"] = [visit.departure % 60] * 2
    return network


def with_today(network, times, lines):
    for line in lines:
        for call, visit in zip(line["calls"][:-1], times[line["name"]]):
            call["today"] = visit.departure % 60
    return network


def route(rng, side):
    """A path through a square grid of stations with loops."""
    path = [(rng.randrange(side), rng.randrange(side))]
    names = ["S%d.%d" % path[0]]
    for _ in range(rng.randint(4, 10)):
        x, y = path[-1]
        steps = [(x + 1, y), (x - 1, y), (x, y + 1), (x, y - 1)]
        steps = [step for step in steps if step not in path and 0 <= min(step) <= max(step) < side]
        if not steps:
            break
        path.append(rng.choice(steps))
        names += track_between(names[-1], "S%d.%d" % path[-1])[1:]
    return names


def tangled(rng, stations):
    """The route, perhaps turning back and then running out again, with some halts skipped."""
    turn = rng.choice([at for at, station in enumerate(stations[:-1]) if not is_halt(station)])
    back, out_again = stations[turn:-1][::-1], stations[turn + 1:]
    stations = stations + rng.choice([[], back, back + out_again])
    return [station for station in stations if not is_halt(station) or rng.random() < 0.5]


def timed_calls(rng, stations):
    """A line's calls, and one way to time them."""
    now = rng.randrange(60)
    calls, train = [{"at": stations[0]}], [Visit(stations[0], now, now)]
    for station in stations[1:]:
        call = {"at": station, "run": rng.randint(2, 6)}
        arrival = now = now + call["run"]
        if len(calls) < len(stations) - 1:
            call.update(stop=1, stretch=rng.choice([0, 2, 4]), aboard=rng.randint(5, 80))
            now += 1 + rng.randint(0, call["stretch"])
        calls.append(call)
        train.append(Visit(station, arrival, now))
    return calls, train


def add_connections(rng, network, hidden, share, protected_share):
    for feeder, onward in product(hidden, hidden):
        arrivals, departures = hidden[feeder][1:], hidden[onward][:-1]
        for station, _, _ in arrivals:
            is_clear = len(visits(departures, station)) == 1 == len(visits(arrivals, station))
            if feeder == onward or not is_clear or rng.random() > share:
                continue
            connection = {"at": station, "from": feeder, "to": onward}
            connection.update(walk=rng.randint(1, 4), passengers=rng.choice([2, 5, 10, 20, 80]))
            if 4 <= change_time(connection, hidden) <= 15 and rng.random() < protected_share:
                connection.update(protected=True, within=15)
            network["connections"].append(connection)
