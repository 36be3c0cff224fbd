#!/usr/bin/env python3
"""Runs $PROGRAM on large made-up railways, and checks the rules from its printed report alone."""
import json
import os
import random
import re
import subprocess
from collections import defaultdict
from itertools import product


def route(rng, side):
    """A path through a square grid of stations with loops. Some links have a halt halfway."""
    path = [(rng.randrange(side), rng.randrange(side))]
    names = ["S%d.%d" % path[0]]
    for _ in range(rng.randint(4, 10)):
        x, y = path[-1]
        steps = [(x + 1, y), (x - 1, y), (x, y + 1), (x, y - 1)]
        steps = [step for step in steps if step not in path and 0 <= min(step) <= max(step) < side]
        if not steps:
            break
        path.append(rng.choice(steps))
        low, high = sorted(path[-2:])
        if sum(low) % 3 == 0:
            names.append("Halt%d.%d.%d.%d" % (low + high))
        names.append("S%d.%d" % path[-1])
    return names


def timed_calls(rng, stations):
    """A line's calls, and one way to time them, as {station: (arrival, departure)}."""
    now = rng.randrange(60)
    calls, times = [{"at": stations[0]}], {stations[0]: (now, now)}
    for station in stations[1:]:
        call = {"at": station, "run": rng.randint(2, 6)}
        arrival = now = now + call["run"]
        if station != stations[-1]:
            call.update(stop=1, stretch=rng.choice([0, 2, 4]), aboard=rng.randint(5, 80))
            now += 1 + rng.randint(0, call["stretch"])
        calls.append(call)
        times[station] = (arrival, now)
    return calls, times


def occupancy(times):
    """The minutes in which trains hold each stretch between loops, by direction, with a margin."""
    held = defaultdict(set)
    for line in times.values():
        stations = list(line)
        loops = [at for at, station in enumerate(stations) if not station.startswith("Halt")]
        for first, last in zip(loops, loops[1:]):
            minutes = range(line[stations[first]][1], line[stations[last]][0] + 1)
            held[tuple(stations[first:last + 1])].update(minute % 60 for minute in minutes)
    return held


def change_time(connection, times):
    station = connection["at"]
    return (times[connection["to"]][station][1] - times[connection["from"]][station][0]) % 60


def railway(seed, line_count, side, single_share, protected_share):
    """Builds the rules around a hidden timetable, so that a valid one is known to exist."""
    rng = random.Random(seed)
    network, hidden = defaultdict(list), {}
    for number in range(line_count // 2):
        stations = route(rng, side)
        for name, way in ((f"R{number} out", stations), (f"R{number} in", stations[::-1])):
            calls, hidden[name] = timed_calls(rng, way)
            passengers = rng.randint(20, 900)
            network["lines"].append({"name": name, "passengers": passengers, "calls": calls})

    held = occupancy(hidden)
    for track in sorted(track for track in held if track < track[::-1]):
        if not held[track] & held[track[::-1]] and rng.random() < single_share:
            network["single_tracks"].append({"stations": track, "margin": 1})
        else:
            network["double_tracks"].append({"stations": track})

    for feeder, onward in product(hidden, hidden):
        for station in list(hidden[feeder])[1:]:
            if feeder == onward or station not in list(hidden[onward])[:-1] or rng.random() > 0.2:
                continue
            connection = {"at": station, "from": feeder, "to": onward}
            connection.update(walk=rng.randint(1, 4), passengers=rng.choice([2, 5, 10, 20, 80]))
            if 4 <= change_time(connection, hidden) <= 15 and rng.random() < protected_share:
                connection.update(protected=True, within=15)
            network["connections"].append(connection)
    return network


def printed_times(network, section):
    """Drives each train by the printed departures, and adds up the wait in stretched stops."""
    leaves, station = {}, None
    for row in section.splitlines()[1:]:
        name, minute, line = re.match(r"  (\S*) +:(\d\d)  (\S+ \S+)", row).groups()
        station = name or station
        leaves[line, station] = int(minute)

    times, aboard = {}, 0
    for line in network["lines"]:
        first, *stops, last = line["calls"]
        now = leaves.pop((line["name"], first["at"]))
        train = times[line["name"]] = {first["at"]: (now, now)}
        for call in stops:
            arrival = now + call["run"]
            stretch = (leaves.pop((line["name"], call["at"])) - arrival - call["stop"]) % 60
            assert stretch <= call["stretch"], call
            aboard += stretch * call["aboard"]
            now = arrival + call["stop"] + stretch
            train[call["at"]] = (arrival, now)
        train[last["at"]] = (now + last["run"],) * 2
    assert not leaves
    return times, aboard


def check(network):
    """Returns the old and new total waits, and whether the old timetable was valid."""
    report = subprocess.check_output([os.environ["PROGRAM"]], input=json.dumps(network), text=True)
    departures, improved, worsened, _, totals, *old_faults = report.split("\n\n")
    times, aboard = printed_times(network, departures)

    held = occupancy(times)
    for track in network["single_tracks"]:
        assert not held[track["stations"]] & held[track["stations"][::-1]], track

    waits, changing = {}, 0
    for connection in network["connections"]:
        minutes = change_time(connection, times)
        if connection.get("protected"):
            assert connection["walk"] <= minutes <= connection["within"], connection
        wait = (minutes - connection["walk"]) % 60
        waits[connection["at"], connection["from"], connection["to"]] = wait
        changing += wait * connection["passengers"]

    # The listed connections have to explain the whole difference between the two timetables.
    gained = 0
    for section, sign in ((improved, 1), (worsened, -1)):
        for row in section.splitlines()[2:]:
            at, feeder, onward, passengers, before, after = re.split("  +", row.strip())[:6]
            assert int(after) == waits[at, feeder, onward], row
            assert sign * (int(before) - int(after)) > 0, row
            gained += int(passengers) * (int(before) - int(after))

    old, new = map(int, totals.split()[-2:])
    assert (old, new) == (changing + gained, changing + aboard)
    return old, new, not old_faults


if __name__ == "__main__":
    old, new, was_valid = check(railway(1, 40, 9, single_share=0.2, protected_share=0))
    assert was_valid and new < 0.9 * old, (old, new)

    for seed, line_count, side in ((2, 20, 7), (3, 40, 10), (4, 200, 24)):
        _, _, was_valid = check(railway(seed, line_count, side, 1, protected_share=0.3))
        assert not was_valid
