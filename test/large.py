#!/usr/bin/env python3
"""Runs $PROGRAM on large made-up railways, and checks the rules from its printed report alone."""
import json
import os
import random
import re
import subprocess
from collections import defaultdict, namedtuple
from itertools import combinations, product

# A train is a list of these, and a timetable has a train for each line's name.
Visit = namedtuple("Visit", "station arrival departure")

# The printed timetable, the old and new total waits, and how many departures are marked.
Outcome = namedtuple("Outcome", "times old new was_valid moved")


def is_halt(station):
    return station.startswith("Halt")


def track_between(start, end):
    """The stations from one loop to the next. Some links have a halt halfway."""
    low, high = sorted(tuple(map(int, loop[1:].split("."))) for loop in (start, end))
    return (start, "Halt%d.%d.%d.%d" % (low + high), end) if sum(low) % 3 == 0 else (start, end)


def route(rng, side):
    """A path through a square grid of stations with loops."""
    path = [(rng.randrange(side), rng.randrange(side))]
    names = ["S%d.%d" % path[0]]
    for _ in range(rng.randint(4, 10)):
        x, y = path[-1]
        steps = [(x + 1, y), (x - 1, y), (x, y + 1), (x, y - 1)]
        steps = [step for step in steps if step not in path and 0 <= min(step) <= max(step) < side]
        if not steps:
            break
        path.append(rng.choice(steps))
        names += track_between(names[-1], "S%d.%d" % path[-1])[1:]
    return names


def tangled(rng, stations):
    """The route, perhaps turning back and then running out again, with some halts skipped."""
    turn = rng.choice([at for at, station in enumerate(stations[:-1]) if not is_halt(station)])
    back, out_again = stations[turn:-1][::-1], stations[turn + 1:]
    stations = stations + rng.choice([[], back, back + out_again])
    return [station for station in stations if not is_halt(station) or rng.random() < 0.5]


def timed_calls(rng, stations):
    """A line's calls, and one way to time them."""
    now = rng.randrange(60)
    calls, train = [{"at": stations[0]}], [Visit(stations[0], now, now)]
    for station in stations[1:]:
        call = {"at": station, "run": rng.randint(2, 6)}
        arrival = now = now + call["run"]
        if len(calls) < len(stations) - 1:
            call.update(stop=1, stretch=rng.choice([0, 2, 4]), aboard=rng.randint(5, 80))
            now += 1 + rng.randint(0, call["stretch"])
        calls.append(call)
        train.append(Visit(station, arrival, now))
    return calls, train


def trips(train):
    """Each track that the train runs over, and the minutes in which it holds it, with a margin."""
    loops = [visit for visit in train if not is_halt(visit.station)]
    for start, end in zip(loops, loops[1:]):
        minutes = {minute % 60 for minute in range(start.departure, end.arrival + 1)}
        yield track_between(start.station, end.station), minutes


def occupancy(times):
    """The minutes in which trains hold each track, by direction."""
    held = defaultdict(set)
    for train in times.values():
        for track, minutes in trips(train):
            held[track].update(minutes)
    return held


def out_of_order(times):
    """Each track, and the two lines, where trains going the same way don't keep their order."""
    entered = defaultdict(list)
    for name, train in times.items():
        loops = [at for at, visit in enumerate(train) if not is_halt(visit.station)]
        for first, last in zip(loops, loops[1:]):
            start, *halts, end = train[first:last + 1]
            events = {"enters": start.departure, "leaves": end.arrival}
            for halt in halts:
                events[halt.station, "in"] = halt.arrival
                events[halt.station, "out"] = halt.departure
            top = start.departure - start.departure % 60
            track = track_between(start.station, end.station)
            entered[track].append((name, {event: time - top for event, time in events.items()}))
    for track, passages in entered.items():
        for (a, a_times), (b, b_times) in combinations(passages, 2):
            lags = [b_times[event] - a_times[event] for event in a_times if event in b_times]
            if any(min(lags) <= hour <= max(lags) for hour in (-60, 0, 60)):
                yield track, a, b


def visits(train, station):
    return [visit for visit in train if visit.station == station]


def change_time(connection, times):
    [feeder] = visits(times[connection["from"]][1:], connection["at"])
    [onward] = visits(times[connection["to"]][:-1], connection["at"])
    return (onward.departure - feeder.arrival) % 60


def wait(connection, times):
    return (change_time(connection, times) - connection["walk"]) % 60


def railway(seed, line_count, side, single_share, protected_share, is_tangled=False):
    """Builds the rules around a hidden timetable, so that a valid one exists, and returns both."""
    rng = random.Random(seed)
    network, hidden = defaultdict(list), {}
    for number in range(line_count // 2):
        stations = route(rng, side)
        for name, way in ((f"R{number} out", stations), (f"R{number} in", stations[::-1])):
            calls, hidden[name] = timed_calls(rng, tangled(rng, way) if is_tangled else way)
            passengers = rng.randint(20, 900)
            network["lines"].append({"name": name, "passengers": passengers, "calls": calls})

    held = occupancy(hidden)
    overtaken = {min(track, track[::-1]) for track, _, _ in out_of_order(hidden)}
    for track in sorted(track for track in held if track < track[::-1]):
        is_drawn = not held[track] & held[track[::-1]] and rng.random() < single_share
        if is_drawn and track not in overtaken:
            network["single_tracks"].append({"stations": track, "margin": 1})
        else:
            network["double_tracks"].append({"stations": track})

    add_connections(rng, network, hidden, 0.2, protected_share)
    return network, hidden


def add_connections(rng, network, hidden, share, protected_share):
    for feeder, onward in product(hidden, hidden):
        arrivals, departures = hidden[feeder][1:], hidden[onward][:-1]
        for station, _, _ in arrivals:
            is_clear = len(visits(departures, station)) == 1 == len(visits(arrivals, station))
            if feeder == onward or not is_clear or rng.random() > share:
                continue
            connection = {"at": station, "from": feeder, "to": onward}
            connection.update(walk=rng.randint(1, 4), passengers=rng.choice([2, 5, 10, 20, 80]))
            if 4 <= change_time(connection, hidden) <= 15 and rng.random() < protected_share:
                connection.update(protected=True, within=15)
            network["connections"].append(connection)


def printed_departures(network, section):
    """For each line, its rows as (station, minute, stretch). Then the marks on those that moved."""
    ends = {line["name"]: line["calls"][-1]["at"] for line in network["lines"]}
    pattern = r"  (\S*) +:(\d\d)  (\S+ \S+) +to (\S+)"
    pattern += r"(?: +was :(\d\d))?(?:(?(5), | +)stop stretched by (\d+) min)?"
    rows, marks, station, order = defaultdict(list), [], None, []
    named = [call["at"] for line in network["lines"] for call in line["calls"]]
    for row in section.splitlines()[1:]:
        name, minute, line, end, was, stretch = re.fullmatch(pattern, row).groups()
        station = name or station
        assert end == ends[line], row
        rows[line].append((station, int(minute), int(stretch or 0)))
        if was:
            marks.append((line, station, int(minute), int(was)))
        order.append((named.index(station), minute))
    assert order == sorted(order)
    return rows, marks


def drives(calls, rows, train):
    """The ways to drive the rest of a line that use each of its printed rows once."""
    call = calls[len(train)]
    arrival = train[-1].departure + call["run"] if train else None
    if len(train) == len(calls) - 1:
        if not rows:
            yield train + [Visit(call["at"], arrival, arrival)]
        return
    for at, (station, minute, stretch) in enumerate(rows):
        departure = arrival + call["stop"] + stretch if train else minute
        if station == call["at"] and departure % 60 == minute and stretch <= call.get("stretch", 0):
            visit = Visit(station, arrival if train else minute, departure)
            yield from drives(calls, rows[:at] + rows[at + 1:], train + [visit])


def printed_times(network, rows):
    """Drives each train by the printed departures."""
    times = {}
    for line in network["lines"]:
        train = times[line["name"]] = next(drives(line["calls"], rows[line["name"]], []), None)
        assert train, line["name"]
    return times


def waits(network, times):
    """The passenger minutes spent changing trains, and in stretched stops."""
    changing = sum(change["passengers"] * wait(change, times) for change in network["connections"])
    return changing, sum(
        (visit.departure - visit.arrival - call["stop"]) * call["aboard"]
        for line in network["lines"]
        for call, visit in zip(line["calls"][1:-1], times[line["name"]][1:])
    )


def runs_today(line):
    return "today" in line["calls"][0]


def driven(line, now):
    """The train that starts now, and stands no longer than it has to, or than it does today."""
    train = []
    for call in line["calls"]:
        arrival = now + call.get("run", 0)
        now = arrival + call.get("stop", 0)
        while now % 60 != call.get("today", now % 60):
            now += 1
        train.append(Visit(call["at"], arrival, now))
    return train


def old_timetable(network):
    """Places today's lines, then the rest, busiest first, with the fewest conflicts and waits."""
    singles = {track["stations"][::way] for track in network["single_tracks"] for way in (1, -1)}
    times, placed = {}, defaultdict(list)
    order = sorted(network["lines"], key=lambda line: (not runs_today(line), -line["passengers"]))
    for line in order:
        name = line["name"]
        changes = [
            change for change in network["connections"]
            if (change["from"] == name and change["to"] in times)
            or (change["to"] == name and change["from"] in times)
        ]

        def cost(start):
            times[name] = driven(line, start)
            conflicts = sum(
                bool(minutes & other)
                for track, minutes in trips(times[name]) if track in singles
                for other in placed[track[::-1]]
            )
            return conflicts, sum(change["passengers"] * wait(change, times) for change in changes)

        start = line["calls"][0]["today"] if runs_today(line) else min(range(60), key=cost)
        times[name] = driven(line, start)
        for track, minutes in trips(times[name]):
            placed[track].append(minutes)
    return times


def order_faults(network, times):
    names = {
        track["stations"][::way]: " - ".join(track["stations"])
        for track in network["single_tracks"] for way in (1, -1)
    }
    in_file_order = {line["name"]: times[line["name"]] for line in network["lines"]}
    return sorted(
        f"  {a} and {b} don't keep their order on single track {names[track]}"
        for track, a, b in out_of_order(in_file_order) if track in names
    )


def window_faults(network, times):
    faults = []
    for line in network["lines"]:
        for call, visit in zip(line["calls"], times[line["name"]]):
            (first, last), minute = call.get("window", (0, 59)), visit.departure % 60
            if minute not in [*range(60), *range(60)][first:last + (1 if first <= last else 61)]:
                faults.append(
                    f"  {line['name']} leaves {call['at']} at :{minute:02}, "
                    f"outside its window :{first:02} to :{last:02}"
                )
    return faults


def is_valid(network, times):
    if order_faults(network, times) or window_faults(network, times):
        return False
    held = occupancy(times)
    tracks = [track["stations"] for track in network["single_tracks"]]
    return not any(held[track] & held[track[::-1]] for track in tracks) and all(
        connection["walk"] <= change_time(connection, times) <= connection["within"]
        for connection in network["connections"] if connection.get("protected")
    )


def changed_rows(network, old_times, times, sign):
    """The connections whose wait fell, or with a sign of -1 rose, by most passenger minutes first."""
    rows = []
    for connection in network["connections"]:
        before, after = wait(connection, old_times), wait(connection, times)
        if sign * (before - after) > 0:
            cells = [connection[key] for key in ("at", "from", "to", "passengers")] + [before, after]
            rows.append(cells + (["protected"] if connection.get("protected") else []))
    rows.sort(key=lambda row: -row[3] * abs(row[4] - row[5]))
    return [list(map(str, row)) for row in rows]


def leaving_at(line, minutes):
    """The train that leaves each call at these minutes, if its stops allow that."""
    calls = [{**call, "today": minute % 60} for call, minute in zip(line["calls"], minutes)]
    train = driven({"calls": calls + line["calls"][-1:]}, minutes[0] % 60)
    for call, visit in zip(line["calls"], train):
        if visit.departure - visit.arrival > call.get("stop", 0) + call.get("stretch", 0):
            return None
    return train


def check_line_cannot_go_back(network, line, old_train, times, move_cost):
    """Neither today's minutes for a row of departures, nor a nearer start, would do as well."""
    name = line["name"]
    today = [visit.departure % 60 for visit in old_train[:-1]]
    now = [visit.departure % 60 for visit in times[name][:-1]]
    changes = [each for each in network["connections"] if name in (each["from"], each["to"])]
    own = {"lines": [line], "connections": changes}

    def moved(minutes):
        return sum(old != new for old, new in zip(today, minutes))

    def cost(minutes, train):
        return sum(waits(own, {**times, name: train})) + move_cost * moved(minutes)

    rows = combinations(range(len(now) + 1), 2)
    others = [now[:first] + today[first:end] + now[end:] for first, end in rows]
    for late in sorted(range(-29, 31), key=lambda late: (abs(late), -late)):
        shifted = [(minute - now[0] + today[0] + late) % 60 for minute in now]
        if shifted == now:
            break
        if moved(shifted) <= moved(now):
            others.append(shifted)

    for minutes in others:
        train = leaving_at(line, minutes)
        if minutes != now and train and cost(minutes, train) <= cost(now, times[name]):
            assert not is_valid(network, {**times, name: train}), (name, minutes)


def check_moves(network, old_times, times, marks, move_cost):
    """Just the departures that move are marked, and none moves for nothing."""
    moves = []
    for line in filter(runs_today, network["lines"]):
        name = line["name"]
        moves += [
            (name, new.station, new.departure % 60, old.departure % 60)
            for old, new in zip(old_times[name][:-1], times[name])
            if old.departure % 60 != new.departure % 60
        ]
        check_line_cannot_go_back(network, line, old_times[name], times, move_cost)
    assert sorted(marks) == sorted(moves)


def check(network, move_cost=0):
    command = [os.environ["PROGRAM"]] + (["--move-cost", str(move_cost)] if move_cost else [])
    report = subprocess.check_output(command, input=json.dumps(network), text=True)
    departures, *sections = report.split("\n\n")
    rows, marks = printed_departures(network, departures)
    if move_cost:
        assert sections.pop(0) == f"Departures moved: {len(marks)}"
    improved, worsened, unchanged, totals, *old_faults = sections
    times = printed_times(network, rows)
    old_times = old_timetable(network)
    assert is_valid(network, times)
    assert is_valid(network, old_times) == (not old_faults)
    check_moves(network, old_times, times, marks, move_cost)
    listed = sorted(row for row in report.splitlines() if "keep their order" in row)
    assert listed == order_faults(network, old_times)
    listed = [row for row in report.splitlines() if "outside its window" in row]
    assert listed == window_faults(network, old_times)

    left = len(network["connections"])
    for section, trend, sign in ((improved, "improved", 1), (worsened, "worsened", -1)):
        rows, printed = changed_rows(network, old_times, times, sign), section.splitlines()
        assert printed[0] == f"Connections {trend}: {len(rows)}"
        assert [re.split("  +", row.strip()) for row in printed[2:]] == rows
        left -= len(rows)
    assert unchanged == f"Connections unchanged: {left}"

    before, after = waits(network, old_times), waits(network, times)
    old, new = sum(before), sum(after)
    assert list(map(int, re.findall(r"\d+", totals))) == [*sum(zip(before, after), ()), old, new]
    assert old_faults or new <= old
    assert old_faults or not marks or old - new > move_cost * len(marks)
    return Outcome(times, old, new, was_valid=not old_faults, moved=len(marks))


if __name__ == "__main__":
    # The first one's old timetable has trains that don't keep their order, and no other fault.
    for seed in (1, 2):
        network, _ = railway(seed, 40, 9, single_share=0.2, protected_share=0)
        _, old, new, was_valid, _ = check(network)
        assert was_valid == (seed == 2) and new < 0.9 * old, (old, new)

    for seed, line_count, side in ((2, 20, 7), (3, 40, 10), (4, 200, 24)):
        network, _ = railway(seed, line_count, side, 1, protected_share=0.3)
        assert not check(network).was_valid

    for seed, line_count, side in ((5, 6, 5), (6, 12, 7), (7, 20, 10)):
        network, _ = railway(seed, line_count, side, 1, protected_share=0.3, is_tangled=True)
        check(network)
