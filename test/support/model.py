"""A slow, plain model of the rules, the waits and the old timetable.

It takes a network as its JSON has it. It only knows railways like those in maker.py, where a
station's name says which track it's on, and every single track has a margin of 1.
"""
from collections import defaultdict, namedtuple
from itertools import combinations

# A train is a list of these, and a timetable has a train for each line's name.
Visit = namedtuple("Visit", "station arrival departure")


def is_halt(station):
    return station.startswith("Halt")


def track_between(start, end):
    """The stations from one loop to the next. Some links have a halt halfway."""
    low, high = sorted(tuple(map(int, loop[1:].split("."))) for loop in (start, end))
    return (start, "Halt%d.%d.%d.%d" % (low + high), end) if sum(low) % 3 == 0 else (start, end)


def trips(train):
    """Each track that the train runs over, and the minutes in which it holds it, with a margin."""
    loops = [visit for visit in train if not is_halt(visit.station)]
    for start, end in zip(loops, loops[1:]):
        minutes = {minute % 60 for minute in range(start.departure, end.arrival + 1)}
        yield track_between(start.station, end.station), minutes


def occupancy(times):
    """The minutes in which trains hold each track, by direction."""
    held = defaultdict(set)
    for train in times.values():
        for track, minutes in trips(train):
            held[track].update(minutes)
    return held


def out_of_order(times):
    """Each track, and the two lines, where trains going the same way don't keep their order."""
    entered = defaultdict(list)
    for name, train in times.items():
        loops = [at for at, visit in enumerate(train) if not is_halt(visit.station)]
        for first, last in zip(loops, loops[1:]):
            start, *halts, end = train[first:last + 1]
            events = {"enters": start.departure, "leaves": end.arrival}
            for halt in halts:
                events[halt.station, "in"] = halt.arrival
                events[halt.station, "out"] = halt.departure
            top = start.departure - start.departure % 60
            track = track_between(start.station, end.station)
            entered[track].append((name, {event: time - top for event, time in events.items()}))
    for track, passages in entered.items():
        for (a, a_times), (b, b_times) in combinations(passages, 2):
            lags = [b_times[event] - a_times[event] for event in a_times if event in b_times]
            if any(min(lags) <= hour <= max(lags) for hour in (-60, 0, 60)):
                yield track, a, b


def visits(train, station):
    return [visit for visit in train if visit.station == station]


def change_time(connection, times):
    [feeder] = visits(times[connection["from"]][1:], connection["at"])
    [onward] = visits(times[connection["to"]][:-1], connection["at"])
    return (onward.departure - feeder.arrival) % 60


def wait(connection, times):
    return (change_time(connection, times) - connection["walk"]) % 60


def waits(network, times):
    """The passenger minutes spent changing trains, and in stretched stops."""
    changing = sum(change["passengers"] * wait(change, times) for change in network["connections"])
    return changing, sum(
        (visit.departure - visit.arrival - call["stop"]) * call["aboard"]
        for line in network["lines"]
        for call, visit in zip(line["calls"][1:-1], times[line["name"]][1:])
    )


def runs_today(line):
    return "today" in line["calls"][0]


def driven(line, now):
    """The train that starts now, and stands no longer than it has to, or than it does today."""
    train = []
    for call in line["calls"]:
        arrival = now + call.get("run", 0)
        now = arrival + call.get("stop", 0)
        while now % 60 != call.get("today", now % 60):
            now += 1
        train.append(Visit(call["at"], arrival, now))
    return train


def leaving_at(line, minutes):
    """The train that leaves each call at these minutes, if its stops allow that."""
    calls = [{**call, "today": minute % 60} for call, minute in zip(line["calls"], minutes)]
    train = driven({"calls": calls + line["calls"][-1:]}, minutes[0] % 60)
    for call, visit in zip(line["calls"], train):
        if visit.departure - visit.arrival > call.get("stop", 0) + call.get("stretch", 0):
            return None
    return train


def old_timetable(network):
    """Places today's lines, then the rest, busiest first, with the fewest conflicts and waits."""
    singles = single_tracks(network)
    times, placed = {}, defaultdict(list)
    order = sorted(network["lines"], key=lambda line: (not runs_today(line), -line["passengers"]))
    for line in order:
        name = line["name"]
        changes = [
            change for change in network["connections"]
            if (change["from"] == name and change["to"] in times)
            or (change["to"] == name and change["from"] in times)
        ]

        def cost(start):
            times[name] = driven(line, start)
            conflicts = sum(
                bool(minutes & other)
                for track, minutes in trips(times[name]) if track in singles
                for other in placed[track[::-1]]
            )
            return conflicts, sum(change["passengers"] * wait(change, times) for change in changes)

        start = line["calls"][0]["today"] if runs_today(line) else min(range(60), key=cost)
        times[name] = driven(line, start)
        for track, minutes in trips(times[name]):
            placed[track].append(minutes)
    return times


def single_tracks(network):
    """Each single track's name, by its stations in either direction."""
    return {
        tuple(track["stations"][::way]): " - ".join(track["stations"])
        for track in network["single_tracks"] for way in (1, -1)
    }


def order_faults(network, times):
    names = single_tracks(network)
    in_file_order = {line["name"]: times[line["name"]] for line in network["lines"]}
    return sorted(
        f"  {a} and {b} don't keep their order on single track {names[track]}"
        for track, a, b in out_of_order(in_file_order) if track in names
    )


def window_faults(network, times):
    faults = []
    for line in network["lines"]:
        for call, visit in zip(line["calls"], times[line["name"]]):
            (first, last), minute = call.get("window", (0, 59)), visit.departure % 60
            if minute not in [*range(60), *range(60)][first:last + (1 if first <= last else 61)]:
                faults.append(
                    f"  {line['name']} leaves {call['at']} at :{minute:02}, "
                    f"outside its window :{first:02} to :{last:02}"
                )
    return faults


def is_valid(network, times):
    if order_faults(network, times) or window_faults(network, times):
        return False
    held = occupancy(times)
    return not any(held[track] & held[track[::-1]] for track in single_tracks(network)) and all(
        connection["walk"] <= change_time(connection, times) <= connection["within"]
        for connection in network["connections"] if connection.get("protected")
    )


def changed_rows(network, old_times, times, sign):
    """The connections whose wait fell, or with a sign of -1 rose, by most passenger minutes first."""
    rows = []
    for connection in network["connections"]:
        before, after = wait(connection, old_times), wait(connection, times)
        if sign * (before - after) > 0:
            cells = [connection[key] for key in ("at", "from", "to", "passengers")] + [before, after]
            rows.append(cells + (["protected"] if connection.get("protected") else []))
    rows.sort(key=lambda row: -row[3] * abs(row[4] - row[5]))
    return [list(map(str, row)) for row in rows]
