"""Reads a timetable back from the text of a report."""
import re
from collections import defaultdict

from .model import Visit


def printed_departures(network, section):
    """For each line, its rows as (station, minute, stretch). Then the marks on those that moved."""
    ends = {line["name"]: line["calls"][-1]["at"] for line in network["lines"]}
    pattern = r"  (\S*) +:(\d\d)  (\S+ \S+) +to (\S+)"
    pattern += r"(?: +was :(\d\d))?(?:(?(5), | +)stop stretched by (\d+) min)?"
    rows, marks, station, order = defaultdict(list), [], None, []
    named = [call["at"] for line in network["lines"] for call in line["calls"]]
    for row in section.splitlines()[1:]:
        name, minute, line, end, was, stretch = re.fullmatch(pattern, row).groups()
        station = name or station
        assert end == ends[line], row
        rows[line].append((station, int(minute), int(stretch or 0)))
        if was:
            marks.append((line, station, int(minute), int(was)))
        order.append((named.index(station), minute))
    assert order == sorted(order)
    return rows, marks


def printed_times(network, rows):
    """Drives each train by the printed departures."""
    times = {}
    for line in network["lines"]:
        train = times[line["name"]] = next(drives(line["calls"], rows[line["name"]], []), None)
        assert train, line["name"]
    return times


def drives(calls, rows, train):
    """The ways to drive the rest of a line that use each of its printed rows once."""
    call = calls[len(train)]
    arrival = train[-1].departure + call["run"] if train else None
    if len(train) == len(calls) - 1:
        if not rows:
            yield train + [Visit(call["at"], arrival, arrival)]
        return
    for at, (station, minute, stretch) in enumerate(rows):
        departure = arrival + call["stop"] + stretch if train else minute
        if station == call["at"] and departure % 60 == minute and stretch <= call.get("stretch", 0):
            visit = Visit(station, arrival if train else minute, departure)
            yield from drives(calls, rows[:at] + rows[at + 1:], train + [visit])
