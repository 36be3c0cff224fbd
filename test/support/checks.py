"""Runs $PROGRAM on a railway, and checks the rules from its printed report alone."""
import json
import os
import re
import subprocess
from collections import namedtuple
from itertools import combinations

from .model import (
    changed_rows, is_valid, leaving_at, old_timetable, order_faults, runs_today, waits,
    window_faults,
)
from .reader import printed_departures, printed_times

# The printed timetable, the old and new total waits, and how many departures are marked.
Outcome = namedtuple("Outcome", "times old new was_valid moved")


def check(network, move_cost=0):
    command = [os.environ["PROGRAM"]] + (["--move-cost", str(move_cost)] if move_cost else [])
    report = subprocess.check_output(command, input=json.dumps(network), text=True)
    departures, *sections = report.split("\n\n")
    rows, marks = printed_departures(network, departures)
    if move_cost:
        assert sections.pop(0) == f"Departures moved: {len(marks)}"
    improved, worsened, unchanged, totals, *old_faults = sections
    times = printed_times(network, rows)
    old_times = old_timetable(network)
    assert is_valid(network, times)
    assert is_valid(network, old_times) == (not old_faults)
    check_moves(network, old_times, times, marks, move_cost)
    listed = sorted(row for row in report.splitlines() if "keep their order" in row)
    assert listed == order_faults(network, old_times)
    listed = [row for row in report.splitlines() if "outside its window" in row]
    assert listed == window_faults(network, old_times)

    left = len(network["connections"])
    for section, trend, sign in ((improved, "improved", 1), (worsened, "worsened", -1)):
        rows, printed = changed_rows(network, old_times, times, sign), section.splitlines()
        assert printed[0] == f"Connections {trend}: {len(rows)}"
        assert [re.split("  +", row.strip()) for row in printed[2:]] == rows
        left -= len(rows)
    assert unchanged == f"Connections unchanged: {left}"

    before, after = waits(network, old_times), waits(network, times)
    old, new = sum(before), sum(after)
    assert list(map(int, re.findall(r"\d+", totals))) == [*sum(zip(before, after), ()), old, new]
    assert old_faults or new <= old
    assert old_faults or not marks or old - new > move_cost * len(marks)
    return Outcome(times, old, new, was_valid=not old_faults, moved=len(marks))


def check_moves(network, old_times, times, marks, move_cost):
    """Just the departures that move are marked, and none moves for nothing."""
    moves = []
    for line in filter(runs_today, network["lines"]):
        name = line["name"]
        moves += [
            (name, new.station, new.departure % 60, old.departure % 60)
            for old, new in zip(old_times[name][:-1], times[name])
            if old.departure % 60 != new.departure % 60
        ]
        check_line_cannot_go_back(network, line, old_times[name], times, move_cost)
    assert sorted(marks) == sorted(moves)


def check_line_cannot_go_back(network, line, old_train, times, move_cost):
    """Neither today's minutes for a row of departures, nor a nearer start, would do as well."""
    name = line["name"]
    today = [visit.departure % 60 for visit in old_train[:-1]]
    now = [visit.departure % 60 for visit in times[name][:-1]]
    changes = [each for each in network["connections"] if name in (each["from"], each["to"])]
    own = {"lines": [line], "connections": changes}

    def moved(minutes):
        return sum(old != new for old, new in zip(today, minutes))

    def cost(minutes, train):
        return sum(waits(own, {**times, name: train})) + move_cost * moved(minutes)

    rows = combinations(range(len(now) + 1), 2)
    others = [now[:first] + today[first:end] + now[end:] for first, end in rows]
    for late in sorted(range(-29, 31), key=lambda late: (abs(late), -late)):
        shifted = [(minute - now[0] + today[0] + late) % 60 for minute in now]
        if shifted == now:
            break
        if moved(shifted) <= moved(now):
            others.append(shifted)

    for minutes in others:
        train = leaving_at(line, minutes)
        if minutes != now and train and cost(minutes, train) <= cost(now, times[name]):
            assert not is_valid(network, {**times, name: train}), (name, minutes)
