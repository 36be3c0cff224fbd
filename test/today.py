#!/usr/bin/env python3
"""Runs $PROGRAM on made-up railways that give today's timetable."""
from support.checks import check
from support.maker import pinned, railway, with_today

network, hidden = railway(7, 20, 10, 1, protected_share=0.3, is_tangled=True)
assert check(with_today(pinned(network, hidden), hidden, network["lines"])).was_valid

network, hidden = railway(2, 20, 7, 1, protected_share=0.3)
check(with_today(pinned(network, hidden), hidden, network["lines"][::2]))

# A planned timetable comes into use, and then a run gets a minute longer. Without the
# search's cold run, 175 of the 216 departures move.
network, _ = railway(3, 20, 7, 1, protected_share=0.3)
with_today(network, check(network).times, network["lines"])
network["lines"][11]["calls"][-1]["run"] += 1
outcome = check(network)
assert outcome.new < outcome.old and outcome.moved < 50, outcome.moved
