#!/usr/bin/env python3
"""Runs $PROGRAM on made-up railways, with a price on each departure that moves."""
import random

from support.checks import check
from support.maker import corridor, railway, with_today

# Today's timetable is valid, but poor. At a price of 300, it costs less to make some of the
# changes than all or none.
network, hidden = railway(11, 20, 7, 1, protected_share=0.3)
with_today(network, hidden, network["lines"])
outcomes = {price: check(network, price) for price in (0, 300, 1_000_000)}
assert outcomes[1_000_000].moved == 0
assert min(outcomes, key=lambda at: outcomes[at].new + 300 * outcomes[at].moved) == 300

# The new lines are planned around today's, which don't move.
network, hidden = railway(12, 20, 7, 1, protected_share=0.3)
assert check(with_today(network, hidden, network["lines"][::2]), 1_000_000).moved == 0

# If nearly every line is new, the price has next to no bearing on how well they're placed.
network, hidden = railway(0, 30, 8, 1, protected_share=0.3)
with_today(network, hidden, network["lines"][:1])
assert check(network, 3000).new < 1.05 * check(network).new

# Today's trains clash all over a crowded track. The highest price mustn't keep them there.
for seed in (1, 2):
    network, _ = corridor(seed, 30)
    rng = random.Random(seed)
    for line in network["lines"]:
        line["calls"][0]["today"] = rng.randrange(60)
    assert not check(network, 1_000_000).was_valid
