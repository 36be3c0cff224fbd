#!/usr/bin/env python3
"""Runs $PROGRAM on large made-up railways, and checks the rules from its printed report alone."""
from support.checks import check
from support.maker import railway

# The first one's old timetable has trains that don't keep their order, and no other fault.
for seed in (1, 2):
    network, _ = railway(seed, 40, 9, single_share=0.2, protected_share=0)
    _, old, new, was_valid, _ = check(network)
    assert was_valid == (seed == 2) and new < 0.9 * old, (old, new)

for seed, line_count, side in ((2, 20, 7), (3, 40, 10), (4, 200, 24)):
    network, _ = railway(seed, line_count, side, 1, protected_share=0.3)
    assert not check(network).was_valid

for seed, line_count, side in ((5, 6, 5), (6, 12, 7), (7, 20, 10)):
    network, _ = railway(seed, line_count, side, 1, protected_share=0.3, is_tangled=True)
    check(network)
