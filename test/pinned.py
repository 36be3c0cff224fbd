#!/usr/bin/env python3
"""Runs $PROGRAM with a third of the lines pinned to a hidden timetable, which is valid."""
from support.checks import check
from support.maker import corridor, pinned, railway

# The search only solves the second and the last of these in its steep runs.
for seed in range(6):
    check(pinned(*corridor(seed, 33)))

check(pinned(*railway(3, 40, 10, 1, protected_share=0.3)))
check(pinned(*railway(7, 20, 10, 1, protected_share=0.3, is_tangled=True)))
