#!/usr/bin/env python3
"""Runs $PROGRAM on railways that add new lines to today's timetable."""
import json
import os
import subprocess
from pathlib import Path

from support.checks import check
from support.maker import corridor, with_today

RAILWAYS = Path(__file__).parent / "railways"

# Nobody waits today, and the new line fits at just one minute.
report = subprocess.check_output([os.environ["PROGRAM"], RAILWAYS / "one-gap.json"], text=True)
assert report == (RAILWAYS / "one-gap.txt").read_text()

# The search finds no timetable for this one, unless it holds today's trains.
network, hidden = corridor(0, 55)
check(with_today(network, hidden, network["lines"][:54]))

# The wait is 40,337 with nothing moved.
network = json.loads((RAILWAYS / "two-new-lines.json").read_text())
outcome = check(network, 10)
assert outcome.new + 10 * outcome.moved + (outcome.moved > 0) <= 40_337, outcome[1:]
