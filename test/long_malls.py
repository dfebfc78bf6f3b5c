#!/usr/bin/env python3
"""Two long, narrow districts that once took minutes take seconds, and their signs are no worse for it.

To try them with steps of 1 s, give 1 as the argument.
"""
import sys

from malls import mall, timely_output
from program import clearing_seconds

step = int(sys.argv[1]) if len(sys.argv) > 1 else 5

# Each has its quickest time and its proposed signs' time, in seconds, for steps of 5 s.
exits_at_one_end = mall(step=step, seed=3, rows=3, exits_within=0.1), 45 * 60 + 20, 91 * 60 + 35
back_doors = mall(step=step, seed=3, rows=2, back_doors=True), 11 * 60, 15 * 60 + 45

for layout, quickest, proposed in (exits_at_one_end, back_doors):
    report = timely_output(layout, "report")
    assert len(timely_output(layout, "losses").splitlines()) == 1 + layout.exits
    if step == 5:
        assert clearing_seconds(report, "Quickest possible") == quickest
        assert clearing_seconds(report, "Proposed signs") <= 1.02 * proposed
