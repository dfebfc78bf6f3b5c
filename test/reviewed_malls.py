#!/usr/bin/env python3
"""The two districts in REVIEWS.md take seconds, and their signs are no worse for it.

To try them with steps of 1 s, give 1 as the argument.
"""
import sys

from malls import BACK_DOORS, EXITS_AT_ONE_END, timely_output
from program import clearing_seconds

step = int(sys.argv[1]) if len(sys.argv) > 1 else 5
for layout, quickest, proposed in ((EXITS_AT_ONE_END, 45 * 60 + 20, 91 * 60 + 35), (BACK_DOORS, 11 * 60, 15 * 60 + 45)):
    report = timely_output("report", step=step, seed=3, **layout)
    assert len(timely_output("losses", step=step, seed=3, **layout).splitlines()) == 1 + 24
    if step == 5:
        assert clearing_seconds(report, "Quickest possible") == quickest
        assert clearing_seconds(report, "Proposed signs") <= 1.02 * proposed
