#!/usr/bin/env python3
"""The two districts in REVIEWS.md take 10 seconds at most, and their signs are no worse for it."""
from malls import BACK_DOORS, EXITS_AT_ONE_END, clearing_seconds, output_within

for layout, quickest, proposed in ((EXITS_AT_ONE_END, 45 * 60 + 20, 91 * 60 + 35), (BACK_DOORS, 11 * 60, 15 * 60 + 45)):
    report = output_within(10, "report", step=5, seed=3, **layout)
    assert clearing_seconds(report, "Quickest possible") == quickest
    assert clearing_seconds(report, "Proposed signs") <= 1.02 * proposed
    assert len(output_within(10, "losses", step=5, seed=3, **layout).splitlines()) == 1 + 24
