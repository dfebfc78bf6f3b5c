#!/usr/bin/env python3
"""A district of 900 shops takes seconds, whatever its shape, its doors and the spread of its exits.

The gate tries a few. To try more, give their number, and then a step if it isn't 5 s.
"""
import random
import sys

from malls import timely_output

count, step = (int(sys.argv[at]) if len(sys.argv) > at else usual for at, usual in ((1, 4), (2, 5)))
rng = random.Random(1)
for number in range(count):
    layout = dict(step=step, seed=rng.randrange(1000), rows=rng.choice((1, 2, 3, 5, 10, 15)),
                  back_doors=number % 2 == 0, exits_within=(0.1, 0.1, 1, 0.5)[number % 4])
    for show in ("report", "losses"):
        # Back doors and exits at one end together can take 9 s, which a slower machine has to pass.
        timely_output(show, leeway=2 if number % 4 == 0 else 1, **layout)
