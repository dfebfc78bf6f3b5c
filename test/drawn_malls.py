#!/usr/bin/env python3
"""A district of 900 shops takes seconds, whatever its shape, its doors and the spread of its exits.

The gate tries one of each kind. To try more, give their number, and then a step if it isn't 5 s.
"""
import itertools
import random
import sys

from malls import mall, timely_output

# Each kind's features, and how many times the usual limit it gets.
KINDS = [
    # The two slow features together can take 9 s, which a slower machine has to pass.
    (dict(back_doors=True, exits_within=0.1), 2),
    (dict(exits_within=0.1), 1),
    (dict(back_doors=True), 1),
    (dict(exits_within=0.5), 1),
]

count = int(sys.argv[1]) if len(sys.argv) > 1 else len(KINDS)
step = int(sys.argv[2]) if len(sys.argv) > 2 else 5
rng = random.Random(1)
for features, leeway in itertools.islice(itertools.cycle(KINDS), count):
    layout = mall(step=step, seed=rng.randrange(1000), rows=rng.choice((1, 2, 3, 5, 10, 15)), **features)
    for show in ("report", "losses"):
        timely_output(layout, show, leeway)
