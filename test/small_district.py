#!/usr/bin/env python3
"""The built program, $PROGRAM, tries all the signs of the hardest small districts in seconds.

These have the most sets of signs that we could fit in 24 passages. Everyone leaves by one flight of
stairs, so most signs take about as long as each other, and few can be given up early.
"""
import random

from program import run

PROCESSOR_SECONDS = 30  # They take up to 5, and this leaves room for a slow machine.

# Twelve places with four corridors each, and sixteen with three. The stairs replace the last one.
RING = [(at, (at + jump) % 12) for at in range(12) for jump in (2, 3)]
WHEEL = [ends for at in range(8) for ends in ((at, (at + 1) % 8), (at, at + 8), (at + 8, (at + 3) % 8 + 8))]


def plan(corridors, stairs_width, shops, people, longest_door):
    rng, places = random.Random(1), max(map(max, corridors)) + 1
    lines = ["step 1", "exit street", f"stairs up p0 street length=9 width={stairs_width}"]
    lines += [f"area p{at} people={people // (places + shops)}" for at in range(places)]
    for a, b in corridors[:-1]:
        lines.append(f"corridor c{a}-{b} p{a} p{b} length={rng.randint(5, 60)} width={rng.randint(1, 4)}")
    for shop in range(shops):
        lines.append(f"area s{shop} people={people // (places + shops)}")
        lines.append(f"corridor d{shop} s{shop} p{rng.randrange(places)} length={rng.randint(1, longest_door)} width=1")

    return "\n".join(lines)


districts = [(corridors, stairs_width, shops, 5000, 30) for corridors in (RING, WHEEL)
             for stairs_width, shops in ((1.2, 0), (6, 0), (1.2, 900), (6, 900))]

# Here hundreds of shops reach each junction, all at different times.
districts.append((WHEEL, 1.2, 3000, 6000, 3000))
for district in districts:
    report = run(plan(*district), processor_seconds=PROCESSOR_SECONDS, name=district)
    assert "Proposed signs" in report and "too large" not in report
