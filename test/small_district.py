#!/usr/bin/env python3
"""The built program, $PROGRAM, tries all the signs of the hardest small districts in seconds.

These have the most sets of signs that we could fit in 24 passages. Everyone leaves by one flight of
stairs, so most signs take about as long as each other, and few can be given up early.
"""
import os
import random
import resource
import subprocess

PROCESSOR_SECONDS = 30  # They take up to 5, and this leaves room for a slow machine.

# Twelve places with four corridors each, and sixteen with three. The stairs replace the last one.
RING = [(at, (at + jump) % 12) for at in range(12) for jump in (2, 3)]
WHEEL = [ends for at in range(8) for ends in ((at, (at + 1) % 8), (at, at + 8), (at + 8, (at + 3) % 8 + 8))]


def plan(corridors, stairs_width, shops, people, longest_door):
    rng, places = random.Random(1), max(map(max, corridors)) + 1
    lines = ["step 1", "exit street", f"stairs up p0 street length=9 width={stairs_width}"]
    lines += [f"area p{at} people={people // (places + shops)}" for at in range(places)]
    for a, b in corridors[:-1]:
        lines.append(f"corridor c{a}-{b} p{a} p{b} length={rng.randint(5, 60)} width={rng.randint(1, 4)}")
    for shop in range(shops):
        lines.append(f"area s{shop} people={people // (places + shops)}")
        lines.append(f"corridor d{shop} s{shop} p{rng.randrange(places)} length={rng.randint(1, longest_door)} width=1")

    return "\n".join(lines)


def limit_time():
    resource.setrlimit(resource.RLIMIT_CPU, (PROCESSOR_SECONDS, PROCESSOR_SECONDS))


districts = [(corridors, stairs_width, shops, 5000, 30) for corridors in (RING, WHEEL)
             for stairs_width, shops in ((1.2, 0), (6, 0), (1.2, 900), (6, 900))]

# Here hundreds of shops reach each junction, all at different times.
districts.append((WHEEL, 1.2, 3000, 6000, 3000))
for district in districts:
    run = subprocess.run([os.environ["PROGRAM"], "-"], input=plan(*district),
                         stdout=subprocess.PIPE, text=True, preexec_fn=limit_time)
    assert run.returncode == 0, f"failed or too slow: {district}"
    assert "Proposed signs" in run.stdout and "too large" not in run.stdout
