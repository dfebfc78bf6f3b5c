#!/usr/bin/env python3
"""The built program, $PROGRAM, takes about as long on 900 shops however they're laid out.

Each layout is measured against a square one, in processor time, so a slow or busy machine passes too.
"""
import math
import random

from program import processor_seconds_so_far, run

JUNCTIONS, SHOPS_AT_A_JUNCTION = 300, 3
TIMES_AS_LONG = 10


def plan(rows, exits=24, corridor_widths=(2, 3, 4, 6, 8), stairs_widths=(1.5, 2.4, 4)):
    rng, lines, columns = random.Random(1), [], JUNCTIONS // rows
    for row in range(rows):
        for column in range(columns):
            here = f"j{row}-{column}"
            lines.append(f"junction {here}")
            for r, c in ((row + 1, column), (row, column + 1)):
                if r < rows and c < columns:
                    size = f"length={rng.randint(10, 40)} width={rng.choice(corridor_widths)}"
                    lines.append(f"corridor {here}j{r}-{c} {here} j{r}-{c} {size}")
            for number in range(SHOPS_AT_A_JUNCTION):
                shop = f"{here}-shop{number}"
                lines.append(f"area {shop} people={rng.randint(5, 80)}")
                lines.append(f"corridor {shop}-door {shop} {here} length=5 width=1.6")

    for number in range(exits):
        foot = f"j{rng.randrange(rows)}-{rng.randrange(columns)}"
        size = f"length={rng.randint(12, 30)} width={rng.choice(stairs_widths)}"
        lines += [f"exit X{number}", f"stairs X{number} {foot} X{number} {size}"]

    return "\n".join(lines)


run(plan(rows=15))
allowed = math.ceil(TIMES_AS_LONG * processor_seconds_so_far())

layouts = [dict(rows=rows, exits=exits) for rows, exits in ((1, 6), (1, 24), (2, 24), (3, 24), (15, 48))]
layouts += [dict(rows=rows, corridor_widths=(1, 1.5, 2), stairs_widths=(6, 8)) for rows in (3, 15)]
for layout in layouts:
    run(plan(**layout), processor_seconds=allowed, name=layout)
