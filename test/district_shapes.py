#!/usr/bin/env python3
"""The built program, $PROGRAM, takes about as long on 900 shops however they're laid out.

Each layout is measured against a square one, in processor time, so a slow or busy machine passes too.
"""
import math

from malls import Layout, draw_plan
from program import processor_seconds_so_far, run

TIMES_AS_LONG = 10

run(draw_plan(Layout(rows=15)).text())
allowed = math.ceil(TIMES_AS_LONG * processor_seconds_so_far())

layouts = [Layout(rows=rows, exits=exits) for rows, exits in ((1, 6), (1, 24), (2, 24), (3, 24), (15, 48))]
layouts += [Layout(rows=rows, corridor_widths=(1, 1.5, 2), stairs_widths=(6, 8)) for rows in (3, 15)]
for layout in layouts:
    run(draw_plan(layout).text(), processor_seconds=allowed, name=layout)
