#!/usr/bin/env python3
"""Runs the built program, $PROGRAM, on a district of 900 shops, and replays the moves that it lists.

The replay works from the plan's own numbers, and has to agree with the printed report.
"""
import csv
import dataclasses
import io
import math
import re
from collections import Counter
from fractions import Fraction

from malls import JUNCTIONS, Layout, draw_plan
from program import clearing_seconds, last_cell, processor_seconds_so_far, rows_under, run

SPEED = {"corridor": Fraction("1"), "stairs": Fraction("0.45")}
DENSITY = {"corridor": Fraction("1.5"), "stairs": Fraction("2")}


def listing(plan_text, show, *options):
    return list(csv.DictReader(io.StringIO(run(plan_text, "--show", show, *options))))


def shut_in(plan):
    return sum(people for shop, people in plan.people.items() if plan.passages[f"{shop}-door"].is_closed)


def replay(plan, moves):
    """Checks the moves, and returns the clearing time in seconds."""
    capacity, travel = {}, {}
    for name, passage in plan.passages.items():
        metres_a_step = SPEED[passage.kind] * plan.step
        people_a_step = Fraction(str(passage.width)) * metres_a_step * DENSITY[passage.kind]
        capacity[name] = 0 if passage.is_closed else math.floor(people_a_step)
        travel[name] = math.ceil(passage.length / metres_a_step)

    load, events = Counter(), []
    for move in moves:
        name, step, count = move["passage"], int(move["step"]), int(move["people"])
        load[step, name] += count
        assert {move["from"], move["to"]} == set(plan.passages[name].ends), move
        assert int(move["arrival_step"]) == step + travel[name], move
        assert count > 0 and load[step, name] <= capacity[name], move
        events += [(step, -count, move["from"]), (step + travel[name], count, move["to"])]

    present = Counter(plan.people)
    for step, count, place in sorted(events, key=lambda event: (event[0], -event[1])):
        present[place] += count
        assert present[place] >= 0, (step, place)

    assert sum(present[name] for name in plan.exits()) == sum(plan.people.values()) - shut_in(plan)
    return max(step for step, _, _ in events) * plan.step


def check_report(plan, signed_moves):
    report = run(plan.text())
    assert shut_in(plan) > 0 and last_cell(report, "Cut off") == f"{shut_in(plan):,}"
    assert last_cell(report, "Reach the street") == f"{sum(plan.people.values()) - shut_in(plan):,}"

    quickest, signed = replay(plan, listing(plan.text(), "quickest")), replay(plan, signed_moves)
    assert quickest == clearing_seconds(report, "Quickest possible")
    assert signed == clearing_seconds(report, "Proposed signs")

    # The nearest-exit signs take several times as long here, so this shows that the search works.
    assert quickest <= signed <= 1.15 * quickest, (quickest, signed)

    signs = {at: passage for at, passage, _, _ in rows_under(report, "PROPOSED SIGN AT")}
    assert len(signs) == JUNCTIONS
    for move in signed_moves:
        assert move["passage"] == signs.get(move["from"], move["from"] + "-door"), move


def checked_losses(plan, sign_lines):
    """Losing each flight in turn takes about a second of processor time."""
    before = processor_seconds_so_far()
    losses = listing(plan.text() + sign_lines, "losses")
    assert processor_seconds_so_far() - before < 30
    open_flights = [name for name in plan.exits() if not plan.passages[name].is_closed]
    assert sorted(loss["stairs"] for loss in losses) == sorted(open_flights)
    return losses


def check_loss_against_closing(plan, sign_lines, loss):
    report = run(plan.text() + sign_lines, "--close", loss["stairs"])
    today_moves = listing(plan.text() + sign_lines, "today", "--close", loss["stairs"])
    turned_back = sum(int(row[1].replace(",", "")) for row in rows_under(report, "TURNED BACK AT"))
    assert all(move["passage"] != loss["stairs"] for move in today_moves)
    assert int(loss["cut_off"]) == shut_in(plan)
    assert int(loss["turned_back"]) == turned_back
    assert int(loss["quickest_seconds"]) == clearing_seconds(report, "Quickest possible")
    assert int(loss["today_seconds"]) == clearing_seconds(report, "Today's signs") == replay(plan, today_moves)


def nearly_empty(plan):
    """Only one shop in each row keeps its people."""
    people = {shop: count if re.fullmatch(r"j\d+-7-shop0", shop) else 0 for shop, count in plan.people.items()}
    return dataclasses.replace(plan, people=people)


def check_unpassed_signs_stay(plan, sign_lines, lost_flights):
    """No sign that nobody passes is changed, but for one that points up a lost flight.

    The flow is the one that the search finds with no sign lines.
    """
    options = [word for flight in lost_flights for word in ("--close", flight)]
    searched = listing(plan.text(), "signed", *options)
    assert listing(plan.text() + sign_lines, "signed", *options) == searched

    passed = {move["from"] for move in searched}
    rows = rows_under(run(plan.text() + sign_lines, *options), "PROPOSED SIGN AT")
    assert len(rows) == JUNCTIONS and plan.exits().issuperset(row[3] for row in rows)
    changed = {at: today for at, _, _, _, today in rows if at not in passed and today != "same"}
    assert list(changed.values()) == lost_flights, changed


def main():
    plan = draw_plan(Layout(rows=15, share_shut_in=0.01))
    plan.passages["X0"].is_closed = True
    signed_moves = listing(plan.text(), "signed")
    check_report(plan, signed_moves)

    # The other checks hang the proposed signs.
    sign_lines = run(plan.text(), "--show", "proposed")
    assert listing(plan.text() + sign_lines, "today") == signed_moves

    worst = checked_losses(plan, sign_lines)[0]
    check_loss_against_closing(plan, sign_lines, worst)
    for lost_flights in ([], [worst["stairs"]]):
        check_unpassed_signs_stay(nearly_empty(plan), sign_lines, lost_flights)


main()
