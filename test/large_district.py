#!/usr/bin/env python3
"""Runs the built program, $PROGRAM, on a district of 900 shops, and replays the moves that it lists.

The replay works from the plan's own numbers, and has to agree with the printed report.
"""
import csv
import io
import math
import os
import random
import re
import resource
import subprocess
from collections import Counter
from fractions import Fraction

STEP = 5
SPEED = {"corridor": Fraction("1"), "stairs": Fraction("0.45")}
DENSITY = {"corridor": Fraction("1.5"), "stairs": Fraction("2")}
ROWS, COLUMNS, SHOPS_AT_A_JUNCTION, EXITS = 15, 20, 3, 24

rng = random.Random(1)
lines, people, passages, exits = [f"step {STEP}"], Counter(), {}, set()
shut_in = 0


def add_passage(kind, name, a, b, length, width, closed=False):
    lines.append(f"{kind} {name} {a} {b} length={length} width={width}" + " closed" * closed)
    capacity = 0 if closed else math.floor(Fraction(width) * SPEED[kind] * DENSITY[kind] * STEP)
    passages[name] = ({a, b}, capacity, math.ceil(length / (SPEED[kind] * STEP)))


for row in range(ROWS):
    for column in range(COLUMNS):
        here = f"j{row}-{column}"
        lines.append(f"junction {here}")
        for r, c in ((row + 1, column), (row, column + 1)):
            if r < ROWS and c < COLUMNS:
                there = f"j{r}-{c}"
                add_passage("corridor", here + there, here, there, rng.randint(10, 40), rng.choice("23468"))
        for number in range(SHOPS_AT_A_JUNCTION):
            shop, closed = f"{here}-shop{number}", rng.random() < 0.01
            people[shop] = rng.randint(5, 80)
            shut_in += people[shop] * closed
            lines.append(f"area {shop} people={people[shop]}")
            add_passage("corridor", f"{shop}-door", shop, here, 5, "1.6", closed)

for number in range(EXITS):
    name, foot = f"X{number}", f"j{rng.randrange(ROWS)}-{rng.randrange(COLUMNS)}"
    exits.add(name)
    lines.append(f"exit {name}")
    add_passage("stairs", name, foot, name, rng.randint(12, 30), rng.choice(["1.5", "2.4", "4"]), number == 0)


def run(*options):
    return subprocess.run([os.environ["PROGRAM"], "-", *options], input="\n".join(lines),
                          stdout=subprocess.PIPE, text=True, check=True).stdout


def replay(moves):
    """Checks the moves, and returns the clearing time in seconds."""
    load, events = Counter(), []
    for move in moves:
        ends, capacity, travel = passages[move["passage"]]
        step, count = int(move["step"]), int(move["people"])
        load[step, move["passage"]] += count
        assert {move["from"], move["to"]} == ends and int(move["arrival_step"]) == step + travel, move
        assert count > 0 and load[step, move["passage"]] <= capacity, move
        events += [(step, -count, move["from"]), (step + travel, count, move["to"])]

    present = people.copy()
    for step, count, place in sorted(events, key=lambda event: (event[0], -event[1])):
        present[place] += count
        assert present[place] >= 0, (step, place)

    assert sum(present[name] for name in exits) == sum(people.values()) - shut_in
    return max(step for step, _, _ in events) * STEP


report = run()


def last_cell(title):
    return re.search(rf"^{title} .* (\S+)$", report, re.MULTILINE)[1]


def reported_seconds(title):
    minutes, seconds = last_cell(title).split(":")
    return 60 * int(minutes) + int(seconds)


assert shut_in > 0 and last_cell("Cut off") == f"{shut_in:,}"
assert last_cell("Reach the street") == f"{sum(people.values()) - shut_in:,}"

quickest_moves = list(csv.DictReader(io.StringIO(run("--show", "quickest"))))
signed_moves = list(csv.DictReader(io.StringIO(run("--show", "signed"))))
quickest, signed = replay(quickest_moves), replay(signed_moves)
assert quickest == reported_seconds("Quickest possible")
assert signed == reported_seconds("Proposed signs")

# The nearest-exit signs take several times as long here, so this shows that the search works.
assert quickest <= signed <= 1.15 * quickest, (quickest, signed)

sign_rows = report.split("PROPOSED SIGN AT")[1].splitlines()[1:]
signs = {at: passage for at, passage, _, _ in map(str.split, sign_rows)}
assert len(signs) == ROWS * COLUMNS
for move in signed_moves:
    assert move["passage"] == signs.get(move["from"], move["from"] + "-door"), move

# Hang those signs, and lose each flight in turn. It takes about a second of processor time.
lines += run("--show", "proposed").splitlines()
assert list(csv.DictReader(io.StringIO(run("--show", "today")))) == signed_moves

before = resource.getrusage(resource.RUSAGE_CHILDREN).ru_utime
losses = list(csv.DictReader(io.StringIO(run("--show", "losses"))))
assert resource.getrusage(resource.RUSAGE_CHILDREN).ru_utime - before < 30
assert sorted(loss["stairs"] for loss in losses) == sorted(exits - {"X0"})

worst = losses[0]
report = run("--close", worst["stairs"])
today_moves = list(csv.DictReader(io.StringIO(run("--close", worst["stairs"], "--show", "today"))))
turned_rows = report.split("TURNED BACK AT")[1].split("\n\n")[0].splitlines()[1:]
assert all(move["passage"] != worst["stairs"] for move in today_moves)
assert int(worst["cut_off"]) == shut_in
assert int(worst["turned_back"]) == sum(int(row.split()[1].replace(",", "")) for row in turned_rows)
assert int(worst["quickest_seconds"]) == reported_seconds("Quickest possible")
assert int(worst["today_seconds"]) == reported_seconds("Today's signs") == replay(today_moves)

# With people in only a few shops, no sign that nobody passes is changed, but for the one that points
# up a lost flight. The flow is the one that the search finds with no sign lines.
hung = [line for line in lines if line.startswith("sign ")]
bare = [line if re.match(r"area j\d+-7-shop0 ", line) else re.sub(r"people=\d+", "people=0", line)
        for line in lines if not line.startswith("sign ")]
for options in ((), ("--close", worst["stairs"])):
    lines = bare
    searched = run(*options, "--show", "signed")
    lines = bare + hung
    assert run(*options, "--show", "signed") == searched

    passed = {move["from"] for move in csv.DictReader(io.StringIO(searched))}
    rows = [row.split() for row in run(*options).split("PROPOSED SIGN AT")[1].splitlines()[1:]]
    assert len(rows) == ROWS * COLUMNS and all(row[3] in exits for row in rows)
    changed = {at: today for at, _, _, _, today in rows if at not in passed and today != "same"}
    assert list(changed.values()) == list(options[1:]), changed
