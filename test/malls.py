"""Plans of 900 shops and 24 exits for the scripts that time the built program, $PROGRAM."""
import random

from program import run

CORES = 4


def plan(step, seed, rows, back_doors=False, exits_within=1):
    """`rows` corridors run side by side, and the exits are in this fraction of their length."""
    rng, columns, lines = random.Random(seed), 300 // rows, [f"step {step}"]

    def size():
        return f"length={rng.randint(10, 40)} width={rng.randint(2, 8)}"

    for y in range(rows):
        for x in range(columns):
            lines.append(f"junction j{y}-{x}")
            if x:
                lines.append(f"corridor c{y}-{x} j{y}-{x - 1} j{y}-{x} {size()}")
            if y:
                lines.append(f"corridor d{y}-{x} j{y - 1}-{x} j{y}-{x} {size()}")
            for shop in (f"s{y}-{x}-{number}" for number in range(3)):
                lines.append(f"area {shop} people={rng.randint(5, 80)}")
                lines.append(f"corridor {shop} {shop} j{y}-{x} length=5 width=1.6")
                if back_doors:
                    lines.append(f"corridor {shop}-back {shop} j{y}-{x - 1 if x else 1} length=8 width=1.6")

    for number in range(24):
        foot = f"j{rng.randrange(rows)}-{rng.randrange(int(columns * exits_within))}"
        lines.append(f"exit X{number}")
        lines.append(f"stairs X{number} {foot} X{number} length=20 width={rng.choice((1.5, 2.4, 4))}")

    return "\n".join(lines)


# The two layouts in REVIEWS.md, where the seed is 3.
EXITS_AT_ONE_END = dict(rows=3, exits_within=0.1)
BACK_DOORS = dict(rows=2, back_doors=True)


def timely_output(show, leeway=1, **layout):
    seconds = leeway * (60 if layout["step"] == 1 else 10)
    return run(plan(**layout), "--show", show, processor_seconds=CORES * seconds, name=layout)
