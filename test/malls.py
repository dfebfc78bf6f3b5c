"""Districts of 900 shops on a grid of 300 junctions, for the scripts that run the built program."""
import random
from dataclasses import dataclass, field

from program import run

JUNCTIONS, SHOPS_AT_A_JUNCTION = 300, 3
CORES = 4


@dataclass
class Layout:
    rows: int  # corridors that run side by side
    seed: int = 1
    step: int = 5
    exits: int = 24
    exits_within: float = 1  # this fraction of the corridors' length
    back_doors: bool = False  # from each shop to the next junction
    share_shut_in: float = 0  # of the shops, by a closed door
    corridor_widths: tuple = (2, 3, 4, 6, 8)
    stairs_widths: tuple = (1.5, 2.4, 4)
    stairs_length: int = None  # or else it's drawn for each flight

    # Each junction's corridors lead this many rows and columns on. Any two that make a grid will do,
    # but they set the order of the draws, and so which district a seed gives.
    neighbours: tuple = ((1, 0), (0, 1))


def mall(**changes):
    """The kind of layout that the times in README.md were measured on."""
    return Layout(corridor_widths=(2, 3, 4, 5, 6, 7, 8), stairs_length=20, neighbours=((0, -1), (-1, 0)), **changes)


@dataclass
class Passage:
    kind: str
    ends: tuple
    length: int
    width: float
    is_closed: bool = False


@dataclass
class Plan:
    step: int
    places: dict = field(default_factory=dict)  # each one's kind, by its name
    people: dict = field(default_factory=dict)  # in each area
    passages: dict = field(default_factory=dict)

    def exits(self):
        return {name for name, kind in self.places.items() if kind == "exit"}

    def text(self):
        lines = [f"step {self.step}"]
        for name, kind in self.places.items():
            lines.append(f"area {name} people={self.people[name]}" if kind == "area" else f"{kind} {name}")
        for name, passage in self.passages.items():
            size = f"length={passage.length} width={passage.width}"
            lines.append(f"{passage.kind} {name} {' '.join(passage.ends)} {size}" + " closed" * passage.is_closed)

        return "\n".join(lines) + "\n"


def junction(row, column):
    return f"j{row}-{column}"


def draw_plan(layout):
    rng, plan, columns = random.Random(layout.seed), Plan(layout.step), JUNCTIONS // layout.rows
    for row in range(layout.rows):
        for column in range(columns):
            here = junction(row, column)
            plan.places[here] = "junction"
            for down, across in layout.neighbours:
                if 0 <= row + down < layout.rows and 0 <= column + across < columns:
                    ends = tuple(junction(*at) for at in sorted([(row, column), (row + down, column + across)]))
                    size = rng.randint(10, 40), rng.choice(layout.corridor_widths)
                    plan.passages["".join(ends)] = Passage("corridor", ends, *size)

            for shop in (f"{here}-shop{number}" for number in range(SHOPS_AT_A_JUNCTION)):
                is_shut = layout.share_shut_in > 0 and rng.random() < layout.share_shut_in
                plan.places[shop], plan.people[shop] = "area", rng.randint(5, 80)
                plan.passages[f"{shop}-door"] = Passage("corridor", (shop, here), 5, 1.6, is_shut)
                if layout.back_doors:
                    behind = junction(row, column - 1 if column else 1)
                    plan.passages[f"{shop}-back"] = Passage("corridor", (shop, behind), 8, 1.6, is_shut)

    for name in (f"X{number}" for number in range(layout.exits)):
        foot = junction(rng.randrange(layout.rows), rng.randrange(int(columns * layout.exits_within)))
        size = layout.stairs_length or rng.randint(12, 30), rng.choice(layout.stairs_widths)
        plan.places[name], plan.passages[name] = "exit", Passage("stairs", (foot, name), *size)

    return plan


def timely_output(layout, show, leeway=1):
    """It may keep all the cores busy for 10 s, or for a minute with steps of 1 s."""
    seconds = leeway * (60 if layout.step == 1 else 10)
    return run(draw_plan(layout).text(), "--show", show, processor_seconds=CORES * seconds, name=layout)
