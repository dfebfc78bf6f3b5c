import random
import server/scenarios { CommandResult, run_command }
import ./district { Pace, Seconds, Thousandths }
import ./main { with_tool }
import ./model
import ./network { Network }
import ./plan
import ./samples

// With these, many walks tie or differ by a thousandth of a second, and some take months.
const lengths: List<Thousandths> = [0.001, 1, 1, 2, 2, 3, 3.001, 7, 9, 10_000]
const speeds: List<Thousandths> = [0.001, 0.45, 1, 1, 1, 3, 3, 10_000]

test "at any step, each nearest-exit sign is the first passage that begins a shortest walk" (
  seed: u64,
  step: Seconds,
) {
  var rng = random.new(seed), district = District { ..samples.tangle(seed, 9), step }
  district.passages = district.passages.map(passage => Passage {
    ..passage,
    length: lengths[rng.below(lengths.size)],
    pace: Pace { speed: speeds[rng.below(speeds.size)], density: 1000 },
  })

  for place, sign in nearest_exit_signs(district).at {
    expect sign?.passage == model.shortest_walk(district, [place])?.first_passage
  }
}

// If no first passage gives a shorter walk than the signs do, then no walk at all is shorter.
test "no walk to the street is shorter than the nearest-exit signs show" (seed: u64) {
  district = samples.tangle(seed, 14)
  signs = nearest_exit_signs(district)
  var milliseconds_left = List.filled(district.places.size, 0)
  for place in signs.farthest_first().reversed() {
    Sign { passage, to } = signs.at[place] else continue
    milliseconds_left[place] = district.passages[passage].milliseconds() + milliseconds_left[to]
  }

  for way in Network.of(district).ways {
    first = district.passages[way.passage].milliseconds()
    expect milliseconds_left[way.from] <= first + milliseconds_left[way.to]
  }
}

test "the nearest exit is the one with the shortest walk, however narrow" {
  district = plan.parse("""
    step 1
    walking stairs speed=1 density=1
    area shop people=10
    junction hall
    exit a
    exit b
    stairs wide shop a length=4 width=10
    corridor link shop hall length=1 width=9
    stairs narrow hall b length=2 width=1
    """)

  expect nearest_exit_signs(district).destination(0) == 3
}

test "the nearest exit is up the shorter flight, though both take as many steps" with scenarios {
  input = """
    area hall people=70
    exit far
    exit near
    stairs far hall far length=9 width=0.8
    stairs near hall near length=7 width=3
    """
  stdout = """
    People underground  70
    Reach the street    70
    Cut off              0

    MINUTES TO THE STREET  Half   90%   All
    Quickest possible      0:35  0:40  0:45
    Proposed signs         0:35  0:45  0:50
    Nearest-exit signs     0:35  0:45  0:50

    The proposed signs give away 0:05, or 11.1% of the quickest time.

    STAIRS TO WIDEN BY 1 m  Width now  Quickest time  Saves  Per person
    far                         0.8 m           0:40   0:05       2.6 s
    near                          3 m           0:40   0:05       2.6 s

    PEOPLE AT EACH EXIT  Quickest possible  Proposed signs  Nearest-exit signs
    far                                 15               0                   0
    near                                55              70                  70

    PROPOSED SIGN AT  Take  To    For exit
    hall              near  near  near

    """
  with_tool(() => {
    expect run_command("-", input: input) == CommandResult { stdout }
  })
}

test "the nearest exit is along the shorter walk, though it takes more steps" with scenarios {
  input = """
    area hall people=90
    junction bend-1
    junction bend-2
    exit east
    exit west
    corridor east-way hall east length=25 width=4
    corridor west-1 hall bend-1 length=6 width=1.2
    corridor west-2 bend-1 bend-2 length=6 width=1.2
    corridor west-3 bend-2 west length=6 width=1.2
    """
  stdout = """
    People underground  90
    Reach the street    90
    Cut off              0

    MINUTES TO THE STREET  Half   90%   All
    Quickest possible      0:35  0:40  0:40
    Proposed signs         0:35  0:40  0:40
    Nearest-exit signs     0:55  1:15  1:20

    The proposed signs give away nothing: they match the quickest time.

    No one flight of stairs would save anyone time by being 1 m wider.

    PEOPLE AT EACH EXIT  Quickest possible  Proposed signs  Nearest-exit signs
    east                                81              90                   0
    west                                 9               0                  90

    PROPOSED SIGN AT  Take      To      For exit
    hall              east-way  east    east
    bend-1            west-2    bend-2  west
    bend-2            west-3    west    west

    """
  with_tool(() => {
    expect run_command("-", input: input) == CommandResult { stdout }
  })
}

test "of two equally short walks, the nearest-exit sign takes the plan's first passage"
    with scenarios {
  input = """
    area hall people=90
    junction landing
    exit east
    exit west
    corridor west-1 hall landing length=10 width=1.2
    corridor east-way hall east length=20 width=4
    corridor west-2 landing west length=10 width=1.2
    """
  stdout = """
    People underground  90
    Reach the street    90
    Cut off              0

    MINUTES TO THE STREET  Half   90%   All
    Quickest possible      0:30  0:35  0:35
    Proposed signs         0:30  0:35  0:35
    Nearest-exit signs     0:45  1:05  1:10

    The proposed signs give away nothing: they match the quickest time.

    No one flight of stairs would save anyone time by being 1 m wider.

    PEOPLE AT EACH EXIT  Quickest possible  Proposed signs  Nearest-exit signs
    east                                72              90                   0
    west                                18               0                  90

    PROPOSED SIGN AT  Take      To    For exit
    hall              east-way  east  east
    landing           west-2    west  west

    """
  with_tool(() => {
    expect run_command("-", input: input) == CommandResult { stdout }
  })
}
