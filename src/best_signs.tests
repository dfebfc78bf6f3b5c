import server/scenarios { CommandResult, run_command }
import ./main { with_tool }
import ./model
import ./nearest_exit { nearest_exit_signs }
import ./plan
import ./plans { two_crowds_plan }
import ./samples

// With no annealing first, so that this search has to do all the work.
test "finds the least time, then the least total time, and then the least walking" (seed: u64) {
  district = each(samples.tangle(seed, 12), samples.grid(seed, 3, 3))
  nearest = nearest_exit_signs(district)
  least = model.least_cost(district)
  (steps, person_steps, _) = least
  best = beating(district, nearest, Score { steps, person_steps: person_steps + 1 }, 1000)
    else panic("it missed the best")
  expect model.cost_of(district, best.at) == least

  // Less walking alone isn't a reason to replace the known signs.
  expect beating(district, nearest, Score { steps, person_steps }, 1000) is none
}

test "people who are cut off don't count against better signs" {
  district = plan.parse("""
    area hall people=70
    area store people=1000000
    exit street
    stairs narrow hall street length=7 width=0.8
    stairs wide hall street length=9 width=3
    """)

  // The wide stairs take 10 steps, so only the total time can tell them from this score.
  score = Score { steps: 10, person_steps: 70 * 10 }
  best = beating(district, nearest_exit_signs(district), score, 1000)
  expect (best else panic("it missed the wide stairs")).at[0]?.passage == 1
}

test "the best signs for two crowds leave one flight of stairs unused" with scenarios {
  stdout = """
    People underground  3,200
    Reach the street    3,200
    Cut off                 0

    MINUTES TO THE STREET  Half    90%    All
    Quickest possible      5:20   8:50   9:40
    Proposed signs         8:55  13:45  15:20
    Nearest-exit signs     7:10  16:15  19:15

    The proposed signs give away 5:40, or 58.6% of the quickest time.

    STAIRS TO WIDEN BY 1 m  Width now  Quickest time  Saves  Per person
    X1                            3 m           8:35   1:05      31.3 s
    X3                            2 m           8:40   1:00      32.0 s
    X2                            2 m           8:40   1:00      30.2 s

    PEOPLE AT EACH EXIT  Quickest possible  Proposed signs  Nearest-exit signs
    X1                               1,300           2,000               1,200
    X2                                 937           1,200                   0
    X3                                 963               0               2,000

    PROPOSED SIGN AT  Take   To  For exit
    a1                X2     X2  X2
    a2                a1-a2  a1  X2
    a3                a2-a3  a2  X2
    a4                a3-a4  a3  X2
    b1                b1-b2  b2  X1
    b2                b2-b3  b3  X1
    b3                X1     X1  X1
    b4                a4-b4  a4  X2
    c1                b1-c1  b1  X1
    c2                c2-c3  c3  X2
    c3                c3-c4  c4  X2
    c4                b4-c4  b4  X2

    """
  with_tool(() => {
    expect run_command("-", input: two_crowds_plan) == CommandResult { stdout }
  })
}

test "four crowds get the best signs, though one has to walk right across the district"
    with scenarios {
  input = """
    junction a1
    junction a2
    area a3 people=1100
    junction a4
    junction b1
    junction b2
    junction b3
    area b4 people=1400
    area c1 people=400
    junction c2
    junction c3
    area c4 people=1200
    corridor a1-b1 a1 b1 length=35 width=2
    corridor a1-a2 a1 a2 length=15 width=3
    corridor a2-b2 a2 b2 length=25 width=3
    corridor a2-a3 a2 a3 length=50 width=2
    corridor a3-b3 a3 b3 length=15 width=6
    corridor a3-a4 a3 a4 length=25 width=4
    corridor a4-b4 a4 b4 length=25 width=4
    corridor b1-c1 b1 c1 length=45 width=6
    corridor b1-b2 b1 b2 length=45 width=4
    corridor b2-c2 b2 c2 length=20 width=2
    corridor b2-b3 b2 b3 length=50 width=2
    corridor b3-c3 b3 c3 length=10 width=6
    corridor b3-b4 b3 b4 length=40 width=6
    corridor b4-c4 b4 c4 length=50 width=2
    corridor c1-c2 c1 c2 length=45 width=4
    corridor c2-c3 c2 c3 length=10 width=2
    corridor c3-c4 c3 c4 length=20 width=2
    exit X1
    stairs X1 a1 X1 length=18 width=2
    exit X2
    stairs X2 b3 X2 length=18 width=4
    exit X3
    stairs X3 b1 X3 length=18 width=3
    exit X4
    stairs X4 c4 X4 length=18 width=6
    """
  stdout = """
    People underground  4,100
    Reach the street    4,100
    Cut off                 0

    MINUTES TO THE STREET  Half    90%    All
    Quickest possible      3:35   5:40   6:10
    Proposed signs         4:00   7:20   8:55
    Nearest-exit signs     3:55  10:40  12:30

    The proposed signs give away 2:45, or 44.6% of the quickest time.

    STAIRS TO WIDEN BY 1 m  Width now  Quickest time  Saves  Per person
    X4                            6 m           5:50   0:20       9.9 s
    X3                            3 m           5:50   0:20       9.1 s
    X2                            4 m           5:50   0:20       9.0 s
    X1                            2 m           5:55   0:15       6.3 s

    PEOPLE AT EACH EXIT  Quickest possible  Proposed signs  Nearest-exit signs
    X1                                 477               0                   0
    X2                               1,134           1,400               2,500
    X3                                 734             400                 400
    X4                               1,755           2,300               1,200

    PROPOSED SIGN AT  Take   To  For exit
    a1                X1     X1  X1
    a2                a2-b2  b2  X4
    a3                a2-a3  a2  X4
    a4                a4-b4  b4  X2
    b1                X3     X3  X3
    b2                b2-c2  c2  X4
    b3                X2     X2  X2
    b4                b3-b4  b3  X2
    c1                b1-c1  b1  X3
    c2                c2-c3  c3  X4
    c3                c3-c4  c4  X4
    c4                X4     X4  X4

    """
  with_tool(() => {
    expect run_command("-", input: input) == CommandResult { stdout }
  })
}

// A hall with 25 gates, which is one too many for a small district.
fn gates_plan(people: Int) -> Text {
  var text = """
    area hall people={people}
    area kiosk people=20
    exit street
    corridor kiosk-door kiosk hall length=5 width=1
    corridor gate-1 hall street length=10 width=4
    """
  for gate in 2..=25 {
    text.add("\ncorridor gate-{gate} hall street length=10 width=1")
  }

  text
}

test "warns of quicker signs just when a large district's give time away" with scenarios {
  warning = "Quicker signs may exist: this district is too large to try them all.\n"
  stdout = """
    People underground  320
    Reach the street    320
    Cut off               0

    MINUTES TO THE STREET  Half   90%   All
    Quickest possible      0:15  0:20  0:30
    Proposed signs         0:40  1:00  1:05
    Nearest-exit signs     0:40  1:00  1:05

    The proposed signs give away 0:35, or 116.7% of the quickest time.
    Quicker signs may exist: this district is too large to try them all.

    No one flight of stairs would save anyone time by being 1 m wider.

    PEOPLE AT EACH EXIT  Quickest possible  Proposed signs  Nearest-exit signs
    street                             320             320                 320

    PROPOSED SIGN AT  Take    To      For exit
    hall              gate-1  street  street

    """
  with_tool(() => {
    expect run_command("-", input: gates_plan(300)) == CommandResult { stdout }
    expect run_command("- --close gate-25", input: gates_plan(300))
      == CommandResult { stdout: stdout.replace(warning, "") }

    quiet = run_command("-", input: gates_plan(1)).stdout
    expect quiet.contains("give away nothing") and not quiet.contains(warning)
  })
}
