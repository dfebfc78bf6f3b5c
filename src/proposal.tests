import server/scenarios { CommandResult, run_command }
import ./district { Passage }
import ./main { with_tool }
import ./model
import ./plan
import ./plans { street_lines, two_crowds_plan }
import ./printed { changes, proposed_and_repaired_moves, rows_under, times_of }
import ./samples { arcade, hall_with, sized }

fn search(district: District, max_steps: Int) -> Signs {
  sign_search.improve(district, nearest_exit_signs(district), max_steps)
}

fn score_of(district: District, signs: Signs) -> (Int, Int) {
  (steps, person_steps, _) = model.cost_of(district, signs.at)
  (steps, person_steps)
}

test "the challenger is never worse than the repaired signs, and is the search's unless those win" (
  seed: u64,
) {
  set_time_limit(120s)
  small = samples.grid(seed, 3, 3)
  large = sized(small, true)
  searched = search(large, 1000)
  best = copy search(small, 1000).at + [none, none]
  for at in [best, copy nearest_exit_signs(large).at] {
    repaired = Signs.of(large, at) else panic("these lead out")
    challenger = challenger_of(large, repaired, searched, 1000)
    expect score_of(large, challenger) <= score_of(large, repaired)
    expect challenger == searched or score_of(large, repaired) < score_of(large, searched)
  }
}

test "repaired signs that take more steps than are allowed are passed over" {
  district =
    sized(hall_with(10, arcade("near", 0, 1, "north") + arcade("far", 30, 1, "south")), true)
  var planned = copy district
  for at, passage in district.passages[1..32] { planned.places[passage.from].sign = at + 1 }
  repaired = TodaysSigns.of(planned).repaired(district)
  expect crowd.follow(district, repaired, 1000).steps() == 41

  searched = search(district, 11)
  expect challenger_of(district, repaired, searched, 11) == searched
  expect saves_time(district, searched, repaired, 11)
}

// The search alone misses these signs, which are the best there are.
const two_crowds_signs = """
  sign b1 b1-b2
  sign b2 b2-b3
  sign b3 X1
  sign c2 c2-c3
  sign c3 c3-c4
  sign c4 b4-c4
  sign b4 a4-b4
  sign a4 a3-a4
  sign a3 a2-a3
  sign a2 a1-a2
  sign a1 X2

  """

test "in a large district, today's signs are proposed if they beat the search" with scenarios {
  large = """
    {two_crowds_plan}
    junction porch
    corridor porch-door c1 porch length=5 width=1
    stairs porch-stairs porch X3 length=900 width=1
    {street_lines(10, "X1 X2")}
    """

  // Nobody passes the porch or c1.
  input = "{large}{two_crowds_signs}sign porch porch-stairs\nsign c1 porch-door\n"
  closing = each("", " --close porch-stairs")
  with_tool(() => {
    unaided = rows_under(run_command("-{closing}", input: large).stdout, "MINUTES")
    expect unaided[1][4] != "15:20"

    report = run_command("-{closing}", input: input).stdout
    times = rows_under(report, "MINUTES")
    expect report.contains("too large") and not report.contains("TURNED")
    expect times[1][2..] == ["8:55", "13:45", "15:20"] and times[3][2..] == times[1][2..]
    expect run_command("-{closing} --show signed", input: input)
      == run_command("-{closing} --show today", input: input)
  })
}

// The two crowds in a large district, under their best signs, and one person in a kiosk.
fn kiosk_plan(doors: Str) -> Text {
  "{two_crowds_plan}\n{two_crowds_signs}{street_lines(10, "X1 X2")}area kiosk people=1\n{doors}\n"
}

const signs_with_kiosk_turned = """
  sign a1 X2
  sign a2 a1-a2
  sign a3 a2-a3
  sign a4 a3-a4
  sign b1 b1-b2
  sign b2 b2-b3
  sign b3 X1
  sign b4 a4-b4
  sign c1 b1-c1
  sign c2 c2-c3
  sign c3 c3-c4
  sign c4 b4-c4
  sign kiosk k2

  """

test "one person who turns back doesn't cost the crowds their good signs" with scenarios {
  input = kiosk_plan("""
    corridor k1 kiosk a1 length=3 width=1
    corridor k2 kiosk a1 length=4 width=1
    """)
  with_tool(() => {
    expect run_command("- --close k1 --show proposed", input: input)
      == CommandResult { stdout: signs_with_kiosk_turned }
    expect rows_under(run_command("- --close k1", input: input).stdout, "MINUTES")[1][4] == "15:20"
  })
}

test "the crowds keep their good signs if turning a blocked one makes a circle" with scenarios {
  input = kiosk_plan("""
    junction lobby
    corridor k1 kiosk lobby length=3 width=1
    corridor k2 kiosk a1 length=4 width=1
    stairs lobby-stairs lobby X2 length=5 width=1
    sign kiosk k1
    sign lobby lobby-stairs
    """)
  with_tool(() => {
    expect run_command("- --close lobby-stairs --show proposed", input: input)
      == CommandResult { stdout: "{signs_with_kiosk_turned}sign lobby k1\n" }
  })
}

// The search seldom misses a sample's best signs, so the two crowds stand beside it in one plan.
test "whoever turns back, the proposed signs are never slower than the repaired ones" (
  seed: u64,
  is_grid: Bool,
  to_close: u8,
) with scenarios {
  set_time_limit(120s)
  bare = if is_grid { samples.grid(seed, 2, 3) } else { samples.tangle(seed, 9) }
  sample = samples.with_sign_lines(District { ..bare, step: 5 }, seed)
  input = kiosk_plan("corridor k1 kiosk a1 length=3 width=1") + model.plan_text(sample)
  closed = samples.passage_name(sample, to_close)
  with_tool(() => {
    (proposed, repaired) = proposed_and_repaired_moves(input, closed)
    district = plan.parse(input)
    expect times_of(district, proposed) <= times_of(district, repaired)
  })
}

test "a sign isn't turned from one flight to its twin" with scenarios {
  input = """
    exit X
    area hall people=100
    stairs left hall X length=10 width=2
    stairs right hall X length=10 width=2
    sign hall right
    """
  stdout = """
    People underground  100
    Reach the street    100
    Cut off               0

    MINUTES TO THE STREET  Half   90%   All
    Quickest possible      0:40  0:50  0:55
    Proposed signs         0:55  1:15  1:25
    Nearest-exit signs     0:55  1:15  1:25
    Today's signs          0:55  1:15  1:25

    The proposed signs give away 0:30, or 54.5% of the quickest time.

    STAIRS TO WIDEN BY 1 m  Width now  Quickest time  Saves  Per person
    left                          2 m           0:50   0:05       2.5 s
    right                         2 m           0:50   0:05       2.5 s

    PEOPLE AT EACH EXIT  Quickest possible  Proposed signs  Nearest-exit signs  Today's signs
    X                                  100             100                 100            100

    PROPOSED SIGN AT  Take   To  For exit  Today
    hall              right  X   X         same

    """
  with_tool(() => {
    expect run_command("-", input: input) == CommandResult { stdout }
  })
}

const hall_and_cafe_plan = """
  exit X
  exit Y
  area hall people=100
  area cafe people=30
  stairs left hall X length=10 width=2
  stairs right hall X length=10 width=2
  stairs cafe-front cafe Y length=9 width=2
  stairs cafe-back cafe Y length=12 width=1.5
  sign hall right
  sign cafe cafe-front

  """

test "a sign isn't turned to its twin when a blocked one has to be turned" with scenarios {
  input = hall_and_cafe_plan + street_lines(each(0, 24), "X Y")
  with_tool(() => {
    expect run_command("- --close cafe-front --show proposed", input: input)
      == CommandResult { stdout: "sign hall right\nsign cafe cafe-back\n" }
  })
}

// The corner's nearest exit is through the hall, whose sign leads a long way round.
test "in a tie, a blocked sign that nobody passes still gets the search's sign" with scenarios {
  input = """
    area hall people=300
    junction corner
    exit X
    stairs narrow hall X length=5 width=0.5
    stairs left hall X length=40 width=6
    stairs right hall X length=40 width=6
    corridor link corner hall length=5 width=3
    stairs lost corner X length=5 width=1
    stairs spare corner X length=20 width=1
    sign hall right
    """
  with_tool(() => { expect changes("--close lost", input) == ["corner spare"] })
}

test "a sign is turned for a saving in total time alone" with scenarios {
  input = """
    exit X
    area hall people=100
    area cafe people=30
    stairs up hall X length=10 width=2
    stairs cafe-front cafe X length=9 width=2
    stairs cafe-back cafe X length=12 width=1.5
    sign cafe cafe-back
    """
  with_tool(() => {
    expect run_command("- --show proposed", input: input)
      == CommandResult { stdout: "sign cafe cafe-front\n" }
  })
}

// Every passage has a twin, so many signs tie. Those that are hung are the best there are.
test "where anyone passes, the proposal differs from the repaired signs only if it saves time" (
  seed: u64,
  is_large: Bool,
  to_close: u8,
) with scenarios {
  set_time_limit(120s)
  bare = samples.tangle(seed, 6)
  twins = bare.passages.map(passage => Passage { ..passage, name: "twin-{passage.name}" })
  doubled = District { ..bare, passages: bare.passages + twins }
  streets = "exit X\nexit Y\n{street_lines(if is_large { 25 } else { 0 }, "X Y")}"
  closed = samples.passage_name(doubled, to_close)
  with_tool(() => {
    best = run_command("- --show proposed", input: model.plan_text(bare)).stdout
    if best.is_empty() { return }

    input = model.plan_text(doubled) + streets + best.replace(" w", " twin-w")
    (proposed, repaired) = proposed_and_repaired_moves(input, closed)
    district = plan.parse(input)
    expect proposed == repaired or times_of(district, proposed) < times_of(district, repaired)
  })
}
