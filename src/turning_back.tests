import server/scenarios { CommandResult, run_command }
import ./crowd
import ./listings
import ./main { refusal, with_tool }
import ./model
import ./plans { gates_and_cafe_plan, platform_plan }
import ./printed { rows_under }
import ./samples { SampleStep }

test "lists today's flow, in which those who have turned back enter a passage first"
    with scenarios {
  input = """
    sign hall lane
    area hall people=15
    area foot people=3
    exit near
    exit far
    corridor lane foot hall length=10 width=1
    stairs near foot near length=4 width=2 closed
    stairs far hall far length=9 width=1
    sign foot near
    """
  stdout = """
    step,passage,from,to,people,arrival_step
    1,lane,foot,hall,3,3
    1,lane,hall,foot,4,3
    2,lane,hall,foot,7,4
    3,lane,foot,hall,4,5
    3,lane,hall,foot,3,5
    3,far,hall,far,3,7
    4,lane,foot,hall,7,6
    5,lane,foot,hall,3,7
    5,lane,hall,foot,1,7
    5,far,hall,far,4,9
    6,far,hall,far,4,10
    7,lane,foot,hall,1,9
    7,far,hall,far,4,11
    8,far,hall,far,2,12
    9,far,hall,far,1,13

    """
  with_tool(() => {
    expect run_command("- --show today", input: input) == CommandResult { stdout }
    expect run_command("- --show today --max-steps 13", input: input) == CommandResult { stdout }
    expect run_command("- --show today --max-steps 12", input: input) == refusal(
      1,
      "following today's signs takes over 12 steps: use a longer step, or raise --max-steps",
    )
  })
}

test "a plan with sign lines has today's signs timed, and set beside the proposed ones"
    with scenarios {
  stdout = """
    People underground  190
    Reach the street    190
    Cut off               0

    MINUTES TO THE STREET  Half   90%   All
    Quickest possible      1:05  1:25  1:30
    Proposed signs         1:15  1:45  1:50
    Nearest-exit signs     1:30  2:30  2:45
    Today's signs          2:00  3:05  3:20

    The proposed signs give away 0:20, or 22.2% of the quickest time.

    STAIRS TO WIDEN BY 1 m  Width now  Quickest time  Saves  Per person
    W                           1.5 m           1:20   0:10       4.7 s
    E                             3 m           1:20   0:10       3.0 s

    PEOPLE AT EACH EXIT  Quickest possible  Proposed signs  Nearest-exit signs  Today's signs
    W                                   60               0                 150            190
    E                                  130             190                  40              0

    PROPOSED SIGN AT  Take       To    For exit  Today
    gates             east-walk  east  E         west-walk
    west              W          W     W         same
    east              E          E     E         east-walk

    """
  with_tool(() => {
    expect run_command("-", input: gates_and_cafe_plan) == CommandResult { stdout }
  })
}

test "people turn back at the foot of closed stairs" with scenarios {
  stdout = """
    People underground  190
    Reach the street    190
    Cut off               0

    MINUTES TO THE STREET  Half   90%   All
    Quickest possible      1:15  1:45  1:50
    Proposed signs         1:15  1:45  1:50
    Nearest-exit signs     1:15  1:45  1:50
    Today's signs          2:25  3:10  3:35

    The proposed signs give away nothing: they match the quickest time.

    TURNED BACK AT  People
    west               190

    STAIRS TO WIDEN BY 1 m  Width now  Quickest time  Saves  Per person
    E                             3 m           1:35   0:15       6.7 s

    PEOPLE AT EACH EXIT  Quickest possible  Proposed signs  Nearest-exit signs  Today's signs
    W                                    0               0                   0              0
    E                                  190             190                 190            190

    PROPOSED SIGN AT  Take       To     For exit  Today
    gates             east-walk  east   E         west-walk
    west              west-walk  gates  E         W
    east              E          E      E         east-walk

    """
  with_tool(() => {
    expect run_command("- --close W", input: gates_and_cafe_plan) == CommandResult { stdout }
  })
}

test "people turn back before a place with no way out, and those in it stay put" with scenarios {
  stdout = """
    People underground  115
    Reach the street     90
    Cut off              25

    NO WAY OUT FROM  People
    platform             25

    MINUTES TO THE STREET  Half   90%   All
    Quickest possible      1:20  1:50  1:55
    Proposed signs         1:20  1:50  1:55
    Nearest-exit signs     1:20  1:50  1:55
    Today's signs          1:50  2:20  2:25
    These leave out the people who are cut off.

    The proposed signs give away nothing: they match the quickest time.

    TURNED BACK AT  People
    lobby               90

    STAIRS TO WIDEN BY 1 m  Width now  Quickest time  Saves  Per person
    A                           1.5 m           1:25   0:30      17.0 s

    PEOPLE AT EACH EXIT  Quickest possible  Proposed signs  Nearest-exit signs  Today's signs
    A                                   90              90                  90             90
    B                                    0               0                   0              0

    PROPOSED SIGN AT  Take  To    For exit  Today
    hall              A     A     A         link
    lobby             link  hall  A         gate

    """
  with_tool(() => {
    expect run_command("- --close B", input: platform_plan) == CommandResult { stdout }
  })
}

test "the flow is that of people who follow today's signs, and turn back, one by one" (seed: u64) {
  planned = samples.with_sign_lines(each(samples.tangle(seed, 9), samples.grid(seed, 2, 3)), seed)
  today = TodaysSigns.of(planned)
  for at, passage in planned.passages {
    other = planned.passages[(at * 7 + 3) % planned.passages.size]
    district =
      planned.with_closed(if at % 2 == 0 { [passage.name] } else { [passage.name, other.name] })
    expected = model.walk_out_today(planned, district)
    evacuation = follow(district, today, 1000)
    expect listings.moves(district, evacuation).lines()[1..].map(line => copy line)
      == expected.moves
    expect today.turned_back(district) == expected.turned_back
    expect expected.turned_back.sum() <= evacuation.reached
  }
}

test "people who follow today's signs one by one give the printed numbers" (
  seed: u64,
  step: SampleStep,
  to_close: u8,
) with scenarios {
  planned = samples.with_sign_lines(District { ..samples.tangle(seed, 9), step }, seed)
  closed = samples.passage_name(planned, to_close)
  district = planned.with_closed([closed])
  model.TodaysOutcome { arrivals, turned_back, .. } = model.walk_out_today(planned, district)
  with_tool(() => {
    run = run_command("- --close {closed}", input: model.plan_text(planned))
    expect run.exit_code == 0
    report = run.stdout
    if arrivals.is_empty() or planned.places.all(place => place.sign is none) {
      expect not report.contains("Today") and not report.contains("TURNED")
      return
    }

    expect rows_under(report, "MINUTES TO THE STREET")[3][2..] == model.row_of_times(arrivals)
    for row in rows_under(report, "PEOPLE AT EACH EXIT") {
      expect row[4] == "{arrivals.count(arrival => district.places[arrival.exit].name == row[0])}"
    }

    var turned_rows = List<List<Text>>()
    signs = rows_under(report, "PROPOSED SIGN AT")
    for at, passage in model.todays_passages(planned) {
      name = district.places[at].name
      if turned_back[at] > 0 { turned_rows.push([name, "{turned_back[at]}"]) }
      row = signs.first_where(listed => listed[0] == name) else continue
      today = district.passages[passage else panic("there's no sign")].name
      expect row[4] == if row[1] == today { "same" } else { today }
    }

    expect rows_under(report, "TURNED BACK AT") == turned_rows
  })
}

test "it gives up just when the flow takes more steps than it's allowed" (seed: u64) {
  district = samples.with_sign_lines(samples.tangle(seed, 9), seed)
  today = TodaysSigns.of(district)
  steps = follow(district, today, 1000).steps()
  expect follow(district, today, steps).steps() == steps
  if steps > 0 {
    expect follow(district, today, steps - 1) fails :for_todays_signs
  }
}

test "the report gives up if today's signs take too many steps" with scenarios {
  with_tool(() => {
    expect run_command("- --max-steps 40", input: gates_and_cafe_plan).exit_code == 0
    expect run_command("- --max-steps 39", input: gates_and_cafe_plan) == refusal(
      1,
      "following today's signs takes over 39 steps: use a longer step, or raise --max-steps",
    )
  })
}

test "unless someone turns back, the repaired signs give just the same flow as today's" (
  seed: u64,
) {
  planned = samples.with_sign_lines(each(samples.tangle(seed, 9), samples.grid(seed, 2, 3)), seed)
  today = TodaysSigns.of(planned)
  for passage in planned.passages {
    district = planned.with_closed([passage.name])
    if today.turned_back(district).sum() == 0 {
      signs = today.repaired(district)
      expect crowd.follow(district, signs, 1000).moves == follow(district, today, 1000).moves
    } else {
      expect model.walk_out_today(planned, district).turned_back.sum() > 0
    }
  }
}
