// These tests run the real main on a simulated machine.
import server/scenarios { CommandResult, run_command, start_command, write_file }
import ./district { Passage }
import ./model
import ./plans { hall_and_cellar_plan, small_plan, station_plan, station_signs }
import ./printed { changes, printed_signs, proposed_and_repaired_moves, rows_under, times_of }
import ./samples { SampleStep }

pub fn with_tool(scene: fn()) {
  scenarios.run(main, autostart: false, files: [("small", small_plan)], scene)
}

pub fn refusal(exit_code: u8, message: Str) -> CommandResult {
  CommandResult { exit_code, stderr: "upstreet: {message}\n" }
}

// By the end of step n, 5 × (n - 4) people have come up N1, and 9 × (n - 8) up S1.
test "reports on a small district" with scenarios {
  with_tool(() => {
    expect run_command("small") == CommandResult {
      stdout: """
        People underground  190
        Reach the street    186
        Cut off               4

        NO WAY OUT FROM  People
        store                 4

        MINUTES TO THE STREET  Half   90%   All
        Quickest possible      1:10  1:35  1:40
        Proposed signs         1:35  2:15  2:25
        Nearest-exit signs     1:55  3:10  3:30
        These leave out the people who are cut off.

        The proposed signs give away 0:45, or 45.0% of the quickest time.

        STAIRS TO WIDEN BY 1 m  Width now  Quickest time  Saves  Per person
        N1                          1.2 m           1:25   0:15      10.5 s
        S1                            2 m           1:30   0:10       5.9 s

        PEOPLE AT EACH EXIT  Quickest possible  Proposed signs  Nearest-exit signs
        north                               80               0                 186
        south                              106             186                   0

        PROPOSED SIGN AT  Take  To     For exit
        hall              S1    south  south

        """,
    }
  })
}

test "a district with one way out needs no signs, and loses nothing by them" with scenarios {
  with_tool(() => {
    stdout =
      run_command("-", input: "area a people=9\nexit b\nstairs s a b length=9 width=2").stdout
    expect stdout.contains(
      "\nThe proposed signs give away nothing: they match the quickest time.\n"
    )
    expect not stdout.contains("PROPOSED SIGN AT") and not stdout.contains("leave out")
  })
}

test "even one person, one step or one second is reported" with scenarios {
  with_tool(() => {
    write_file(
      "close",
      """
        step 1
        walking stairs speed=1 density=1
        area hall people=2
        area store people=1
        exit street
        stairs A hall street length=1 width=1
        stairs B hall street length=1 width=1
        """,
    )
    report = run_command("close").stdout
    expect rows_under(report, "NO WAY OUT FROM") == [["store", "1"]]
    expect report.contains("\nThese leave out the people who are cut off.\n")
    expect report.contains("\nThe proposed signs give away 0:01, or 50.0% of the quickest time.\n")

    // Widening either flight saves one of the five people one step.
    write_file(
      "queues",
      """
        step 1
        walking stairs speed=1 density=1
        area near people=2
        area quick people=1
        area far people=2
        exit street
        stairs Q quick street length=1 width=1
        stairs N near street length=1 width=1
        stairs F far street length=5 width=1
        """,
    )
    expect rows_under(run_command("queues").stdout, "STAIRS TO WIDEN")
      == [["F", "1", "m", "0:06", "0:01", "0.2", "s"], ["N", "1", "m", "0:07", "0:00", "0.2", "s"]]
  })
}

test "closes passages for one run" with scenarios {
  with_tool(() => {
    expect run_command("small --close S1").stdout
      .contains("Quickest possible      1:55  3:10  3:30\n")
    expect run_command("small --close S1 --close N1").stdout.contains("Cut off             190\n")
    for flow in ["quickest", "signed"] {
      moves = run_command("small --close S1 --show {flow}").stdout
      expect moves.contains(",N1,") and not moves.contains(",S1,")
    }

    expect run_command("small --close hall") == refusal(2, "--close: no passage is named 'hall'")
  })
}

test "--close takes the name of a passage, and not of a place" with scenarios {
  with_tool(() => {
    expect run_command("- --close hall", input: hall_and_cellar_plan)
      == refusal(2, "--close: no passage is named 'hall'")
  })
}

test "gives no times if nobody can leave" with scenarios {
  with_tool(() => {
    expect run_command("-", input: "area a people=1200") == CommandResult {
      stdout: """
        People underground  1,200
        Reach the street        0
        Cut off             1,200

        NO WAY OUT FROM  People
        a                 1,200

        """,
    }
  })
}

test "gives up after the steps that it's allowed" with scenarios {
  with_tool(() => {
    expect run_command("small --max-steps 42").exit_code == 0
    expect run_command("small --max-steps 41") == refusal(
      1,
      "following signs to the nearest exit takes over 41 steps: use a longer step, or raise --max-steps",
    )
    expect run_command("small --max-steps 19") == refusal(
      1,
      "emptying the district takes over 19 steps: use a longer step, or raise --max-steps",
    )
  })
}

test "the nearest-exit signs can take too many steps, though the quickest flow doesn't"
    with scenarios {
  with_tool(() => {
    expect run_command("- --max-steps 15", input: hall_and_cellar_plan) == refusal(
      1,
      "following signs to the nearest exit takes over 15 steps: use a longer step, or raise --max-steps",
    )
  })
}

test "says what's wrong with a plan" with scenarios {
  with_tool(() => {
    expect run_command("-", input: "\narea a") == refusal(1, "line 2: this area line needs people=")
    write_file("shift-jis", [u8(0x93), 0x58])
    expect run_command("shift-jis") == refusal(1, "the plan has to be saved as UTF-8")
    expect run_command("missing") == refusal(2, "\"missing\": no such file or folder")
  })
}

const no_area = "the plan has no area line, so it doesn't say where anyone is"

test "refuses an export that stopped before its first area" with scenarios {
  with_tool(() => {
    expect run_command("-", input: "# exported 9 January\nstep 5\nexit A1\n") == refusal(1, no_area)
  })
}

table Part   | line: Str {
  comment    | "# area hall people=9"
  step       | "step 5"
  walking    | "walking stairs speed=0.5"
  junction   | "junction area"
  exit       | "exit street"
  stairs     | "junction foot\nexit top\nstairs up foot top length=9 width=2"
  empty_area | "area store people=0"
  area       | "area hall people=9"
}

test "whatever part of a plan is left, it's accepted just when it has an area" (
  parts: Set<Part>,
  show: Show,
) with scenarios {
  input = parts.keys().map(part => part.line).join("\n")
  with_tool(() => {
    run = run_command("- --show {show.name}", input: input)
    if parts.has(:area) or parts.has(:empty_area) {
      // No place here needs a sign.
      expect run.exit_code == 0 and run.stdout.is_empty() == (show == :proposed)
    } else {
      expect run == refusal(1, no_area)
    }

    // A mistake on a line comes first, even on a passage's, which is read last.
    expect run_command("- --show {show.name}", input: "stairs lost\n{input}")
      == refusal(1, "line 1: this stairs line needs a name and the two places that it joins")
  })
}

test "a plan whose lines end in CR alone is read to its end" with scenarios {
  with_tool(() => {
    expect run_command("-", input: "# Level B1\n{small_plan}".replace("\n", "\r"))
      == run_command("small")
  })
}

test "ends quietly if nobody is reading any more" with scenarios {
  with_tool(() => {
    command = start_command("-", piped_input: small_plan.bytes, has_piped_output: true)
    command.close_output()
    command.close_input()
    expect command.wait_for_exit(10s) == 141 and command.stderr() == ""
  })
}

test "people who follow the printed signs one by one give the printed numbers" (
  seed: u64,
  step: SampleStep,
  to_close: u8,
) with scenarios {
  planned = District { ..samples.tangle(seed, 9), step }
  input = model.plan_text(planned)
  closed = samples.passage_name(planned, to_close)
  district = planned.with_closed([closed])
  with_tool(() => {
    command = "- --close {closed}"
    run = run_command(command, input: input)
    expect run.exit_code == 0
    report = run.stdout
    signs = if report.contains("MINUTES") {
      printed_signs(district, report)
    } else {
      Map<Size, Passage>()
    }

    model.Outcome { arrivals, moves } = model.walk_out(district, signs)
    listing = run_command("{command} --show signed", input: input).stdout
    expect listing.lines()[1..].map(line => copy line).sorted() == moves.sorted()

    way_out = model.places_with_a_way_out(district)
    var trapped = List<List<Text>>(), cut_off = 0
    for at, place in district.places {
      if way_out.has(at) or place.people == 0 { continue }
      trapped.push([place.name, "{place.people}"])
      cut_off += place.people
    }

    expect report.lines()[..3].map(line => line.words().last()?.to_int())
      == [arrivals.size + cut_off, arrivals.size, cut_off]
    expect rows_under(report, "NO WAY OUT FROM") == trapped
    if arrivals.is_empty() { return }

    times = rows_under(report, "MINUTES TO THE STREET")
    expect times[1][2..] == model.row_of_times(arrivals)
    for row in rows_under(report, "PEOPLE AT EACH EXIT") {
      expect row[2] == "{arrivals.count(arrival => district.places[arrival.exit].name == row[0])}"
    }
  })
}

test "refuses a circle of signs with any options, even if --close would break it" with scenarios {
  input = """
    area hall people=50
    junction lobby
    exit street
    corridor link hall lobby length=15 width=2
    stairs up lobby street length=9 width=2
    sign lobby link
    """
  options = "--show {each(Show.all).name}{each("", " --close link", " --close nothing")}"
  with_tool(() => {
    expect run_command("- {options}", input: input)
      == refusal(1, "today's signs lead in a circle: hall, lobby")
  })
}

const empty_cafe_plan = """
  area gates people=150
  area cafe people=0
  junction west
  junction east
  exit W
  exit E
  corridor west-walk gates west length=20 width=2
  corridor east-walk gates east length=30 width=3
  corridor cafe-west cafe west length=25 width=1
  corridor cafe-east cafe east length=5 width=1
  stairs W west W length=9 width=1.5
  stairs E east E length=9 width=3
  sign cafe cafe-west
  """

test "today's sign is left where nobody passes, but not if even one person does" with scenarios {
  stdout = """
    People underground  150
    Reach the street    150
    Cut off               0

    MINUTES TO THE STREET  Half   90%   All
    Quickest possible      1:10  1:25  1:30
    Proposed signs         1:20  1:45  1:50
    Nearest-exit signs     1:45  2:35  2:45
    Today's signs          1:45  2:35  2:45

    The proposed signs give away 0:20, or 22.2% of the quickest time.

    STAIRS TO WIDEN BY 1 m  Width now  Quickest time  Saves  Per person
    W                           1.5 m           1:20   0:10       5.6 s
    E                             3 m           1:20   0:10       3.5 s

    PEOPLE AT EACH EXIT  Quickest possible  Proposed signs  Nearest-exit signs  Today's signs
    W                                   59               0                 150            150
    E                                   91             150                   0              0

    PROPOSED SIGN AT  Take       To    For exit  Today
    gates             east-walk  east  E         west-walk
    cafe              cafe-west  west  W         same
    west              W          W     W         same
    east              E          E     E         same

    """
  with_tool(() => {
    expect run_command("-", input: empty_cafe_plan) == CommandResult { stdout }
    expect run_command("- --show proposed", input: empty_cafe_plan.replace("people=0", "people=1"))
      == CommandResult {
        stdout: "sign gates east-walk\nsign cafe cafe-east\nsign west W\nsign east E\n",
      }
  })
}

test "signs that are left may lead through each other, to the exit of a sign that's changed"
    with scenarios {
  input = """
    area hall people=120
    junction lockers
    junction arcade
    exit A
    exit B
    exit C
    stairs A hall A length=9 width=1
    stairs B hall B length=13 width=3
    stairs C lockers C length=9 width=1
    corridor narrow arcade hall length=20 width=1
    corridor back lockers arcade length=40 width=1
    sign lockers back
    sign arcade narrow
    """
  stdout = """
    People underground  120
    Reach the street    120
    Cut off               0

    MINUTES TO THE STREET  Half   90%   All
    Quickest possible      0:50  1:00  1:05
    Proposed signs         0:55  1:15  1:20
    Nearest-exit signs     1:35  2:35  2:50
    Today's signs          1:35  2:35  2:50

    The proposed signs give away 0:15, or 23.1% of the quickest time.

    STAIRS TO WIDEN BY 1 m  Width now  Quickest time  Saves  Per person
    A                             1 m           0:55   0:10       5.9 s
    B                             3 m           1:00   0:05       3.5 s

    PEOPLE AT EACH EXIT  Quickest possible  Proposed signs  Nearest-exit signs  Today's signs
    A                                   36               0                 120            120
    B                                   84             120                   0              0
    C                                    0               0                   0              0

    PROPOSED SIGN AT  Take    To      For exit  Today
    hall              B       B       B         A
    lockers           back    arcade  B         same
    arcade            narrow  hall    B         same

    """
  with_tool(() => {
    expect run_command("-", input: input) == CommandResult { stdout }
  })
}

test "no sign in the example station is changed when only the gates have people" with scenarios {
  var early = ""
  for line in station_plan.utf8_lossy().lines() {
    is_emptied = line.starts_with("area ") and not line.starts_with("area gates ")
    early.add(if is_emptied { "{line.cut('=').0}=0\n" } else { "{line}\n" })
  }

  with_tool(() => {
    expect run_command("- --show proposed", input: early + station_signs)
      == CommandResult { stdout: station_signs }
  })
}

test "a sign with no line of its own is left too, but only in a plan with a sign line"
    with scenarios {
  input = """
    area hall people=80
    junction annex
    exit A
    exit B
    exit C
    stairs A hall A length=9 width=2
    stairs B hall B length=36 width=2
    stairs C annex C length=27 width=1
    corridor link annex hall length=10 width=1
    sign hall A
    """
  stdout = """
    People underground  80
    Reach the street    80
    Cut off              0

    MINUTES TO THE STREET  Half   90%   All
    Quickest possible      1:35  1:45  1:50
    Proposed signs         1:45  2:00  2:05
    Nearest-exit signs     2:00  2:40  2:50
    Today's signs          2:00  2:40  2:50

    The proposed signs give away 0:15, or 13.6% of the quickest time.

    TURNED BACK AT  People
    hall                80

    STAIRS TO WIDEN BY 1 m  Width now  Quickest time  Saves  Per person
    C                             1 m           1:45   0:05       4.4 s
    B                             2 m           1:45   0:05       2.9 s

    PEOPLE AT EACH EXIT  Quickest possible  Proposed signs  Nearest-exit signs  Today's signs
    A                                    0               0                   0              0
    B                                   52              80                   0              0
    C                                   28               0                  80             80

    PROPOSED SIGN AT  Take  To    For exit  Today
    hall              B     B     B         A
    annex             link  hall  B         same

    """
  with_tool(() => {
    expect run_command("- --close A", input: input) == CommandResult { stdout }
    expect run_command("- --close A --show proposed", input: input.replace("sign hall A", ""))
      == CommandResult { stdout: "sign hall B\nsign annex C\n" }
  })
}

test "signs are left in a large district too" with scenarios {
  var input = """
    area hall people=60
    exit A
    exit B
    stairs A hall A length=9 width=1
    stairs B hall B length=13 width=3

    """
  for at in 1..=26 { input.add("junction j{at}\n") }
  input.add("exit Z\ncorridor c1 hall j1 length=10 width=2\n")
  for at in 2..=26 {
    input.add("corridor c{at} j{at - 1} j{at} length=10 width=2\n")
  }

  input.add("stairs Z j26 Z length=9 width=2\n")
  for at in 3..=15 { input.add("sign j{at} c{at + 1}\n") }

  var stdout = "sign hall B\nsign j1 c1\nsign j2 c2\n"
  for at in 3..=25 { stdout.add("sign j{at} c{at + 1}\n") }
  stdout.add("sign j26 Z\n")
  with_tool(() => {
    expect run_command("- --show proposed", input: input) == CommandResult { stdout }
  })
}

// Nobody passes the three junctions, whose signs all lead to F.
const foot_plan = """
  area hall people=10
  junction lobby
  junction landing
  junction foot
  exit street
  stairs H hall street length=9 width=2
  stairs F foot street length=9 width=2
  corridor link hall lobby length=5 width=2
  corridor upper lobby landing length=5 width=2
  corridor lower landing foot length=5 width=2
  sign lobby upper
  sign landing lower

  """

test "a blocked sign is changed though nobody passes, and so are those that would make a circle"
    with scenarios {
  with_tool(() => {
    expect changes("", foot_plan).is_empty()
    expect changes("--close F", foot_plan) == ["lobby link", "landing upper", "foot lower"]
    expect changes("--close F --close lower", foot_plan) == ["lobby link", "landing upper"]

    // The foot is then open to walk into, but has no way out.
    trap = foot_plan.replace("landing foot length=5", "landing foot one-way length=5")
    expect changes("--close F", trap) == ["lobby link", "landing upper"]
  })
}

test "a blocked sign is turned along a longer walk if that saves changing others" with scenarios {
  long_ways = """
    corridor longest foot hall length=300 width=2
    corridor longer foot hall length=200 width=2
    """
  with_tool(() => {
    expect changes("--close F", foot_plan + long_ways) == ["foot longer"]
    expect changes("--close F", foot_plan + long_ways.replace("foot", "landing"))
      == ["landing longer", "foot lower"]

    // It makes no difference how many shorter walks there are.
    var with_side_ways = foot_plan + long_ways
    for at in 1..=5 {
      with_side_ways.add("\ncorridor side-{at} foot landing length=9 width=2")
    }

    expect changes("--close F", with_side_ways) == ["foot longer"]
  })
}

// In a small district, the same plan without its sign lines shows what the search finds. If that
// saves no time, the repaired signs take its place.
test "leaving signs changes no time, count or passed sign, and no other signs need fewer changes" (
  seed: u64,
  is_grid: Bool,
  to_close: u8,
) with scenarios {
  set_time_limit(120s)
  bare =
    samples.nearly_empty(if is_grid { samples.grid(seed, 2, 4) } else { samples.tangle(seed, 9) })
  planned = samples.with_sign_lines(bare, seed)

  // A grid loses a flight of stairs, which come last, so that many signs lead to a blocked one.
  closed = if is_grid {
    bare.passages[bare.passages.size - 1].name
  } else {
    samples.passage_name(bare, to_close)
  }

  district = planned.with_closed([closed])
  with_tool(() => {
    command = "- --close {closed}"
    before = run_command(command, input: model.plan_text(bare)).stdout
    run = run_command(command, input: model.plan_text(planned))
    expect run.exit_code == 0
    after = run.stdout
    if not before.contains("MINUTES") or not planned.has_sign_lines() {
      expect after == before
      return
    }

    searched = run_command("{command} --show signed", input: model.plan_text(bare)).stdout
    (signed, repaired) = proposed_and_repaired_moves(model.plan_text(planned), closed)
    is_tie = times_of(district, searched) == times_of(district, repaired)
    expect signed == if is_tie { repaired } else { searched }
    if signed == searched {
      expect rows_under(after, "MINUTES")[..3] == rows_under(before, "MINUTES")[..3]
      expect rows_under(after, "PEOPLE AT").map(row => copy row[..4])
        == rows_under(before, "PEOPLE AT")
    }

    rows = rows_under(after, "PROPOSED SIGN AT")
    expect rows.map(row => copy row[0])
      == rows_under(before, "PROPOSED SIGN AT").map(row => copy row[0])

    var fixed = if is_tie {
      model.repaired_passages(planned, district)
    } else {
      printed_signs(bare.with_closed([closed]), before)
    }

    passed = model.passed_places(district, fixed)
    fixed.retain((place, _) => passed.has(place))
    proposed = printed_signs(district, after)
    expect fixed.all((place, passage) => proposed[place] == passage)
    expect rows.count(row => row[4] != "same") == model.fewest_changes(planned, district, fixed)
  })
}
