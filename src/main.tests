// These tests run the real main on a simulated machine.
import server/scenarios { CommandResult, run_command, start_command, write_file }
import ./district { Passage }
import ./model
import ./plans { hall_and_cellar_plan, small_plan }
import ./printed { printed_signs, rows_under }
import ./samples { SampleStep }

pub fn with_tool(scene: fn()) {
  scenarios.run(main, autostart: false, files: [("small", small_plan)], scene)
}

pub fn refusal(exit_code: u8, message: Str) -> CommandResult {
  CommandResult { exit_code, stderr: "upstreet: {message}\n" }
}

// By the end of step n, 5 × (n - 4) people have come up N1, and 9 × (n - 8) up S1.
test "reports on a small district" with scenarios {
  with_tool(() => {
    expect run_command("small") == CommandResult {
      stdout: """
        People underground  190
        Reach the street    186
        Cut off               4

        NO WAY OUT FROM  People
        store                 4

        MINUTES TO THE STREET  Half   90%   All
        Quickest possible      1:10  1:35  1:40
        Proposed signs         1:35  2:15  2:25
        Nearest-exit signs     1:55  3:10  3:30
        These leave out the people who are cut off.

        The proposed signs give away 0:45, or 45.0% of the quickest time.

        STAIRS TO WIDEN BY 1 m  Width now  Quickest time  Saves  Per person
        N1                          1.2 m           1:25   0:15      10.5 s
        S1                            2 m           1:30   0:10       5.9 s

        PEOPLE AT EACH EXIT  Quickest possible  Proposed signs  Nearest-exit signs
        north                               80               0                 186
        south                              106             186                   0

        PROPOSED SIGN AT  Take  To     For exit
        hall              S1    south  south

        """,
    }
  })
}

test "a district with one way out needs no signs, and loses nothing by them" with scenarios {
  with_tool(() => {
    stdout =
      run_command("-", input: "area a people=9\nexit b\nstairs s a b length=9 width=2").stdout
    expect stdout.contains(
      "\nThe proposed signs give away nothing: they match the quickest time.\n"
    )
    expect not stdout.contains("PROPOSED SIGN AT") and not stdout.contains("leave out")
  })
}

test "even one person, one step or one second is reported" with scenarios {
  with_tool(() => {
    write_file(
      "close",
      """
        step 1
        walking stairs speed=1 density=1
        area hall people=2
        area store people=1
        exit street
        stairs A hall street length=1 width=1
        stairs B hall street length=1 width=1
        """,
    )
    report = run_command("close").stdout
    expect rows_under(report, "NO WAY OUT FROM") == [["store", "1"]]
    expect report.contains("\nThese leave out the people who are cut off.\n")
    expect report.contains("\nThe proposed signs give away 0:01, or 50.0% of the quickest time.\n")

    // Widening either flight saves one of the five people one step.
    write_file(
      "queues",
      """
        step 1
        walking stairs speed=1 density=1
        area near people=2
        area quick people=1
        area far people=2
        exit street
        stairs Q quick street length=1 width=1
        stairs N near street length=1 width=1
        stairs F far street length=5 width=1
        """,
    )
    expect rows_under(run_command("queues").stdout, "STAIRS TO WIDEN")
      == [["F", "1", "m", "0:06", "0:01", "0.2", "s"], ["N", "1", "m", "0:07", "0:00", "0.2", "s"]]
  })
}

test "closes passages for one run" with scenarios {
  with_tool(() => {
    expect run_command("small --close S1").stdout
      .contains("Quickest possible      1:55  3:10  3:30\n")
    expect run_command("small --close S1 --close N1").stdout.contains("Cut off             190\n")
    for flow in ["quickest", "signed"] {
      moves = run_command("small --close S1 --show {flow}").stdout
      expect moves.contains(",N1,") and not moves.contains(",S1,")
    }

    expect run_command("small --close hall") == refusal(2, "--close: no passage is named 'hall'")
  })
}

test "--close takes the name of a passage, and not of a place" with scenarios {
  with_tool(() => {
    expect run_command("- --close hall", input: hall_and_cellar_plan)
      == refusal(2, "--close: no passage is named 'hall'")
  })
}

test "gives no times if nobody can leave" with scenarios {
  with_tool(() => {
    expect run_command("-", input: "area a people=1200") == CommandResult {
      stdout: """
        People underground  1,200
        Reach the street        0
        Cut off             1,200

        NO WAY OUT FROM  People
        a                 1,200

        """,
    }
  })
}

test "gives up after the steps that it's allowed" with scenarios {
  with_tool(() => {
    expect run_command("small --max-steps 42").exit_code == 0
    expect run_command("small --max-steps 41") == refusal(
      1,
      "following signs to the nearest exit takes over 41 steps: use a longer step, or raise --max-steps",
    )
    expect run_command("small --max-steps 19") == refusal(
      1,
      "emptying the district takes over 19 steps: use a longer step, or raise --max-steps",
    )
  })
}

test "the nearest-exit signs can take too many steps, though the quickest flow doesn't"
    with scenarios {
  with_tool(() => {
    expect run_command("- --max-steps 15", input: hall_and_cellar_plan) == refusal(
      1,
      "following signs to the nearest exit takes over 15 steps: use a longer step, or raise --max-steps",
    )
  })
}

test "says what's wrong with a plan" with scenarios {
  with_tool(() => {
    expect run_command("-", input: "\narea a") == refusal(1, "line 2: this area line needs people=")
    write_file("shift-jis", [u8(0x93), 0x58])
    expect run_command("shift-jis") == refusal(1, "the plan has to be saved as UTF-8")
    expect run_command("missing") == refusal(2, "\"missing\": no such file or folder")
  })
}

const no_area = "the plan has no area line, so it doesn't say where anyone is"

test "refuses an export that stopped before its first area" with scenarios {
  with_tool(() => {
    expect run_command("-", input: "# exported 9 January\nstep 5\nexit A1\n") == refusal(1, no_area)
  })
}

table Part   | line: Str {
  comment    | "# area hall people=9"
  step       | "step 5"
  walking    | "walking stairs speed=0.5"
  junction   | "junction area"
  exit       | "exit street"
  stairs     | "junction foot\nexit top\nstairs up foot top length=9 width=2"
  empty_area | "area store people=0"
  area       | "area hall people=9"
}

test "whatever part of a plan is left, it's accepted just when it has an area" (
  parts: Set<Part>,
  show: Show,
) with scenarios {
  input = parts.keys().map(part => part.line).join("\n")
  with_tool(() => {
    run = run_command("- --show {show.name}", input: input)
    if parts.has(:area) or parts.has(:empty_area) {
      // No place here needs a sign.
      expect run.exit_code == 0 and run.stdout.is_empty() == (show == :proposed)
    } else {
      expect run == refusal(1, no_area)
    }

    // A mistake on a line comes first, even on a passage's, which is read last.
    expect run_command("- --show {show.name}", input: "stairs lost\n{input}")
      == refusal(1, "line 1: this stairs line needs a name and the two places that it joins")
  })
}

test "a plan whose lines end in CR alone is read to its end" with scenarios {
  with_tool(() => {
    expect run_command("-", input: "# Level B1\n{small_plan}".replace("\n", "\r"))
      == run_command("small")
  })
}

test "ends quietly if nobody is reading any more" with scenarios {
  with_tool(() => {
    command = start_command("-", piped_input: small_plan.bytes, has_piped_output: true)
    command.close_output()
    command.close_input()
    expect command.wait_for_exit(10s) == 141 and command.stderr() == ""
  })
}

test "people who follow the printed signs one by one give the printed numbers" (
  seed: u64,
  step: SampleStep,
  to_close: u8,
) with scenarios {
  planned = District { ..samples.tangle(seed, 9), step }
  input = model.plan_text(planned)
  closed = samples.passage_name(planned, to_close)
  district = planned.with_closed([closed])
  with_tool(() => {
    command = "- --close {closed}"
    run = run_command(command, input: input)
    expect run.exit_code == 0
    report = run.stdout
    signs = if report.contains("MINUTES") {
      printed_signs(district, report)
    } else {
      Map<Size, Passage>()
    }

    model.Outcome { arrivals, moves } = model.walk_out(district, signs)
    listing = run_command("{command} --show signed", input: input).stdout
    expect listing.lines()[1..].map(line => copy line).sorted() == moves.sorted()

    way_out = model.places_with_a_way_out(district)
    var trapped = List<List<Text>>(), cut_off = 0
    for at, place in district.places {
      if way_out.has(at) or place.people == 0 { continue }
      trapped.push([place.name, "{place.people}"])
      cut_off += place.people
    }

    expect report.lines()[..3].map(line => line.words().last()?.to_int())
      == [arrivals.size + cut_off, arrivals.size, cut_off]
    expect rows_under(report, "NO WAY OUT FROM") == trapped
    if arrivals.is_empty() { return }

    times = rows_under(report, "MINUTES TO THE STREET")
    expect times[1][2..] == model.row_of_times(arrivals)
    for row in rows_under(report, "PEOPLE AT EACH EXIT") {
      expect row[2] == "{arrivals.count(arrival => district.places[arrival.exit].name == row[0])}"
    }
  })
}

test "refuses a circle of signs with any options, even if --close would break it" with scenarios {
  input = """
    area hall people=50
    junction lobby
    exit street
    corridor link hall lobby length=15 width=2
    stairs up lobby street length=9 width=2
    sign lobby link
    """
  options = "--show {each(Show.all).name}{each("", " --close link", " --close nothing")}"
  with_tool(() => {
    expect run_command("- {options}", input: input)
      == refusal(1, "today's signs lead in a circle: hall, lobby")
  })
}
