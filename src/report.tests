import server/scenarios { CommandResult, run_command, write_file }
import ./district { Passage }
import ./main { with_tool }
import ./model
import ./plans { shop_and_hall_plan, station_plan }
import ./printed { printed_signs, rows_under }
import ./samples { SampleStep }

// By the end of step n, 5 × (n - 4) people have come up N1, and 9 × (n - 8) up S1.
test "reports on a small district" with scenarios {
  with_tool(() => {
    expect run_command("small") == CommandResult {
      stdout: """
        People underground  190
        Reach the street    186
        Cut off               4

        NO WAY OUT FROM  People
        store                 4

        MINUTES TO THE STREET  Half   90%   All
        Quickest possible      1:10  1:35  1:40
        Proposed signs         1:35  2:15  2:25
        Nearest-exit signs     1:55  3:10  3:30
        These leave out the people who are cut off.

        The proposed signs give away 0:45, or 45.0% of the quickest time.

        STAIRS TO WIDEN BY 1 m  Width now  Quickest time  Saves  Per person
        N1                          1.2 m           1:25   0:15      10.5 s
        S1                            2 m           1:30   0:10       5.9 s

        PEOPLE AT EACH EXIT  Quickest possible  Proposed signs  Nearest-exit signs
        north                               80               0                 186
        south                              106             186                   0

        PROPOSED SIGN AT  Take  To     For exit
        hall              S1    south  south

        """,
    }
  })
}

const readme: [u8] = embed "../README.md"

test "the example station's report is the one that README.md shows" with scenarios {
  shown = readme.utf8_lossy().replace("\n    ", "\n")
  with_tool(() => {
    run = run_command("-", input: station_plan.utf8_lossy())
    expect run.exit_code == 0 and shown.contains("It prints this report:\n\n{run.stdout}\nThe ")
  })
}

test "a district with one way out needs no signs, and loses nothing by them" with scenarios {
  with_tool(() => {
    stdout =
      run_command("-", input: "area a people=9\nexit b\nstairs s a b length=9 width=2").stdout
    expect stdout.contains(
      "\nThe proposed signs give away nothing: they match the quickest time.\n"
    )
    expect not stdout.contains("PROPOSED SIGN AT") and not stdout.contains("leave out")
  })
}

test "even one person, one step or one second is reported" with scenarios {
  with_tool(() => {
    write_file(
      "close",
      """
        step 1
        walking stairs speed=1 density=1
        area hall people=2
        area store people=1
        exit street
        stairs A hall street length=1 width=1
        stairs B hall street length=1 width=1
        """,
    )
    report = run_command("close").stdout
    expect rows_under(report, "NO WAY OUT FROM") == [["store", "1"]]
    expect report.contains("\nThese leave out the people who are cut off.\n")
    expect report.contains("\nThe proposed signs give away 0:01, or 50.0% of the quickest time.\n")

    // Widening either flight saves one of the five people one step.
    write_file(
      "queues",
      """
        step 1
        walking stairs speed=1 density=1
        area near people=2
        area quick people=1
        area far people=2
        exit street
        stairs Q quick street length=1 width=1
        stairs N near street length=1 width=1
        stairs F far street length=5 width=1
        """,
    )
    expect rows_under(run_command("queues").stdout, "STAIRS TO WIDEN")
      == [["F", "1", "m", "0:06", "0:01", "0.2", "s"], ["N", "1", "m", "0:07", "0:00", "0.2", "s"]]
  })
}

test "gives no times if nobody can leave" with scenarios {
  with_tool(() => {
    expect run_command("-", input: "area a people=1200") == CommandResult {
      stdout: """
        People underground  1,200
        Reach the street        0
        Cut off             1,200

        NO WAY OUT FROM  People
        a                 1,200

        """,
    }
  })
}

test "gives no times if --close takes the only way out" with scenarios {
  stdout = """
    People underground  25
    Reach the street     0
    Cut off             25

    NO WAY OUT FROM  People
    shop                 20
    hall                  5

    """
  with_tool(() => {
    expect run_command("- --close up", input: shop_and_hall_plan) == CommandResult { stdout }
  })
}

test "people who follow the printed signs one by one give the printed numbers" (
  seed: u64,
  step: SampleStep,
  to_close: u8,
) with scenarios {
  planned = District { ..samples.tangle(seed, 9), step }
  input = model.plan_text(planned)
  closed = samples.passage_name(planned, to_close)
  district = planned.with_closed([closed])
  with_tool(() => {
    command = "- --close {closed}"
    run = run_command(command, input: input)
    expect run.exit_code == 0
    report = run.stdout
    signs = if report.contains("MINUTES") {
      printed_signs(district, report)
    } else {
      Map<Size, Passage>()
    }

    model.Outcome { arrivals, moves } = model.walk_out(district, signs)
    listing = run_command("{command} --show signed", input: input).stdout
    expect listing.lines()[1..].map(line => copy line).sorted() == moves.sorted()

    way_out = model.places_with_a_way_out(district)
    var trapped = List<List<Text>>(), cut_off = 0
    for at, place in district.places {
      if way_out.has(at) or place.people == 0 { continue }
      trapped.push([place.name, "{place.people}"])
      cut_off += place.people
    }

    expect report.lines()[..3].map(line => line.words().last()?.to_int())
      == [arrivals.size + cut_off, arrivals.size, cut_off]
    expect rows_under(report, "NO WAY OUT FROM") == trapped
    if arrivals.is_empty() { return }

    times = rows_under(report, "MINUTES TO THE STREET")
    expect times[1][2..] == model.row_of_times(arrivals)
    for row in rows_under(report, "PEOPLE AT EACH EXIT") {
      expect row[2] == "{arrivals.count(arrival => district.places[arrival.exit].name == row[0])}"
    }
  })
}
