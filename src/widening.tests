import random
import server/scenarios { CommandResult, run_command, write_file }
import ./main { refusal, with_tool }
import ./model
import ./plan
import ./plans { small_plan }
import ./printed { rows_under }
import ./samples { SampleStep }

test "names just the stairs that help when every one is tried, best first" (seed: u64) {
  district = samples.tangle(seed, 8)
  now = quickest.solve(district, 1000).flow
  var expected = List<Gain>()
  for stairs, passage in district.passages {
    var passages = copy district.passages
    passages[stairs].width += 2
    after = quickest.solve(District { ..district, passages }, 1000).flow
    if passage.kind == :stairs and after.arrivals != now.arrivals {
      expected.push(Gain {
        stairs,
        steps: now.steps() - after.steps(),
        person_steps: now.person_steps() - after.person_steps(),
      })
    }
  }

  gains = rank(district, quickest.solve(district, 1000), 2)
  expect gains.sorted_by(gain => gain.stairs) == expected
  for at in 1..gains.size {
    expect (gains[at - 1].steps, gains[at - 1].person_steps)
      >= (gains[at].steps, gains[at].person_steps)
  }
}

test "the stairs that finish last come before busier ones, and those behind a narrow door not at all" {
  district = plan.parse("""
    step 1
    walking stairs speed=1 density=1
    area busy people=400
    area last people=50
    area shop people=20
    junction landing
    exit street
    stairs busy busy street length=1 width=10
    stairs last last street length=1 width=1
    corridor door shop landing length=1 width=1
    stairs landing landing street length=1 width=1
    """)

  gains = rank(district, quickest.solve(district, 100), 1)
  expect gains.map(gain => (gain.stairs, gain.steps)) == [(1, 10), (0, 0)]
}

test "says so when widening doesn't help" with scenarios {
  with_tool(() => {
    expect run_command(
      "- --widen 0.25",
      input: small_plan.replace("=180", "=0").replace("=6", "=1"),
    ).stdout.contains("\nNo one flight of stairs would save anyone time by being 0.25 m wider.\n")
  })
}

test "says so when no one flight gets the last person out sooner" with scenarios {
  with_tool(() => {
    write_file(
      "twins",
      """
        area a people=90
        area b people=90
        exit street
        stairs A a street length=9 width=2
        stairs B b street length=9 width=2
        """,
    )
    expect run_command("twins").stdout
      .contains("\nNone of these alone gets the last person out sooner.\n")
  })
}

test "refuses to widen by nothing, or beyond the greatest width" with scenarios {
  with_tool(() => {
    expect run_command("small --widen 0").exit_code == 2
    expect run_command("small --widen 10000")
      == refusal(2, "--widen would make 'N1' over 10000 m wide")
  })
}

test "widening that's rounded away isn't called useless" with scenarios {
  input = "step 1\nexit X\narea hall people=600\nstairs up hall X length=10 width=1.2\n"
  stdout = """
    People underground  600
    Reach the street    600
    Cut off               0

    MINUTES TO THE STREET  Half   90%    All
    Quickest possible      5:23  9:23  10:23
    Proposed signs         5:23  9:23  10:23
    Nearest-exit signs     5:23  9:23  10:23

    The proposed signs give away nothing: they match the quickest time.

    Can't judge up: in steps of 1 s, rounding hides 1 m more. Use a longer step.

    PEOPLE AT EACH EXIT  Quickest possible  Proposed signs  Nearest-exit signs
    X                                  600             600                 600

    """
  with_tool(() => {
    expect run_command("-", input: input) == CommandResult { stdout }
    longer = run_command("-", input: input.replace("step 1", "step 5")).stdout
    expect rows_under(longer, "STAIRS TO WIDEN")[0][..5] == ["up", "1.2", "m", "6:00", "4:25"]
  })
}

test "if no flight can be judged, the line on rounding stands alone" with scenarios {
  with_tool(() => {
    expect run_command("small --widen 0.01").stdout
      .contains("\n\nCan't judge N1, S1: in steps of 5 s, rounding hides 0.01 m more. Use a")
  })
}

test "the open flights that can't be judged are named under the table, used or not" with scenarios {
  input = """
    exit street
    area hall people=300
    area cafe people=120
    area bar people=40
    stairs west hall street length=9 width=2
    stairs main hall street length=9 width=3
    stairs cafe-up cafe street length=9 width=1.5
    stairs bar-up bar street length=9 width=1.4
    stairs old bar street length=9 width=2 closed
    stairs spare cafe street length=9 width=2
    """
  stdout = """
    People underground  460
    Reach the street    460
    Cut off               0

    MINUTES TO THE STREET  Half   90%   All
    Quickest possible      0:55  1:30  2:00
    Proposed signs         1:10  2:00  2:20
    Nearest-exit signs     1:25  2:45  3:10

    The proposed signs give away 0:20, or 16.7% of the quickest time.

    STAIRS TO WIDEN BY 0.1 m  Width now  Quickest time  Saves  Per person
    cafe-up                       1.5 m           1:50   0:10       1.9 s
    Can't judge west, main, bar-up: in steps of 5 s, rounding hides 0.1 m more. Use a longer step.

    PEOPLE AT EACH EXIT  Quickest possible  Proposed signs  Nearest-exit signs
    street                             460             460                 460

    PROPOSED SIGN AT  Take     To      For exit
    hall              main     street  street
    cafe              cafe-up  street  street
    bar               bar-up   street  street

    """
  with_tool(() => {
    expect run_command("- --close spare --widen 0.1", input: input) == CommandResult { stdout }
  })
}

test "a closed flight doesn't stop the report from saying that widening is useless" with scenarios {
  input = """
    step 1
    exit X
    area kiosk people=1
    stairs up kiosk X length=9 width=2
    stairs back kiosk X length=18 width=1.2
    """
  stdout = """
    People underground  1
    Reach the street    1
    Cut off             0

    MINUTES TO THE STREET  Half   90%   All
    Quickest possible      0:21  0:21  0:21
    Proposed signs         0:21  0:21  0:21
    Nearest-exit signs     0:21  0:21  0:21

    The proposed signs give away nothing: they match the quickest time.

    No one flight of stairs would save anyone time by being 1 m wider.

    PEOPLE AT EACH EXIT  Quickest possible  Proposed signs  Nearest-exit signs
    X                                    1               1                   1

    PROPOSED SIGN AT  Take  To  For exit
    kiosk             up    X   X

    """
  with_tool(() => {
    expect run_command("- --close back", input: input) == CommandResult { stdout }
  })
}

test "the line on rounding follows the table's note, and may name a flight of the greatest width"
    with scenarios {
  input = """
    area a people=90
    area b people=90
    exit street
    exit roof
    stairs A a street length=9 width=2
    stairs B b street length=9 width=2
    stairs vast street roof length=9 width=10000 speed=0.01 density=0.1
    """
  with_tool(() => {
    expect run_command("-", input: input).stdout
      .contains("out sooner.\nCan't judge vast: in steps of 5 s, rounding hides 1 m more.")
  })
}

type Tenths = Int where 1 <= it <= 12

// The samples' unit pace makes a capacity the width times the step, rounded down.
test "just the open flights whose widening is rounded away are named, and none is called useless" (
  seed: u64,
  step: SampleStep,
  extra: Tenths,
  to_close: u8,
) with scenarios {
  var rng = random.new(seed), district = District { ..samples.tangle(seed, 7), step }
  tenths = district.passages.map(_ => rng.between(10, 40))
  for at, width in tenths { district.passages[at].width = Thousandths.units(100 * width) }
  closed = samples.passage_name(district, to_close)

  var names = List<Text>()
  for at, passage in district.passages {
    is_open_flight = passage.kind == :stairs and not passage.is_closed and passage.name != closed
    if is_open_flight and (tenths[at] + extra) * step / 10 == tenths[at] * step / 10 {
      names.push(passage.name)
    }
  }

  metres = if extra == 10 { "1" } else { "{extra / 10}.{extra % 10}" }
  with_tool(() => {
    run = run_command("- --close {closed} --widen {metres}", input: model.plan_text(district))
    expect run.exit_code == 0
    report = run.stdout
    if not report.contains("MINUTES") { return }

    expect report.contains("No one flight")
      == (names.is_empty() and not report.contains("STAIRS TO WIDEN"))
    expect report.count("Can't judge") == min(names.size, 1)
    reason = "in steps of {step} s, rounding hides {metres} m more. Use a longer step."
    expect names.is_empty()
      or report.contains("\nCan't judge {names.join(", ")}: {reason}\n\nPEOPLE AT EACH EXIT")
  })
}
