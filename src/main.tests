// Tests of how the command takes its plan and its options. Each other rule's tests are beside its
// module, and those that run the command use `with_tool` from here.
import server/scenarios { CommandResult, run_command, start_command, write_file }
import ./plans { hall_and_cellar_plan, small_plan }

// Runs the real main on a simulated machine, whose file `small` holds `small_plan`.
pub fn with_tool(scene: fn()) {
  scenarios.run(main, autostart: false, files: [("small", small_plan)], scene)
}

pub fn refusal(exit_code: u8, message: Str) -> CommandResult {
  CommandResult { exit_code, stderr: "upstreet: {message}\n" }
}

test "says what's wrong with a plan" with scenarios {
  with_tool(() => {
    expect run_command("-", input: "\narea a") == refusal(1, "line 2: this area line needs people=")
    write_file("shift-jis", [u8(0x93), 0x58])
    expect run_command("shift-jis") == refusal(1, "the plan has to be saved as UTF-8")
    expect run_command("missing") == refusal(2, "\"missing\": no such file or folder")
  })
}

const no_area = "the plan has no area line, so it doesn't say where anyone is"

test "refuses an export that stopped before its first area" with scenarios {
  with_tool(() => {
    expect run_command("-", input: "# exported 9 January\nstep 5\nexit A1\n") == refusal(1, no_area)
  })
}

table Part   | line: Str {
  comment    | "# area hall people=9"
  step       | "step 5"
  walking    | "walking stairs speed=0.5"
  junction   | "junction area"
  exit       | "exit street"
  stairs     | "junction foot\nexit top\nstairs up foot top length=9 width=2"
  empty_area | "area store people=0"
  area       | "area hall people=9"
}

test "whatever part of a plan is left, it's accepted just when it has an area" (
  parts: Set<Part>,
  show: Show,
) with scenarios {
  input = parts.keys().map(part => part.line).join("\n")
  with_tool(() => {
    run = run_command("- --show {show.name}", input: input)
    if parts.has(:area) or parts.has(:empty_area) {
      // No place here needs a sign.
      expect run.exit_code == 0 and run.stdout.is_empty() == (show == :proposed)
    } else {
      expect run == refusal(1, no_area)
    }

    // A mistake on a line comes first, even on a passage's, which is read last.
    expect run_command("- --show {show.name}", input: "stairs lost\n{input}")
      == refusal(1, "line 1: this stairs line needs a name and the two places that it joins")
  })
}

test "a plan whose lines end in CR alone is read to its end" with scenarios {
  with_tool(() => {
    expect run_command("-", input: "# Level B1\n{small_plan}".replace("\n", "\r"))
      == run_command("small")
  })
}

test "refuses a circle of signs with any options, even if --close would break it" with scenarios {
  input = """
    area hall people=50
    junction lobby
    exit street
    corridor link hall lobby length=15 width=2
    stairs up lobby street length=9 width=2
    sign lobby link
    """
  options = "--show {each(Show.all).name}{each("", " --close link", " --close nothing")}"
  with_tool(() => {
    expect run_command("- {options}", input: input)
      == refusal(1, "today's signs lead in a circle: hall, lobby")
  })
}

test "closes passages for one run" with scenarios {
  with_tool(() => {
    expect run_command("small --close S1").stdout
      .contains("Quickest possible      1:55  3:10  3:30\n")
    expect run_command("small --close S1 --close N1").stdout.contains("Cut off             190\n")
    for flow in ["quickest", "signed"] {
      moves = run_command("small --close S1 --show {flow}").stdout
      expect moves.contains(",N1,") and not moves.contains(",S1,")
    }

    expect run_command("small --close hall") == refusal(2, "--close: no passage is named 'hall'")
  })
}

test "--close takes the name of a passage, and not of a place" with scenarios {
  with_tool(() => {
    expect run_command("- --close hall", input: hall_and_cellar_plan)
      == refusal(2, "--close: no passage is named 'hall'")
  })
}

test "gives up after the steps that it's allowed" with scenarios {
  with_tool(() => {
    expect run_command("small --max-steps 42").exit_code == 0
    expect run_command("small --max-steps 41") == refusal(
      1,
      "following signs to the nearest exit takes over 41 steps: use a longer step, or raise --max-steps",
    )
    expect run_command("small --max-steps 19") == refusal(
      1,
      "emptying the district takes over 19 steps: use a longer step, or raise --max-steps",
    )
  })
}

test "the nearest-exit signs can take too many steps, though the quickest flow doesn't"
    with scenarios {
  with_tool(() => {
    expect run_command("- --max-steps 15", input: hall_and_cellar_plan) == refusal(
      1,
      "following signs to the nearest exit takes over 15 steps: use a longer step, or raise --max-steps",
    )
  })
}

test "ends quietly if nobody is reading any more" with scenarios {
  with_tool(() => {
    command = start_command("-", piped_input: small_plan.bytes, has_piped_output: true)
    command.close_output()
    command.close_input()
    expect command.wait_for_exit(10s) == 141 and command.stderr() == ""
  })
}
