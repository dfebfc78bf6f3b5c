import server/scenarios { CommandResult, run_command }
import ./main { refusal, with_tool }
import ./model
import ./plans { gates_and_cafe_plan, hall_and_cellar_plan, station_plan, station_signs }
import ./printed { last_arrival, number, rows_under }
import ./samples { SampleStep }

test "tries losing each of the example station's stairways, under its proposed signs"
    with scenarios {
  stdout = """
    stairs,cut_off,turned_back,quickest_seconds,today_seconds
    bar-steps,96,0,320,490
    A1,6,1140,380,1035
    C1,6,650,355,740
    A2,6,420,350,650
    A3,6,1030,380,620
    B1,6,0,355,490
    C2,6,130,360,490

    """
  with_tool(() => {
    station = station_plan.utf8_lossy()
    expect run_command("- --show proposed", input: station)
      == CommandResult { stdout: station_signs }
    expect run_command("- --show losses", input: station + station_signs)
      == CommandResult { stdout }
  })
}

test "a flight that cuts people off comes first, and a closed one isn't tried" with scenarios {
  stdout = """
    stairs,cut_off,turned_back,quickest_seconds,today_seconds
    ladder,12,0,55,70
    west,0,102,80,80
    east,0,0,80,80

    """
  with_tool(() => {
    expect run_command("- --close north --show losses", input: hall_and_cellar_plan)
      == CommandResult { stdout }
  })
}

test "a lost flight may leave no way out, or take too many steps" with scenarios {
  header = "stairs,cut_off,turned_back,quickest_seconds,today_seconds\n"
  with_tool(() => {
    expect run_command("small --show losses --close N1")
      == CommandResult { stdout: "{header}S1,190,0,0,0\n" }
    expect run_command("small --show losses --close N1 --close S1")
      == CommandResult { stdout: header }
    expect run_command("small --show losses --max-steps 42")
      == CommandResult { stdout: "{header}S1,4,0,210,210\nN1,4,186,145,145\n" }
    expect run_command("small --show losses --max-steps 41") == refusal(
      1,
      "emptying the district takes over 41 steps: use a longer step, or raise --max-steps",
    )
    expect run_command("- --show losses --max-steps 42", input: gates_and_cafe_plan) == refusal(
      1,
      "following today's signs takes over 42 steps: use a longer step, or raise --max-steps",
    )
  })
}

test "each lost flight's row agrees with runs that close it, and the worst come first" (
  seed: u64,
  step: SampleStep,
  to_close: u8,
) with scenarios {
  set_time_limit(120s)
  planned = samples.with_sign_lines(District { ..samples.tangle(seed, 8), step }, seed)
  input = model.plan_text(planned)
  closed = samples.passage_name(planned, to_close)
  with_tool(() => {
    var rows = List<(Int, Int, Int, Text)>()
    for at, passage in planned.passages {
      if passage.kind != :stairs or passage.is_closed or passage.name == closed { continue }
      command = "- --close {closed} --close {passage.name}"
      report = run_command(command, input: input).stdout
      cut_off = number(report.lines()[2].words().last() else "")
      quickest = step * last_arrival(run_command("{command} --show quickest", input: input).stdout)
      today = step * last_arrival(run_command("{command} --show today", input: input).stdout)

      // A plan with no sign line has no table of those who turn back.
      without = planned.with_closed([closed, passage.name])
      turned_back = model.walk_out_today(planned, without).turned_back.sum()
      if planned.has_sign_lines() {
        expect rows_under(report, "TURNED BACK AT").sum(row => number(row[1])) == turned_back
      }

      rows.push((-cut_off, -today, at, "{passage.name},{cut_off},{turned_back},{quickest},{today}"))
    }

    listing = run_command("- --close {closed} --show losses", input: input).stdout
    expect listing.lines()[1..].map(line => copy line) == rows.sorted().map(row => row.3)
  })
}
