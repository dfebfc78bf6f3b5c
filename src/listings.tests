import server/scenarios { CommandResult, run_command, write_file }
import ./main { with_tool }
import ./model
import ./plans { gates_and_cafe_plan, shop_and_hall_plan, small_plan }
import ./printed { rows_under }
import ./samples

test "lists the capacities that it derives" with scenarios {
  with_tool(() => {
    expect run_command("small --show passages") == CommandResult {
      stdout: """
        passage,kind,from,to,use,people_per_step,steps_to_walk
        kiosk-door,corridor,kiosk,hall,one-way,7,1
        store-door,corridor,store,hall,closed,0,1
        N1,stairs,hall,north,two-way,5,4
        S1,stairs,hall,south,two-way,9,8

        """,
    }
  })
}

test "the listed capacities obey the plan's step and paces, and --close" with scenarios {
  input = """
    step 4
    walking corridor speed=1.2
    area shop people=30
    junction landing
    exit street
    corridor door shop landing length=10 width=1.5 one-way
    stairs main landing street length=9 width=2
    stairs steep landing street length=7 width=2.4 speed=0.35 density=1.8
    stairs back shop street length=12 width=1
    """
  stdout = """
    passage,kind,from,to,use,people_per_step,steps_to_walk
    door,corridor,shop,landing,one-way,10,3
    main,stairs,landing,street,two-way,7,5
    steep,stairs,landing,street,two-way,6,5
    back,stairs,shop,street,closed,0,7

    """
  with_tool(() => {
    expect run_command("- --close back --show passages", input: input) == CommandResult { stdout }
  })
}

test "lists the moves of the quickest flow and of the signed one" with scenarios {
  with_tool(() => {
    write_file(
      "two",
      """
        area hall people=14
        exit a
        exit b
        stairs A hall a length=2 width=2
        stairs B hall b length=2 width=1.2
        """,
    )
    header = "step,passage,from,to,people,arrival_step\n"
    expect run_command("two --show quickest")
      == CommandResult { stdout: "{header}1,A,hall,a,9,2\n1,B,hall,b,5,2\n" }
    expect run_command("two --show signed")
      == CommandResult { stdout: "{header}1,A,hall,a,9,2\n2,A,hall,a,5,3\n" }
  })
}

test "lists a crowd that queues at a door, and again at the stairs" with scenarios {
  stdout = """
    step,passage,from,to,people,arrival_step
    1,door,shop,hall,15,3
    1,up,hall,street,5,3
    2,door,shop,hall,5,4
    3,up,hall,street,9,5
    4,up,hall,street,9,6
    5,up,hall,street,2,7

    """
  with_tool(() => {
    expect run_command("- --show signed", input: shop_and_hall_plan) == CommandResult { stdout }
  })
}

test "lists the proposed signs as lines of a plan" with scenarios {
  with_tool(() => {
    expect run_command("- --show proposed --close W", input: gates_and_cafe_plan)
      == CommandResult { stdout: "sign gates east-walk\nsign west west-walk\nsign east E\n" }

    // A spreadsheet would take this name for a formula, but a plan doesn't.
    expect run_command("- --show proposed", input: small_plan.replace("S1", "-1F"))
      == CommandResult { stdout: "sign hall -1F\n" }

    // With nobody to get out, the report has only the head count.
    empty = small_plan.replace("=180", "=0").replace("=6", "=0")
    expect run_command("- --show proposed", input: empty) == CommandResult {}
  })
}

test "the report's signs, hung in place of the plan's, move everyone as they were said to" (
  seed: u64,
  to_close: u8,
) with scenarios {
  bare = samples.tangle(seed, 9)
  input = model.plan_text(samples.with_sign_lines(bare, seed))
  command = "- --close {samples.passage_name(bare, to_close)}"
  with_tool(() => {
    lines = run_command("{command} --show proposed", input: input).stdout
    listed = rows_under(run_command(command, input: input).stdout, "PROPOSED SIGN AT")
    expect lines == listed.map(row => "sign {row[0]} {row[1]}\n").join("")
    expect run_command("{command} --show today", input: model.plan_text(bare) + lines)
      == run_command("{command} --show signed", input: input)
  })
}
