import server/scenarios { CommandResult, run_command }
import ./main { with_tool }
import ./plans { hall_and_cellar_plan }

test "a flight that cuts people off comes first, and a closed one isn't tried" with scenarios {
  stdout = """
    stairs,cut_off,turned_back,quickest_seconds,today_seconds
    ladder,12,0,55,70
    west,0,102,80,80
    east,0,0,80,80

    """
  with_tool(() => {
    expect run_command("- --close north --show losses", input: hall_and_cellar_plan)
      == CommandResult { stdout }
  })
}
