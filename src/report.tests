import server/scenarios { CommandResult, run_command }
import ./main { with_tool }
import ./plans { shop_and_hall_plan }

test "gives no times if --close takes the only way out" with scenarios {
  stdout = """
    People underground  25
    Reach the street     0
    Cut off             25

    NO WAY OUT FROM  People
    shop                 20
    hall                  5

    """
  with_tool(() => {
    expect run_command("- --close up", input: shop_and_hall_plan) == CommandResult { stdout }
  })
}
