import server/scenarios { CommandResult, run_command }
import ./main { with_tool }
import ./plans { shop_and_hall_plan }

test "the listed capacities obey the plan's step and paces, and --close" with scenarios {
  input = """
    step 4
    walking corridor speed=1.2
    area shop people=30
    junction landing
    exit street
    corridor door shop landing length=10 width=1.5 one-way
    stairs main landing street length=9 width=2
    stairs steep landing street length=7 width=2.4 speed=0.35 density=1.8
    stairs back shop street length=12 width=1
    """
  stdout = """
    passage,kind,from,to,use,people_per_step,steps_to_walk
    door,corridor,shop,landing,one-way,10,3
    main,stairs,landing,street,two-way,7,5
    steep,stairs,landing,street,two-way,6,5
    back,stairs,shop,street,closed,0,7

    """
  with_tool(() => {
    expect run_command("- --close back --show passages", input: input) == CommandResult { stdout }
  })
}

test "lists a crowd that queues at a door, and again at the stairs" with scenarios {
  stdout = """
    step,passage,from,to,people,arrival_step
    1,door,shop,hall,15,3
    1,up,hall,street,5,3
    2,door,shop,hall,5,4
    3,up,hall,street,9,5
    4,up,hall,street,9,6
    5,up,hall,street,2,7

    """
  with_tool(() => {
    expect run_command("- --show signed", input: shop_and_hall_plan) == CommandResult { stdout }
  })
}
