import server/scenarios { CommandResult, run_command }
import ./main { with_tool }

// Nobody passes the two junctions, whose signs lead to F.
const lobby_plan = """
  area hall people=40
  junction lobby
  junction foot
  exit street
  stairs H hall street length=9 width=2
  stairs F foot street length=9 width=2
  corridor link hall lobby length=15 width=2
  corridor lower lobby foot length=5 width=2
  sign lobby lower

  """

test "the report asks for two changes if a blocked sign's only way out points back at it"
    with scenarios {
  stdout = """
    People underground  40
    Reach the street    40
    Cut off              0

    MINUTES TO THE STREET  Half   90%   All
    Quickest possible      0:35  0:40  0:45
    Proposed signs         0:35  0:40  0:45
    Nearest-exit signs     0:35  0:40  0:45
    Today's signs          0:35  0:40  0:45

    The proposed signs give away nothing: they match the quickest time.

    STAIRS TO WIDEN BY 1 m  Width now  Quickest time  Saves  Per person
    H                             2 m           0:40   0:05       3.5 s

    PEOPLE AT EACH EXIT  Quickest possible  Proposed signs  Nearest-exit signs  Today's signs
    street                              40              40                  40             40

    PROPOSED SIGN AT  Take   To      For exit  Today
    hall              H      street  street    same
    lobby             link   hall    street    lower
    foot              lower  lobby   street    F

    """
  with_tool(() => {
    expect run_command("- --close F", input: lobby_plan) == CommandResult { stdout }
  })
}

test "a blocked sign is turned down a long tunnel, so that its neighbour's can stay"
    with scenarios {
  input = "{lobby_plan}corridor tunnel foot hall length=200 width=2\n"
  with_tool(() => {
    expect run_command("- --close F --show proposed", input: input)
      == CommandResult { stdout: "sign hall H\nsign lobby lower\nsign foot tunnel\n" }
  })
}
