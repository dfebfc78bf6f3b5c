import server/scenarios { CommandResult, run_command }
import ./main { with_tool }
import ./model
import ./plans { station_plan, station_signs }
import ./printed { changes, printed_signs, proposed_and_repaired_moves, rows_under, times_of }
import ./samples

const empty_cafe_plan = """
  area gates people=150
  area cafe people=0
  junction west
  junction east
  exit W
  exit E
  corridor west-walk gates west length=20 width=2
  corridor east-walk gates east length=30 width=3
  corridor cafe-west cafe west length=25 width=1
  corridor cafe-east cafe east length=5 width=1
  stairs W west W length=9 width=1.5
  stairs E east E length=9 width=3
  sign cafe cafe-west
  """

test "today's sign is left where nobody passes, but not if even one person does" with scenarios {
  stdout = """
    People underground  150
    Reach the street    150
    Cut off               0

    MINUTES TO THE STREET  Half   90%   All
    Quickest possible      1:10  1:25  1:30
    Proposed signs         1:20  1:45  1:50
    Nearest-exit signs     1:45  2:35  2:45
    Today's signs          1:45  2:35  2:45

    The proposed signs give away 0:20, or 22.2% of the quickest time.

    STAIRS TO WIDEN BY 1 m  Width now  Quickest time  Saves  Per person
    W                           1.5 m           1:20   0:10       5.6 s
    E                             3 m           1:20   0:10       3.5 s

    PEOPLE AT EACH EXIT  Quickest possible  Proposed signs  Nearest-exit signs  Today's signs
    W                                   59               0                 150            150
    E                                   91             150                   0              0

    PROPOSED SIGN AT  Take       To    For exit  Today
    gates             east-walk  east  E         west-walk
    cafe              cafe-west  west  W         same
    west              W          W     W         same
    east              E          E     E         same

    """
  with_tool(() => {
    expect run_command("-", input: empty_cafe_plan) == CommandResult { stdout }
    expect run_command("- --show proposed", input: empty_cafe_plan.replace("people=0", "people=1"))
      == CommandResult {
        stdout: "sign gates east-walk\nsign cafe cafe-east\nsign west W\nsign east E\n",
      }
  })
}

test "signs that are left may lead through each other, to the exit of a sign that's changed"
    with scenarios {
  input = """
    area hall people=120
    junction lockers
    junction arcade
    exit A
    exit B
    exit C
    stairs A hall A length=9 width=1
    stairs B hall B length=13 width=3
    stairs C lockers C length=9 width=1
    corridor narrow arcade hall length=20 width=1
    corridor back lockers arcade length=40 width=1
    sign lockers back
    sign arcade narrow
    """
  stdout = """
    People underground  120
    Reach the street    120
    Cut off               0

    MINUTES TO THE STREET  Half   90%   All
    Quickest possible      0:50  1:00  1:05
    Proposed signs         0:55  1:15  1:20
    Nearest-exit signs     1:35  2:35  2:50
    Today's signs          1:35  2:35  2:50

    The proposed signs give away 0:15, or 23.1% of the quickest time.

    STAIRS TO WIDEN BY 1 m  Width now  Quickest time  Saves  Per person
    A                             1 m           0:55   0:10       5.9 s
    B                             3 m           1:00   0:05       3.5 s

    PEOPLE AT EACH EXIT  Quickest possible  Proposed signs  Nearest-exit signs  Today's signs
    A                                   36               0                 120            120
    B                                   84             120                   0              0
    C                                    0               0                   0              0

    PROPOSED SIGN AT  Take    To      For exit  Today
    hall              B       B       B         A
    lockers           back    arcade  B         same
    arcade            narrow  hall    B         same

    """
  with_tool(() => {
    expect run_command("-", input: input) == CommandResult { stdout }
  })
}

test "no sign in the example station is changed when only the gates have people" with scenarios {
  var early = ""
  for line in station_plan.utf8_lossy().lines() {
    is_emptied = line.starts_with("area ") and not line.starts_with("area gates ")
    early.add(if is_emptied { "{line.cut('=').0}=0\n" } else { "{line}\n" })
  }

  with_tool(() => {
    expect run_command("- --show proposed", input: early + station_signs)
      == CommandResult { stdout: station_signs }
  })
}

test "a sign with no line of its own is left too, but only in a plan with a sign line"
    with scenarios {
  input = """
    area hall people=80
    junction annex
    exit A
    exit B
    exit C
    stairs A hall A length=9 width=2
    stairs B hall B length=36 width=2
    stairs C annex C length=27 width=1
    corridor link annex hall length=10 width=1
    sign hall A
    """
  stdout = """
    People underground  80
    Reach the street    80
    Cut off              0

    MINUTES TO THE STREET  Half   90%   All
    Quickest possible      1:35  1:45  1:50
    Proposed signs         1:45  2:00  2:05
    Nearest-exit signs     2:00  2:40  2:50
    Today's signs          2:00  2:40  2:50

    The proposed signs give away 0:15, or 13.6% of the quickest time.

    TURNED BACK AT  People
    hall                80

    STAIRS TO WIDEN BY 1 m  Width now  Quickest time  Saves  Per person
    C                             1 m           1:45   0:05       4.4 s
    B                             2 m           1:45   0:05       2.9 s

    PEOPLE AT EACH EXIT  Quickest possible  Proposed signs  Nearest-exit signs  Today's signs
    A                                    0               0                   0              0
    B                                   52              80                   0              0
    C                                   28               0                  80             80

    PROPOSED SIGN AT  Take  To    For exit  Today
    hall              B     B     B         A
    annex             link  hall  B         same

    """
  with_tool(() => {
    expect run_command("- --close A", input: input) == CommandResult { stdout }
    expect run_command("- --close A --show proposed", input: input.replace("sign hall A", ""))
      == CommandResult { stdout: "sign hall B\nsign annex C\n" }
  })
}

test "signs are left in a large district too" with scenarios {
  var input = """
    area hall people=60
    exit A
    exit B
    stairs A hall A length=9 width=1
    stairs B hall B length=13 width=3

    """
  for at in 1..=26 { input.add("junction j{at}\n") }
  input.add("exit Z\ncorridor c1 hall j1 length=10 width=2\n")
  for at in 2..=26 {
    input.add("corridor c{at} j{at - 1} j{at} length=10 width=2\n")
  }

  input.add("stairs Z j26 Z length=9 width=2\n")
  for at in 3..=15 { input.add("sign j{at} c{at + 1}\n") }

  var stdout = "sign hall B\nsign j1 c1\nsign j2 c2\n"
  for at in 3..=25 { stdout.add("sign j{at} c{at + 1}\n") }
  stdout.add("sign j26 Z\n")
  with_tool(() => {
    expect run_command("- --show proposed", input: input) == CommandResult { stdout }
  })
}

// Nobody passes the two junctions, whose signs lead to F.
const lobby_plan = """
  area hall people=40
  junction lobby
  junction foot
  exit street
  stairs H hall street length=9 width=2
  stairs F foot street length=9 width=2
  corridor link hall lobby length=15 width=2
  corridor lower lobby foot length=5 width=2
  sign lobby lower

  """

test "the report asks for two changes if a blocked sign's only way out points back at it"
    with scenarios {
  stdout = """
    People underground  40
    Reach the street    40
    Cut off              0

    MINUTES TO THE STREET  Half   90%   All
    Quickest possible      0:35  0:40  0:45
    Proposed signs         0:35  0:40  0:45
    Nearest-exit signs     0:35  0:40  0:45
    Today's signs          0:35  0:40  0:45

    The proposed signs give away nothing: they match the quickest time.

    STAIRS TO WIDEN BY 1 m  Width now  Quickest time  Saves  Per person
    H                             2 m           0:40   0:05       3.5 s

    PEOPLE AT EACH EXIT  Quickest possible  Proposed signs  Nearest-exit signs  Today's signs
    street                              40              40                  40             40

    PROPOSED SIGN AT  Take   To      For exit  Today
    hall              H      street  street    same
    lobby             link   hall    street    lower
    foot              lower  lobby   street    F

    """
  with_tool(() => {
    expect run_command("- --close F", input: lobby_plan) == CommandResult { stdout }
  })
}

test "a blocked sign is turned down a long tunnel, so that its neighbour's can stay"
    with scenarios {
  input = "{lobby_plan}corridor tunnel foot hall length=200 width=2\n"
  with_tool(() => {
    expect run_command("- --close F --show proposed", input: input)
      == CommandResult { stdout: "sign hall H\nsign lobby lower\nsign foot tunnel\n" }
  })
}

// Nobody passes the three junctions, whose signs all lead to F.
const foot_plan = """
  area hall people=10
  junction lobby
  junction landing
  junction foot
  exit street
  stairs H hall street length=9 width=2
  stairs F foot street length=9 width=2
  corridor link hall lobby length=5 width=2
  corridor upper lobby landing length=5 width=2
  corridor lower landing foot length=5 width=2
  sign lobby upper
  sign landing lower

  """

test "a blocked sign is changed though nobody passes, and so are those that would make a circle"
    with scenarios {
  with_tool(() => {
    expect changes("", foot_plan).is_empty()
    expect changes("--close F", foot_plan) == ["lobby link", "landing upper", "foot lower"]
    expect changes("--close F --close lower", foot_plan) == ["lobby link", "landing upper"]

    // The foot is then open to walk into, but has no way out.
    trap = foot_plan.replace("landing foot length=5", "landing foot one-way length=5")
    expect changes("--close F", trap) == ["lobby link", "landing upper"]
  })
}

test "a blocked sign is turned along a longer walk if that saves changing others" with scenarios {
  long_ways = """
    corridor longest foot hall length=300 width=2
    corridor longer foot hall length=200 width=2
    """
  with_tool(() => {
    expect changes("--close F", foot_plan + long_ways) == ["foot longer"]
    expect changes("--close F", foot_plan + long_ways.replace("foot", "landing"))
      == ["landing longer", "foot lower"]

    // It makes no difference how many shorter walks there are.
    var with_side_ways = foot_plan + long_ways
    for at in 1..=5 {
      with_side_ways.add("\ncorridor side-{at} foot landing length=9 width=2")
    }

    expect changes("--close F", with_side_ways) == ["foot longer"]
  })
}

// In a small district, the same plan without its sign lines shows what the search finds. If that
// saves no time, the repaired signs take its place.
test "leaving signs changes no time, count or passed sign, and no other signs need fewer changes" (
  seed: u64,
  is_grid: Bool,
  to_close: u8,
) with scenarios {
  set_time_limit(120s)
  bare =
    samples.nearly_empty(if is_grid { samples.grid(seed, 2, 4) } else { samples.tangle(seed, 9) })
  planned = samples.with_sign_lines(bare, seed)

  // A grid loses a flight of stairs, which come last, so that many signs lead to a blocked one.
  closed = if is_grid {
    bare.passages[bare.passages.size - 1].name
  } else {
    samples.passage_name(bare, to_close)
  }

  district = planned.with_closed([closed])
  with_tool(() => {
    command = "- --close {closed}"
    before = run_command(command, input: model.plan_text(bare)).stdout
    run = run_command(command, input: model.plan_text(planned))
    expect run.exit_code == 0
    after = run.stdout
    if not before.contains("MINUTES") or not planned.has_sign_lines() {
      expect after == before
      return
    }

    searched = run_command("{command} --show signed", input: model.plan_text(bare)).stdout
    (signed, repaired) = proposed_and_repaired_moves(model.plan_text(planned), closed)
    is_tie = times_of(district, searched) == times_of(district, repaired)
    expect signed == if is_tie { repaired } else { searched }
    if signed == searched {
      expect rows_under(after, "MINUTES")[..3] == rows_under(before, "MINUTES")[..3]
      expect rows_under(after, "PEOPLE AT").map(row => copy row[..4])
        == rows_under(before, "PEOPLE AT")
    }

    rows = rows_under(after, "PROPOSED SIGN AT")
    expect rows.map(row => copy row[0])
      == rows_under(before, "PROPOSED SIGN AT").map(row => copy row[0])

    var fixed = if is_tie {
      model.repaired_passages(planned, district)
    } else {
      printed_signs(bare.with_closed([closed]), before)
    }

    passed = model.passed_places(district, fixed)
    fixed.retain((place, _) => passed.has(place))
    proposed = printed_signs(district, after)
    expect fixed.all((place, passage) => proposed[place] == passage)
    expect rows.count(row => row[4] != "same") == model.fewest_changes(planned, district, fixed)
  })
}
