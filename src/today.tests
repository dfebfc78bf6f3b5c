import server/scenarios { run_command }
import ./main { refusal, with_tool }
import ./model
import ./plan
import ./plans { platform_plan }
import ./samples

// The nearest-exit signs lead from the shop through the hall, the lobby and the landing.
const loop_plan = """
  area shop people=5
  junction hall
  junction lobby
  junction landing
  exit street
  corridor door shop hall length=5 width=2
  corridor first hall lobby length=5 width=2
  corridor second lobby landing length=5 width=2
  corridor back hall landing length=50 width=2
  stairs up landing street length=9 width=2
  """

fn signs_with(lines: Str) -> TodaysSigns { TodaysSigns.of(plan.parse("{loop_plan}\n{lines}")) }

test "a place with no sign line has its nearest-exit sign" {
  expect signs_with("sign hall back").at == [
    Sign { passage: 0, to: 1 },
    Sign { passage: 3, to: 3 },
    Sign { passage: 2, to: 3 },
    Sign { passage: 4, to: 4 },
    none,
  ]
}

test "with no sign line, today's signs are the nearest-exit ones from before --close"
    with scenarios {
  with_tool(() => {
    expect run_command("small --show today").stdout.contains("\n1,N1,hall,north,5,5\n")
    expect run_command(
      "- --show today --close B",
      input: platform_plan.replace("sign hall link", ""),
    ).stdout.contains("\n4,link,lobby,hall,15,7\n")
  })
}

test "refuses a sign against a one-way passage, even for a listing that needs no signs"
    with scenarios {
  with_tool(() => {
    expect run_command("- --show passages", input: "{platform_plan}\nsign platform gate\n")
      == refusal(1, "line 11: the sign at 'platform' points against the one-way 'gate'")
  })
}

test "a circle is named without the places that only lead to it" {
  expect signs_with("sign landing back") fails Circle { places: ["hall", "lobby", "landing"] }
}

test "a circle is refused even where nobody comes, unless the plan closes a passage on it" {
  cellar = """
    junction a
    junction b
    sign a tunnel
    sign b tunnel
    corridor tunnel a b length=5 width=2
    """
  expect signs_with(cellar) fails Circle { places: ["a", "b"] }
  expect signs_with("{cellar} closed").at[5..]
    == [Sign { passage: 5, to: 6 }, Sign { passage: 5, to: 5 }]
}

test "one more sign line is refused just when it makes a circle" (seed: u64) {
  district = samples.with_sign_lines(samples.tangle(seed, 9), seed)
  for at, passage in district.passages {
    if district.places[passage.from].is_exit { continue }
    var planned = copy district
    planned.places[passage.from].sign = at
    if model.has_circle(planned) {
      expect TodaysSigns.of(planned) fails Circle { .. }
    } else {
      expect TodaysSigns.of(planned).at.map(sign => sign?.passage) == model.todays_passages(planned)
    }
  }
}

test "people turn back at a sign whose passage is closed, or leads where there's no way out" {
  planned = plan.parse("""
    area shop people=5
    area hall people=20
    area platform people=100
    exit A
    exit B
    corridor door shop hall length=5 width=2
    corridor gate hall platform length=5 width=2 one-way
    stairs A hall A length=18 width=2
    stairs B platform B length=4 width=2
    """)
  for (closed, at_hall) in [
    ("", 0),
    ("A", 0),
    ("gate", 25),
    ("B", 25),
    ("B door", 20),
    ("A B", 0),
  ] {
    district = planned.with_closed(closed.words().map(name => copy name))
    expect TodaysSigns.of(planned).turned_back(district) == [0, at_hall, 0, 0, 0]
  }
}

test "the repaired signs are the model's, whatever is closed" (seed: u64, is_grid: Bool) {
  bare = if is_grid { samples.grid(seed, 2, 4) } else { samples.tangle(seed, 9) }
  planned = samples.with_sign_lines(bare, seed)
  for closed in planned.passages {
    district = planned.with_closed([closed.name])
    expected = model.repaired_passages(planned, district)
    for place, sign in TodaysSigns.of(planned).repaired(district).at {
      expect sign.map(next => district.passages[next.passage]) == expected.get(place)
    }
  }
}
