import ./plan
import ./samples

test "names just the stairs that help when every one is tried, best first" (seed: u64) {
  district = samples.tangle(seed, 8)
  now = quickest.solve(district, 1000).flow
  var expected = List<Gain>()
  for stairs, passage in district.passages {
    var passages = copy district.passages
    passages[stairs].width += 2
    after = quickest.solve(District { ..district, passages }, 1000).flow
    if passage.kind == :stairs and after.arrivals != now.arrivals {
      expected.push(Gain {
        stairs,
        steps: now.steps() - after.steps(),
        person_steps: now.person_steps() - after.person_steps(),
      })
    }
  }

  gains = rank(district, quickest.solve(district, 1000), 2)
  expect gains.sorted_by(gain => gain.stairs) == expected
  for at in 1..gains.size {
    expect (gains[at - 1].steps, gains[at - 1].person_steps)
      >= (gains[at].steps, gains[at].person_steps)
  }
}

test "the stairs that finish last come before busier ones, and those behind a narrow door not at all" {
  district = plan.parse("""
    step 1
    walking stairs speed=1 density=1
    area busy people=400
    area last people=50
    area shop people=20
    junction landing
    exit street
    stairs busy busy street length=1 width=10
    stairs last last street length=1 width=1
    corridor door shop landing length=1 width=1
    stairs landing landing street length=1 width=1
    """)

  gains = rank(district, quickest.solve(district, 100), 1)
  expect gains.map(gain => (gain.stairs, gain.steps)) == [(1, 10), (0, 0)]
}
