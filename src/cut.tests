import random
import ./evacuation { audit }
import ./plan
import ./quickest
import ./samples

test "a cut counts those who begin beyond it and those who can cross it" {
  district = plan.parse("""
    step 1
    area shop people=50
    exit street
    stairs up shop street length=2 width=3 speed=1 density=1
    stairs shut shop street length=1 width=9 closed
    """)

  expect Cut { deadline: 6, beyond_until: [0, 6] }.most_people_out(district) == 4 * 3
  expect Cut { deadline: 6, beyond_until: [1, 6] }.most_people_out(district) == 50 + 3 * 3
  expect Cut { deadline: 6, beyond_until: [0, 5] }.most_people_out(district) is none
  expect Cut { deadline: 6, beyond_until: [6] }.most_people_out(district) is none
}

test "no cut is below what a real schedule does" (seed: u64) {
  district = samples.tangle(seed, 5)
  evacuation = quickest.solve(district, 1000).flow
  var rng = random.new(seed)
  for deadline in 0..=evacuation.steps() {
    var cut = Cut { deadline, beyond_until: [] }
    for place in district.places {
      cut.beyond_until.push(if place.is_exit { deadline } else { rng.between(0, deadline) })
    }

    expect cut.most_people_out(district) is some(most)
      and most >= evacuation.arrivals[..deadline].sum()
  }
}

test "the ceilings refuse a flow that's slow at any step, even if it ends as soon" {
  district = plan.parse("""
    step 1
    area shop people=5
    exit street
    stairs up shop street length=1 width=3 speed=1 density=1
    """)
  (first, second, is_quick) = each((3, 2, true), (2, 3, false))
  evacuation = audit(district, [
    Move { step: 0, passage: 0, from: 0, to: 1, people: first },
    Move { step: 1, passage: 0, from: 0, to: 1, people: second },
  ])

  var ceilings = Ceilings.new(district)
  for deadline in 0..3 {
    expect not ceilings.are_met_by(evacuation)
    ceilings.add(Cut { deadline, beyond_until: [0, deadline] })
  }

  expect ceilings.are_met_by(evacuation) == is_quick
}
