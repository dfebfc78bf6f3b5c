import random
import ./district { Passage }
import ./nearest_exit { nearest_exit_signs }
import ./plan
import ./quickest
import ./samples

test "the crowd moves as quickly as any flow that keeps to the signed passages" (seed: u64) {
  district = samples.tangle(seed, 10)
  signs = nearest_exit_signs(district)
  var signed_only = District { ..district, passages: [] }
  for from, sign in signs.at {
    Sign { passage, to } = sign else continue
    signed_only.passages.push(Passage { ..district.passages[passage], from, to, is_one_way: true })
  }

  evacuation = follow(district, signs, 1000)
  expect evacuation.arrivals == quickest.solve(signed_only, 1000).flow.arrivals
  expect evacuation.moves.all(
    move => signs.at[move.from] == Sign { passage: move.passage, to: move.to }
  )
}

test "the nearest exit is the one with the shortest walk, however narrow" {
  district = plan.parse("""
    step 1
    walking stairs speed=1 density=1
    area shop people=10
    junction hall
    exit a
    exit b
    stairs wide shop a length=4 width=10
    corridor link shop hall length=1 width=9
    stairs narrow hall b length=2 width=1
    """)

  signs = nearest_exit_signs(district)
  expect signs.destination(0) == 3
  expect follow(district, signs, 13).steps() == 13
  expect follow(district, signs, each(0..13)) fails :for_these_signs
}

// If no first passage gives a shorter walk than the signs do, then no walk at all is shorter.
test "no walk to the street is shorter than the nearest-exit signs show" (seed: u64) {
  district = samples.tangle(seed, 14)
  signs = nearest_exit_signs(district)
  var steps_left = List.filled(district.places.size, 0)
  for place in signs.farthest_first().reversed() {
    Sign { passage, to } = signs.at[place] else continue
    steps_left[place] = district.passages[passage].travel_steps(district.step) + steps_left[to]
  }

  expect Network.of(district).ways
    .all(way => steps_left[way.from] <= way.travel_steps + steps_left[way.to])
}

test "turning a sign, or undoing that, gives the same flows as starting afresh" (seed: u64) {
  district = samples.tangle(seed, 10)
  signs = nearest_exit_signs(district)
  max_steps = follow(district, signs, 1000).steps() + 5  // Some turns are too slow for this.
  before = Crowd.new(district, signs, max_steps)
  for id, way in before.network.ways {
    var proposed = copy signs.at
    proposed[way.from] = Sign { passage: way.passage, to: way.to }
    turned_signs = Signs.of(district, proposed) else continue

    var crowd = copy before
    if crowd.turn_sign(id) is some(undo) {
      expect crowd == Crowd.new(district, turned_signs, max_steps)
      crowd.undo_turn(undo)
    } else {
      expect Crowd.new(district, turned_signs, max_steps) fails :for_these_signs
    }

    expect crowd == before
  }
}

// Any signs that lead out, however roundabout.
fn random_signs(district: District, seed: u64) -> Signs {
  var rng = random.new(seed), signs = nearest_exit_signs(district), ways = Network.of(district).ways
  rng.shuffle(edit ways)
  for way in ways {
    var proposed = copy signs.at
    proposed[way.from] = Sign { passage: way.passage, to: way.to }
    signs = Signs.of(district, proposed) else continue
  }

  signs
}

// `follow` panics if it can't find the cuts, which no proof rules out.
test "the crowd is shown to be as quick as any signs allow" (seed: u64) {
  district = samples.tangle(seed, 14)
  expect follow(district, random_signs(district, seed), 1000).reached
    == quickest.solve(district, 1000).flow.reached
}

test "a crowd's score is that of its audited moves" (seed: u64) {
  district = samples.tangle(seed, 14)
  signs = random_signs(district, seed)
  flow = follow(district, signs, 1000)
  expect Crowd.new(district, signs, 1000).score()
    == Score { steps: flow.steps(), person_steps: flow.person_steps() }
}
