import random
import ./district { Passage }
import ./nearest_exit { nearest_exit_signs }
import ./plan
import ./quickest
import ./samples

test "the crowd moves as quickly as any flow that keeps to the signed passages" (seed: u64) {
  district = samples.tangle(seed, 10)
  signs = nearest_exit_signs(district)
  var signed_only = District { ..district, passages: [] }
  for from, sign in signs.at {
    Sign { passage, to } = sign else continue
    signed_only.passages.push(Passage { ..district.passages[passage], from, to, is_one_way: true })
  }

  evacuation = follow(district, signs, 1000)
  expect evacuation.arrivals == quickest.solve(signed_only, 1000).flow.arrivals
  expect evacuation.moves.all(
    move => signs.at[move.from] == Sign { passage: move.passage, to: move.to }
  )
}

test "it gives up just when the crowd takes more steps than it's allowed" {
  district = plan.parse("""
    step 1
    walking stairs speed=1 density=1
    area shop people=10
    junction hall
    exit street
    corridor link shop hall length=1 width=9
    stairs narrow hall street length=2 width=1
    """)

  signs = nearest_exit_signs(district)
  expect follow(district, signs, 13).steps() == 13
  expect follow(district, signs, each(0..13)) fails :for_these_signs
}

test "turning a sign, or undoing that, gives the same flows as starting afresh" (seed: u64) {
  district = samples.tangle(seed, 10)
  signs = nearest_exit_signs(district)
  max_steps = follow(district, signs, 1000).steps() + 5  // Some turns are too slow for this.
  before = Crowd.new(district, signs, max_steps)
  for id, way in before.network.ways {
    var proposed = copy signs.at
    proposed[way.from] = Sign { passage: way.passage, to: way.to }
    turned_signs = Signs.of(district, proposed) else continue

    var crowd = copy before
    if crowd.turn_sign(id) is some(undo) {
      expect crowd == Crowd.new(district, turned_signs, max_steps)
      crowd.undo_turn(undo)
    } else {
      expect Crowd.new(district, turned_signs, max_steps) fails :for_these_signs
    }

    expect crowd == before
  }
}

// Any signs that lead out, however roundabout.
fn random_signs(district: District, seed: u64) -> Signs {
  var rng = random.new(seed), signs = nearest_exit_signs(district), ways = Network.of(district).ways
  rng.shuffle(edit ways)
  for way in ways {
    var proposed = copy signs.at
    proposed[way.from] = Sign { passage: way.passage, to: way.to }
    signs = Signs.of(district, proposed) else continue
  }

  signs
}

// `follow` panics if it can't find the cuts, which no proof rules out.
test "the crowd is shown to be as quick as any signs allow" (seed: u64) {
  district = samples.tangle(seed, 14)
  expect follow(district, random_signs(district, seed), 1000).reached
    == quickest.solve(district, 1000).flow.reached
}

test "a crowd's score is that of its audited moves" (seed: u64) {
  district = samples.tangle(seed, 14)
  signs = random_signs(district, seed)
  flow = follow(district, signs, 1000)
  expect Crowd.new(district, signs, 1000).score()
    == Score { steps: flow.steps(), person_steps: flow.person_steps() }
}
