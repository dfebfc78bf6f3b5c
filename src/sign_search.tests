import random
import ./model
import ./nearest_exit { nearest_exit_signs }
import ./plan
import ./quickest
import ./samples { arcade, hall_with, sized }
import ./signs { Sign }

fn search(district: District) -> Signs { improve(district, nearest_exit_signs(district), 1000) }

fn steps_with(district: District, signs: Signs) -> Int {
  crowd.follow(district, signs, 1000).steps()
}

// The least time of any signs that begin with these, found by trying every passage at every place.
fn best_steps(district: District, chosen: [Sign?]) -> Int? {
  place = chosen.size
  if place == district.places.size { return steps_with(district, try Signs.of(district, chosen)) }

  var options = List<Sign?>()
  for at, passage in district.passages {
    for to in [passage.from, passage.to] {
      if passage.leads(place, to) { options.push(Sign { passage: at, to }) }
    }
  }

  if district.places[place].is_exit or not district.has_way_out()[place] { options = [none] }
  options.filter_map(option => best_steps(district, copy chosen + [option])).min()
}

// Annealing isn't sure to find the best, so these seeds are fixed.
test "finds the best signs for a hundred small districts" {
  is_large = each(false, true)
  for seed in 0..100 {
    district = sized(samples.tangle(u64(seed), 8), is_large)
    expect (seed, some(steps_with(district, search(district)))) == (seed, best_steps(district, []))
  }
}

test "in a small district no signs clear it sooner or, in a tie, take less time in all" (
  seed: u64,
) {
  set_time_limit(120s)
  district = samples.grid(seed, 3, 4)
  found = crowd.follow(district, search(district), 1000)
  (steps, person_steps, _) = model.least_cost(district)
  expect found.steps() == steps and found.person_steps() == person_steps
}

test "its signs are between the quickest flow and the nearest-exit signs" (seed: u64) {
  district = sized(samples.tangle(seed, 12), each(false, true))
  steps = steps_with(district, search(district))
  expect quickest.solve(district, 1000).flow.steps() <= steps
  expect steps <= steps_with(district, nearest_exit_signs(district))
}

test "turning one of its signs shortens neither the clearing time nor, in a tie, the total" (
  seed: u64,
) {
  district = sized(samples.tangle(seed, 12), each(false, true))
  signs = search(district)
  found = crowd.follow(district, signs, 1000)
  for way in Network.of(district).ways {
    var proposed = copy signs.at
    proposed[way.from] = Sign { passage: way.passage, to: way.to }
    turned = crowd.follow(district, Signs.of(district, proposed) else continue, 1000)
    expect (found.steps(), found.person_steps()) <= (turned.steps(), turned.person_steps())
  }
}

test "it passes over turns that would take more steps than it's allowed" (seed: u64) {
  district = sized(samples.tangle(seed, 12), each(false, true))
  nearest = nearest_exit_signs(district)
  max_steps = steps_with(district, nearest)
  expect steps_with(district, improve(district, nearest, max_steps)) <= max_steps
}

test "a crowd is sent past narrow stairs, and an empty corner gets the shortest walk" {
  district = plan.parse("""
    area hall people=300
    junction corner
    exit near
    exit far
    stairs narrow hall near length=5 width=1
    stairs wide hall far length=20 width=6
    corridor long corner hall length=90 width=3
    corridor short corner hall length=10 width=3
    stairs endless corner far length=200 width=1
    """)

  expect search(district).at == [Sign { passage: 1, to: 3 }, Sign { passage: 3, to: 0 }, none, none]
}

test "a crowd is sent down a long corridor to wide stairs, though all its signs pointed back" {
  district = hall_with(400, arcade("near", 0, 1, "north") + arcade("far", 120, 10, "south"))
  expect steps_with(district, search(district)) == 121 + 400 / 10
}

test "a crowd is sent down the quickest of its corridors, however long" (seed: u64) {
  var rng = random.new(seed), lines = "", times = List<Int>()
  for at in 0..rng.between(2, 3) {
    junctions = rng.between(0, if at == 0 { 5 } else { 150 })
    stairs_width = rng.between(1, 5)
    lines.add(
      arcade("a{at}", junctions, stairs_width, if rng.chance(0.5) { "north" } else { "south" })
    )
    times.push(junctions + 1 + 400.ceil_div(stairs_width))
  }

  district = hall_with(400, lines)
  expect steps_with(district, search(district)) == times.min()
}
