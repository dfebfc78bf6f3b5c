import ./model
import ./samples { arcade, hall_with, sized }

fn search(district: District, max_steps: Int) -> Signs {
  sign_search.improve(district, nearest_exit_signs(district), max_steps)
}

fn score_of(district: District, signs: Signs) -> (Int, Int) {
  (steps, person_steps, _) = model.cost_of(district, signs.at)
  (steps, person_steps)
}

test "the challenger is never worse than the repaired signs, and is the search's unless those win" (
  seed: u64,
) {
  set_time_limit(120s)
  small = samples.grid(seed, 3, 3)
  large = sized(small, true)
  searched = search(large, 1000)
  best = copy search(small, 1000).at + [none, none]
  for at in [best, copy nearest_exit_signs(large).at] {
    repaired = Signs.of(large, at) else panic("these lead out")
    challenger = challenger_of(large, repaired, searched, 1000)
    expect score_of(large, challenger) <= score_of(large, repaired)
    expect challenger == searched or score_of(large, repaired) < score_of(large, searched)
  }
}

test "repaired signs that take more steps than are allowed are passed over" {
  district =
    sized(hall_with(10, arcade("near", 0, 1, "north") + arcade("far", 30, 1, "south")), true)
  var planned = copy district
  for at, passage in district.passages[1..32] { planned.places[passage.from].sign = at + 1 }
  repaired = TodaysSigns.of(planned).repaired(district)
  expect crowd.follow(district, repaired, 1000).steps() == 41

  searched = search(district, 11)
  expect challenger_of(district, repaired, searched, 11) == searched
  expect saves_time(district, searched, repaired, 11)
}
