import ./model
import ./nearest_exit { nearest_exit_signs }
import ./plan
import ./samples

// With no annealing first, so that this search has to do all the work.
test "finds the least time, then the least total time, and then the least walking" (seed: u64) {
  district = each(samples.tangle(seed, 12), samples.grid(seed, 3, 3))
  nearest = nearest_exit_signs(district)
  least = model.least_cost(district)
  (steps, person_steps, _) = least
  best = beating(district, nearest, Score { steps, person_steps: person_steps + 1 }, 1000)
    else panic("it missed the best")
  expect model.cost_of(district, best.at) == least

  // Less walking alone isn't a reason to replace the known signs.
  expect beating(district, nearest, Score { steps, person_steps }, 1000) is none
}

test "people who are cut off don't count against better signs" {
  district = plan.parse("""
    area hall people=70
    area store people=1000000
    exit street
    stairs narrow hall street length=7 width=0.8
    stairs wide hall street length=9 width=3
    """)

  // The wide stairs take 10 steps, so only the total time can tell them from this score.
  score = Score { steps: 10, person_steps: 70 * 10 }
  best = beating(district, nearest_exit_signs(district), score, 1000)
  expect (best else panic("it missed the wide stairs")).at[0]?.passage == 1
}
