import ./district { District }
import ./evacuation { audit }
import ./plan

// Each flight takes 1 step, and passes 3 people a step.
fn sample() -> District {
  plan.parse("""
    step 1
    walking stairs speed=1 density=1
    area shop people=5
    exit street
    stairs signed shop street length=1 width=3
    stairs other shop street length=1 width=3
    """)
}

fn sample_signs() -> Signs {
  Signs.of(sample(), [Sign { passage: 0, to: 1 }, none]) else panic("these are good")
}

fn up(step: Size, people: Size) -> Move { Move { step, passage: 0, from: 0, to: 1, people } }

test "refuses a move that no sign points along" {
  stray = each(
    Move { ..up(1, 2), passage: 1 },  // to the right place, by other stairs
    Move { ..up(1, 2), to: 0 },
    Move { ..up(1, 2), from: 1, to: 0 },  // from a place with no sign
    Move { ..up(1, 2), from: 2 },
  )
  expect is_kept_to(sample_signs(), [up(0, 3), up(1, 2)])
  expect not is_kept_to(sample_signs(), [up(0, 3), stray])
}

fn passes(moves: [Move]) -> Bool {
  is_shown_quickest(sample_signs(), sample(), audit(sample(), moves))
}

test "refuses a flow in which people wait while there's room" {
  expect passes([up(0, 3), up(1, 2)])      // The other stairs would be quicker, but have no sign.
  expect not passes([up(0, 2), up(1, 3)])  // It ends as soon, but fewer are out before that.
  expect not passes([up(0, 3), up(2, 2)])
  expect not passes([up(1, 3), up(2, 2)])
}
