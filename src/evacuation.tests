import ./plan

// The door passes 3 people a step and takes 1 step. The stairs pass 4 and take 2.
fn sample() -> District {
  plan.parse("""
    step 1
    area shop people=5
    junction hall
    exit street
    area cellar people=2
    corridor door shop hall length=1 width=2 one-way
    stairs up hall street length=2 width=4 speed=1 density=1
    stairs hatch cellar street length=1 width=9 closed
    """)
}

fn door(step: Size, people: Size) -> Move { Move { step, passage: 0, from: 0, to: 1, people } }
fn up(step: Size, people: Size) -> Move { Move { step, passage: 1, from: 1, to: 2, people } }

test "counts people and steps" {
  evacuation = audit(sample(), [door(0, 3), door(1, 2), up(1, 3), up(2, 2)])
  expect evacuation.reached == 5 and evacuation.cut_off == 2
  expect evacuation.final_counts == [0, 0, 5, 2]
  expect evacuation.arrivals == [0, 0, 0, 3, 2]
  expect evacuation.steps() == 5 and evacuation.person_steps() == 3 * 4 + 2 * 5
  expect [0, 60, 61, 100].map(percent => evacuation.steps_until(percent)) == [0, 4, 5, 5]
}

test "refuses more than a capacity, even in two moves" {
  expect audit(sample(), [door(0, 4)]) fails :over_capacity
  expect audit(sample(), [door(0, 3), door(0, 2)]) fails :out_of_order
  expect audit(sample(), [door(0, 3), door(1, 1), door(0, 1)]) fails :out_of_order
}

test "a passage can be entered from both ends in one step, but they share its capacity" {
  district = plan.parse("""
    step 1
    area a people=3
    area b people=3
    exit street
    corridor link a b length=1 width=2
    corridor A a street length=1 width=9
    corridor B b street length=1 width=9
    """)
  forth = Move { step: 0, passage: 0, from: 0, to: 1, people: 2 }
  back = Move { step: 0, passage: 0, from: 1, to: 0, people: 1 }
  from_a = Move { step: 1, passage: 1, from: 0, to: 2, people: 2 }
  from_b = Move { step: 1, passage: 2, from: 1, to: 2, people: 4 }
  expect audit(district, [forth, back, from_a, from_b]).reached == 6
  expect audit(district, [forth, Move { ..back, people: 2 }]) fails :over_capacity
  expect audit(district, [back, forth]) fails :out_of_order
}

test "refuses a way that isn't there to take" {
  move = each(
    Move { step: 0, passage: 2, from: 3, to: 2, people: 2 },  // closed
    Move { step: 0, passage: 0, from: 1, to: 0, people: 1 },  // against a one-way passage
    Move { step: 0, passage: 1, from: 2, to: 1, people: 1 },  // back down from the street
    Move { step: 0, passage: 0, from: 0, to: 2, people: 1 },  // not this passage's ends
    Move { step: 0, passage: 3, from: 0, to: 1, people: 1 },
  )
  expect audit(sample(), [move]) fails :no_such_way
}

test "refuses people who aren't there yet, or never were" {
  expect audit(sample(), [door(0, 3), door(1, 2), up(1, 4), up(2, 1)]) fails :left_before_arriving
  expect audit(sample(), [door(0, 3), door(1, 3)]) fails :left_before_arriving
}

test "refuses to leave anyone behind who has a way out" {
  expect audit(sample(), [door(0, 3), door(1, 2), up(2, 4)]) fails :left_behind
  expect audit(sample(), []) fails :left_behind
}

test "refuses to lead people into a trap and then call them cut off" {
  district = plan.parse("""
    area shop people=5
    junction pit
    exit street
    corridor chute shop pit length=1 width=2 one-way
    stairs up shop street length=1 width=2
    """)
  expect audit(district, [
    Move { step: 0, passage: 0, from: 0, to: 1, people: 5 },
  ]) fails :left_behind
}

test "a step in which nobody comes up counts, unless it's after the last who does" {
  evacuation = audit(sample(), [door(0, 3), door(1, 2), up(1, 1), up(4, 4), up(9, 0)])
  expect evacuation.arrivals == [0, 0, 0, 1, 0, 0, 4]
  expect [20, 21, 100].map(percent => evacuation.steps_until(percent)) == [4, 7, 7]
  expect evacuation.person_steps() == 4 + 4 * 7
}
