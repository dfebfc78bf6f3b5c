import ./plan

fn sample() -> District {
  plan.parse("""
    area shop people=5
    junction hall
    exit street
    junction pit
    corridor door shop hall length=1 width=2
    stairs up hall street length=2 width=4
    stairs shut shop street length=1 width=9 closed
    stairs down street shop length=1 width=9 one-way
    corridor chute shop pit length=1 width=9 one-way
    """)
}

const to_hall = Sign { passage: 0, to: 1 }
const to_street = Sign { passage: 1, to: 2 }

test "accepts signs that lead to an exit" {
  signs = Signs.of(sample(), [to_hall, to_street, none, none]) else panic("these are good")
  expect [0, 1, 2, 3].map(place => signs.destination(place)) == [2, 2, 2, 3]
}

test "refuses a circle" {
  expect Signs.of(sample(), [to_hall, Sign { passage: 0, to: 0 }, none, none]) is none
}

test "refuses a sign that can't be followed to the street" {
  sign = each(
    Sign { passage: 2, to: 2 },  // closed
    Sign { passage: 3, to: 2 },  // against a one-way passage
    Sign { passage: 4, to: 3 },  // into a dead end
    Sign { passage: 1, to: 2 },  // a passage that begins somewhere else
    Sign { passage: 9, to: 1 },
    Sign { passage: 0, to: 9 },
  )
  expect Signs.of(sample(), [sign, to_street, none, none]) is none
}

test "refuses a missing sign" {
  expect Signs.of(sample(), [none, to_street, none, none]) is none
  expect Signs.of(sample(), [to_hall, to_street, none]) is none
}
