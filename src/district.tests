import ./plan

fn corridor(from: Size, to: Size) -> Passage {
  Passage {
    name: "c",
    kind: :corridor,
    from,
    to,
    length: 10,
    width: 2,
    pace: Kind.corridor.usual_pace,
  }
}

test "a capacity is rounded down, and a travel time up" {
  stairs = Passage { ..corridor(0, 1), length: 9, width: 2.4, pace: Kind.stairs.usual_pace }
  expect stairs.capacity(5) == 10     // from 10.8
  expect stairs.travel_steps(5) == 4  // exactly
  expect Passage { ..stairs, length: 9.001 }.travel_steps(5) == 5
  expect stairs.milliseconds() == 20_000
  expect Passage { ..stairs, length: 9.001 }.milliseconds() == 20_003  // from 20,002.2
  expect Passage { ..stairs, width: 1.111 }.capacity(1) == 0
}

test "the largest and smallest measures don't overflow" {
  huge = Passage { ..corridor(0, 1), width: 10_000, pace: Pace { speed: 10_000, density: 10_000 } }
  expect huge.capacity(10_000) == 10_000_000_000_000_000 and huge.travel_steps(10_000) == 1
  slow = Passage { ..corridor(0, 1), length: 10_000, pace: Pace { speed: 0.001, density: 0.001 } }
  expect slow.capacity(1) == 0 and slow.travel_steps(1) == 10_000_000
}

test "closed passages and the wrong end of one-way passages are no way out" {
  district = District {
    step: 5,
    places: List.filled_by(6, at => Place { name: "p{at}", is_exit: at == 0 }),
    passages: [
      corridor(1, 2),
      Passage { ..corridor(1, 0), is_one_way: true },
      Passage { ..corridor(3, 0), is_closed: true },
      Passage { ..corridor(2, 4), is_one_way: true },
    ],
  }

  expect district.has_way_out() == [true, true, true, false, false, false]
}

test "closes every passage that's named, and leaves the rest as they were" {
  (a, b) = (Passage { ..corridor(0, 1), name: "a" }, Passage { ..corridor(1, 0), name: "b" })
  shut = Passage { ..corridor(0, 1), name: "shut", is_closed: true }
  places: List<Place> = [Place { name: "shop" }, Place { name: "street", is_exit: true }]
  district = District { step: 5, places, passages: [a, b, shut, a] }
  closed_a = Passage { ..a, is_closed: true }

  expect district.with_closed([]) == district and district.with_closed(["shut"]) == district
  expect district.with_closed(["a", "a"]).passages == [closed_a, b, shut, closed_a]
  expect district.with_closed(["a", "shop"]) fails UnknownPassage { name: "shop" }
}

// How many of these passages count toward a small district's 24, judging by the room that's left.
fn counted(passages: [Str]) -> Int {
  var text =
    "area shop people=5\narea store people=0\njunction corner\njunction hall\nexit street\n"
  for at, ends in passages { text.add("corridor c{at} {ends} length=1 width=1\n") }
  var gates = 0
  while plan.parse(text).is_small() {
    gates += 1
    text.add("corridor gate{gates} hall street length=1 width=1\n")
  }

  25 - gates
}

test "a small district has up to 24 open passages, besides any that's an area's only one" {
  expect counted([]) == 0
  expect counted(["hall street closed"]) == 0
  expect counted(["shop hall", "hall store"]) == 0
  expect counted(["shop street", "hall store one-way"]) == 0
  expect counted(["shop store"]) == 0
  expect counted(["shop hall", "shop street closed"]) == 0
  expect counted(["corner hall"]) == 1
  expect counted(["store shop", "shop hall"]) == 1
  expect counted(["shop hall", "shop hall"]) == 2
  expect counted(["shop hall", "street shop one-way"]) == 2
}
