// Changes a set of signs only at the places that nobody passes, and proves that everyone still
// moves as before. proposal.stet says when that's done.
import ./cheapest_signs { Offer }
import ./district { District }
import ./evacuation { Move }
import ./network { Network }
import ./signed_flow { keeps_to }
import ./signs { Sign, Signs }
import ./today { TodaysSigns }
import ./walkable { can_be_walked, present }

// The `chosen` signs, with today's in their place where nobody passes. One of today's can't stay if
// it's blocked, and those that lead to it may then make a circle, so this changes as few as it
// takes for all the signs to lead to the street.
pub fn keep_todays_signs(district: District, chosen: Signs, today: TodaysSigns) -> Signs {
  claim result.suit(district) and result.cover(district)
  claim move_people_alike(district, chosen, result)

  is_passed = passed_places(district, chosen)
  network = Network.of(district)
  var offers = List<Offer>()
  for place, sign in chosen.at {
    if is_passed[place] or sign is none { continue }
    for rank, choice in choices_at(district, network, chosen, place) {
      // One more change outweighs all the ranks together.
      cost = if choice == today.at[place] { 0 } else { network.ways.size + rank }
      offers.push(Offer { place, sign: choice, cost })
    }
  }

  where_passed(district, chosen, elsewhere: cheapest_signs.choose(chosen.at.size, offers))
}

// The `followed` signs wherever anyone passes. Those that hang `elsewhere` have to lead to one of
// those places, or to the street.
pub fn where_passed(district: District, followed: Signs, elsewhere: [Sign?]) -> Signs {
  claim result.suit(district) and result.cover(district)
  claim move_people_alike(district, followed, result)

  is_passed = passed_places(district, followed)
  at = List.filled_by(is_passed.size, place => if is_passed[place] {
    followed.at[place]
  } else {
    elsewhere[place]
  })

  signs =
    Signs.of(district, at) else panic("the signs that were left as they are failed their check")
  prove every moves: [Move] {
    if is_possible(district, moves) { keeps_to(followed, moves) == keeps_to(signs, moves) }
  } by {
    if keeps_to(followed, moves) { nobody_strays(district, followed, is_passed, moves) }
    if keeps_to(signs, moves) { nobody_strays(district, signs, is_passed, moves) }
  }

  signs
}

// Just the same schedules keep to both sets of signs, so no time or count can differ between them.
pub spec fn move_people_alike(district: District, one: Signs, other: Signs) -> Bool {
  every moves: [Move] {
    if is_possible(district, moves) { keeps_to(one, moves) == keeps_to(other, moves) }
  }
}

// A move of nobody could be made anywhere, so those are left out.
spec fn is_possible(district: District, moves: [Move]) -> Bool {
  can_be_walked(district, moves) and every move in moves { move.people > 0 }
}

// Every place with people is marked, and so is every place that a marked one's sign points to.
spec fn includes_every_passed(district: District, signs: Signs, is_marked: [Bool]) -> Bool {
  is_marked.size == district.places.size
    and signs.at.size == district.places.size
    and every at, place in district.places {
      (if place.people > 0 { is_marked[at] })
        and (if is_marked[at] and signs.at[at] is some(sign) { is_marked[sign.to] })
    }
}

// Whoever keeps to the signs only ever sets out from a marked place.
proof fn nobody_strays(district: District, signs: Signs, is_marked: [Bool], moves: [Move]) {
  require includes_every_passed(district, signs, is_marked)
  require is_possible(district, moves), keeps_to(signs, moves)
  claim every move in moves { is_marked[move.from] }

  prove every move in moves { is_marked[move.from] } by {
    nobody_strays_before(district, signs, is_marked, moves, move.step + 1)
  }
}

proof fn nobody_strays_before(
  district: District,
  signs: Signs,
  is_marked: [Bool],
  moves: [Move],
  steps: Int,
) {
  require includes_every_passed(district, signs, is_marked)
  require is_possible(district, moves), keeps_to(signs, moves)
  claim every move in moves {
    if move.step < steps { is_marked[move.from] }
  }

  if steps > 0 {
    nobody_strays_before(district, signs, is_marked, moves, steps - 1)
    prove every move in moves {
      if move.step < steps { is_marked[move.from] }
    } by {
      // Nobody starts in an unmarked place, and no earlier move has brought anyone there.
      if not is_marked[move.from] { prove present(district, moves, move.from, steps) < 0 }
    }
  }
}

// Says for each place whether anyone starts there, or comes to it by following the signs.
fn passed_places(district: District, signs: Signs) -> List<Bool> {
  require signs.at.size == district.places.size
  claim includes_every_passed(district, signs, result)

  var is_passed = List.filled(district.places.size, false)
  for start, place in district.places {
    if place.people == 0 { continue }
    var here = start
    is_passed[here] = true
    while signs.at[here] is some(sign) {
      invariant is_passed[here] and every at, marked in is_passed {
        if marked and at != here and signs.at[at] is some(next) { is_passed[next.to] }
      }

      here = sign.to
      is_passed[here] = true
    }
  }

  is_passed
}

// The signs that could hang at a place: the chosen one, and then the others, shortest walk
// first. None of them is blocked.
fn choices_at(district: District, network: Network, chosen: Signs, place: Size) -> List<Sign> {
  first = chosen.at[place] else panic("a place with a way out has a sign")
  others = network.real_choices(place)
    .map(id => Sign { passage: network.ways[id].passage, to: network.ways[id].to })
    .filter(sign => sign != first)

  [first] + others.sorted_by(sign => steps_to_street(district, chosen, sign))
}

// How long the walk is for someone who takes this passage, and then follows the signs.
fn steps_to_street(district: District, signs: Signs, first: Sign) -> Int {
  var next: Sign? = first, steps = 0
  while next is some(sign) {
    steps += district.passages[sign.passage].travel_steps(district.step)
    next = signs.at[sign.to]
  }

  steps
}
