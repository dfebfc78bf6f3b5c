// Checks a flow against a set of signs, without trusting the code that worked it out.
import ./cut { Ceilings, Cut, is_ceiling, nobody_else_gets_out }
import ./district { District, Passage }
import ./evacuation { Evacuation, Move }
import ./signs { Sign, Signs }
import ./walkable { can_be_walked, out_within }

// Whoever leaves a place takes the passage that its sign points along.
pub spec fn keeps_to(signs: Signs, moves: [Move]) -> Bool {
  every move in moves {
    move.from < signs.at.size
      and signs.at[move.from] is some(sign)
      and sign.passage == move.passage
      and sign.to == move.to
  }
}

pub fn is_kept_to(signs: Signs, moves: [Move]) -> Bool {
  claim result == keeps_to(signs, moves)

  moves.all(
    move => move.from < signs.at.size
      and signs.at[move.from] == Sign { passage: move.passage, to: move.to }
  )
}

// At no step has any schedule that keeps to the signs got more people out than this evacuation has.
pub spec fn is_quickest_under(signs: Signs, district: District, evacuation: Evacuation) -> Bool {
  every moves: [Move] {
    if can_be_walked(district, moves) and keeps_to(signs, moves) {
      every steps: Size {
        out_within(district, moves, steps, district.places.size) <= evacuation.out_by(steps)
      }
    }
  }
}

// Whoever keeps to the signs can only use the signed passages, so this looks for a cut that shows,
// for each step, that no schedule would do better if all the others were closed.
pub fn is_shown_quickest(signs: Signs, district: District, evacuation: Evacuation) -> Bool {
  proved require evacuation.counts_everyone_once(district)
  proved require evacuation.leaves_only_the_trapped(district)
  claim if result { is_quickest_under(signs, district, evacuation) }

  signed_only = with_only_signed(district, signs)
  queues = Queues.of(district, signs, evacuation.moves)
  var ceilings = Ceilings.new(signed_only)
  for deadline in 0..evacuation.steps() { ceilings.add(queues.cut(district, deadline)) }

  proof nobody_else_gets_out(district, evacuation)
  prove every moves: [Move] {
    if can_be_walked(district, moves) and keeps_to(signs, moves) {
      can_be_walked(signed_only, moves) and every steps: Int {
        out_within(signed_only, moves, steps, district.places.size)
          == out_within(district, moves, steps, district.places.size)
      }
    }
  } by {
    other_passages_dont_matter(district, signed_only, signs, moves)
  }

  ceilings.are_met_by(evacuation)
}

// The district with every passage closed that no sign points along.
fn with_only_signed(district: District, signs: Signs) -> District {
  claim result.is_copy_of(district) and leaves_signed_open(district, result, signs)

  var passages = district.passages.map(passage => Passage { ..passage, is_closed: true })
  for sign in signs.at {
    Sign { passage, .. } = sign else continue
    passages[passage].is_closed = district.passages[passage].is_closed
  }

  District { ..district, passages }
}

spec fn leaves_signed_open(district: District, signed_only: District, signs: Signs) -> Bool {
  every sign in signs.at {
    if sign is some(next) {
      next.passage < district.passages.size
        and next.passage < signed_only.passages.size
        and signed_only.passages[next.passage] == district.passages[next.passage]
    }
  }
}

proof fn other_passages_dont_matter(
  district: District,
  signed_only: District,
  signs: Signs,
  moves: [Move],
) {
  require signed_only.is_copy_of(district), leaves_signed_open(district, signed_only, signs)
  require can_be_walked(district, moves), keeps_to(signs, moves)
  claim can_be_walked(signed_only, moves)
  claim every steps: Int {
    out_within(signed_only, moves, steps, district.places.size)
      == out_within(district, moves, steps, district.places.size)
  }
}

// The queue for one signed passage. `began[steps]` is the step from which the passage has been full
// without a break, once that many steps have ended. If it had room in the latest, that's `steps`.
type Queue { place: Size, to: Size, travel_steps: Size, began: List<Size> }

// Each is listed after the one that its passage leads to.
type Queues { nearest_first: List<Queue> }

fn Queues.of(district: District, signs: Signs, moves: [Move]) -> Queues {
  var began = List.filled(district.places.size, List<Size>())
  for move in moves {
    if move.people < district.passages[move.passage].capacity(district.step) { continue }
    edit steps = began[move.from]
    while steps.size <= move.step { steps.push(steps.size) }
    steps.push(steps[move.step])
  }

  var nearest_first = List<Queue>()
  for place in signs.farthest_first().reversed() {
    Sign { passage, to } = signs.at[place] else continue
    travel_steps = district.passages[passage].travel_steps(district.step)
    nearest_first.push(Queue { place, to, travel_steps, began: replace(edit began[place], []) })
  }

  Queues { nearest_first }
}

// If nobody waits while there's room, everyone who reached a place before its queue began is out by
// the deadline, and from then on its passage is full. So the flow fills this cut exactly.
fn Queues.cut(self, district: District, deadline: Size) -> Cut {
  var beyond_until = district.places.map(place => if place.is_exit { deadline } else { Size(0) })
  for queue in @nearest_first {
    too_late = max(beyond_until[queue.to] - queue.travel_steps, 0)
    beyond_until[queue.place] = queue.began.get(too_late) else too_late
  }

  Cut { deadline, beyond_until }
}
