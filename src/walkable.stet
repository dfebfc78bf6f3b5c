// The terms in which the claims describe a list of moves. None of this is ever run.
import ./district { District }
import ./evacuation { Move }

// Any moves at all, in any order, that use open passages in a direction that they allow, keep to
// their capacities, and never take more people from a place than are there.
pub spec fn can_be_walked(district: District, moves: [Move]) -> Bool {
  opaque

  (every move in moves { is_allowed(district, move) })
    and keeps_to_capacities(district, moves)
    and every place in 0..district.places.size {
      every steps: Int { present(district, moves, place, steps) >= 0 }
    }
}

pub spec fn is_allowed(district: District, move: Move) -> Bool {
  move.passage < district.passages.size
    and district.passages[move.passage].leads(move.from, move.to)
}

// How many people are in a place once this many steps have ended.
pub spec fn present(district: District, moves: [Move], place: Int, steps: Int) -> Int {
  if not 0 <= place < district.places.size { return 0 }
  district.places[place].people + moves.sum(move => change(district, move, place, steps))
}

// What a move has added to a place by then, or taken from it.
pub spec fn change(district: District, move: Move, place: Int, steps: Int) -> Int {
  (if move.to == place and arrival(district, move) < steps { move.people } else { 0 })
    - (if move.from == place and move.step < steps { move.people } else { 0 })
}

pub spec fn arrival(district: District, move: Move) -> Int {
  if move.passage >= district.passages.size { return move.step }
  move.step + district.passages[move.passage].travel_steps(district.step)
}

// How many are at the exits among the first `size` places, once this many steps have ended.
pub spec fn out_within(district: District, moves: [Move], steps: Int, size: Int) -> Int {
  if not 0 < size <= district.places.size { return 0 }
  out_within(district, moves, steps, size - 1)
    + if district.places[size - 1].is_exit { present(district, moves, size - 1, steps) } else { 0 }
}

// How many people enter a passage in a step, from both ends together.
pub spec fn load(moves: [Move], step: Int, passage: Int) -> Int {
  moves.sum(move => if move.step == step and move.passage == passage { move.people } else { 0 })
}

pub spec fn keeps_to_capacities(district: District, moves: [Move]) -> Bool {
  every step: Int {
    every at, passage in district.passages {
      load(moves, step, at) <= if passage.is_closed { 0 } else { passage.capacity(district.step) }
    }
  }
}

// How many more people come to a place than leave it.
pub spec fn gain(moves: [Move], place: Int) -> Int {
  moves.sum(
    move => (if move.to == place { move.people } else { 0 })
      - (if move.from == place { move.people } else { 0 })
  )
}

// The total of the counts at the exits among the first `size` places.
pub spec fn at_exits(district: District, counts: [Int], size: Int) -> Int {
  if not 0 < size <= min(counts.size, district.places.size) { return 0 }
  at_exits(district, counts, size - 1)
    + if district.places[size - 1].is_exit { counts[size - 1] } else { 0 }
}

// How many people begin with no way out, in the first `size` places.
pub spec fn trapped(district: District, size: Int) -> Int {
  if not 0 < size <= district.places.size { return 0 }
  trapped(district, size - 1)
    + if district.can_get_out(size - 1) { 0 } else { district.places[size - 1].people }
}

// Whether no move enters a passage that has one of these names.
pub spec fn stays_out_of(district: District, moves: [Move], names: [Text]) -> Bool {
  every move in moves {
    move.passage < district.passages.size and not names.has(district.passages[move.passage].name)
  }
}
