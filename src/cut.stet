// Evidence that no schedule is quicker, which can be checked without trusting the solver.
import ./district { District, Passage }
import ./evacuation { Evacuation, Move, keeps_to_capacities, load }

part cut_proof

// A cut through the time-copied network. A place counts as beyond the cut until its step in
// `beyond_until`, and an exit does until the deadline. Whoever is out by then either began beyond
// the cut, or crossed it: left a place at or after its step, and reached the next before its step.
pub data Cut { deadline: Size, beyond_until: List<Size> }

// Whether fewer people could be out with one step less than the evacuation takes.
pub fn Cut.rules_out_quicker(self, district: District, evacuation: Evacuation) -> Bool {
  claim every moves: [Move] {
    if result and can_be_walked(district, moves) {
      out_within(district, moves, evacuation.steps() - 1, district.places.size) < evacuation.reached
    }
  }

  most = @most_people_out(district) else return false
  prove every moves: [Move] {
    if can_be_walked(district, moves) {
      out_within(district, moves, @deadline, district.places.size) <= most
    }
  } by {
    if can_be_walked(district, moves) { no_schedule_beats_a_cut(self, district, moves) }
  }

  @deadline == evacuation.steps() - 1 and most < evacuation.reached
}

// No schedule gets more people than this out within the cut's deadline. It's none if the cut
// doesn't fit the district.
pub fn Cut.most_people_out(self, district: District) -> i128? {
  claim if result is some(most) {
    @fits(district)
      and most
        == @begin_beyond(district, district.places.size)
          + @room_to_cross(district, district.passages.size)
  }

  if @beyond_until.size != district.places.size { return none }

  var most = i128(0)
  for at, place in district.places {
    invariant most == @begin_beyond(district, at)
    invariant every earlier in 0..at {
      if district.places[earlier].is_exit { @beyond_until[earlier] == @deadline }
    }

    if place.is_exit and @beyond_until[at] != @deadline { return none }
    if @beyond_until[at] > 0 { most += place.people }
  }

  for at, passage in district.passages {
    invariant most == @begin_beyond(district, district.places.size) + @room_to_cross(district, at)

    steps = @crossing_steps(district, passage, passage.from, passage.to)
      + @crossing_steps(district, passage, passage.to, passage.from)
    most += i128(steps) * passage.capacity(district.step)
  }

  most
}

// In how many steps someone who sets out this way would cross the cut.
fn Cut.crossing_steps(self, district: District, passage: Passage, from: Size, to: Size) -> Int {
  claim result == @window(district, passage, from, to)

  if not passage.leads(from, to) { return 0 }
  max(@beyond_until[to] - passage.travel_steps(district.step) - @beyond_until[from], 0)
}

// Any moves at all, in any order, that use open passages in a direction that they allow, keep to
// their capacities, and never take more people from a place than are there.
pub spec fn can_be_walked(district: District, moves: [Move]) -> Bool {
  (every move in moves { is_allowed(district, move) })
    and keeps_to_capacities(district, moves)
    and every place in 0..district.places.size {
      every steps: Int { present(district, moves, place, steps) >= 0 }
    }
}

pub spec fn is_allowed(district: District, move: Move) -> Bool {
  move.passage < district.passages.size
    and district.passages[move.passage].leads(move.from, move.to)
}

// How many people are in a place once this many steps have ended.
pub spec fn present(district: District, moves: [Move], place: Int, steps: Int) -> Int {
  if not 0 <= place < district.places.size { return 0 }
  district.places[place].people + moves.sum(move => change(district, move, place, steps))
}

// What a move has added to a place by then, or taken from it.
pub spec fn change(district: District, move: Move, place: Int, steps: Int) -> Int {
  (if move.to == place and arrival(district, move) < steps { move.people } else { 0 })
    - (if move.from == place and move.step < steps { move.people } else { 0 })
}

pub spec fn arrival(district: District, move: Move) -> Int {
  if move.passage >= district.passages.size { return move.step }
  move.step + district.passages[move.passage].travel_steps(district.step)
}

// How many are at the exits among the first `size` places, once this many steps have ended.
pub spec fn out_within(district: District, moves: [Move], steps: Int, size: Int) -> Int {
  if not 0 < size <= district.places.size { return 0 }
  out_within(district, moves, steps, size - 1)
    + if district.places[size - 1].is_exit { present(district, moves, size - 1, steps) } else { 0 }
}
