// Evidence that no schedule is quicker, which can be checked without trusting the solver.
import ./district { District, Passage }
import ./evacuation { Evacuation, Move }
import ./walkable {
  arrival, can_be_walked, change, is_allowed, keeps_to_capacities, load, out_within, present,
}

part cut_proof

// A cut through the time-copied network. A place counts as beyond the cut until its step in
// `beyond_until`, and an exit does until the deadline. Whoever is out by then either began beyond
// the cut, or crossed it: left a place at or after its step, and reached the next before its step.
pub data Cut { deadline: Size, beyond_until: List<Size> }

// Whether fewer people could be out with one step less than the evacuation takes.
pub fn Cut.rules_out_quicker(self, district: District, evacuation: Evacuation) -> Bool {
  claim every moves: [Move] {
    if result and can_be_walked(district, moves) {
      out_within(district, moves, evacuation.steps() - 1, district.places.size) < evacuation.reached
    }
  }

  most = @most_people_out(district) else return false
  prove every moves: [Move] {
    if can_be_walked(district, moves) {
      out_within(district, moves, @deadline, district.places.size) <= most
    }
  } by {
    if can_be_walked(district, moves) { no_schedule_beats_a_cut(self, district, moves) }
  }

  @deadline == evacuation.steps() - 1 and most < evacuation.reached
}

// No schedule gets more people than this out within the cut's deadline. It's none if the cut
// doesn't fit the district.
pub fn Cut.most_people_out(self, district: District) -> i128? {
  claim if result is some(most) {
    @fits(district)
      and most
        == @begin_beyond(district, district.places.size)
          + @room_to_cross(district, district.passages.size)
  }

  if @beyond_until.size != district.places.size { return none }

  var most = i128(0)
  for at, place in district.places {
    invariant most == @begin_beyond(district, at)
    invariant every earlier in 0..at {
      if district.places[earlier].is_exit { @beyond_until[earlier] == @deadline }
    }

    if place.is_exit and @beyond_until[at] != @deadline { return none }
    if @beyond_until[at] > 0 { most += place.people }
  }

  for at, passage in district.passages {
    invariant most == @begin_beyond(district, district.places.size) + @room_to_cross(district, at)

    steps = @crossing_steps(district, passage, passage.from, passage.to)
      + @crossing_steps(district, passage, passage.to, passage.from)
    most += i128(steps) * passage.capacity(district.step)
  }

  most
}

// In how many steps someone who sets out this way would cross the cut.
fn Cut.crossing_steps(self, district: District, passage: Passage, from: Size, to: Size) -> Int {
  claim result == @window(district, passage, from, to)

  if not passage.leads(from, to) { return 0 }
  max(@beyond_until[to] - passage.travel_steps(district.step) - @beyond_until[from], 0)
}
