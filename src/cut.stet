// Evidence that no schedule is quicker, which can be checked without trusting the solver.
import ./district { District, Passage, an_exit_is_out, one_passage_further }
import ./evacuation { Evacuation, Move }
import ./walkable {
  arrival, can_be_walked, change, is_allowed, keeps_to_capacities, load, out_within, present,
  trapped,
}

part cut_proof

// A cut through the time-copied network. A place counts as beyond the cut until its step in
// `beyond_until`, and an exit does until the deadline. Whoever is out by then either began beyond
// the cut, or crossed it: left a place at or after its step, and reached the next before its step.
pub data Cut { deadline: Size, beyond_until: List<Size> }

// At no step has any schedule that can be walked got more people out than this evacuation has.
pub spec fn is_quickest(district: District, evacuation: Evacuation) -> Bool {
  every steps: Size { is_ceiling(district, steps, evacuation.out_by(steps)) }
}

pub spec fn is_ceiling(district: District, steps: Int, most: Int) -> Bool {
  every moves: [Move] {
    if can_be_walked(district, moves) {
      out_within(district, moves, steps, district.places.size) <= most
    }
  }
}

// For no steps, one step and so on, a number of people that no schedule can beat.
pub type Ceilings { pub readonly district: read District, most_out: List<i128> }
  claim every steps, most in @most_out { is_ceiling(@district, steps, most) }

pub fn Ceilings.new(district: District) -> Ceilings { Ceilings { district, most_out: [] } }

// The cuts' deadlines have to count up from 0.
pub fn Ceilings.add(edit self, cut: Cut) {
  require cut.deadline == @most_out.size
  claim @district == old @district

  most = cut.most_people_out(@district) else panic("the cut doesn't fit the district")
  proof a_cut_is_a_ceiling(cut, @district)
  @most_out.push(most)
}

// Whether the evacuation is at the ceiling in every step until it ends.
pub fn Ceilings.are_met_by(self, evacuation: Evacuation) -> Bool {
  claim if result {
    every steps in 0..evacuation.steps() { is_ceiling(@district, steps, evacuation.out_by(steps)) }
  }

  if @most_out.size < evacuation.steps() { return false }

  var out = 0
  for steps, people in evacuation.arrivals {
    invariant out == evacuation.out_by(steps)

    if out < @most_out[steps] { return false }
    out += people
  }

  true
}

// However long it takes, no schedule gets anyone out whom the evacuation calls cut off.
pub proof fn nobody_else_gets_out(district: District, evacuation: Evacuation) {
  require evacuation.counts_everyone_once(district), evacuation.leaves_only_the_trapped(district)
  claim every steps: Size { is_ceiling(district, steps, evacuation.reached) } by {
    the_trapped_never_get_out(district, steps)
  }
}

// No schedule gets more people than this out within the cut's deadline. It's none if the cut
// doesn't fit the district.
pub fn Cut.most_people_out(self, district: District) -> i128? {
  claim if result is some(most) {
    @fits(district)
      and most
        == @begin_beyond(district, district.places.size)
          + @room_to_cross(district, district.passages.size)
  }

  if @beyond_until.size != district.places.size { return none }

  var most = i128(0)
  for at, place in district.places {
    invariant most == @begin_beyond(district, at)

    if place.is_exit and @beyond_until[at] != @deadline { return none }
    if @beyond_until[at] > 0 { most += place.people }
  }

  for at, passage in district.passages {
    invariant most == @begin_beyond(district, district.places.size) + @room_to_cross(district, at)

    steps = @crossing_steps(district, passage, passage.from, passage.to)
      + @crossing_steps(district, passage, passage.to, passage.from)
    if steps > 0 { most += i128(steps) * passage.capacity(district.step) }
  }

  most
}

// In how many steps someone who sets out this way would cross the cut.
fn Cut.crossing_steps(self, district: District, passage: Passage, from: Size, to: Size) -> Int {
  claim result == @window(district, passage, from, to)

  if @beyond_until[to] <= @beyond_until[from] or not passage.leads(from, to) { return 0 }
  max(@beyond_until[to] - passage.travel_steps(district.step) - @beyond_until[from], 0)
}
