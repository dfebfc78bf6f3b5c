// The audit. A solver only proposes moves, and every count and time that's printed comes from an
// Evacuation, which can only be made by checking those moves against the district.
import ./district { District }
import ./walkable {
  arrival, at_exits, can_be_walked, change, gain, is_allowed, keeps_to_capacities, load, out_within,
  present, trapped,
}

// Some people enter a passage during a step. They come out of it its travel time later, and can go
// on in the step in which they do. Steps are numbered from 0.
pub data Move { step: Size, passage: Size, from: Size, to: Size, people: Size }

pub type Violation = out_of_order | no_such_way | over_capacity | left_before_arriving | left_behind

pub type Evacuation {
  pub readonly moves: List<Move>,
  pub readonly final_counts: List<Int>,  // how many people are in each place at the end
  pub readonly reached: Int,
  pub readonly cut_off: Int,
  pub readonly arrivals: List<Int>,  // how many reach the street in each step, up to the last one
}
  claim @arrivals.sum() == @reached
  claim every people in @arrivals { people >= 0 }
  claim @arrivals.size == 0 or @arrivals[@arrivals.size - 1] > 0

// How many have reached the street once this many steps have ended.
pub spec fn Evacuation.out_by(self, steps: Int) -> Int { total_before(@arrivals, steps) }

// In every step, the arrivals are just those whom the moves bring to an exit.
pub spec fn Evacuation.times_its_moves(self, district: District) -> Bool {
  every steps: Int {
    @out_by(steps) == out_within(district, @moves, steps, district.places.size)
  }
}

// Every person is counted exactly once, where the moves leave them: at an exit, or else as cut off.
pub spec fn Evacuation.counts_everyone_once(self, district: District) -> Bool {
  @reached + @cut_off == district.places.sum(place => place.people)
    and @reached == at_exits(district, @final_counts, district.places.size)
    and @final_counts.size == district.places.size
    and every at, place in district.places {
      0 <= @final_counts[at] == place.people + gain(@moves, at)
    }
}

// Those who are left underground are just those who began with no way out.
pub spec fn Evacuation.leaves_only_the_trapped(self, district: District) -> Bool {
  @cut_off == trapped(district, district.places.size)
    and @final_counts.size == district.places.size
    and every at, place in district.places {
      place.is_exit or @final_counts[at] == if district.can_get_out(at) { 0 } else { place.people }
    }
}

// The evacuation can be walked in this district, and its counts and times are those of its moves.
pub spec fn Evacuation.is_real(self, district: District) -> Bool {
  can_be_walked(district, @moves)
    and @counts_everyone_once(district)
    and @leaves_only_the_trapped(district)
    and @times_its_moves(district)
}

// The moves have to be in order of step and then of passage, with at most one for each direction.
// The one from the passage's first place comes first.
pub fn audit(district: District, moves: [Move]) -> Evacuation {
  claim if succeeds {
    result.moves == moves and keeps_to_capacities(district, moves)
  }

  claim if succeeds { result.counts_everyone_once(district) }
  claim if succeeds { result.leaves_only_the_trapped(district) }
  claim if succeeds { result.times_its_moves(district) }

  // Everyone who reaches an exit has done so by the clearing time.
  claim if succeeds {
    out_within(district, moves, result.arrivals.size, district.places.size) == result.reached
  }

  check_passages(district, moves)
  check_timing(district, moves)
  final_counts = counts_after(district, moves)
  has_way_out = district.has_way_out()
  var reached = 0, cut_off = 0
  for at, count in final_counts {
    // Each place's people go into exactly one of the two totals.
    invariant reached + cut_off == final_counts[..at].sum()

    if count < 0 { fail Violation.left_before_arriving }
    if district.places[at].is_exit {
      reached += count
    } else {
      never_had_way_out = if has_way_out[at] { 0 } else { district.places[at].people }
      if count != never_had_way_out { fail Violation.left_behind }
      cut_off += count
    }
  }

  arrivals = street_arrivals(district, moves)
  proof all_are_out_by(district, moves, final_counts, arrivals.size, district.places.size)
  prove every steps: Int {
    out_within(district, moves, steps, district.places.size)
      == brought_up(district, moves, steps, district.places.size)
  } by {
    those_out_were_brought_up(district, moves, steps, district.places.size)
  }

  Evacuation { moves, final_counts, reached, cut_off, arrivals }
}

proof fn all_are_out_by(district: District, moves: [Move], counts: [Int], steps: Int, size: Int) {
  require counts.size == district.places.size, 0 <= size <= counts.size
  require every at, place in district.places { counts[at] == place.people + gain(moves, at) }
  require every move in moves { not is_exit(district, move.from) }
  require every move in moves {
    if move.people > 0 and is_exit(district, move.to) { arrival(district, move) < steps }
  }

  claim out_within(district, moves, steps, size) == at_exits(district, counts, size)

  if size > 0 { all_are_out_by(district, moves, counts, steps, size - 1) }
}

// How many the moves have brought to the exits among the first `size` places, in this many steps.
spec fn brought_up(district: District, moves: [Move], steps: Int, size: Int) -> Int {
  moves.sum(
    move => if move.to < size and is_exit(district, move.to) and arrival(district, move) < steps {
      move.people
    } else {
      0
    }
  )
}

proof fn those_out_were_brought_up(district: District, moves: [Move], steps: Int, size: Int) {
  require 0 <= size <= district.places.size
  require every move in moves { not is_exit(district, move.from) }
  claim out_within(district, moves, steps, size) == brought_up(district, moves, steps, size)

  if size > 0 { those_out_were_brought_up(district, moves, steps, size - 1) }
}

spec fn is_exit(district: District, place: Int) -> Bool {
  0 <= place < district.places.size and district.places[place].is_exit
}

fn check_passages(district: District, moves: [Move]) {
  claim if succeeds { keeps_to_capacities(district, moves) }
  claim if succeeds {
    every move in moves {
      is_allowed(district, move) and not is_exit(district, move.from)
    }
  }

  var last_step = -1, last_passage = -1, was_backward = false, entered = 0
  for done, move in moves {
    invariant entered == load(moves[..done], last_step, last_passage)
    invariant every step: Int {
      every passage: Int {
        if step > last_step or (step == last_step and passage > last_passage) {
          load(moves[..done], step, passage) == 0
        }
      }
    }

    passage = district.passages.get(move.passage) else fail Violation.no_such_way
    is_backward = move.from != passage.from
    if (move.step, move.passage, is_backward) <= (last_step, last_passage, was_backward) {
      fail Violation.out_of_order
    }

    if not passage.leads(move.from, move.to) or district.places[move.from].is_exit {
      fail Violation.no_such_way
    }

    if move.step != last_step or move.passage != last_passage { entered = 0 }
    entered += move.people
    if entered > passage.capacity(district.step) { fail Violation.over_capacity }
    (last_step, last_passage, was_backward) = (move.step, move.passage, is_backward)
  }
}

pub fn Move.arrival_step(self, district: District) -> Int {
  @step + district.passages[@passage].travel_steps(district.step)
}

// Checks that whoever leaves a place is there by then.
fn check_timing(district: District, moves: [Move]) {
  claim if succeeds {
    every place in 0..district.places.size {
      every steps: Int { present(district, moves, place, steps) >= 0 }
    }
  }

  for place, changes in changes_by_step(district, moves) {
    check_running_count(district.places[place].people, changes)
  }
}

spec fn total_before(changes: [Int], steps: Int) -> Int {
  changes[..min(max(steps, 0), changes.size)].sum()
}

fn check_running_count(at_first: Size, changes: [Int]) {
  claim if succeeds {
    every steps: Int { at_first + total_before(changes, steps) >= 0 }
  }

  var count = Int(at_first)
  for difference in changes {
    count += difference
    if count < 0 { fail Violation.left_before_arriving }
  }
}

// For each place and step, how many more people arrive than leave.
fn changes_by_step(district: District, moves: [Move]) -> List<List<Int>> {
  claim result.size == district.places.size
  claim every place in 0..result.size {
    every steps: Int {
      total_before(result[place], steps) == moves.sum(move => change(district, move, place, steps))
    }
  }

  var changes = List.filled(district.places.size, List<Int>())
  for done, move in moves {
    invariant every place in 0..changes.size {
      every steps: Int {
        total_before(changes[place], steps)
          == moves[..done].sum(earlier => change(district, earlier, place, steps))
      }
    }

    add_at(edit changes[move.from], move.step, -move.people)
    add_at(edit changes[move.to], move.arrival_step(district), move.people)
  }

  changes
}

fn add_at(edit totals: List<Int>, step: Size, amount: Int) {
  claim totals.size == max((old totals).size, step + 1)
  claim every steps: Int {
    total_before(totals, steps)
      == total_before(old totals, steps) + if step < steps { amount } else { 0 }
  }

  totals.grow_to(step + 1, 0)
  totals[step] += amount
}

fn counts_after(district: District, moves: [Move]) -> List<Int> {
  claim result.size == district.places.size
  claim result.sum() == district.places.sum(place => place.people)
  claim every at, place in district.places { result[at] == place.people + gain(moves, at) }

  var counts = district.places.map(place => Int(place.people))
  for move in moves {
    counts[move.from] -= move.people
    counts[move.to] += move.people
  }

  counts
}

fn street_arrivals(district: District, moves: [Move]) -> List<Int> {
  claim every move in moves {
    if move.people > 0 and is_exit(district, move.to) { arrival(district, move) < result.size }
  }

  claim every steps: Int {
    total_before(result, steps) == brought_up(district, moves, steps, district.places.size)
  }

  claim every people in result { people >= 0 }
  claim result.size == 0 or result[result.size - 1] > 0

  var arrivals = List<Int>()
  for move in moves {
    if move.people == 0 or not district.places[move.to].is_exit { continue }
    add_at(edit arrivals, move.arrival_step(district), move.people)
  }

  arrivals
}

// The clearing time, counted to the end of the step in which the last person comes up.
pub fn Evacuation.steps(self) -> Size {
  claim @out_by(result) == @reached
  claim every sooner in 0..result { @out_by(sooner) < @reached }

  @arrivals.size
}

// The steps that it takes until this percentage of those who can get out have.
pub fn Evacuation.steps_until(self, percent: Int) -> Int {
  require 0 <= percent <= 100
  claim 0 <= result <= @steps() and @out_by(result) * 100 >= @reached * percent
  claim every sooner in 0..result { @out_by(sooner) * 100 < @reached * percent }
  claim if percent == 100 { result == @steps() }

  var steps = 0, out = 0
  while out * 100 < @reached * percent {
    out += @arrivals[steps]
    steps += 1
  }

  steps
}

// The steps that each person takes to get out, added up over everyone who does.
pub fn Evacuation.person_steps(self) -> i128 {
  // Each step adds one for everyone who wasn't out when it began.
  claim result == range_list(0, @arrivals.size).sum(step => @reached - @out_by(step))

  var total = i128(0)
  for step, people in @arrivals {
    invariant total
      == range_list(0, step).sum(earlier => @reached - @out_by(earlier))
        - step * (@reached - @out_by(step))

    total += i128(step + 1) * people
  }

  total
}
