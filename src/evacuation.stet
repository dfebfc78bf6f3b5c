// The audit. A solver only proposes moves, and every count and time that's printed comes from an
// Evacuation, which can only be made by checking those moves against the district.
import ./district { District }

// Some people enter a passage during a step. They come out of it its travel time later, and can go
// on in the step in which they do. Steps are numbered from 0.
pub data Move { step: Size, passage: Size, from: Size, to: Size, people: Size }

pub type Violation = out_of_order | no_such_way | over_capacity | left_before_arriving | left_behind

pub type Evacuation {
  pub readonly moves: List<Move>,
  pub readonly final_counts: List<Int>,  // how many people are in each place at the end
  pub readonly reached: Int,
  pub readonly cut_off: Int,
  pub readonly arrivals: List<Int>,  // how many reach the street in each step, up to the last one
}

// How many people enter a passage in a step, from both ends together.
pub spec fn load(moves: [Move], step: Int, passage: Int) -> Int {
  moves.sum(move => if move.step == step and move.passage == passage { move.people } else { 0 })
}

pub spec fn keeps_to_capacities(district: District, moves: [Move]) -> Bool {
  every step: Int {
    every at, passage in district.passages {
      load(moves, step, at) <= if passage.is_closed { 0 } else { passage.capacity(district.step) }
    }
  }
}

// How many more people come to a place than leave it.
pub spec fn gain(moves: [Move], place: Int) -> Int {
  moves.sum(
    move => (if move.to == place { move.people } else { 0 })
      - (if move.from == place { move.people } else { 0 })
  )
}

// The total of the counts at the exits among the first `size` places.
pub spec fn at_exits(district: District, counts: [Int], size: Int) -> Int {
  if not 0 < size <= min(counts.size, district.places.size) { return 0 }
  at_exits(district, counts, size - 1)
    + if district.places[size - 1].is_exit { counts[size - 1] } else { 0 }
}

// The moves have to be in order of step and then of passage, with at most one for each such pair.
pub fn audit(district: District, moves: [Move]) -> Evacuation {
  claim if succeeds {
    result.moves == moves and keeps_to_capacities(district, moves)
  }

  // Every person is counted exactly once, as reaching an exit or as cut off.
  claim if succeeds {
    result.reached + result.cut_off == district.places.sum(place => place.people)
  }

  claim if succeeds {
    result.reached == at_exits(district, result.final_counts, district.places.size)
  }

  claim if succeeds {
    every at, place in district.places {
      0 <= result.final_counts[at] == place.people + gain(moves, at)
    }
  }

  // Nobody who has a way out is left underground.
  claim if succeeds {
    every at, place in district.places {
      place.is_exit or result.final_counts[at] == 0 or not district.has_way_out()[at]
    }
  }

  check_passages(district, moves)
  check_timing(district, moves)
  final_counts = counts_after(district, moves)
  has_way_out = district.has_way_out()
  var reached = 0, cut_off = 0
  for at, count in final_counts {
    invariant reached + cut_off == final_counts[..at].sum()
    invariant reached == at_exits(district, final_counts, at)

    if count < 0 { fail Violation.left_before_arriving }
    if district.places[at].is_exit {
      reached += count
    } else {
      if count > 0 and has_way_out[at] { fail Violation.left_behind }
      cut_off += count
    }
  }

  Evacuation { moves, final_counts, reached, cut_off, arrivals: street_arrivals(district, moves) }
}

fn check_passages(district: District, moves: [Move]) {
  claim if succeeds { keeps_to_capacities(district, moves) }

  var last_step = -1, last_passage = -1
  for done, move in moves {
    invariant keeps_to_capacities(district, moves[..done])
    invariant every step: Int {
      every passage: Int {
        if step > last_step or (step == last_step and passage > last_passage) {
          load(moves[..done], step, passage) == 0
        }
      }
    }

    if (move.step, move.passage) <= (last_step, last_passage) { fail Violation.out_of_order }
    passage = district.passages.get(move.passage) else fail Violation.no_such_way
    if not passage.leads(move.from, move.to) or district.places[move.from].is_exit {
      fail Violation.no_such_way
    }

    if move.people > passage.capacity(district.step) { fail Violation.over_capacity }
    (last_step, last_passage) = (move.step, move.passage)
  }
}

pub fn Move.arrival_step(self, district: District) -> Int {
  @step + district.passages[@passage].travel_steps(district.step)
}

// Walks through the moves, to see that whoever leaves a place is there by then.
fn check_timing(district: District, moves: [Move]) {
  var present = district.places.map(place => Int(place.people))
  var walking = Heap<(Int, Int, Int)>()  // the step of arrival, the place, and how many people
  for move in moves {
    while walking.peek() is some((step, place, people)) and step <= move.step {
      present[place] += people
      walking.pop((a, b) => a.0 < b.0)
    }

    if present[move.from] < move.people { fail Violation.left_before_arriving }
    present[move.from] -= move.people
    walking.push((move.arrival_step(district), move.to, move.people), (a, b) => a.0 < b.0)
  }
}

fn counts_after(district: District, moves: [Move]) -> List<Int> {
  claim result.size == district.places.size
  claim result.sum() == district.places.sum(place => place.people)
  claim every at, place in district.places { result[at] == place.people + gain(moves, at) }

  var counts = district.places.map(place => Int(place.people))
  for move in moves {
    counts[move.from] -= move.people
    counts[move.to] += move.people
  }

  counts
}

fn street_arrivals(district: District, moves: [Move]) -> List<Int> {
  var arrivals = List<Int>()
  for move in moves {
    if move.people == 0 or not district.places[move.to].is_exit { continue }
    step = move.arrival_step(district)
    arrivals.grow_to(step + 1, 0)
    arrivals[step] += move.people
  }

  arrivals
}

// The clearing time, counted to the end of the step in which the last person comes up.
pub fn Evacuation.steps(self) -> Size { @arrivals.size }

// The steps that it takes until this percentage of those who can get out have.
pub fn Evacuation.steps_until(self, percent: Int) -> Int {
  require 0 <= percent <= 100

  var steps = 0, out = 0
  while out * 100 < @reached * percent {
    out += @arrivals[steps]
    steps += 1
  }

  steps
}

// The steps that each person takes to get out, added up over everyone who does.
pub fn Evacuation.person_steps(self) -> i128 {
  var total = i128(0)
  for step, people in @arrivals { total += i128(step + 1) * people }
  total
}
