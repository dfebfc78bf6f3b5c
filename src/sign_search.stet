// Searches for signs that empty the district quickly. Finding the very best is NP-hard, so this is
// simulated annealing from the nearest-exit signs, and it never returns worse ones than those.
import parallel
import random
import ./crowd { Crowd }
import ./district { District }
import ./signs { Signs }

// The clearing time alone gives a search nothing to follow, as most turns leave it unchanged. So a
// run lowers its lateness: the sum of everyone's time to this power, in which the last count most.
const lateness_power = 6

// A run often accepts a turn that raises the lateness by its temperature, as a fraction. There's
// one run from each of these, since cool ones suit large districts and hot ones small districts.
const first_temperatures = [0.03, 0.2, 1.5, 10.0]
const last_temperature = 0.0003

const trials_per_choice = 300
const min_trials = 5000

// What makes signs better: the clearing time, and then everyone's times added up.
type Score = (Int, i128)

// The crowd, and what its arrivals at each exit add up to.
type Search { crowd: Crowd, exits: Map<Size, Arrivals> }

type Arrivals { steps: Int, person_steps: i128, lateness: F64 }

fn Arrivals.of(flow: [Int]) -> Arrivals {
  var arrivals = Arrivals { steps: flow.size, person_steps: 0, lateness: 0.0 }
  for step, people in flow {
    arrivals.person_steps += i128(step + 1) * people
    arrivals.lateness += F64(step + 1).powi(lateness_power) * F64(people)
  }

  arrivals
}

fn Search.new(district: District, take start: Crowd) -> Search {
  var exits = Map<Size, Arrivals>()
  for at, place in district.places {
    if place.is_exit { exits[at] = Arrivals.of(start.flows[at]) }
  }

  Search { crowd: start, exits }
}

fn Search.score(self) -> Score {
  var steps = 0, person_steps = i128(0)
  for _, arrivals in @exits {
    steps = max(steps, arrivals.steps)
    person_steps += arrivals.person_steps
  }

  (steps, person_steps)
}

fn Search.lateness(self) -> F64 {
  var lateness = 0.0
  for _, arrivals in @exits { lateness += arrivals.lateness }
  lateness
}

// Where someone comes up who takes a way and then follows the signs, and how long the walk is.
type Walk { exit: Size, steps: Int }

// It's none if the signs lead back to where the way begins.
fn Search.walk_by(self, id: Size) -> Walk? {
  first = @crowd.network.ways[id]
  var place = first.to, steps = Int(first.travel_steps)
  while @crowd.signed_ways[place] is some(next) {
    if place == first.from { return none }
    steps += @crowd.network.ways[next].travel_steps
    place = @crowd.network.ways[next].to
  }

  Walk { exit: place, steps }
}

// Turns a sign to point along this way, and keeps it so if `should_keep` agrees. That's given the
// search as it would be, and how many steps shorter the walk from the sign would be.
fn Search.try_turn(edit self, id: Size, should_keep: fn(Search, Int) -> Bool) -> Bool {
  old_id = @crowd.signed_ways[@crowd.network.ways[id].from] else panic("a way begins at a sign")
  if id == old_id { return false }
  new_walk = @walk_by(id) else return false
  old_walk = @walk_by(old_id) else panic("the signs never circle")
  undo = @crowd.turn_sign(id) else return false

  exits = [old_walk.exit, new_walk.exit]
  before = [@exits[exits[0]], @exits[exits[1]]]
  for exit in exits { @exits[exit] = Arrivals.of(@crowd.flows[exit]) }
  if should_keep(self, old_walk.steps - new_walk.steps) { return true }

  @crowd.turn_back(undo)
  for at, exit in exits { @exits[exit] = before[at] }
  false
}

// Returns the best signs that it passed through, as each place's way.
fn Search.anneal(edit self, choices: [Size], run: Size) -> List<Size?> {
  trials = max(trials_per_choice * choices.size, min_trials)
  first_temperature = first_temperatures[run]

  // The seed is fixed, so that a plan gets the same signs every time.
  var rng = random.new(u64(run)), best = copy @crowd.signed_ways, best_score = @score()
  for trial in 0..trials {
    cooling = (last_temperature / first_temperature).pow(F64(trial) / F64(trials))
    tolerated = @lateness() * (1.0 - first_temperature * cooling * (1.0 - rng.float()).ln())
    id = choices[rng.below(choices.size)]
    if @try_turn(id, (turned, _) => turned.lateness() <= tolerated) and @score() < best_score {
      (best, best_score) = (@crowd.signed_ways, @score())
    }
  }

  best
}

// Turns signs for as long as one turn improves the score, or shortens a walk at no cost. The second
// straightens the signs that nobody passes, which annealing leaves pointing anywhere.
fn Search.polish(edit self, choices: [Size]) {
  var has_improved = true
  while has_improved {
    has_improved = false
    for id in choices {
      before = @score()
      if @try_turn(id, (turned, shortening) => (turned.score(), 0) < (before, shortening)) {
        has_improved = true
      }
    }
  }
}

// The signs in `start` have to empty the district within `max_steps`.
pub fn improve(district: District, start: Signs, max_steps: Int) -> Signs {
  claim if succeeds {
    result == start or (result.suit(district) and result.cover(district))
  }

  first = Crowd.new(district, start, max_steps)
  network = first.network
  var choices = List<Size>()
  for place in 0..district.places.size { choices.extend(network.real_choices(place)) }
  if choices.is_empty() { return start }

  results = parallel.map(List.filled_by(first_temperatures.size, run => Size(run)), run => {
    var search = Search.new(district, first)
    best = crowd.signs_along(district, network, search.anneal(choices, run))
    search = Search.new(district, Crowd.new(district, best, max_steps))
    search.polish(choices)
    (search.score(), search.crowd.signed_ways)
  })

  (_, signed_ways) = results.min_by(((score, _)) => score) else panic("there's a run")
  crowd.signs_along(district, network, signed_ways)
}
