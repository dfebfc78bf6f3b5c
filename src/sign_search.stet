// Searches for signs that empty the district quickly. Finding the very best is NP-hard, so this is
// simulated annealing from the nearest-exit signs, and it never returns worse ones than those.
// In a small district, it then tries all the others.
import parallel
import random
import ./best_signs
import ./crowd { Crowd, Undo }
import ./district { District }
import ./network { Network }
import ./score { Score }
import ./signs { Signs }
import ./stream { Stream }

// A run often accepts a turn that raises the lateness by its temperature, as a fraction. There's
// one run from each of these, since cool ones suit large districts and hot ones small districts.
const first_temperatures = [0.03, 0.2, 1.5, 10.0]
const last_temperature = 0.0003

const trials_per_choice = 300
const min_trials = 5000

// The crowd, and what its arrivals at each exit add up to.
type Search { crowd: Crowd, exits: Map<Size, Arrivals> }

// The clearing time alone gives a search nothing to follow, as most turns leave it unchanged. So a
// run lowers the lateness, in which the last people count most.
type Arrivals { score: Score, lateness: F64 }

fn Arrivals.of(flow: Stream) -> Arrivals {
  Arrivals { score: Score.of(flow), lateness: flow.sixth_powers() }
}

fn Search.new(take start: Crowd) -> Search {
  var exits = Map<Size, Arrivals>()
  for exit in start.network.exits { exits[exit] = Arrivals.of(start.coming[exit]) }
  Search { crowd: start, exits }
}

fn Search.score(self) -> Score {
  var score = Score {}
  for _, arrivals in @exits { score = score.joined(arrivals.score) }
  score
}

fn Search.lateness(self) -> F64 {
  var lateness = 0.0
  for _, arrivals in @exits { lateness += arrivals.lateness }
  lateness
}

// Where someone comes up who follows the signs, and how long the walk is.
type Walk { exit: Size, steps: Int }

fn Search.walk_from(self, start: Size) -> Walk {
  var place = start, steps = 0
  while @crowd.signed_ways[place] is some(id) {
    steps += @crowd.network.ways[id].travel_steps
    place = @crowd.network.ways[id].to
  }

  Walk { exit: place, steps }
}

// Whether someone who takes this way, and then follows the signs, comes to the place.
fn Search.leads_to(self, id: Size, place: Size) -> Bool {
  var here = @crowd.network.ways[id].to
  while here != place { here = @crowd.next_place(here) else return false }
  true
}

// The ways to point signs along, so that one can point along `first` without making a circle. If
// the signs beyond it lead back, the detour takes the shortest walk out until it meets some that
// don't. It's none if every walk out leads back. `ways_out` is empty until a detour from the same
// place needs those walks, and then keeps them for the next.
fn Search.detour(self, first: Size, edit ways_out: List<Size?>) -> List<Size>? {
  start = @crowd.network.ways[first].from
  var detour: List<Size> = [first], id = first
  if not @leads_to(id, start) { return detour }

  if ways_out.is_empty() { ways_out = @crowd.network.shortest_ways_out(avoiding: start) }
  while @leads_to(id, start) {
    id = try ways_out[@crowd.network.ways[id].to]
    detour.push(id)
  }

  detour
}

// Turns the signs along a detour, and keeps them so if `should_keep` agrees. That's given the
// search as it would be.
fn Search.try_turns(edit self, detour: [Size], should_keep: fn(Search) -> Bool) -> Bool {
  start = @crowd.network.ways[detour[0]].from
  if @crowd.signed_ways[start] == detour[0] { return false }
  exits =
    [start, @crowd.network.ways[detour[detour.size - 1]].to].map(place => @walk_from(place).exit)
  before = exits.map(exit => @exits[exit])

  // Turning the last sign first means that they never lead in a circle.
  var undos = List<Undo>()
  for id in reverse detour { undos.push(@crowd.turn_sign(id) else break) }
  if undos.size == detour.size {
    for exit in exits { @exits[exit] = Arrivals.of(@crowd.coming[exit]) }
    if should_keep(self) { return true }
  }

  while undos.pop() is some(undo) { @crowd.undo_turn(undo) }
  for at, exit in exits { @exits[exit] = before[at] }
  false
}

// Returns the best signs that it passed through, as each place's way.
fn Search.anneal(edit self, choices: [Size], run: Size) -> List<Size?> {
  trials = max(trials_per_choice * choices.size, min_trials)
  first_temperature = first_temperatures[run]

  // The seed is fixed, so that a plan gets the same signs every time.
  var rng = random.new(u64(run)), best = copy @crowd.signed_ways, best_score = @score()
  for trial in 0..trials {
    cooling = (last_temperature / first_temperature).pow(F64(trial) / F64(trials))
    tolerated = @lateness() * (1.0 - first_temperature * cooling * (1.0 - rng.float()).ln())
    id = choices[rng.below(choices.size)]
    if @leads_to(id, @crowd.network.ways[id].from) { continue }
    if @try_turns([id], turned => turned.lateness() <= tolerated) and @score() < best_score {
      (best, best_score) = (@crowd.signed_ways, @score())
    }
  }

  best
}

// Turns signs for as long as one detour improves the score, or shortens a walk at no cost. The
// second straightens the signs that nobody passes, which annealing leaves pointing anywhere.
// Annealing seldom finds a long detour itself, as none of its turns helps until all are made.
fn Search.polish(edit self, choices: [Size]) {
  var has_improved = true
  while has_improved {
    has_improved = false
    var place = Size(0), ways_out = List<Size?>()
    for id in choices {
      if @crowd.network.ways[id].from != place { ways_out.clear() }
      place = @crowd.network.ways[id].from
      detour = @detour(id, edit ways_out) else continue
      before = (@score(), @walk_from(place).steps)
      if @try_turns(detour, turned => (turned.score(), turned.walk_from(place).steps) < before) {
        has_improved = true
      }
    }
  }
}

// The ways that are worth trying, with each place's together.
fn all_choices(network: Network) -> List<Size> {
  var choices = List<Size>()
  for place in 0..network.leaving.size { choices.extend(network.real_choices(place)) }
  choices
}

fn polished(district: District, signs: Signs, max_steps: Int) -> (Score, Signs) {
  claim if succeeds { result.1.suit(district) and result.1.cover(district) }

  var search = Search.new(Crowd.new(district, signs, max_steps))
  search.polish(all_choices(search.crowd.network))
  (search.score(), crowd.signs_along(district, search.crowd.network, search.crowd.signed_ways))
}

// Improves these signs one turn at a time, with no annealing. They have to empty the district
// within `max_steps`.
pub fn polish(district: District, signs: Signs, max_steps: Int) -> Signs {
  polished(district, signs, max_steps).1
}

// The signs in `start` have to empty the district within `max_steps`. The result is never worse.
pub fn improve(district: District, start: Signs, max_steps: Int) -> Signs {
  claim if succeeds {
    result == start or (result.suit(district) and result.cover(district))
  }

  first = Crowd.new(district, start, max_steps)
  choices = all_choices(first.network)
  if choices.is_empty() { return start }

  results = parallel.map(List.filled_by(first_temperatures.size, run => Size(run)), run => {
    var search = Search.new(first)
    best = crowd.signs_along(district, first.network, search.anneal(choices, run))
    polished(district, best, max_steps)
  })

  (score, found) = results.min_by(((score, _)) => score) else panic("there's a run")
  if not district.is_small() { return found }
  best = best_signs.beating(district, found, score, max_steps) else return found
  polish(district, best, max_steps)
}
