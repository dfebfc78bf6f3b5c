// The quickest flow, on a copy of the network for each time step.
//
// Copies are added one at a time. After each, augmenting paths bring as many more people as they
// can to the exits in that newest step. They never take back an earlier arrival, so the result has
// the most people out that's possible at every step, and not only at the last.
import ./cut { Ceilings, Cut, is_quickest, nobody_else_gets_out }
import ./district { District }
import ./evacuation { Evacuation, Move, audit }
import ./network { Network, TooManySteps }
import ./timeline { Timeline }
import ./walkable { can_be_walked, out_within }

// A change to the schedule that carries people from one place and step to another.
type Change =
  | come_up            // at the exit, where the path ends
  | walk(Size)         // along this way
  | cancel_walk(Size)  // back to where and when someone set out along this way

// A place that the search has found. In `step`, `change` leads from it to the visit at `next`,
// which is one closer to the exit, and `depth` counts the changes from here to there.
//
// Anyone who's at the place before `until` can take that path: by waiting if they're early, or by
// standing in for someone who would have waited if they're late. So one visit covers all those
// steps, and a search that's led astray doesn't wade through them one by one.
type Visit { place: Size, step: Size, until: Size, change: Change, next: Size, depth: Size }

// The visit at this position still has to be followed up.
type Lead { priority: Int, at: Size }

Lead is Ordered

// A search first follows up the visits that could get to someone without a route with the most
// steps to spare, with a slight pull toward those people and toward short paths. Any order gives
// the same times, but heading for the nearest people, whatever the step, takes several times as
// long.
fn priority(visit: Visit, distance: Int) -> Int {
  spare_steps = visit.until - distance
  -6 * spare_steps + 2 * distance + 3 * visit.depth
}

// Anyone who has no route yet stays where they began, so this is always a schedule that can be
// walked.
type Schedule {
  network: Network,
  place_count: Size,
  steps: Size = 0,
  staying: List<Timeline>,  // for each place, how many stay on into the next step
  walking: List<Timeline>,  // for each way, how many set out along it

  // Nobody without a route can be brought to a place before this step. Adding routes and steps
  // never changes that, so later searches needn't look there again.
  spent_until: List<Size>,

  visits: List<Visit> = [],  // the latest search
  frontier: Heap<Lead> = Heap(),
  found_until: List<Size>,  // each place's earlier steps are spent, or in a visit

  // How many steps' walk each place was from someone without a route, and how many visits ago that
  // was. It only steers the search, so it's fine for it to be out of date.
  distances: List<Int> = [],
  visits_since_measuring: Int = 0,
  has_emptied_place: Bool = false,  // since then
}

fn Schedule.new(district: District) -> Schedule {
  network = Network.of(district)
  walking = List.filled(network.ways.size, Timeline.of(0))
  Schedule {
    network,
    place_count: district.places.size,
    staying: district.places.map(place => Timeline.of(place.people)),
    walking,
    spent_until: List.filled(district.places.size, 0),
    found_until: List.filled(district.places.size, 0),
  }
}

fn Schedule.without_route(self, place: Int) -> Int { @staying[place].in_the_end() }

// Has this many more set out along a way in this step.
fn Schedule.add_walkers(edit self, id: Size, step: Int, people: Int) {
  @walking[id].add(people, step, step + 1)
}

fn Schedule.visit(edit self, place: Size, step: Size, change: Change, next: Size) {
  until = min((@staying[place].first_empty(step) else @steps) + 1, @steps)
  @found_until[place] = until
  depth = if @visits.is_empty() { 0 } else { @visits[next].depth + 1 }
  visit = Visit { place, step, until, change, next, depth }
  lead = Lead { priority: priority(visit, @distances[place]), at: @visits.size }
  @frontier.push(lead, (a, b) => a < b)
  @visits.push(visit)
}

// Visits each neighbor from which this visit's place can be reached in time, at the latest step
// that will do, unless that's been found already.
fn Schedule.follow_up(edit self, at: Size) {
  Visit { place, until, .. } = @visits[at]
  since = @spent_until[place]
  for index in 0..@network.entering[place].size {
    id = @network.entering[place][index]
    way = @network.ways[id]
    earliest = max(@found_until[way.from], since - way.travel_steps)
    if @walking[id].last_other_than(way.capacity, earliest, until - way.travel_steps)
        is some(start) {
      @visit(way.from, start, :walk(id), at)
    }
  }

  for index in 0..@network.leaving[place].size {
    id = @network.leaving[place][index]
    way = @network.ways[id]
    earliest = max(@found_until[way.to] - way.travel_steps, since)
    if @walking[id].last_other_than(0, earliest, until) is some(start) {
      @visit(way.to, start + way.travel_steps, :cancel_walk(id), at)
    }
  }
}

fn Schedule.measure_distances(edit self) {
  starts = List.filled_by(@place_count, place => place).filter(place => @without_route(place) > 0)
  steps = @network.steps_from(starts)
  beyond_reach = steps.filter_map(distance => distance).max() else 0
  @distances = steps.map(distance => distance else beyond_reach)
  (@visits_since_measuring, @has_emptied_place) = (0, false)
}

// Searches back from the exit in the newest step for a place where someone has no route yet, and
// returns that visit's position.
fn Schedule.search(edit self, exit: Size) -> Size? {
  if @spent_until[exit] == @steps { return none }

  for visit in @visits { @found_until[visit.place] = @spent_until[visit.place] }
  @visits_since_measuring += @visits.size
  is_due = @has_emptied_place and @visits_since_measuring > @place_count
  if @distances.is_empty() or is_due { @measure_distances() }
  @visits.clear()
  @frontier.clear()
  @visit(exit, @steps - 1, :come_up, 0)

  while @frontier.pop((a, b) => a < b) is some(lead) {
    Visit { place, until, .. } = @visits[lead.at]
    if @without_route(place) > 0 { return lead.at }

    // Otherwise a newer visit to the place covers this one's steps too.
    if until == @found_until[place] { @follow_up(lead.at) }
  }

  for visit in @visits { @spent_until[visit.place] = @found_until[visit.place] }
  none
}

// The path from this visit to the exit, as each visit and the step in which the path gets to it.
fn Schedule.path_from(self, first: Size) -> List<(Visit, Size)> {
  var visit = @visits[first], arrival = visit.step, path = List<(Visit, Size)>()
  loop {
    path.push((visit, arrival))
    arrival = match visit.change {
      :come_up => return path
      :walk(id) => visit.step + @network.ways[id].travel_steps
      :cancel_walk(id) => visit.step - @network.ways[id].travel_steps
    }

    visit = @visits[visit.next]
  }
}

// Sends as many as fit along the path from this visit to the exit, and returns how many that is.
// They're people who would have stayed at the visit's place for ever.
fn Schedule.augment(edit self, first: Size) -> Int {
  start = @visits[first]
  path = @path_from(first)
  var people = @staying[start.place].least(start.step, none)
  for (Visit { place, step, change, .. }, arrival) in path {
    if step < arrival { people = min(people, @staying[place].least(step, arrival)) }
    people = match change {
      :come_up => people
      :walk(id) => min(people, @network.ways[id].capacity - @walking[id].at(step))
      :cancel_walk(id) => min(people, @walking[id].at(step - @network.ways[id].travel_steps))
    }
  }

  @staying[start.place].add(-people, start.step, none)
  if @without_route(start.place) == 0 { @has_emptied_place = true }
  for (Visit { place, step, change, .. }, arrival) in path {
    if step < arrival { @staying[place].add(-people, step, arrival) }
    if arrival < step { @staying[place].add(people, arrival, step) }
    match change {
      :come_up => {}
      :walk(id) => @add_walkers(id, step, people)
      :cancel_walk(id) => @add_walkers(id, step - @network.ways[id].travel_steps, -people)
    }
  }

  people
}

// The search gives each direction of a passage the whole capacity. Wherever two people would meet
// head on, each can instead wait and take over the rest of the other's route, which delays nobody.
// After that, a passage is used in only one direction at a time.
fn Schedule.cancel_meetings(edit self) {
  for back in 1..@network.ways.size {
    forth = back - 1
    if @network.ways[forth].passage != @network.ways[back].passage { continue }
    travel_steps = @network.ways[forth].travel_steps
    for step in 0..@steps {
      (from, until) = (max(step - travel_steps, 0), step + travel_steps + 1)
      while @walking[forth].at(step) > 0
          and @walking[back].last_other_than(0, from, until) is some(other) {
        meeting = min(@walking[forth].at(step), @walking[back].at(other))
        @add_walkers(forth, step, -meeting)
        @add_walkers(back, other, -meeting)
      }
    }
  }
}

fn Schedule.moves(self) -> List<Move> {
  var moves = List<Move>()
  for step in 0..@steps {
    for id, way in @network.ways {
      people = @walking[id].at(step)
      if people > 0 { moves.push(way.move(step, people)) }
    }
  }

  moves
}

pub fn solve(district: District, max_steps: Int) -> Evacuation {
  // These hold because the answer is checked at the end, and not by a proof of the search.
  claim if succeeds { can_be_walked(district, result.moves) }
  claim if succeeds { result.counts_everyone_once(district) }
  claim if succeeds { result.leaves_only_the_trapped(district) }
  claim if succeeds { result.times_its_moves(district) }
  claim if succeeds {
    out_within(district, result.moves, result.steps(), district.places.size) == result.reached
  }

  claim if succeeds { is_quickest(district, result) }

  // So nothing that can be walked gets as many out a step sooner.
  claim every moves: [Move] {
    if succeeds and result.steps() > 0 and can_be_walked(district, moves) {
      out_within(district, moves, result.steps() - 1, district.places.size) < result.reached
    }
  }

  var schedule = Schedule.new(district), underground = 0
  for at, has_way_out in district.has_way_out() {
    if has_way_out { underground += district.places[at].people }
  }

  // After each step, the places and steps that are spent form a minimum cut.
  var ceilings = Ceilings.new(district)
  while underground > 0 {
    if schedule.steps >= max_steps { fail TooManySteps.for_any_flow }
    ceilings.add(Cut { deadline: schedule.steps, beyond_until: copy schedule.spent_until })
    schedule.steps += 1
    for at, place in district.places {
      if not place.is_exit { continue }
      while schedule.search(at) is some(found) { underground -= schedule.augment(found) }
    }
  }

  schedule.cancel_meetings()
  evacuation = audit(district, schedule.moves()) catch e {
    panic("the quickest flow failed its audit: {e}")
  }

  if not ceilings.are_met_by(evacuation) {
    panic("the cuts don't show that the flow is the quickest")
  }

  proof nobody_else_gets_out(district, evacuation)
  evacuation
}
