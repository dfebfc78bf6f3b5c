// The quickest flow, on a copy of the network for each time step.
//
// Copies are added one at a time. After each, augmenting paths bring as many more people as they
// can to the exits in that newest step. They never take back an earlier arrival, so the result has
// the most people out that's possible at every step, and not only at the last.
//
// It can start from another district's flow. Whoever that brings to an exit counts as having no
// route until their step comes, so a path can still take them up sooner.
import ./cut { Ceilings, Cut, is_quickest, nobody_else_gets_out }
import ./district { District }
import ./evacuation { Evacuation, Move, audit }
import ./network { Network, TooManySteps, Way }
import ./timeline { Timeline }
import ./traffic { Traffic }
import ./walkable { can_be_walked, out_within }

// A change to the schedule that carries people from one place and step to another.
type Change =
  | come_up            // at the exit, where the path ends
  | walk(Size)         // along this way
  | cancel_walk(Size)  // back to where and when someone set out along this way

// A place that the search has found. In `step`, `change` leads from it to the visit at `next`,
// which is one closer to the exit, and `depth` counts the changes from here to there.
//
// Anyone who's at the place before `until` can take that path: by waiting if they're early, or by
// standing in for someone who would have waited if they're late. So one visit covers all those
// steps, and a search that's led astray doesn't wade through them one by one.
type Visit { place: Size, step: Size, until: Size, change: Change, next: Size, depth: Size }

// The `until` of a visit to someone who has no route, and so would stay for ever.
const for_ever = 1 << 56

// The visit at this position still has to be followed up.
type Lead { priority: Int, at: Size }

// A search first follows up the visits that could get to someone without a route with the most
// steps to spare, with a slight pull toward those people and toward short paths. Any order gives
// the same times, but heading for the nearest people, whatever the step, takes several times as
// long.
fn priority(visit: Visit, distance: Int) -> Int {
  spare_steps = visit.until - distance
  -6 * spare_steps + 2 * distance + 3 * visit.depth
}

// Anyone who has no route yet stays where they are, so this is always a schedule that can be
// walked.
type Schedule {
  network: Network,
  place_count: Size,
  steps: Size = 0,
  staying: List<Timeline>,  // for each place, how many stay on into the next step
  walking: List<Traffic>,   // for each way, how many set out along it

  // Nobody without a route can be brought to a place before this step. Adding routes and steps
  // never changes that, so later searches needn't look there again.
  spent_until: List<Size>,

  work: Int = 0,             // the visits in all the searches
  visits: List<Visit> = [],  // the latest search

  // For each place, the change that led to it on the latest path that passed it.
  last_changes: List<Change?>,

  frontier: Heap<Lead> = Heap(),
  found_until: List<Size>,  // each place's earlier steps are spent, or in a visit

  // How many steps' walk each place was from someone without a route, and the work when that was
  // measured. It only steers the search, so it's fine for it to be out of date.
  distances: List<Int> = [],
  work_at_measuring: Int = 0,
  has_emptied_place: Bool = false,  // since then
}

fn Schedule.new(district: District) -> Schedule {
  network = Network.of(district)
  walking = network.ways.map(way => Traffic.new(way.capacity))
  Schedule {
    network,
    place_count: district.places.size,
    staying: district.places.map(place => Timeline.of(place.people)),
    walking,
    last_changes: List.filled(district.places.size, none),
    spent_until: List.filled(district.places.size, 0),
    found_until: List.filled(district.places.size, 0),
  }
}

fn Schedule.without_route(self, place: Int) -> Int { @staying[place].in_the_end() }

// Makes as much of each move as this district has room and people for. They're in order of step.
fn Schedule.adopt(edit self, moves: [Move]) {
  for move in moves {
    id = @network.leaving[move.from].first_where(way => @network.ways[way].passage == move.passage)
      else continue
    way = @network.ways[id]
    people = min(min(move.people, way.capacity), @staying[move.from].at(move.step))
    @walking[id].add(move.step, people)
    @staying[move.from].add(-people, move.step, none)
    @staying[move.to].add(people, move.step + way.travel_steps, none)
  }
}

// Counts those whom adopted moves bring to this exit in the newest step as having a route.
fn Schedule.settle(edit self, exit: Size) -> Int {
  people = @staying[exit].at(@steps - 1)
  @staying[exit].add(-people, @steps - 1, none)
  people
}

fn Schedule.visit(edit self, place: Size, step: Size, change: Change, next: Size) {
  until = if @staying[place].first_empty(step) is some(last) { last + 1 } else { for_ever }
  @found_until[place] = until
  depth = if @visits.is_empty() { 0 } else { @visits[next].depth + 1 }
  visit = Visit { place, step, until, change, next, depth }
  lead = Lead { priority: priority(visit, @distances[place]), at: @visits.size }
  @frontier.push(lead, (a, b) => a.priority < b.priority)
  @visits.push(visit)
  @work += 1
}

// Visits the neighbor from which this change leads to the visit at `next` in time, at the latest
// step that will do. It returns false if there's no such step that hasn't been found already.
inline fn Schedule.step_back(edit self, next: Size, change: Change) -> Bool {
  Visit { place, until, .. } = @visits[next]
  since = @spent_until[place]
  match change {
    :come_up => panic("a path ends where it comes up")
    :walk(id) => {
      Way { from, travel_steps, .. } = @network.ways[id]
      earliest = max(@found_until[from], since - travel_steps)
      start = @walking[id].last_with_room(earliest, until - travel_steps) else return false
      @visit(from, start, change, next)
    }
    :cancel_walk(id) => {
      Way { to, travel_steps, .. } = @network.ways[id]
      earliest = max(@found_until[to] - travel_steps, since)
      start = @walking[id].last_used(earliest, until) else return false
      @visit(to, start + travel_steps, change, next)
    }
  }

  true
}

fn Schedule.follow_up(edit self, at: Size) {
  place = @visits[at].place
  for index in 0..@network.entering[place].size {
    _ = @step_back(at, :walk(@network.entering[place][index]))
  }

  for index in 0..@network.leaving[place].size {
    _ = @step_back(at, :cancel_walk(@network.leaving[place][index]))
  }
}

// A new path mostly runs where earlier ones did, so this goes back along those as far as it can.
// The places that it passes are only followed up if that leads nowhere.
fn Schedule.retrace(edit self, first: Size) {
  var at = first
  while @visits[at].until < for_ever and @last_changes[@visits[at].place] is some(change) {
    if not @step_back(at, change) { return }
    at = @visits.size - 1
  }
}

fn Schedule.measure_distances(edit self) {
  starts = List.filled_by(@place_count, place => place).filter(place => @without_route(place) > 0)
  steps = @network.steps_from(starts)
  beyond_reach = steps.filter_map(distance => distance).max() else 0
  @distances = steps.map(distance => distance else beyond_reach)
  (@work_at_measuring, @has_emptied_place) = (@work, false)
}

// Searches back from the exit in the newest step for a place where someone has no route yet, and
// returns that visit's position.
fn Schedule.search(edit self, exit: Size) -> Size? {
  if @spent_until[exit] == @steps { return none }

  for visit in @visits { @found_until[visit.place] = @spent_until[visit.place] }
  is_due = @has_emptied_place and @work - @work_at_measuring > @place_count
  if @distances.is_empty() or is_due { @measure_distances() }
  @visits.clear()
  @frontier.clear()
  @visit(exit, @steps - 1, :come_up, 0)

  while @frontier.pop((a, b) => a.priority < b.priority) is some(lead) {
    Visit { place, until, .. } = @visits[lead.at]
    if until == for_ever { return lead.at }

    // Otherwise a newer visit to the place covers this one's steps too.
    if until == @found_until[place] {
      @retrace(lead.at)
      @follow_up(lead.at)
    }
  }

  for visit in @visits { @spent_until[visit.place] = @found_until[visit.place] }
  none
}

// The path from this visit to the exit, as each visit and the step in which the path gets to it.
fn Schedule.path_from(self, first: Size) -> List<(Visit, Size)> {
  var visit = @visits[first], arrival = visit.step, path = List<(Visit, Size)>()
  loop {
    path.push((visit, arrival))
    arrival = match visit.change {
      :come_up => return path
      :walk(id) => visit.step + @network.ways[id].travel_steps
      :cancel_walk(id) => visit.step - @network.ways[id].travel_steps
    }

    visit = @visits[visit.next]
  }
}

// Sends as many as fit along the path from this visit to the exit, and returns how many that is.
// They're people who would have stayed at the visit's place for ever.
fn Schedule.augment(edit self, first: Size) -> Int {
  start = @visits[first]
  path = @path_from(first)
  var people = @staying[start.place].least(start.step, none)
  for (Visit { place, step, change, .. }, arrival) in path {
    if step < arrival { people = min(people, @staying[place].least(step, arrival)) }
    people = match change {
      :come_up => people
      :walk(id) => min(people, @network.ways[id].capacity - @walking[id].at(step))
      :cancel_walk(id) => min(people, @walking[id].at(step - @network.ways[id].travel_steps))
    }
  }

  for at in reverse 1..path.size { @last_changes[path[at].0.place] = path[at - 1].0.change }
  @staying[start.place].add(-people, start.step, none)
  if @without_route(start.place) == 0 { @has_emptied_place = true }
  for (Visit { place, step, change, .. }, arrival) in path {
    if step < arrival { @staying[place].add(-people, step, arrival) }
    if arrival < step { @staying[place].add(people, arrival, step) }
    match change {
      :come_up => {}
      :walk(id) => @walking[id].add(step, people)
      :cancel_walk(id) => @walking[id].add(step - @network.ways[id].travel_steps, -people)
    }
  }

  people
}

// The search gives each direction of a passage the whole capacity. Wherever two people would meet
// head on, each can instead wait and take over the rest of the other's route, which delays nobody.
// After that, a passage is used in only one direction at a time.
fn Schedule.cancel_meetings(edit self) {
  for back in 1..@network.ways.size {
    forth = back - 1
    if @network.ways[forth].passage != @network.ways[back].passage { continue }
    travel_steps = @network.ways[forth].travel_steps
    for step in 0..@steps {
      (from, until) = (max(step - travel_steps, 0), step + travel_steps + 1)
      while @walking[forth].at(step) > 0 and @walking[back].last_used(from, until) is some(other) {
        meeting = min(@walking[forth].at(step), @walking[back].at(other))
        @walking[forth].add(step, -meeting)
        @walking[back].add(other, -meeting)
      }
    }
  }
}

fn Schedule.moves(self) -> List<Move> {
  var moves = List<Move>()
  for step in 0..@steps {
    for id, way in @network.ways {
      people = @walking[id].at(step)
      if people > 0 { moves.push(way.move(step, people)) }
    }
  }

  moves
}

// A quickest flow, and how many visits it took to find.
pub type Solution { pub readonly flow: Evacuation, work: Int }

pub fn solve(district: District, max_steps: Int) -> Evacuation {
  solve_like(district, max_steps, none).flow
}

// `similar` is for a district with the same places and passages, and changes no time or count. It
// saves most of the work if few people need another route. If many do, starting afresh is quicker.
pub fn solve_like(district: District, max_steps: Int, similar: read Solution?) -> Solution {
  // These hold because the answer is checked at the end, and not by a proof of the search.
  claim if succeeds { result.flow.is_real(district) }
  claim if succeeds {
    out_within(district, result.flow.moves, result.flow.steps(), district.places.size)
      == result.flow.reached
  }

  claim if succeeds { is_quickest(district, result.flow) }

  // So nothing that can be walked gets as many out a step sooner.
  claim every moves: [Move] {
    if succeeds and result.flow.steps() > 0 and can_be_walked(district, moves) {
      out_within(district, moves, result.flow.steps() - 1, district.places.size)
        < result.flow.reached
    }
  }

  var schedule = Schedule.new(district), underground = 0
  for at, has_way_out in district.has_way_out() {
    if has_way_out { underground += district.places[at].people }
  }

  // Each step reads through the later steps' adopted moves, some 64 in the time of one visit.
  allowed_work = similar.map(known => known.work / 8 - known.flow.steps().pow(2) / 64)
  if similar is some(known) { schedule.adopt(known.flow.moves) }

  // After each step, the places and steps that are spent form a minimum cut.
  var ceilings = Ceilings.new(district)
  while underground > 0 {
    if allowed_work is some(most) and schedule.work > most {
      return solve_like(district, max_steps, none)
    }

    if schedule.steps >= max_steps { fail TooManySteps.for_any_flow }
    ceilings.add(Cut { deadline: schedule.steps, beyond_until: copy schedule.spent_until })
    schedule.steps += 1
    for at, place in district.places {
      if not place.is_exit { continue }
      underground -= schedule.settle(at)
      while schedule.search(at) is some(found) { underground -= schedule.augment(found) }
    }
  }

  schedule.cancel_meetings()
  evacuation = audit(district, schedule.moves()) catch e {
    panic("the quickest flow failed its audit: {e}")
  }

  if not ceilings.are_met_by(evacuation) {
    panic("the cuts don't show that the flow is the quickest")
  }

  proof nobody_else_gets_out(district, evacuation)
  Solution { flow: evacuation, work: schedule.work }
}
