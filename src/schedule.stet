// The flow that quickest.stet builds up: who walks and who waits, in each step.
import ./district { District }
import ./evacuation { Move }
import ./network { Network }
import ./timeline { Timeline }
import ./traffic { Traffic }

// Anyone who has no route yet stays where they are, so this is always a schedule that can be
// walked.
pub type Schedule {
  pub readonly network: Network,
  pub readonly steps: Size = 0,
  pub readonly staying: List<Timeline>,  // for each place, how many stay on into the next step
  pub readonly walking: List<Traffic>,   // for each way, how many set out along it
}

// A change to the schedule that carries people from one place and step to another.
pub type Change =
  | come_up            // at the exit, where the path ends
  | walk(Size)         // along this way
  | cancel_walk(Size)  // back to where and when someone set out along this way

// A path gets to this place in the step `arrival`, and leaves it by `change` in `step`. If that's
// earlier, its people stand in for some who would have waited.
pub data Stop { place: Size, arrival: Size, step: Size, change: Change }

pub fn Schedule.new(district: District) -> Schedule {
  network = Network.of(district)
  walking = network.ways.map(way => Traffic.new(way.capacity))
  Schedule { network, staying: district.places.map(place => Timeline.of(place.people)), walking }
}

pub fn Schedule.add_step(edit self) { @steps += 1 }

pub fn Schedule.without_route(self, place: Int) -> Int { @staying[place].in_the_end() }

// Makes as much of each move as this district has room and people for. They're in order of step.
pub fn Schedule.adopt(edit self, moves: [Move]) {
  for move in moves {
    id = @network.leaving[move.from].first_where(way => @network.ways[way].passage == move.passage)
      else continue
    way = @network.ways[id]
    people = min(min(move.people, way.capacity), @staying[move.from].at(move.step))
    @walking[id].add(move.step, people)
    @staying[move.from].add(-people, move.step, none)
    @staying[move.to].add(people, move.step + way.travel_steps, none)
  }
}

// Counts those whom adopted moves bring to this exit in the newest step as having a route.
pub fn Schedule.settle(edit self, exit: Size) -> Int {
  people = @staying[exit].at(@steps - 1)
  @staying[exit].add(-people, @steps - 1, none)
  people
}

// Sends as many as fit along a path to an exit, and returns how many that is. They're people who
// would have stayed at its first stop for ever.
pub fn Schedule.augment(edit self, path: [Stop]) -> Int {
  start = path[0]
  var people = @staying[start.place].least(start.step, none)
  for Stop { place, arrival, step, change } in path {
    if step < arrival { people = min(people, @staying[place].least(step, arrival)) }
    people = match change {
      :come_up => people
      :walk(id) => min(people, @network.ways[id].capacity - @walking[id].at(step))
      :cancel_walk(id) => min(people, @walking[id].at(step - @network.ways[id].travel_steps))
    }
  }

  @staying[start.place].add(-people, start.step, none)
  for Stop { place, arrival, step, change } in path {
    if step < arrival { @staying[place].add(-people, step, arrival) }
    if arrival < step { @staying[place].add(people, arrival, step) }
    match change {
      :come_up => {}
      :walk(id) => @walking[id].add(step, people)
      :cancel_walk(id) => @walking[id].add(step - @network.ways[id].travel_steps, -people)
    }
  }

  people
}

// The search gives each direction of a passage the whole capacity. Wherever two people would meet
// head on, each can instead wait and take over the rest of the other's route, which delays nobody.
// After that, a passage is used in only one direction at a time.
pub fn Schedule.cancel_meetings(edit self) {
  for back in 1..@network.ways.size {
    forth = back - 1
    if @network.ways[forth].passage != @network.ways[back].passage { continue }
    travel_steps = @network.ways[forth].travel_steps
    for step in 0..@steps {
      (from, until) = (max(step - travel_steps, 0), step + travel_steps + 1)
      while @walking[forth].at(step) > 0 and @walking[back].last_used(from, until) is some(other) {
        meeting = min(@walking[forth].at(step), @walking[back].at(other))
        @walking[forth].add(step, -meeting)
        @walking[back].add(other, -meeting)
      }
    }
  }
}

pub fn Schedule.moves(self) -> List<Move> {
  var moves = List<Move>()
  for step in 0..@steps {
    for id, way in @network.ways {
      people = @walking[id].at(step)
      if people > 0 { moves.push(way.move(step, people)) }
    }
  }

  moves
}
