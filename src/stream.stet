// How many people pass a point in each step, as runs of equal steps. A queue is one run however
// long it lasts, so the work doesn't grow with the size of a crowd or the length of its walk.
//
// Three types keep a count for each step, since each is quick at another job:
// - A Stream ends with its last person, and is worked on whole: joined, parted or sent along a way.
//   It suits a crowd under signs, where turning one sign changes every step.
// - A Timeline goes on for ever, and is changed in place, a stretch of steps at a time. It suits
//   those who wait at a place in the quickest flow, where one path changes a long wait.
// - Traffic has an entry for every step, and is changed one step at a time. It suits those who set
//   out along a way in the quickest flow, where the search asks which step still has room.
import ./network { Way }

// This many pass in each step, from the end of the run before.
type Run { people: Int, until: Int }

// The last run is never one of nobody.
pub type Stream { runs: List<Run> = [] }

// They all come in the first step.
pub fn Stream.of(people: Int) -> Stream {
  var stream = Stream {}
  if people > 0 { stream.add(people, 1) }
  stream
}

// The steps until the last person has passed.
pub fn Stream.steps(self) -> Int { @runs.last()?.until else 0 }

pub fn Stream.people(self) -> Int {
  var people = 0, from = 0
  for run in @runs {
    people += run.people * (run.until - from)
    from = run.until
  }

  people
}

// The steps until each person has passed, added up.
pub fn Stream.person_steps(self) -> i128 {
  var twice = i128(0), from = 0
  for run in @runs {
    twice += i128(run.people * (run.until - from)) * (from + 1 + run.until)
    from = run.until
  }

  twice / 2
}

// The same with each person's steps raised to the sixth power, so that the last count most.
pub fn Stream.sixth_powers(self) -> F64 {
  var total = 0.0, earlier = 0.0
  for run in @runs {
    // This is 1⁶ + 2⁶ + … + n⁶, by Faulhaber's formula.
    n = F64(run.until)
    so_far = (6.0 * n.powi(7) + 21.0 * n.powi(6) + 21.0 * n.powi(5) - 7.0 * n.powi(3) + n) / 42.0
    total += F64(run.people) * (so_far - earlier)
    earlier = so_far
  }

  total
}

// How many pass in each step, up to the last person's.
pub fn Stream.by_step(self) -> List<Int> {
  var counts = List<Int>()
  for run in @runs { counts.grow_to(run.until, run.people) }
  counts
}

fn Stream.add(edit self, people: Int, steps: Int) {
  if steps == 0 { return }
  until = @steps() + steps
  if @runs.last()?.people == people { @runs.pop() }
  @runs.push(Run { people, until })
}

// Both streams together.
pub fn Stream.plus(self, other: Stream) -> Stream { @plus_times(1, other) }

// What's left without a part of this stream.
pub fn Stream.minus(self, part: Stream) -> Stream { @plus_times(-1, part) }

fn Stream.plus_times(self, factor: Int, other: Stream) -> Stream {
  ended = Run { people: 0, until: max(@steps(), other.steps()) }
  var sum = Stream {}, mine = 0, theirs = 0
  sum.runs.reserve(@runs.size + other.runs.size)
  while sum.steps() < ended.until {
    a = @runs.get(mine) else ended
    b = other.runs.get(theirs) else ended
    sum.add(a.people + factor * b.people, min(a.until, b.until) - sum.steps())
    if a.until <= b.until { mine += 1 }
    if b.until <= a.until { theirs += 1 }
  }

  if sum.runs.last()?.people == 0 { sum.runs.pop() }
  sum
}

// How they come out at the far end of a way, if each enters it as soon as there's room.
pub fn Stream.along(self, way: Way) -> Stream {
  var out = Stream {}, queue = 0, from = 0
  if @runs.is_empty() { return out }

  out.add(0, way.travel_steps)
  for run in @runs {
    var steps = run.until - from
    from = run.until

    // The way is full until its spare room has taken up the queue.
    spare = way.capacity - run.people
    full_steps = if spare > 0 { min(queue / spare, steps) } else { steps }
    out.add(way.capacity, full_steps)
    queue -= spare * full_steps
    steps -= full_steps
    if steps > 0 {
      out.add(run.people + queue, 1)
      out.add(run.people, steps - 1)
      queue = 0
    }
  }

  out.add(way.capacity, queue / way.capacity)
  if queue % way.capacity > 0 { out.add(queue % way.capacity, 1) }
  out
}
