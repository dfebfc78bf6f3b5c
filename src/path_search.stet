// Searches a schedule for augmenting paths, each of which brings more people to an exit in its
// newest step.
import ./network { Way }
import ./path_hints { Hints }
import ./schedule { Change, Schedule, Stop }

// A place that the search has found. In `step`, `change` leads from it to the visit at `next`,
// which is one closer to the exit, and `depth` counts the changes from here to there.
//
// Anyone who's at the place before `until` can take that path: by waiting if they're early, or by
// standing in for someone who would have waited if they're late. So one visit covers all those
// steps, and a search that's led astray doesn't wade through them one by one.
type Visit { place: Size, step: Size, until: Size, change: Change, next: Size, depth: Size }

// The `until` of a visit to someone who has no route, and so would stay for ever.
const for_ever = 1 << 56

// The visit at this position still has to be followed up.
type Lead { priority: Int, at: Size }

// One search's working space, which is only kept so that the next can use its memory.
type Scratch {
  visits: List<Visit> = [],
  frontier: Heap<Lead> = Heap(),
  found_until: List<Size>,  // each place's earlier steps are spent, or in a visit
}

// All the searches of one schedule.
pub type PathSearch {
  // Nobody without a route can be brought to a place before this step. Adding routes and steps
  // never changes that, so later searches needn't look there again.
  pub readonly spent_until: List<Size>,

  pub readonly work: Int = 0,  // the visits in all the searches
  scratch: Scratch,
  hints: Hints,
}

pub fn PathSearch.new(place_count: Size) -> PathSearch {
  PathSearch {
    spent_until: List.filled(place_count, 0),
    scratch: Scratch { found_until: List.filled(place_count, 0) },
    hints: Hints.new(place_count),
  }
}

// Sends people along paths to this exit until no more can get there in the newest step, and returns
// how many that is.
pub fn PathSearch.fill_exit(edit self, edit schedule: Schedule, exit: Size) -> Int {
  var people = 0
  while @find_path(schedule, exit) is some(path) {
    people += schedule.augment(path)
    @hints.learn(schedule, path)
  }

  people
}

// Searches back from the exit in the newest step for a place where someone has no route yet.
fn PathSearch.find_path(edit self, schedule: Schedule, exit: Size) -> List<Stop>? {
  if @spent_until[exit] == schedule.steps { return none }

  for visit in @scratch.visits {
    @scratch.found_until[visit.place] = @spent_until[visit.place]
  }

  @scratch.visits.clear()
  @scratch.frontier.clear()
  @hints.refresh(schedule, @work)
  @visit(schedule, exit, schedule.steps - 1, :come_up, 0)

  while @scratch.frontier.pop((a, b) => a.priority < b.priority) is some(lead) {
    Visit { place, until, .. } = @scratch.visits[lead.at]
    if until == for_ever { return @scratch.path_from(schedule, lead.at) }

    // Otherwise a newer visit to the place covers this one's steps too.
    if until == @scratch.found_until[place] {
      @retrace(schedule, lead.at)
      @follow_up(schedule, lead.at)
    }
  }

  for visit in @scratch.visits {
    @spent_until[visit.place] = @scratch.found_until[visit.place]
  }

  none
}

fn PathSearch.visit(
  edit self,
  schedule: Schedule,
  place: Size,
  step: Size,
  change: Change,
  next: Size,
) {
  until = if schedule.staying[place].first_empty(step) is some(last) { last + 1 } else { for_ever }
  @scratch.found_until[place] = until
  depth = if @scratch.visits.is_empty() { 0 } else { @scratch.visits[next].depth + 1 }
  lead = Lead { priority: @hints.priority(place, until, depth), at: @scratch.visits.size }
  @scratch.frontier.push(lead, (a, b) => a.priority < b.priority)
  @scratch.visits.push(Visit { place, step, until, change, next, depth })
  @work += 1
}

// Visits the neighbor from which this change leads to the visit at `next` in time, at the latest
// step that will do. It returns false if there's no such step that hasn't been found already.
inline fn PathSearch.step_back(edit self, schedule: Schedule, next: Size, change: Change) -> Bool {
  Visit { place, until, .. } = @scratch.visits[next]
  since = @spent_until[place]
  match change {
    :come_up => panic("a path ends where it comes up")
    :walk(id) => {
      Way { from, travel_steps, .. } = schedule.network.ways[id]
      earliest = max(@scratch.found_until[from], since - travel_steps)
      start = schedule.walking[id].last_with_room(earliest, until - travel_steps) else return false
      @visit(schedule, from, start, change, next)
    }
    :cancel_walk(id) => {
      Way { to, travel_steps, .. } = schedule.network.ways[id]
      earliest = max(@scratch.found_until[to] - travel_steps, since)
      start = schedule.walking[id].last_used(earliest, until) else return false
      @visit(schedule, to, start + travel_steps, change, next)
    }
  }

  true
}

fn PathSearch.follow_up(edit self, schedule: Schedule, at: Size) {
  place = @scratch.visits[at].place
  for id in schedule.network.entering[place] { _ = @step_back(schedule, at, :walk(id)) }
  for id in schedule.network.leaving[place] { _ = @step_back(schedule, at, :cancel_walk(id)) }
}

// A new path mostly runs where earlier ones did, so this goes back along those as far as it can.
// The places that it passes are only followed up if that leads nowhere.
fn PathSearch.retrace(edit self, schedule: Schedule, first: Size) {
  var at = first
  while @scratch.visits[at].until < for_ever
      and @hints.last_changes[@scratch.visits[at].place] is some(change) {
    if not @step_back(schedule, at, change) { return }
    at = @scratch.visits.size - 1
  }
}

// The path from this visit to the exit.
fn Scratch.path_from(self, schedule: Schedule, first: Size) -> List<Stop> {
  var visit = @visits[first], arrival = visit.step, path = List<Stop>()
  loop {
    path.push(Stop { place: visit.place, arrival, step: visit.step, change: visit.change })
    arrival = match visit.change {
      :come_up => return path
      :walk(id) => visit.step + schedule.network.ways[id].travel_steps
      :cancel_walk(id) => visit.step - schedule.network.ways[id].travel_steps
    }

    visit = @visits[visit.next]
  }
}
