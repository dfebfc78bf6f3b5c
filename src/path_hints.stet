// What steers the search for paths. Hints decide how soon it ends, and which of the equally quick
// flows it finds. They never change a time or a count, so it's fine for them to be out of date.
import ./schedule { Change, Schedule, Stop }

pub type Hints {
  // For each place, the change that led to it on the latest path that passed it.
  pub readonly last_changes: List<Change?>,

  // How many steps' walk each place was from someone without a route, and the searches' work when
  // that was measured.
  distances: List<Int> = [],
  work_at_measuring: Int = 0,
  has_emptied_place: Bool = false,  // since then
}

pub fn Hints.new(place_count: Size) -> Hints {
  Hints { last_changes: List.filled(place_count, none) }
}

// A search first follows up the visits that could get to someone without a route with the most
// steps to spare, with a slight pull toward those people and toward short paths. Heading for the
// nearest people, whatever the step, takes several times as long.
pub fn Hints.priority(self, place: Size, until: Size, depth: Size) -> Int {
  distance = @distances[place]
  spare_steps = until - distance
  -6 * spare_steps + 2 * distance + 3 * depth
}

// Takes note of a path that people have just been sent along.
pub fn Hints.learn(edit self, schedule: Schedule, path: [Stop]) {
  for at in reverse 1..path.size { @last_changes[path[at].place] = path[at - 1].change }
  if schedule.without_route(path[0].place) == 0 { @has_emptied_place = true }
}

// Measures the distances if they may have changed. That takes a look at every place, so it waits
// until the searches have made as many visits.
pub fn Hints.refresh(edit self, schedule: Schedule, work: Int) {
  place_count = schedule.staying.size
  is_due = @has_emptied_place and work - @work_at_measuring > place_count
  if not @distances.is_empty() and not is_due { return }

  starts =
    List.filled_by(place_count, place => place).filter(place => schedule.without_route(place) > 0)
  steps = schedule.network.steps_from(starts)
  beyond_reach = steps.filter_map(distance => distance).max() else 0
  @distances = steps.map(distance => distance else beyond_reach)
  (@work_at_measuring, @has_emptied_place) = (work, false)
}
