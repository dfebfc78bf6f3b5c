type Few = Int where 0 <= it <= 6
type Small = Int where 1 <= it <= 4

fn stream_of(counts: [Few]) -> Stream {
  var stream = Stream {}
  for people in counts { stream.add(people, 1) }
  stream.plus(Stream {})  // This drops any empty steps at the end.
}

fn way_with(capacity: Int, travel_steps: Size) -> Way {
  Way { passage: 0, from: 0, to: 1, capacity, travel_steps }
}

// The step in which each person passes, counted from 1.
fn Stream.times(self) -> List<Int> {
  var times = List<Int>(), from = 0
  for run in @runs {
    for step in from..run.until { times.grow_by(run.people, step + 1) }
    from = run.until
  }

  times
}

test "streams are joined, parted and added up as their people are" (a: List<Few>, b: List<Few>) {
  both = stream_of(a).plus(stream_of(b))
  times = (stream_of(a).times() + stream_of(b).times()).sorted()
  expect both.times() == times
  expect both.minus(stream_of(b)) == stream_of(a)
  expect both.people() == a.sum() + b.sum()
  expect both.steps() == (times.last() else 0) and both.person_steps() == times.sum()
  powers = times.sum(step => F64(step).powi(6))
  expect (both.sixth_powers() - powers).abs() <= powers * 1e-12
  expect both.by_step() == List.filled_by(both.steps(), at => times.count(step => step == at + 1))
}

test "each person enters a way in the first step that has room" (
  counts: List<Few>,
  capacity: Small,
  travel_steps: Small,
) {
  var entered = stream_of(counts).times()
  for at in capacity..entered.size { entered[at] = max(entered[at], entered[at - capacity] + 1) }

  out = stream_of(counts).along(way_with(capacity, travel_steps))
  expect out.times() == entered.map(step => step + travel_steps)
  expect out.steps() == (out.times().last() else 0)
}

test "the largest crowds, capacities and walks take few runs, and don't overflow" {
  slow = Stream.of(1_000_000_000).along(way_with(1, 10_000_000))
  out = slow.along(way_with(10_000_000_000_000_000, 10_000_000))
  expect out.runs.size == 2 and out.steps() == 1_020_000_000
  expect out.person_steps() == 520_000_000_500_000_000
  expect Stream.of(0) == Stream {}
}
