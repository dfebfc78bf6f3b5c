import random
import ./district { Pace, Passage, Seconds, Thousandths }
import ./model
import ./samples

// With these, many walks tie or differ by a thousandth of a second, and some take months.
const lengths: List<Thousandths> = [0.001, 1, 1, 2, 2, 3, 3.001, 7, 9, 10_000]
const speeds: List<Thousandths> = [0.001, 0.45, 1, 1, 1, 3, 3, 10_000]

test "at any step, each nearest-exit sign is the first passage that begins a shortest walk" (
  seed: u64,
  step: Seconds,
) {
  var rng = random.new(seed), district = District { ..samples.tangle(seed, 9), step }
  district.passages = district.passages.map(passage => Passage {
    ..passage,
    length: lengths[rng.below(lengths.size)],
    pace: Pace { speed: speeds[rng.below(speeds.size)], density: 1000 },
  })

  for place, sign in nearest_exit_signs(district).at {
    expect sign?.passage == model.shortest_walk(district, [place])?.first_passage
  }
}
