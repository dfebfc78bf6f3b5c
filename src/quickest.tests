import graph
import ./district { Passage, Place }
import ./plan
import ./samples

// The textbook model: the most people who can be out within this many steps, by a maximum flow on
// a network that's written out in full. It only suits districts that have the samples' unit pace.
fn most_people_out(district: District, steps: Int) -> Int {
  size = district.places.size
  (source, sink) = (steps * size, steps * size + 1)
  var edges = List<(Int, Int, Int)>()
  for step in 0..steps {
    for at, place in district.places {
      node = step * size + at
      if step == 0 { edges.push((source, node, place.people)) }
      if step + 1 < steps { edges.push((node, node + size, 1_000_000)) }
      if place.is_exit { edges.push((node, sink, 1_000_000)) }
    }

    for passage in district.passages {
      (width, arrival) = (passage.width.to_int(:down), step + passage.length.to_int(:down))
      if passage.is_closed or arrival >= steps { continue }
      edges.push((step * size + passage.from, arrival * size + passage.to, width))
      if not passage.is_one_way {
        edges.push((step * size + passage.to, arrival * size + passage.from, width))
      }
    }
  }

  network = graph.Network.from_edges(sink + 1, edges.map(edge => (edge.0, edge.1)))
    else panic("the edges join nodes")
  network.max_flow(source, sink, edges.map(edge => u32(edge.2))).total
}

test "at every step, as many are out as in the textbook model" (seed: u64) {
  district = samples.tangle(seed, 8)
  evacuation = solve(district, 1000).flow
  for steps in 0..=evacuation.steps() {
    expect evacuation.arrivals[..steps].sum() == most_people_out(district, steps)
  }

  // Whoever is cut off wouldn't get out with time for the longest walk, either.
  expect evacuation.reached == most_people_out(district, evacuation.steps() + 5 * 8)
}

// `solve` panics unless its cuts show that the flow is the quickest.
test "finds the quickest flow when walks and queues are long" (seed: u64) {
  var district = samples.tangle(seed, 8)
  district.places = district.places.map(place => Place { ..place, people: place.people * 10 })
  district.passages =
    district.passages.map(passage => Passage { ..passage, length: passage.length * 30 })
  expect solve(district, 10_000).flow.reached
    == 10 * solve(samples.tangle(seed, 8), 1000).flow.reached
}

test "starting from a similar district's flow changes no time and no count" (seed: u64) {
  set_time_limit(120s)
  district = each(samples.tangle(seed, 12), samples.grid(seed, 3, 3))

  // The work decides whether it gives up at once, partway or never.
  similar = Solution { flow: solve(district, 1000).flow, work: each(0, 300, 1_000_000_000) }
  for at, passage in district.passages {
    for changed in [
      Passage { ..passage, is_closed: not passage.is_closed },
      Passage { ..passage, width: passage.width + 2 },
      Passage { ..passage, width: 1, length: 3 },
    ] {
      var other = copy district
      other.passages[at] = changed
      afresh = solve(other, 1000).flow
      adapted = solve_like(other, afresh.steps(), similar).flow
      expect adapted.arrivals == afresh.arrivals and adapted.final_counts == afresh.final_counts
    }
  }
}

test "nobody meets anyone head on" (seed: u64) {
  district = samples.tangle(seed, 14)
  moves = solve(district, 1000).flow.moves
  for a in moves {
    expect not moves.any(b => {
      a.passage == b.passage and a.from == b.to and a.step <= b.step <= a.arrival_step(district)
    })
  }
}

test "a crowd splits between quick stairs and wide ones" {
  district = plan.parse("""
    step 1
    walking stairs speed=1 density=1
    area near people=10
    area far people=10
    exit a
    exit b
    corridor link far near length=1 width=9 one-way
    stairs quick near a length=1 width=1
    stairs slow near b length=4 width=2
    """)

  // After n steps, n - 1 have come up the quick stairs, and 2 × (n - 4) up the slow ones.
  expect solve(district, 10).flow.arrivals == [0, 1, 1, 1, 3, 3, 3, 3, 3, 2]
  expect solve(district, 9) fails :for_any_flow
}

test "it takes no time if nobody can leave" {
  evacuation = solve(plan.parse(each("", "exit a", "area a people=3\nexit b")), 0).flow
  expect evacuation.steps() == 0 and evacuation.reached == 0
}
