// The district as the solvers see it: the directions in which people can really walk.
import graph
import ./district { District }
import ./evacuation { Move }
import ./signs { Signs }

// One direction of an open passage.
pub data Way { passage: Size, from: Size, to: Size, capacity: Int, travel_steps: Size }

pub fn Way.move(self, step: Size, people: Size) -> Move {
  Move { step, passage: @passage, from: @from, to: @to, people }
}

// `leaving` and `entering` list each place's ways, by their positions in `ways`.
pub data Network {
  ways: List<Way>,
  leaving: List<List<Size>>,
  entering: List<List<Size>>,
  exits: List<Int>,
}

// The ways are in the order of their passages. None leaves an exit, or leads to a cut-off place.
pub fn Network.of(district: District) -> Network {
  has_way_out = district.has_way_out()
  no_ways = List.filled(district.places.size, List<Size>())
  var network = Network { ways: [], leaving: no_ways, entering: no_ways, exits: [] }
  for at, place in district.places {
    if place.is_exit { network.exits.push(at) }
  }

  for at, passage in district.passages {
    for (from, to) in [(passage.from, passage.to), (passage.to, passage.from)] {
      if not passage.leads(from, to) or district.places[from].is_exit or not has_way_out[to] {
        continue
      }

      network.leaving[from].push(network.ways.size)
      network.entering[to].push(network.ways.size)
      network.ways.push(Way {
        passage: at,
        from,
        to,
        capacity: passage.capacity(district.step),
        travel_steps: passage.travel_steps(district.step),
      })
    }
  }

  network
}

// For each place, the way that its sign points along.
pub fn Network.signed_ways(self, signs: Signs) -> List<Size?> {
  var signed_ways = List<Size?>.filled(@leaving.size, none)
  for id, way in @ways {
    if signs.at[way.from] is some(sign) and sign.passage == way.passage {
      signed_ways[way.from] = id
    }
  }

  signed_ways
}

// For each place, the way that begins its walk of fewest steps to an exit, if it has a walk that
// doesn't pass the place to avoid.
pub fn Network.shortest_ways_out(self, avoiding: Size) -> List<Size?> {
  ids = List.filled_by(@ways.size, id => Size(id)).filter(id => @ways[id].from != avoiding)
  backward = graph.Network.from_edges(
    @leaving.size,
    ids.map(id => (Int(@ways[id].to), Int(@ways[id].from))),
  ) else panic("each way joins two places")

  // allow(slow-guard): checking the exits costs less than the search does
  paths = backward.shortest_paths(@exits, ids.map(id => u32(@ways[id].travel_steps)))
  List.filled_by(@leaving.size, place => paths.last_step(place).map(((_, edge)) => ids[edge]))
}

// For each place, the fewest steps that it takes to walk there from any of these, if anyone can.
pub fn Network.steps_from(self, starts: [Int]) -> List<Int?> {
  forward = graph.Network.from_edges(@leaving.size, @ways.map(way => (Int(way.from), Int(way.to))))
    else panic("each way joins two places")

  // allow(slow-guard): checking the starts costs less than the search does
  paths = forward.shortest_paths(starts, @ways.map(way => u32(way.travel_steps)))
  List.filled_by(@leaving.size, place => paths.cost(place))
}

// The ways that a place's sign could point along, or nothing if it has only one. A way into a dead
// end, such as a shop with one door, doesn't count.
pub fn Network.real_choices(self, place: Size) -> List<Size> {
  choices = @leaving[place].filter(id => not @is_dead_end(@ways[id]))
  if choices.size > 1 { choices } else { [] }
}

fn Network.is_dead_end(self, way: Way) -> Bool {
  onward = @leaving[way.to]
  not onward.is_empty() and onward.all(id => @ways[id].to == way.from)
}

// Time and memory grow with the number of steps, so the caller of each solver says when to give up.
pub type TooManySteps = for_any_flow | for_these_signs | for_todays_signs
