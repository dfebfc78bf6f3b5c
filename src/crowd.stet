// How a crowd moves when everyone follows the signs. Each place has one way on, so the best that
// anyone can do is to take it as soon as there's room.
import ./district { District }
import ./evacuation { Evacuation, Move, audit }
import ./network { Network, TooManySteps }
import ./signed_flow { is_kept_to, is_quickest_under, is_shown_quickest, keeps_to }
import ./signs { Sign, Signs }
import ./stream { Stream }
import ./walkable { can_be_walked, out_within }

pub type Crowd {
  pub readonly network: Network,
  pub readonly signed_ways: List<Size?>,  // for each place, the way that its sign points along
  people: List<Int>,
  max_steps: Int,

  // For each place, who comes out at the far end of its signed way. At a place with no sign, such
  // as an exit, it's who arrives.
  pub readonly flows: List<Stream>,
}

pub fn Crowd.new(district: District, signs: Signs, max_steps: Int) -> Crowd {
  network = Network.of(district)
  signed_ways = network.signed_ways(signs)
  var crowd = Crowd {
    network,
    signed_ways,
    people: district.places.map(place => Int(place.people)),
    max_steps,
    flows: List.filled(district.places.size, Stream.of(0)),
  }

  for place in signs.farthest_first() { crowd.flows[place] = crowd.flow_at(place) }
  crowd
}

// Works out a place's flow from those of the places whose signs point to it.
fn Crowd.flow_at(self, place: Size) -> Stream {
  var coming = Stream.of(@people[place])
  for id in @network.entering[place] {
    from = @network.ways[id].from
    if @signed_ways[from] == id { coming = coming.plus(@flows[from]) }
  }

  flow = coming.along(@network.ways[@signed_ways[place] else return coming])
  if flow.steps() > @max_steps { fail TooManySteps.for_these_signs }
  flow
}

// What it takes to turn a sign back: its old way, and each flow that was replaced since, in order.
pub type Undo { place: Size, way: Size?, flows: List<(Size, Stream)> = [] }

// Points a place's sign along this way, which mustn't lead back to it. If emptying the district
// would then take too many steps, it returns none and leaves things as they were.
pub fn Crowd.turn_sign(edit self, id: Size) -> Undo? {
  place = @network.ways[id].from
  var undo = Undo { place, way: @signed_ways[place] }
  old_next = @next_place(place) else panic("a place with a way out has a sign")
  new_next = @network.ways[id].to
  meeting = @meeting_place(old_next, new_next)
  @signed_ways[place] = id
  {
    // Where the two routes have met, a queue often hides the turn from the rest of the way.
    undo.flows.push((place, replace(edit @flows[place], @flow_at(place))))
    @update_from(old_next, meeting, edit undo)
    @update_from(new_next, none, edit undo)
  } catch _ {
    @turn_back(undo)
    return none
  }

  undo
}

pub fn Crowd.turn_back(edit self, take undo: Undo) {
  @signed_ways[undo.place] = undo.way
  while undo.flows.pop() is some((place, flow)) { @flows[place] = flow }
}

// The first place that the signs lead to from both of these. It's none if they lead to two exits.
fn Crowd.meeting_place(self, one: Size, other: Size) -> Size? {
  var a = one, b = other
  lead = @signs_left(one) - @signs_left(other)
  for _ in 0..lead { a = try @next_place(a) }
  for _ in lead..0 { b = try @next_place(b) }
  while a != b { (a, b) = (try @next_place(a), try @next_place(b)) }
  a
}

fn Crowd.signs_left(self, start: Size) -> Int {
  var place = start, count = 0
  while @next_place(place) is some(next) { (place, count) = (next, count + 1) }
  count
}

// Works out the flows again from this place toward its exit, until one is unchanged or is at
// `stop`.
fn Crowd.update_from(edit self, start: Size, stop: Size?, edit undo: Undo) {
  var place = start
  while place != stop {
    flow = @flow_at(place)
    if flow == @flows[place] { return }
    undo.flows.push((place, replace(edit @flows[place], flow)))
    place = @next_place(place) else return
  }
}

pub fn Crowd.next_place(self, place: Size) -> Size? { @network.ways[try @signed_ways[place]].to }

fn Crowd.moves(self) -> List<Move> {
  var moves = List<Move>()
  for place, signed_way in @signed_ways {
    way = @network.ways[signed_way else continue]
    for step, people in @flows[place].by_step() {
      if people > 0 { moves.push(way.move(step - way.travel_steps, people)) }
    }
  }

  moves.sort_by(move => (move.step, move.passage))
  moves
}

// The evacuation in which everyone follows these signs.
pub fn follow(district: District, signs: Signs, max_steps: Int) -> Evacuation {
  // These hold because the answer is checked at the end.
  claim if succeeds { can_be_walked(district, result.moves) }
  claim if succeeds { result.counts_everyone_once(district) }
  claim if succeeds { result.leaves_only_the_trapped(district) }
  claim if succeeds { result.times_its_moves(district) }
  claim if succeeds { keeps_to(signs, result.moves) }
  claim if succeeds { is_quickest_under(signs, district, result) }
  claim if succeeds {
    out_within(district, result.moves, result.steps(), district.places.size) == result.reached
  }

  moves = Crowd.new(district, signs, max_steps).moves()
  if not is_kept_to(signs, moves) { panic("the signed flow strays from its signs") }
  evacuation = audit(district, moves) catch e { panic("the signed flow failed its audit: {e}") }
  if not is_shown_quickest(signs, district, evacuation) {
    panic("the cuts don't show that the flow is as quick as its signs allow")
  }

  evacuation
}

pub fn signs_along(district: District, network: Network, signed_ways: [Size?]) -> Signs {
  proposed = signed_ways.map(signed_way => {
    way = network.ways[try signed_way]
    some(Sign { passage: way.passage, to: way.to })
  })

  Signs.of(district, proposed) else panic("the proposed signs failed their check")
}
