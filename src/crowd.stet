// How a crowd moves when everyone follows the signs. Each place has one way on, so the best that
// anyone can do is to take it as soon as there's room.
import ./district { District }
import ./evacuation { Evacuation, Move, audit }
import ./network { Network, TooManySteps }
import ./score { Score }
import ./signed_flow { is_kept_to, is_quickest_under, is_shown_quickest, keeps_to }
import ./signs { Sign, Signs }
import ./stream { Stream }
import ./walkable { out_within }

pub type Crowd {
  pub readonly network: Network,
  pub readonly signed_ways: List<Size?>,  // for each place, the way that its sign points along
  max_steps: Int,

  // For each place, its own people and all who come to it. A junction may have hundreds of shops,
  // so this is kept up to date, and not added up again for each turn.
  pub readonly coming: List<Stream>,
  flows: List<Stream>,  // for each place, who comes out at the far end of its signed way
}

pub fn Crowd.new(district: District, signs: Signs, max_steps: Int) -> Crowd {
  network = Network.of(district)
  signed_ways = network.signed_ways(signs)
  var crowd = Crowd {
    network,
    signed_ways,
    max_steps,
    coming: district.places.map(place => Stream.of(place.people)),
    flows: List.filled(district.places.size, Stream.of(0)),
  }

  for place in signs.farthest_first() {
    if crowd.signed_ways[place] is some(id) { _ = crowd.set_flow(place, crowd.flow_along(id)) }
  }

  crowd
}

fn Crowd.flow_along(self, id: Size) -> Stream {
  way = @network.ways[id]
  flow = @coming[way.from].along(way)
  if flow.steps() > @max_steps { fail TooManySteps.for_these_signs }
  flow
}

// A place's flow, and who came to the next place, before that flow was changed.
type Replaced { place: Size, flow: Stream, next: Size, coming: Stream }

fn Crowd.set_flow(edit self, place: Size, take flow: Stream) -> Replaced {
  next = @next_place(place) else panic("a place with a way out has a sign")
  now_coming = @coming[next].minus(@flows[place]).plus(flow)
  coming = replace(edit @coming[next], now_coming)
  Replaced { place, flow: replace(edit @flows[place], flow), next, coming }
}

// What it takes to undo a sign's turn: its old way, and all that was replaced since, in order.
pub type Undo { place: Size, way: Size?, replaced: List<Replaced> = [] }

// Points a place's sign along this way, which mustn't lead back to it. If emptying the district
// would then take too many steps, it returns none and leaves things as they were.
pub fn Crowd.turn_sign(edit self, id: Size) -> Undo? {
  place = @network.ways[id].from
  var undo = Undo { place, way: @signed_ways[place] }
  old_next = @next_place(place) else panic("a place with a way out has a sign")
  new_next = @network.ways[id].to
  meeting = @meeting_place(old_next, new_next)
  undo.replaced.push(@set_flow(place, Stream.of(0)))
  @signed_ways[place] = id
  {
    undo.replaced.push(@set_flow(place, @flow_along(id)))

    // Where the two routes have met, a queue often hides the turn from the rest of the way.
    @update_from(old_next, meeting, edit undo)
    @update_from(new_next, none, edit undo)
  } catch _ {
    @undo_turn(undo)
    return none
  }

  undo
}

pub fn Crowd.undo_turn(edit self, take undo: Undo) {
  @signed_ways[undo.place] = undo.way
  while undo.replaced.pop() is some(Replaced { place, flow, next, coming }) {
    @flows[place] = flow
    @coming[next] = coming
  }
}

// The first place that the signs lead to from both of these. It's none if they lead to two exits.
fn Crowd.meeting_place(self, one: Size, other: Size) -> Size? {
  var a = one, b = other
  lead = @signs_left(one) - @signs_left(other)
  for _ in 0..lead { a = try @next_place(a) }
  for _ in lead..0 { b = try @next_place(b) }
  while a != b { (a, b) = (try @next_place(a), try @next_place(b)) }
  a
}

fn Crowd.signs_left(self, start: Size) -> Int {
  var place = start, count = 0
  while @next_place(place) is some(next) { (place, count) = (next, count + 1) }
  count
}

// Works out the flows again from this place toward its exit, until one is unchanged or is at
// `stop`.
fn Crowd.update_from(edit self, start: Size, stop: Size?, edit undo: Undo) {
  var place = start
  while place != stop {
    id = @signed_ways[place] else return
    flow = @flow_along(id)
    if flow == @flows[place] { return }
    undo.replaced.push(@set_flow(place, flow))
    place = @network.ways[id].to
  }
}

pub fn Crowd.next_place(self, place: Size) -> Size? { @network.ways[try @signed_ways[place]].to }

pub fn Crowd.score(self) -> Score {
  var score = Score {}
  for exit in @network.exits { score = score.joined(Score.of(@coming[exit])) }
  score
}

fn Crowd.moves(self) -> List<Move> {
  var moves = List<Move>()
  for place, signed_way in @signed_ways {
    way = @network.ways[signed_way else continue]
    for step, people in @flows[place].by_step() {
      if people > 0 { moves.push(way.move(step - way.travel_steps, people)) }
    }
  }

  moves.sort_by(move => (move.step, move.passage))
  moves
}

// The evacuation in which everyone follows these signs.
pub fn follow(district: District, signs: Signs, max_steps: Int) -> Evacuation {
  // These hold because the answer is checked at the end.
  claim if succeeds { result.is_real(district) }
  claim if succeeds { keeps_to(signs, result.moves) }
  claim if succeeds { is_quickest_under(signs, district, result) }
  claim if succeeds {
    out_within(district, result.moves, result.steps(), district.places.size) == result.reached
  }

  moves = Crowd.new(district, signs, max_steps).moves()
  if not is_kept_to(signs, moves) { panic("the signed flow strays from its signs") }
  evacuation = audit(district, moves) catch e { panic("the signed flow failed its audit: {e}") }
  if not is_shown_quickest(signs, district, evacuation) {
    panic("the cuts don't show that the flow is as quick as its signs allow")
  }

  evacuation
}

pub fn signs_along(district: District, network: Network, signed_ways: [Size?]) -> Signs {
  proposed = signed_ways.map(signed_way => {
    way = network.ways[try signed_way]
    some(Sign { passage: way.passage, to: way.to })
  })

  Signs.of(district, proposed) else panic("the proposed signs failed their check")
}
