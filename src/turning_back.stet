// How a crowd moves under today's signs. Those who have turned back take room from those who
// haven't, which in turn delays when more turn back. So this goes a step at a time, where `crowd`
// can go a place at a time.
import ./district { District }
import ./evacuation { Evacuation, Move, audit }
import ./nearest_exit { nearest_exit_signs }
import ./network { Network, TooManySteps }
import ./signs { Signs }
import ./today { TodaysSigns }

// People who all follow the same signs.
type Group {
  signed_ways: List<Size?>,  // for each place, the way that they take
  waiting: List<Int>,        // how many are at each place

  // For each step to come, the places that some will reach in it, and how many.
  walking: Map<Int, List<(Size, Int)>> = Map(),
}

// How many enter each way in one step, and each passage from both ends together.
type Entering { by_way: List<Int>, by_passage: List<Int> }

fn Group.arrive(edit self, step: Int) {
  arrivals = @walking.swap_remove(step) else return
  for (place, people) in arrivals { @waiting[place] += people }
}

// Everyone sets out for whom those already entering leave room.
fn Group.set_out(edit self, network: Network, step: Int, edit entering: Entering) {
  for place in 0..@waiting.size {
    if @waiting[place] == 0 { continue }
    id = @signed_ways[place] else continue
    way = network.ways[id]
    people = min(@waiting[place], way.capacity - entering.by_passage[way.passage])
    @waiting[place] -= people
    @walking.get_or_insert(step + way.travel_steps, []).push((way.to, people))
    entering.by_way[id] += people
    entering.by_passage[way.passage] += people
  }
}

fn moves_under(district: District, unblocked: Signs, nearest: Signs, max_steps: Int) -> List<Move> {
  network = Network.of(district)
  var following = Group {
    signed_ways: network.signed_ways(unblocked),
    waiting: district.places.map(place => Int(place.people)),
  }

  var turned = Group {
    signed_ways: network.signed_ways(nearest),
    waiting: List.filled(district.places.size, 0),
  }

  // These places have a way out, but not by today's sign.
  blocked = List
    .filled_by(district.places.size, place => Size(place))
    .filter(place => nearest.at[place] is not none and unblocked.at[place] is none)

  var moves = List<Move>(), step = 0
  loop {
    following.arrive(step)
    turned.arrive(step)
    for place in blocked {
      turned.waiting[place] += replace(edit following.waiting[place], 0)
    }

    var entering = Entering {
      by_way: List.filled(network.ways.size, 0),
      by_passage: List.filled(district.passages.size, 0),
    }

    turned.set_out(network, step, edit entering)
    following.set_out(network, step, edit entering)
    for id, people in entering.by_way {
      if people > 0 { moves.push(network.ways[id].move(step, people)) }
    }

    // Nobody who has a way out waits beside an empty passage.
    if following.walking.is_empty() and turned.walking.is_empty() { return moves }
    step += 1
    if step >= max_steps { fail TooManySteps.for_todays_signs }
  }
}

// The evacuation in which everyone follows today's signs until they meet a blocked one, and the
// nearest-exit signs from then on.
pub fn follow(district: District, today: TodaysSigns, max_steps: Int) -> Evacuation {
  // This holds because the answer is checked at the end.
  claim if succeeds { result.is_real(district) }

  moves = moves_under(district, today.unblocked(district), nearest_exit_signs(district), max_steps)
  audit(district, moves) catch e { panic("the flow under today's signs failed its audit: {e}") }
}
