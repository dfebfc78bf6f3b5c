// Finds the best signs by trying them all, which only suits a small district. Its 24 passages allow
// some hundreds of thousands of sets of signs.
//
// Signs are chosen one at a time, where people have come to a place that has none yet. Until then
// those people count as being out. Walking on, or sharing a passage with others, can only delay
// them, so a choice is given up as soon as it's no better than the best so far.
import ./crowd { Crowd }
import ./district { District }
import ./network { Network }
import ./score { Score }
import ./signs { Signs }
import ./stream { Stream }

// Among signs with the same score, those are best under which everyone's walks add up to least.
type Cost { score: Score = Score {}, walked: i128 = 0 }

Cost is Ordered

type Search {
  network: read Network,
  choices: List<(Size, List<Size>)> = [],  // each place that has a choice, and its ways
  chosen: List<Size?>,                     // each place's signed way, if it has one yet
  arriving: List<Stream>,                  // each place's own people, and all who come to it
  best: List<Size?>? = none,
  best_cost: Cost,
}

// The best signs there are, or none if the known signs' `score` can't be beaten. A place that
// nobody passes keeps its known sign.
pub fn beating(district: District, known: Signs, score: Score, max_steps: Int) -> Signs? {
  start = Crowd.new(district, known, max_steps)
  Crowd { network, signed_ways, .. } = start
  var search = Search {
    network,
    chosen: List.filled(district.places.size, none),
    arriving: district.places.map(place => Stream.of(place.people)),
    best_cost: Cost { score },
  }

  var cost = Cost {}
  for place in known.farthest_first() {
    choices = network.real_choices(place)
    if choices.is_empty() and not district.places[place].is_exit {
      // The known sign is the only one there can be, and a place without one is cut off.
      id = signed_ways[place] else continue
      search.chosen[place] = id
      search.arriving[network.ways[id].to] = search.joined(id)
      continue
    }

    if not choices.is_empty() { search.choices.push((place, choices)) }
    cost.score = cost.score.joined(Score.of(search.arriving[place]))
  }

  search.choose(cost)
  best = try search.best
  ways = List.filled_by(best.size, place => best[place] else signed_ways[place])
  crowd.signs_along(district, network, ways)
}

// Who comes to a way's far end, once the people at its near end take it too.
fn Search.joined(self, id: Size) -> Stream {
  way = @network.ways[id]
  @arriving[way.to].plus(@arriving[way.from].along(way))
}

// Tries each way from the busiest place that has no sign yet. `cost` is that of the signs so far.
fn Search.choose(edit self, cost: Cost) {
  if cost >= @best_cost { return }

  var busiest = 0, most = 0
  for at, (place, _) in @choices {
    if @chosen[place] is none and @arriving[place].people() > most {
      (busiest, most) = (at, @arriving[place].people())
    }
  }

  if most == 0 {
    (@best, @best_cost) = (some(copy @chosen), cost)
    return
  }

  (place, ids) = @choices[busiest]

  // These people no longer count as being out when they get here.
  score = cost.score.without(@arriving[place])
  for id in copy ids {
    if @leads_to(id, place) { continue }
    @chosen[place] = id
    @send(most, id, @joined(id), Cost { ..cost, score })
    @chosen[place] = none
  }
}

// More people take this way, so that `arriving` now come to its far end. This follows them as far
// as the signs go, tries all the choices that are left, and then takes them away again.
fn Search.send(edit self, people: Int, id: Size, take arriving: Stream, take cost: Cost) {
  place = @network.ways[id].to
  cost.walked += i128(people) * @network.ways[id].travel_steps
  before = replace(edit @arriving[place], arriving)
  if @chosen[place] is some(next) {
    @send(people, next, @joined(next).minus(before.along(@network.ways[next])), cost)
  } else {
    cost.score = cost.score.without(before).joined(Score.of(@arriving[place]))
    @choose(cost)
  }

  @arriving[place] = before
}

// Whether someone who takes this way, and then follows the signs so far, ends up at the place.
fn Search.leads_to(self, id: Size, place: Size) -> Bool {
  var here = @network.ways[id].to
  while @chosen[here] is some(next) { here = @network.ways[next].to }
  here == place
}
