// A plain model of people who follow the printed signs, written from README.md and NOTES.md alone.
// It calls none of the program's functions, and its times in steps only suit the samples' unit
// pace.
import ./district { District, Passage }
import ./signs { Sign }

pub fn plan_text(district: District) -> Text {
  var text = "step {district.step}\n"
  for place in district.places {
    text.add(
      if place.is_exit {
        "exit {place.name}\n"
      } else {
        "area {place.name} people={place.people}\n"
      }
    )
  }

  for passage in district.passages {
    ends = "{district.places[passage.from].name} {district.places[passage.to].name}"
    text.add("{passage.kind.name} {passage.name} {ends} speed=1 density=1")
    text.add(" length={passage.length.text()} width={passage.width.text()}")
    if passage.is_one_way { text.add(" one-way") }
    text.add(if passage.is_closed { " closed\n" } else { "\n" })
  }

  for place in district.places {
    passage = district.passages[place.sign else continue]
    text.add("sign {place.name} {passage.name}\n")
  }

  text
}

// Where the passage takes someone from this place, if they may use it.
pub fn far_end(passage: Passage, place: Size) -> Size? {
  if passage.is_closed { return none }
  if passage.from == place { return passage.to }
  if passage.to == place and not passage.is_one_way { passage.from } else { none }
}

fn steps_to_walk(district: District, passage: Passage) -> Int {
  passage.length.to_int(:down).ceil_div(district.step)
}

pub fn places_with_a_way_out(district: District) -> Set<Size> {
  var found = Set<Size>()
  for _ in district.places {
    for at, place in district.places {
      if place.is_exit
          or district.passages.any(
            passage => far_end(passage, at) is some(end) and found.has(end)
          ) {
        found.add(at)
      }
    }
  }

  found
}

pub data Walk { milliseconds: Int, first_passage: Size }

// Tries every walk to the street from the last of these places that avoids the others. Of equally
// short ones, it returns the one whose passage is first in the plan.
pub fn shortest_walk(district: District, passed: [Size]) -> Walk? {
  place = passed[passed.size - 1]
  if district.places[place].is_exit { return none }

  var walks = List<Walk>()
  for first_passage, passage in district.passages {
    next = far_end(passage, place) else continue
    if passed.has(next) { continue }
    var milliseconds = (1000 * passage.length.units).ceil_div(passage.pace.speed.units)
    if not district.places[next].is_exit {
      milliseconds += (shortest_walk(district, copy passed + [next]) else continue).milliseconds
    }

    walks.push(Walk { milliseconds, first_passage })
  }

  walks.min_by(walk => (walk.milliseconds, walk.first_passage))
}

// Where one person comes up, and the second at which that step ends.
pub data Arrival { exit: Size, seconds: Int }

// The times for half, 90% and all, as the report prints them. The arrivals are in order.
pub fn row_of_times(arrivals: [Arrival]) -> List<Text> {
  [50, 90, 100].map(percent => {
    seconds = arrivals[(arrivals.size * percent).ceil_div(100) - 1].seconds
    "{seconds / 60}:{(seconds % 60).zero_pad(2)}"
  })
}

// `moves` has the lines of `--show signed`, in any order.
pub data Outcome { arrivals: List<Arrival>, moves: List<Text> }

type Person { place: Size, ready_at: Int = 0, has_turned_back: Bool = false }

// Moves one person at a time, and lists them in the order in which they come up. `signs` has the
// passage to take from each place that has a way out.
pub fn walk_out(district: District, signs: Map<Size, Passage>) -> Outcome {
  var people = List<Person>(), arrivals = List<Arrival>(), moves = List<Text>(), step = 0
  for place, _ in signs {
    people.grow_by(district.places[place].people, Person { place })
  }

  while arrivals.size < people.size {
    expect step < 1000
    var entered = List.filled(district.places.size, 0)
    for edit person in people {
      if district.places[person.place].is_exit {
        if person.ready_at == step {
          arrivals.push(Arrival { exit: person.place, seconds: (step + 1) * district.step })
        }

        continue
      }

      passage = signs[person.place]
      is_full = entered[person.place] == passage.width.to_int(:down) * district.step
      if person.ready_at > step or is_full { continue }
      entered[person.place] += 1
      person = Person {
        place: far_end(passage, person.place) else panic("the sign points a way that's barred"),
        ready_at: step + steps_to_walk(district, passage),
      }
    }

    for from, passage in signs {
      to = far_end(passage, from) else continue
      if entered[from] == 0 { continue }
      ends = "{district.places[from].name},{district.places[to].name}"
      arrival_step = step + 1 + steps_to_walk(district, passage)
      moves.push("{step + 1},{passage.name},{ends},{entered[from]},{arrival_step}")
    }

    step += 1
  }

  Outcome { arrivals, moves }
}

fn nearest_passages(district: District) -> List<Size?> {
  List.filled_by(district.places.size, at => shortest_walk(district, [at])?.first_passage)
}

// The passage on today's sign at each place.
pub fn todays_passages(planned: District) -> List<Size?> {
  nearest = nearest_passages(planned)
  List.filled_by(nearest.size, at => planned.places[at].sign else nearest[at])
}

pub fn has_circle(planned: District) -> Bool {
  today = todays_passages(planned)
  for start in 0..planned.places.size {
    var place = start, passed = Set<Size>()
    while today[place] is some(at) and far_end(planned.passages[at], place) is some(next) {
      if passed.has(place) { return true }
      passed.add(place)
      place = next
    }
  }

  false
}

// The passage on the repaired sign at each place that has a way out. `district` is `planned` after
// `--close`.
pub fn repaired_passages(planned: District, district: District) -> Map<Size, Passage> {
  today = todays_passages(planned)
  way_out = places_with_a_way_out(district)
  var signs = Map<Size, Passage>(), nearest = Map<Size, Passage>()
  for place, first in nearest_passages(district) {
    nearest[place] = district.passages[first else continue]
    passage = district.passages[today[place] else panic("there's no sign")]
    is_open = far_end(passage, place) is some(next) and way_out.has(next)
    signs[place] = if is_open { passage } else { nearest[place] }
  }

  loop {
    circling = signs.keys().filter(place => leads_back(signs, place))
    if circling.is_empty() { return signs }
    for place in circling { signs[place] = nearest[place] }
  }
}

fn leads_back(signs: Map<Size, Passage>, start: Size) -> Bool {
  var place = start
  for _ in 0..signs.size {
    passage = signs.get(place) else return false
    place = far_end(passage, place) else panic("the way is barred")
    if place == start { return true }
  }

  false
}

// `moves` has the lines of `--show today` in order, and `turned_back` a count for each place.
pub data TodaysOutcome { arrivals: List<Arrival>, moves: List<Text>, turned_back: List<Int> }

// Like `walk_out`, under today's signs. `district` is `planned` after `--close`.
pub fn walk_out_today(planned: District, district: District) -> TodaysOutcome {
  today = todays_passages(planned)
  nearest = nearest_passages(district)
  way_out = places_with_a_way_out(district)
  var people = List<Person>(), arrivals = List<Arrival>(), moves = List<Text>(), step = 0
  var turned_back = List.filled(district.places.size, 0)
  for place in way_out {
    people.grow_by(district.places[place].people, Person { place })
  }

  while arrivals.size < people.size {
    expect step < 1000
    for edit person in people {
      if person.ready_at != step { continue }
      if district.places[person.place].is_exit {
        arrivals.push(Arrival { exit: person.place, seconds: (step + 1) * district.step })
      } else if not person.has_turned_back {
        passage = district.passages[today[person.place] else panic("there's no sign")]
        if far_end(passage, person.place) is some(next) and way_out.has(next) { continue }
        person.has_turned_back = true
        turned_back[person.place] += 1
      }
    }

    // How many enter each passage from its first place, and from its second.
    var entered = List.filled(district.passages.size, [0, 0])
    for (has_turned_back, signs) in [(true, nearest), (false, today)] {
      for edit person in people {
        if person.has_turned_back != has_turned_back or person.ready_at > step { continue }
        at = signs[person.place] else continue
        passage = district.passages[at]
        if entered[at].sum() == passage.width.to_int(:down) * district.step { continue }
        entered[at][if person.place == passage.from { 0 } else { 1 }] += 1
        person.place = far_end(passage, person.place) else panic("the way is barred")
        person.ready_at = step + steps_to_walk(district, passage)
      }
    }

    for at, passage in district.passages {
      names = [district.places[passage.from].name, district.places[passage.to].name]
      arrival_step = step + 1 + steps_to_walk(district, passage)
      for end, count in entered[at] {
        if count == 0 { continue }
        moves.push("{step + 1},{passage.name},{names[end]},{names[1 - end]},{count},{arrival_step}")
      }
    }

    step += 1
  }

  TodaysOutcome { arrivals, moves, turned_back }
}

// The clearing time, then everyone's times added up, and then their walks added up, all in steps.
pub type Cost = (Int, Int, Int)

// The least cost of any signs. It tries every passage from every place that anyone comes to.
pub fn least_cost(district: District) -> Cost {
  way_out = places_with_a_way_out(district)
  var costs = List<Cost>()
  var tried: List<List<Sign?>> = [List.filled(district.places.size, none)]
  while tried.pop() is some(so_far) {
    place = first_without_sign(district, way_out, so_far) else {
      costs.push(cost_of(district, so_far))
      continue
    }

    for at, passage in district.passages {
      to = far_end(passage, place) else continue
      if not way_out.has(to) or end_of_signs(so_far, to) == place { continue }
      var more = copy so_far
      more[place] = Sign { passage: at, to }
      tried.push(more)
    }
  }

  costs.min() else panic("some signs lead out")
}

fn end_of_signs(signs: [Sign?], start: Size) -> Size {
  var place = start
  while signs[place] is some(sign) { place = sign.to }
  place
}

fn first_without_sign(district: District, way_out: Set<Size>, signs: [Sign?]) -> Size? {
  for at, place in district.places {
    if place.people == 0 or not way_out.has(at) { continue }
    end = end_of_signs(signs, at)
    if not district.places[end].is_exit { return end }
  }

  none
}

// Like `walk_out`, but it only keeps count, which is much quicker.
pub fn cost_of(district: District, signs: [Sign?]) -> Cost {
  var steps = 0, person_steps = 0, walked = 0
  for exit, place in district.places {
    if not place.is_exit { continue }
    for step, people in coming_to(district, signs, exit, edit walked) {
      if people > 0 { steps = max(steps, step + 1) }
      person_steps += (step + 1) * people
    }
  }

  (steps, person_steps, walked)
}

// How many come to the place in each step, beginning with its own people.
fn coming_to(district: District, signs: [Sign?], place: Size, edit walked: Int) -> List<Int> {
  var coming: List<Int> = [district.places[place].people]
  for from, sign in signs {
    Sign { passage, to } = sign else continue
    if to != place { continue }
    capacity = district.passages[passage].width.to_int(:down) * district.step
    travel = steps_to_walk(district, district.passages[passage])
    upstream = coming_to(district, signs, from, edit walked)
    var step = 0, queue = 0
    while step < upstream.size or queue > 0 {
      queue += upstream.get(step) else 0
      entering = min(queue, capacity)
      queue -= entering
      coming.grow_to(step + travel + 1, 0)
      coming[step + travel] += entering
      walked += entering * travel
      step += 1
    }
  }

  coming
}

// The places where anyone starts, or comes to under these signs.
pub fn passed_places(district: District, signs: Map<Size, Passage>) -> Set<Size> {
  var passed = Set<Size>()
  for start, _ in signs {
    if district.places[start].people == 0 { continue }
    var place = start
    while signs.get(place) is some(passage) {
      passed.add(place)
      place = far_end(passage, place) else panic("the way is barred")
    }
  }

  passed
}

// The fewest of today's signs that have to change if the `fixed` ones are hung, and the signs are
// to lead to the street from wherever there's a way out. It tries every passage from every other
// place.
pub fn fewest_changes(planned: District, district: District, fixed: Map<Size, Passage>) -> Int {
  today = todays_passages(planned)
  way_out = places_with_a_way_out(district)
  var tried: List<List<Sign?>> = [List.filled(district.places.size, none)]
  for place in way_out {
    if district.places[place].is_exit { continue }
    for so_far in replace(edit tried, []) {
      for at, passage in district.passages {
        if fixed.get(place) is some(hung) and hung != passage { continue }
        to = far_end(passage, place) else continue
        if not way_out.has(to) or end_of_signs(so_far, to) == place { continue }
        var more = copy so_far
        more[place] = Sign { passage: at, to }
        tried.push(more)
      }
    }
  }

  counts = tried.map(signs => way_out.count(place => signs[place]?.passage != today[place]))
  counts.min() else panic("some signs lead out")
}
