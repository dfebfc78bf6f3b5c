// The signs that hang in the district today. Unlike the others, they don't turn when a passage is
// closed.
import ./district { District }
import ./nearest_exit { nearest_exit_signs }
import ./signs { Sign, Signs }

// Each place's sign, if any. One may point along a closed passage, or to a place with no way out.
pub type TodaysSigns { pub readonly at: List<Sign?> }

// The names of the places, in the order in which the signs lead through them.
pub data Circle { places: List<Text> }

// `planned` is the district as its plan has it, before `--close`.
pub fn TodaysSigns.of(planned: District) -> TodaysSigns {
  var at = copy nearest_exit_signs(planned).at
  for from, place in planned.places {
    number = place.sign else continue
    passage = planned.passages[number]
    at[from] = Sign {
      passage: number,
      to: if from == passage.from { passage.to } else { passage.from },
    }
  }

  open = at.map(sign => if planned.passages[(try sign).passage].is_closed { none } else { sign })
  if first_circle(open) is some(circle) {
    fail Circle { places: circle.map(place => planned.places[place].name) }
  }

  TodaysSigns { at }
}

// It begins at the first place in the plan that's on any circle.
fn first_circle(signs: [Sign?]) -> List<Size>? {
  for start in 0..signs.size {
    var walk: List<Size> = [start]
    while walk.size <= signs.size and signs[walk[walk.size - 1]] is some(sign) {
      if sign.to == start { return walk }
      walk.push(sign.to)
    }
  }

  none
}

// The signs that people can follow, once `--close` has made this district from the planned one. The
// others are blocked.
pub fn TodaysSigns.unblocked(self, district: District) -> Signs {
  has_way_out = district.has_way_out()
  at = @at.map(sign => {
    Sign { passage, to } = try sign
    if district.passages[passage].is_closed or not has_way_out[to] { none } else { sign }
  })

  Signs.partial(at) else panic("closing a passage can't make a circle")
}

// How many people turn back at each place. They do so at the first blocked sign on their way.
pub fn TodaysSigns.turned_back(self, district: District) -> List<Int> {
  unblocked = @unblocked(district)
  has_way_out = district.has_way_out()
  var counts = List.filled(district.places.size, 0)
  for start, place in district.places {
    end = unblocked.destination(start)
    if has_way_out[start] and not district.places[end].is_exit { counts[end] += place.people }
  }

  counts
}

// Signs that could be proposed, and that move everyone just as today's do. It's none if anyone
// turns back. Otherwise nobody passes a sign that leads to a blocked one, so each of those can give
// way to the nearest-exit sign.
pub fn TodaysSigns.as_proposal(self, district: District) -> Signs? {
  if @turned_back(district).any(people => people > 0) { return none }

  unblocked = @unblocked(district)
  var at = copy nearest_exit_signs(district).at
  for place, sign in unblocked.at {
    if district.places[unblocked.destination(place)].is_exit { at[place] = sign }
  }

  Signs.of(district, at) else panic("the signs that were made from today's failed their check")
}
