// The signs that hang in the district today. Unlike the others, they don't turn when a passage is
// closed.
import ./district { District }
import ./nearest_exit { are_nearest, nearest_exit_signs }
import ./signs { Sign, Signs }
import ./walkable { trapped }

// Each place's sign, if any. One may point along a closed passage, or to a place with no way out.
pub type TodaysSigns { pub readonly at: List<Sign?> }

// The names of the places, in the order in which the signs lead through them.
pub data Circle { places: List<Text> }

// `planned` is the district as its plan has it, before `--close`.
pub fn TodaysSigns.of(planned: District) -> TodaysSigns {
  claim if succeeds {
    any nearest_exit_signs(_) returned nearest {
      are_nearest(nearest, planned)
        and result.at.size == planned.places.size
        and every from, place in planned.places {
          if place.sign is none {
            result.at[from] == nearest.at[from]
          } else {
            result.at[from]?.passage == place.sign
          }
        }
    }
  }

  var at = copy nearest_exit_signs(planned).at
  for from, place in planned.places {
    number = place.sign else continue
    passage = planned.passages[number]
    at[from] = Sign {
      passage: number,
      to: if from == passage.from { passage.to } else { passage.from },
    }
  }

  open = at.map(sign => if planned.passages[(try sign).passage].is_closed { none } else { sign })
  if first_circle(open) is some(circle) {
    fail Circle { places: circle.map(place => planned.places[place].name) }
  }

  TodaysSigns { at }
}

// It begins at the first place in the plan that's on any circle.
fn first_circle(signs: [Sign?]) -> List<Size>? {
  for start in 0..signs.size {
    var walk: List<Size> = [start]
    while walk.size <= signs.size and signs[walk[walk.size - 1]] is some(sign) {
      if sign.to == start { return walk }
      walk.push(sign.to)
    }
  }

  none
}

spec fn is_blocked(district: District, sign: Sign) -> Bool {
  sign.passage >= district.passages.size
    or district.passages[sign.passage].is_closed
    or not district.can_get_out(sign.to)
}

// The signs that people can follow, once `--close` has made this district from the planned one. The
// others are blocked.
pub fn TodaysSigns.unblocked(self, district: District) -> Signs {
  claim result.at.size == @at.size
  claim every place, sign in @at {
    result.at[place]
      == if sign is some(next) and not is_blocked(district, next) { sign } else { none }
  }

  has_way_out = district.has_way_out()
  at = @at.map(sign => {
    Sign { passage, to } = try sign
    if district.passages[passage].is_closed or not has_way_out[to] { none } else { sign }
  })

  Signs.partial(at) else panic("closing a passage can't make a circle")
}

// How many people from the first `size` places have a way out, and are led by the signs to this
// place and no further.
spec fn ending_at(district: District, signs: Signs, place: Int, size: Int) -> Int {
  if not 0 < size <= min(district.places.size, signs.at.size) { return 0 }
  start = size - 1
  ending_at(district, signs, place, start)
    + if district.can_get_out(start) and signs.destination(start) == place {
      district.places[start].people
    } else {
      0
    }
}

// How many people turn back at each place. They do so at the first blocked sign on their way.
pub fn TodaysSigns.turned_back(self, district: District) -> List<Int> {
  claim result.size == district.places.size
  claim every count in result { count >= 0 }

  // Each person is counted at one place at most: where the unblocked signs from their start end.
  claim any TodaysSigns.unblocked(_, _) returned signs {
    every at, place in district.places {
      result[at]
        == if place.is_exit { 0 } else { ending_at(district, signs, at, district.places.size) }
    }
  }

  // So no more turn back than have a way out.
  claim result.sum()
    <= district.places.sum(place => place.people) - trapped(district, district.places.size)

  // Nobody turns back at an exit, or at a sign that can be followed.
  claim every place, count in result {
    if count > 0 {
      not district.places[place].is_exit
        and place < @at.size
        and (if @at[place] is some(sign) { is_blocked(district, sign) })
    }
  }

  unblocked = @unblocked(district)
  has_way_out = district.has_way_out()
  var counts = List.filled(district.places.size, 0)
  for start, place in district.places {
    invariant counts.sum()
      <= district.places[..start].sum(earlier => earlier.people) - trapped(district, start)
    invariant every at in 0..counts.size {
      counts[at]
        == if district.places[at].is_exit { 0 } else { ending_at(district, unblocked, at, start) }
    }

    end = unblocked.destination(start)
    if has_way_out[start] and not district.places[end].is_exit { counts[end] += place.people }
  }

  counts
}

// Today's signs, with each blocked one turned to its nearest-exit sign, and likewise all those on
// any circle that this makes. If nobody turns back, they move everyone just as today's do.
pub fn TodaysSigns.repaired(self, district: District) -> Signs {
  nearest = nearest_exit_signs(district)
  unblocked = @unblocked(district)
  var at = List.filled_by(nearest.at.size, place => unblocked.at[place] else nearest.at[place])

  // A long corridor can make a new circle at every junction, so a walk goes on from where its
  // circle began. No later turn changes the signs of a walk that has ended.
  var is_settled = at.map(sign => sign is none)
  for start in 0..at.size {
    var walk: List<Size> = [start]
    while at[walk[walk.size - 1]] is some(sign) and not is_settled[sign.to] {
      if walk.find(sign.to) is some(first) {
        for place in walk[first..] { at[place] = nearest.at[place] }
        walk.truncate(first + 1)
      } else {
        walk.push(sign.to)
      }
    }

    for place in walk { is_settled[place] = true }
  }

  Signs.of(district, at) else panic("the repaired signs failed their check")
}
