// A set of exit signs that's safe to follow. A search only proposes signs, and `Signs.of` decides.
import ./district { District }

// Take this passage, to this place.
pub data Sign { passage: Size, to: Size }

// `at` has each place's sign, if any, and `signs_left` how many more a walker from there will read.
pub type Signs { pub readonly at: List<Sign?>, signs_left: List<Size> }
  claim @signs_left.size == @at.size
  claim every place, sign in @at {
    if sign is some(next) {
      next.to < @at.size and @signs_left[next.to] < @signs_left[place]
    }
  }

pub fn Signs.of(district: District, proposed: [Sign?]) -> Signs? {
  claim if result is some(signs) { signs.at == proposed and signs.suit(district) }
  claim if result is some(signs) { signs.cover(district) }

  if proposed.size != district.places.size { return none }
  has_way_out = district.has_way_out()
  signs_left = try count_signs_left(proposed)
  for at, place in district.places {
    if (proposed[at] is not none) != (has_way_out[at] and not place.is_exit) { return none }
    sign = proposed[at] else continue
    passage = try district.passages.get(sign.passage)
    if not passage.leads(at, sign.to) or signs_left[sign.to] >= signs_left[at] { return none }
    if proposed[sign.to] is none and not district.places[sign.to].is_exit { return none }
  }

  Signs { at: proposed, signs_left }
}

// Signs that may stop short of an exit. It's none if they lead in a circle or off the map.
pub fn Signs.partial(at: [Sign?]) -> Signs? {
  claim if result is some(signs) { signs.at == at }

  signs_left = try count_signs_left(at)
  for place, sign in at {
    if sign is some(next) and (try signs_left.get(next.to)) >= signs_left[place] { return none }
  }

  Signs { at, signs_left }
}

// It's none if the signs lead in a circle or off the map.
fn count_signs_left(signs: [Sign?]) -> List<Size>? {
  claim if result is some(counts) { counts.size == signs.size }

  var counts = List.filled(signs.size, Size(0))
  for start in 0..signs.size {
    var place = start
    while (try signs.get(place)) is some(sign) {
      if counts[start] == signs.size { return none }
      counts[start] += 1
      place = sign.to
    }
  }

  counts
}

// Each sign points along an open passage, in a direction that it allows, to an exit or another
// sign.
pub spec fn Signs.suit(self, district: District) -> Bool {
  @at.size == district.places.size and every place, sign in @at {
    if sign is some(next) {
      next.passage < district.passages.size
        and next.to < @at.size
        and district.passages[next.passage].leads(place, next.to)
        and (@at[next.to] is not none or district.places[next.to].is_exit)
    }
  }
}

// Signs stand at just those places that are underground and have a way out.
pub spec fn Signs.cover(self, district: District) -> Bool {
  @at.size == district.places.size and every at, place in district.places {
    (@at[at] is not none) == (district.can_get_out(at) and not place.is_exit)
  }
}

// The signs to list, each with its place. A place with a single passage, such as a shop with one
// door, needs no sign.
pub fn Signs.needed(self, district: District) -> List<(Size, Sign)> {
  var passage_counts = List.filled(district.places.size, 0)
  for passage in district.passages {
    passage_counts[passage.from] += 1
    passage_counts[passage.to] += 1
  }

  var needed = List<(Size, Sign)>()
  for place, count in passage_counts {
    if count > 1 and @at[place] is some(sign) { needed.push((place, sign)) }
  }

  needed
}

// All the places, each before the one that its sign points to.
pub fn Signs.farthest_first(self) -> List<Size> {
  List.filled_by(@at.size, place => Size(place)).sorted_by(place => -@signs_left[place])
}

// Where someone ends up who follows the signs from this place.
pub fn Signs.destination(self, start: Size) -> Size {
  require start < @at.size
  claim terminates
  claim result < @at.size and @at[result] is none
  claim every district: District {
    if @suit(district) and @at[start] is not none { district.places[result].is_exit }
  }

  var place = start
  while @at[place] is some(sign) {
    decreases @signs_left[place]

    place = sign.to
  }

  place
}

// Whether each of these places has a sign that points to the next.
pub spec fn Signs.lead_along(self, walk: [Size]) -> Bool {
  every i in 1..walk.size {
    walk[i - 1] < @at.size and @at[walk[i - 1]] is some(sign) and sign.to == walk[i]
  }
}

// Following the signs never leads back to a place that was passed before.
pub proof fn signs_never_circle(signs: Signs, walk: [Size], earlier: Size, later: Size) {
  require signs.lead_along(walk), earlier < later < walk.size
  claim walk[earlier] != walk[later]

  signs_run_down(signs, walk, earlier, later)
}

proof fn signs_run_down(signs: Signs, walk: [Size], earlier: Size, later: Size) {
  require signs.lead_along(walk), earlier < later < walk.size
  claim walk[earlier] < signs.at.size and walk[later] < signs.at.size
  claim signs.signs_left[walk[later]] < signs.signs_left[walk[earlier]]

  if later > earlier + 1 { signs_run_down(signs, walk, earlier, later - 1) }
}
