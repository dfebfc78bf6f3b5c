// Signs that show the shortest walk to the street, and take no account of queues or of the step.
import ./district { District, Passage }
import ./signs { Sign, Signs }

part nearest_exit_proof

// The shortest walk that's been found from a place. At an exit, it has no first passage.
type Shortest { milliseconds: Int, first: Sign? }

// No walk to the street is shorter than the one along the signs, and none that's as short begins
// with an earlier passage. So only one set of signs can meet this, whatever the step.
pub spec fn are_nearest(signs: Signs, district: District) -> Bool {
  opaque

  every place: Size {
    every signed: [Sign] {
      every other: [Sign] {
        if is_walk_out(district, place, signed)
            and follows(signs.at, place, signed)
            and is_walk_out(district, place, other)
            and signed.size > 0
            and other.size > 0 {
          duration(district, signed) < duration(district, other)
            or (duration(district, signed) == duration(district, other)
              and signed[0].passage <= other[0].passage)
        }
      }
    }
  }
}

// Whether taking these passages in turn leads from the place to an exit, and no further.
spec fn is_walk_out(district: District, place: Int, walk: [Sign]) -> Bool {
  if not 0 <= place < district.places.size { return false }
  if walk.size == 0 { return district.places[place].is_exit }
  not district.places[place].is_exit
    and walk[0].passage < district.passages.size
    and district.passages[walk[0].passage].leads(place, walk[0].to)
    and is_walk_out(district, walk[0].to, walk[1..])
}

spec fn follows(signs: [Sign?], place: Int, walk: [Sign]) -> Bool {
  if walk.size == 0 { return true }
  0 <= place < signs.size and signs[place] == walk[0] and follows(signs, walk[0].to, walk[1..])
}

spec fn duration(district: District, walk: [Sign]) -> Int {
  if walk.size == 0 or walk[0].passage >= district.passages.size { return 0 }
  district.passages[walk[0].passage].milliseconds() + duration(district, walk[1..])
}

pub fn nearest_exit_signs(district: District) -> Signs {
  claim result.suit(district) and result.cover(district)
  claim are_nearest(result, district)

  found = shortest_walks(district)
  proposed = found.map(shortest => (try shortest).first)
  signs = Signs.of(district, proposed) else panic("the nearest-exit signs failed their check")
  proof the_signs_are_nearest(district, found, signs)
  signs
}

// A passage can take more milliseconds than fit in the costs of lib's graph, so this doesn't use
// it.
fn shortest_walks(district: District) -> List<Shortest?> {
  claim can_be_followed(district, result)
    and has_no_shortcut(district, result, district.passages.size)

  var found = district.places.map(place => if place.is_exit {
    some(Shortest { milliseconds: 0, first: none })
  } else {
    none
  })

  loop {
    invariant can_be_followed(district, found)

    var has_improved = false
    for at, passage in district.passages {
      // So once a whole round changes nothing, no passage is a shortcut.
      invariant has_improved or has_no_shortcut(district, found, at)

      for (from, to) in [(passage.from, passage.to), (passage.to, passage.from)] {
        if not passage.leads(from, to) { continue }
        milliseconds = (found[to] else continue).milliseconds + passage.milliseconds()
        if is_as_good(found[from], milliseconds, at) { continue }
        found[from] = Shortest { milliseconds, first: Sign { passage: at, to } }
        has_improved = true
      }
    }

    if not has_improved { return found }
  }
}

// Whether there's no need for a walk of this length that begins with this passage. In a tie, the
// passage that comes first in the plan wins.
fn is_as_good(known: Shortest?, milliseconds: Int, passage: Int) -> Bool {
  shortest = known else return false
  sign = shortest.first else return true
  (shortest.milliseconds, sign.passage) <= (milliseconds, passage)
}
