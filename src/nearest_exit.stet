// Signs that show the shortest walk to the street, and take no account of queues or of the step.
import ./district { District }
import ./signs { Sign, Signs }

// The shortest walk that's been found from a place. At an exit, it has no first passage.
type Shortest { milliseconds: Int, first: Sign? }

pub fn nearest_exit_signs(district: District) -> Signs {
  claim result.suit(district) and result.cover(district)

  proposed = shortest_walks(district).map(shortest => (try shortest).first)
  Signs.of(district, proposed) else panic("the nearest-exit signs failed their check")
}

// A passage can take more milliseconds than fit in the costs of lib's graph, so this doesn't use
// it.
fn shortest_walks(district: District) -> List<Shortest?> {
  var found = district.places.map(place => if place.is_exit {
    some(Shortest { milliseconds: 0, first: none })
  } else {
    none
  })

  loop {
    var has_improved = false
    for at, passage in district.passages {
      for (from, to) in [(passage.from, passage.to), (passage.to, passage.from)] {
        if not passage.leads(from, to) { continue }
        milliseconds = (found[to] else continue).milliseconds + passage.milliseconds()
        if is_as_good(found[from], milliseconds, at) { continue }
        found[from] = Shortest { milliseconds, first: Sign { passage: at, to } }
        has_improved = true
      }
    }

    if not has_improved { return found }
  }
}

// Whether there's no need for a walk of this length that begins with this passage. In a tie, the
// passage that comes first in the plan wins.
fn is_as_good(known: Shortest?, milliseconds: Int, passage: Int) -> Bool {
  shortest = known else return false
  sign = shortest.first else return true
  (shortest.milliseconds, sign.passage) <= (milliseconds, passage)
}
