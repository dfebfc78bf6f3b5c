// Why the signs show the shortest walks, once no one passage can improve on those that were found.
part of nearest_exit

// Each walk that was found is no shorter than its first passage and the walk from there.
spec fn can_be_followed(district: District, found: [Shortest?]) -> Bool {
  found.size == district.places.size and every at, place in district.places {
    match found[at] {
      none => not place.is_exit
      some(shortest) => match shortest.first {
        none => place.is_exit and shortest.milliseconds == 0
        some(sign) => not place.is_exit
          and sign.passage < district.passages.size
          and sign.to < found.size
          and found[sign.to] is some(rest)
          and rest.milliseconds + district.passages[sign.passage].milliseconds()
            <= shortest.milliseconds
      }
    }
  }
}

// None of the first `size` passages begins a better walk than those that were found.
spec fn has_no_shortcut(district: District, found: [Shortest?], size: Int) -> Bool {
  every at, passage in district.passages {
    if at < size {
      is_no_shortcut(found, passage, at, passage.from, passage.to)
        and is_no_shortcut(found, passage, at, passage.to, passage.from)
    }
  }
}

spec fn is_no_shortcut(
  found: [Shortest?],
  passage: Passage,
  at: Int,
  from: Size,
  to: Size,
) -> Bool {
  if from >= found.size or to >= found.size or not passage.leads(from, to) { return true }
  rest = found[to] else return true
  shortest = found[from] else return false
  sign = shortest.first else return true
  milliseconds = rest.milliseconds + passage.milliseconds()
  shortest.milliseconds < milliseconds
    or (shortest.milliseconds == milliseconds and sign.passage <= at)
}

proof fn no_walk_is_shorter(district: District, found: [Shortest?], place: Size, walk: [Sign]) {
  require can_be_followed(district, found), has_no_shortcut(district, found, district.passages.size)
  require is_walk_out(district, place, walk)
  claim found[place] is some(shortest) and shortest.milliseconds <= duration(district, walk)
  claim if found[place] is some(shortest)
      and shortest.first is some(sign)
      and shortest.milliseconds == duration(district, walk) {
    walk.size > 0 and sign.passage <= walk[0].passage
  }

  if walk.size > 0 { no_walk_is_shorter(district, found, walk[0].to, walk[1..]) }
}

spec fn shows(signs: Signs, found: [Shortest?]) -> Bool {
  signs.at.size == found.size and every at, sign in signs.at {
    if sign is not none { found[at] is some(shortest) and shortest.first == sign }
  }
}

proof fn signs_are_no_longer(
  district: District,
  found: [Shortest?],
  signs: Signs,
  place: Size,
  walk: [Sign],
) {
  require can_be_followed(district, found), shows(signs, found)
  require is_walk_out(district, place, walk), follows(signs.at, place, walk)
  claim found[place] is some(shortest) and duration(district, walk) <= shortest.milliseconds

  if walk.size > 0 {
    signs_are_no_longer(district, found, signs, walk[0].to, walk[1..])
  }
}

proof fn the_signs_are_nearest(district: District, found: [Shortest?], signs: Signs) {
  require can_be_followed(district, found), has_no_shortcut(district, found, district.passages.size)
  require shows(signs, found)
  claim are_nearest(signs, district)

  prove every place: Size {
    every walk: [Sign] {
      if is_walk_out(district, place, walk) and follows(signs.at, place, walk) {
        found[place] is some(shortest) and duration(district, walk) <= shortest.milliseconds
      }
    }
  } by {
    signs_are_no_longer(district, found, signs, place, walk)
  }

  prove every place: Size {
    every walk: [Sign] {
      if is_walk_out(district, place, walk) {
        found[place] is some(shortest)
          and (shortest.milliseconds < duration(district, walk)
            or (shortest.milliseconds == duration(district, walk)
              and (if shortest.first is some(sign) {
                walk.size > 0 and sign.passage <= walk[0].passage
              })))
      }
    }
  } by {
    no_walk_is_shorter(district, found, place, walk)
  }
}
