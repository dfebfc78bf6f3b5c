// Why the places that `has_way_out` marks are just those from which a walk leads to an exit.
part of district

proof fn walk_gets_out(district: District, walk: Walk) {
  require is_walk_to_exit(district, walk.places)
  claim district.can_get_out(walk.places[0])
}

pub proof fn an_exit_is_out(district: District, place: Size) {
  require place < district.places.size
  claim if district.places[place].is_exit { district.can_get_out(place) }

  if district.places[place].is_exit { walk_gets_out(district, Walk { places: [place] }) }
}

pub proof fn one_passage_further(district: District, passage: Passage, from: Size, to: Size) {
  require district.passages.has(passage), passage.leads(from, to), district.can_get_out(to)
  claim district.can_get_out(from)

  prove every walk: Walk {
    if is_walk_to_exit(district, walk.places) and walk.places[0] == to {
      district.can_get_out(from)
    }
  } by {
    prove ([from] + walk.places)[1..] == walk.places
    walk_gets_out(district, Walk { places: [from] + walk.places })
  }
}

// Nobody is called cut off who has a way out, however long it is.
proof fn no_way_out_is_missed(district: District, is_marked: [Bool]) {
  require includes_every_way_out(district, is_marked)
  claim every at in 0..is_marked.size {
    if district.can_get_out(at) { is_marked[at] }
  }

  prove every walk: Walk {
    if is_walk_to_exit(district, walk.places) { is_marked[walk.places[0]] }
  } by {
    marks_follow_a_walk(district, is_marked, walk.places)
  }
}

proof fn marks_follow_a_walk(district: District, is_marked: [Bool], walk: [Size]) {
  require includes_every_way_out(district, is_marked), is_walk_to_exit(district, walk)
  claim is_marked[walk[0]]

  if walk.size > 1 { marks_follow_a_walk(district, is_marked, walk[1..]) }
}
