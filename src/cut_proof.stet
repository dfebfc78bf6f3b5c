// Why no schedule gets more people out than a cut allows. Take each place at its own step of the
// cut. Those who are in them then include everyone who is out, and they all either began beyond the
// cut or crossed it. A passage can only carry people across during a window of steps.
part of cut

spec fn Cut.fits(self, district: District) -> Bool {
  @beyond_until.size == district.places.size and every at, place in district.places {
    if place.is_exit { @beyond_until[at] == @deadline }
  }
}

spec fn Cut.until(self, place: Int) -> Int {
  claim result >= 0

  if 0 <= place < @beyond_until.size { @beyond_until[place] } else { 0 }
}

// The people who begin beyond the cut, in the first `size` places.
spec fn Cut.begin_beyond(self, district: District, size: Int) -> Int {
  if not 0 < size <= district.places.size { return 0 }
  @begin_beyond(district, size - 1)
    + if @until(size - 1) > 0 { district.places[size - 1].people } else { 0 }
}

spec fn Cut.window(self, district: District, passage: Passage, from: Size, to: Size) -> Int {
  if not passage.leads(from, to) { return 0 }
  max(@until(to) - passage.travel_steps(district.step) - @until(from), 0)
}

// The people whom the first `size` passages have room to carry across the cut.
spec fn Cut.room_to_cross(self, district: District, size: Int) -> Int {
  if not 0 < size <= district.passages.size { return 0 }
  passage = district.passages[size - 1]
  steps = @window(district, passage, passage.from, passage.to)
    + @window(district, passage, passage.to, passage.from)
  @room_to_cross(district, size - 1) + steps * passage.capacity(district.step)
}

// What the moves have added to the first `size` places, each by its own step of the cut.
spec fn Cut.gained(self, district: District, moves: [Move], size: Int) -> Int {
  moves.sum(move => {
    (if move.to < size and arrival(district, move) < @until(move.to) { move.people } else { 0 })
      - (if move.from < size and move.step < @until(move.from) { move.people } else { 0 })
  })
}

// The people whom the moves carry across the cut, in the first `size` passages.
spec fn Cut.crossed(self, district: District, moves: [Move], size: Int) -> Int {
  moves.sum(move => {
    if move.passage < size
        and move.step >= @until(move.from)
        and arrival(district, move) < @until(move.to) {
      move.people
    } else {
      0
    }
  })
}

// The people who enter a passage in the `size` steps from `first` on.
spec fn carried(moves: [Move], passage: Int, first: Int, size: Int) -> Int {
  moves.sum(move => if move.passage == passage and first <= move.step < first + size {
    move.people
  } else {
    0
  })
}

proof fn no_schedule_beats_a_cut(cut: Cut, district: District, moves: [Move]) {
  require cut.fits(district), can_be_walked(district, moves)
  claim out_within(district, moves, cut.deadline, district.places.size)
    <= cut.begin_beyond(district, district.places.size)
      + cut.room_to_cross(district, district.passages.size)

  those_out_are_beyond(cut, district, moves, district.places.size)
  gains_are_crossings(cut, district, moves)
  crossings_need_room(cut, district, moves, district.passages.size)
}

proof fn those_out_are_beyond(cut: Cut, district: District, moves: [Move], size: Int) {
  require cut.fits(district), can_be_walked(district, moves), 0 <= size <= district.places.size
  claim out_within(district, moves, cut.deadline, size)
    <= cut.begin_beyond(district, size) + cut.gained(district, moves, size)

  if size > 0 {
    those_out_are_beyond(cut, district, moves, size - 1)
    gain_of_one_place(cut, district, moves, size - 1)
    prove present(district, moves, size - 1, cut.until(size - 1)) >= 0
  }
}

proof fn gain_of_one_place(cut: Cut, district: District, moves: [Move], place: Int) {
  claim cut.gained(district, moves, place + 1)
    == cut.gained(district, moves, place)
      + moves.sum(move => change(district, move, place, cut.until(place)))
}

proof fn gains_are_crossings(cut: Cut, district: District, moves: [Move]) {
  require every move in moves { is_allowed(district, move) }
  claim cut.gained(district, moves, district.places.size)
    <= cut.crossed(district, moves, district.passages.size)
}

proof fn crossings_need_room(cut: Cut, district: District, moves: [Move], size: Int) {
  require every move in moves { is_allowed(district, move) }
  require keeps_to_capacities(district, moves), 0 <= size <= district.passages.size
  claim cut.crossed(district, moves, size) <= cut.room_to_cross(district, size)

  if size > 0 {
    passage = district.passages[size - 1]
    crossings_need_room(cut, district, moves, size - 1)
    crossings_are_in_windows(cut, district, moves, size - 1)
    window_keeps_to_capacity(
      district,
      moves,
      size - 1,
      cut.until(passage.from),
      cut.window(district, passage, passage.from, passage.to),
    )
    window_keeps_to_capacity(
      district,
      moves,
      size - 1,
      cut.until(passage.to),
      cut.window(district, passage, passage.to, passage.from),
    )
  }
}

proof fn crossings_are_in_windows(cut: Cut, district: District, moves: [Move], at: Int) {
  require every move in moves { is_allowed(district, move) }
  require 0 <= at < district.passages.size

  spec passage = district.passages[at]
  claim cut.crossed(district, moves, at + 1)
    <= cut.crossed(district, moves, at)
      + carried(
        moves,
        at,
        cut.until(passage.from),
        cut.window(district, passage, passage.from, passage.to),
      )
      + carried(
        moves,
        at,
        cut.until(passage.to),
        cut.window(district, passage, passage.to, passage.from),
      )
}

proof fn window_keeps_to_capacity(
  district: District,
  moves: [Move],
  at: Int,
  first: Int,
  size: Int,
) {
  require keeps_to_capacities(district, moves), 0 <= at < district.passages.size, size >= 0
  claim carried(moves, at, first, size) <= size * district.passages[at].capacity(district.step)

  if size > 0 {
    window_keeps_to_capacity(district, moves, at, first, size - 1)
    prove carried(moves, at, first, size)
      == carried(moves, at, first, size - 1) + load(moves, first + size - 1, at)
  }
}

proof fn a_cut_is_a_ceiling(cut: Cut, district: District) {
  require cut.fits(district)
  claim is_ceiling(
    district,
    cut.deadline,
    cut.begin_beyond(district, district.places.size)
      + cut.room_to_cross(district, district.passages.size),
  )

  prove every moves: [Move] {
    if can_be_walked(district, moves) {
      out_within(district, moves, cut.deadline, district.places.size)
        <= cut.begin_beyond(district, district.places.size)
          + cut.room_to_cross(district, district.passages.size)
    }
  } by {
    no_schedule_beats_a_cut(cut, district, moves)
  }
}

// The cut that shows this has just the places with a way out beyond it, so nobody can cross it.
proof fn the_trapped_never_get_out(district: District, steps: Size) {
  claim is_ceiling(
    district,
    steps,
    district.places.sum(place => place.people) - trapped(district, district.places.size),
  )

  cut = Cut {
    deadline: steps,
    beyond_until: range_list(0, district.places.size)
      .map(at => if district.can_get_out(at) { steps } else { Size(0) }),
  }

  prove every at, place in district.places {
    if place.is_exit { district.can_get_out(at) }
  } by {
    an_exit_is_out(district, at)
  }

  a_cut_is_a_ceiling(cut, district)
  only_the_free_begin_beyond(cut, district, district.places.size)
  nobody_can_cross(cut, district, district.passages.size)
}

spec fn Cut.surrounds_the_trapped(self, district: District) -> Bool {
  every at in 0..district.places.size {
    @until(at) == if district.can_get_out(at) { @deadline } else { 0 }
  }
}

proof fn only_the_free_begin_beyond(cut: Cut, district: District, size: Int) {
  require cut.surrounds_the_trapped(district), 0 <= size <= district.places.size
  claim cut.begin_beyond(district, size)
    <= district.places[..size].sum(place => place.people) - trapped(district, size)

  if size > 0 { only_the_free_begin_beyond(cut, district, size - 1) }
}

proof fn nobody_can_cross(cut: Cut, district: District, size: Int) {
  require cut.surrounds_the_trapped(district), 0 <= size <= district.passages.size
  claim cut.room_to_cross(district, size) == 0

  if size > 0 {
    passage = district.passages[size - 1]
    (a, b) = (passage.from, passage.to)
    nobody_can_cross(cut, district, size - 1)

    // In neither direction does a passage lead from a place with no way out to one that has one.
    if passage.leads(a, b) and district.can_get_out(b) {
      one_passage_further(district, passage, a, b)
    }

    if passage.leads(b, a) and district.can_get_out(a) {
      one_passage_further(district, passage, b, a)
    }
  }
}
