// An underground district as its planner describes it, and the whole numbers that follow from that.
part district_proof

// A length in metres, a speed in metres a second, or a density in people a square metre. These
// ranges are far beyond any real plan, and keep the products below inside their types.
pub type Thousandths = Decimal(3)
pub type Measure = Thousandths where 0 < it <= 10_000
pub type Seconds = Int where 1 <= it <= 10_000
pub type People = Int where 0 <= it <= 1_000_000_000

// A place that's neither an area nor an exit is a junction. An area may be empty.
pub data Place {
  name: Text,
  people: People = 0,
  is_area: Bool = false,
  is_exit: Bool = false,
  sign: Size? = none,  // the passage that its sign line names
} where not (is_area and is_exit), is_area or people == 0

// How fast a crowd moves, and how tightly it's packed as it does.
pub data Pace { speed: Measure, density: Measure }

pub table Kind | usual_pace: Pace {
  corridor     | Pace { speed: 1, density: 1.5 }
  stairs       | Pace { speed: 0.45, density: 2 }
}

pub data Passage {
  name: Text,
  kind: Kind,
  from: Size,
  to: Size,
  length: Measure,
  width: Measure,
  pace: Pace,
  is_one_way: Bool = false,
  is_closed: Bool = false,
}

// How many people can enter the passage in one step when it's open, from both ends together.
pub fn Passage.capacity(self, step: Seconds) -> Int {
  // It's width × speed × density × step, rounded down.
  spec billionths = @width.units * @pace.speed.units * @pace.density.units * step
  claim result * 1_000_000_000 <= billionths < (result + 1) * 1_000_000_000

  @pace.people_per_step(@width, step)
}

// The capacity with this much more width, even if no plan could have a passage that wide.
pub fn Passage.capacity_if_wider(self, extra_width: Measure, step: Seconds) -> Int {
  spec billionths =
    (@width.units + extra_width.units) * @pace.speed.units * @pace.density.units * step
  claim result * 1_000_000_000 <= billionths < (result + 1) * 1_000_000_000

  @pace.people_per_step(@width + extra_width, step)
}

fn Pace.people_per_step(self, width: Thousandths, step: Seconds) -> Int {
  Int(i128(width.units) * @speed.units * @density.units * step / 1_000_000_000)
}

// How many steps it takes to walk from one end to the other.
pub fn Passage.travel_steps(self, step: Seconds) -> Size {
  // It's the fewest steps in which a walker covers the whole length.
  claim result * step * @pace.speed.units >= @length.units
  claim (result - 1) * step * @pace.speed.units < @length.units
  claim result >= 1

  @length.units.ceil_div(@pace.speed.units * step)
}

// How long it takes to walk from one end to the other, whatever the step.
pub fn Passage.milliseconds(self) -> Size {
  // It's length ÷ speed, rounded up.
  claim result * @pace.speed.units >= 1000 * @length.units
  claim (result - 1) * @pace.speed.units < 1000 * @length.units
  claim result >= 1

  (1000 * @length.units).ceil_div(@pace.speed.units)
}

pub fn Passage.leads(self, from: Int, to: Int) -> Bool {
  claim if @is_closed { not result }
  claim if result and @is_one_way { from == @from and to == @to }
  claim if result {
    (from == @from and to == @to) or (from == @to and to == @from)
  }

  claim if not @is_closed and from == @from and to == @to { result }
  claim if not @is_closed and not @is_one_way and from == @to and to == @from { result }

  is_forward = from == @from and to == @to
  is_backward = from == @to and to == @from
  not @is_closed and (is_forward or (is_backward and not @is_one_way))
}

pub data District { step: Seconds, places: List<Place>, passages: List<Passage> }
  where passages.all(passage => passage.from < places.size and passage.to < places.size),
    passages.all(passage => passage.is_closed or passage.capacity(step) >= 1)

pub fn District.people(self) -> Int { @places.sum(place => place.people) }

pub fn District.has_sign_lines(self) -> Bool { @places.any(place => place.sign is not none) }

const max_passages_if_small = 24

// Whether there are few enough open passages to try all the signs. The only open passage of an
// area, such as a shop's door, isn't counted.
pub fn District.is_small(self) -> Bool {
  open = @passages.filter(passage => not passage.is_closed)
  var open_at = List.filled(@places.size, 0)
  for passage in open {
    open_at[passage.from] += 1
    open_at[passage.to] += 1
  }

  doors = open.count(
    passage => [passage.from, passage.to].any(end => @places[end].is_area and open_at[end] == 1)
  )

  open.size - doors <= max_passages_if_small
}

pub data UnknownPassage { name: Text }

// The district as it would be if these passages were closed too, as by a fire.
pub fn District.with_closed(self, names: [Text]) -> District {
  claim succeeds == every name in names {
    any passage in @passages { passage.name == name }
  }

  claim if succeeds {
    result.is_copy_of(self) and every at, passage in @passages {
      result.passages[at].is_closed == (passage.is_closed or names.has(passage.name))
    }
  }

  for name in names {
    if not @passages.any(passage => passage.name == name) { fail UnknownPassage { name } }
  }

  passages = @passages.map(passage => {
    Passage { ..passage, is_closed: passage.is_closed or names.has(passage.name) }
  })

  District { ..self, passages }
}

// Whether the two are the same in everything but which passages are closed.
pub spec fn District.is_copy_of(self, other: District) -> Bool {
  @step == other.step
    and @places == other.places
    and @passages.size == other.passages.size
    and every at, passage in other.passages {
      @passages[at] == Passage { ..passage, is_closed: @passages[at].is_closed }
    }
}

// Says for each place whether any walk leads from it to an exit.
pub fn District.has_way_out(self) -> List<Bool> {
  claim includes_every_way_out(self, result)
  claim every at in 0..@places.size { result[at] == @can_get_out(at) }

  var has_way_out = @places.map(place => place.is_exit)
  prove every at, place in @places {
    if place.is_exit { @can_get_out(at) }
  } by {
    an_exit_is_out(self, at)
  }

  loop {
    invariant every at in 0..@places.size {
      if has_way_out[at] { @can_get_out(at) }
    }

    var has_grown = false
    for passage in @passages {
      for (from, to) in [(passage.from, passage.to), (passage.to, passage.from)] {
        if passage.leads(from, to) and has_way_out[to] and not has_way_out[from] {
          proof one_passage_further(self, passage, from, to)
          has_way_out[from] = true
          has_grown = true
        }
      }
    }

    if not has_grown {
      proof no_way_out_is_missed(self, has_way_out)
      return has_way_out
    }
  }
}

// Every exit is marked, and so is every place from which a passage leads to a marked one.
pub spec fn includes_every_way_out(district: District, is_marked: [Bool]) -> Bool {
  is_marked.size == district.places.size
    and (every at, place in district.places {
      if place.is_exit { is_marked[at] }
    })
    and (every passage in district.passages { spreads(passage, is_marked) })
}

spec fn spreads(passage: Passage, is_marked: [Bool]) -> Bool {
  passage.from < is_marked.size
    and passage.to < is_marked.size
    and (passage.is_closed
      or ((if is_marked[passage.to] { is_marked[passage.from] })
        and (if is_marked[passage.from] and not passage.is_one_way { is_marked[passage.to] })))
}

// Whether open passages lead through these places in turn, and the last of them is an exit.
pub spec fn is_walk_to_exit(district: District, walk: [Size]) -> Bool {
  if walk.size == 0 or walk[0] >= district.places.size { return false }
  if walk.size == 1 { return district.places[walk[0]].is_exit }
  (any passage in district.passages { passage.leads(walk[0], walk[1]) })
    and is_walk_to_exit(district, walk[1..])
}

// A walk of any length.
pub spec data Walk { places: List<Size> }

// Whether someone in this place has a way out.
pub spec fn District.can_get_out(self, place: Int) -> Bool {
  opaque

  any walk: Walk {
    is_walk_to_exit(self, walk.places) and walk.places[0] == place
  }
}
