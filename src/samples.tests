// Districts for the other tests.
import random
import ./district { District, Pace, Passage, Place, Thousandths }
import ./model
import ./plan

// With a step of 1 s and this pace, a width is a capacity and a length is a number of steps.
const unit_pace = Pace { speed: 1, density: 1 }

// A step for a sample, short enough for the models to follow.
pub type SampleStep = Int where 1 <= it <= 3

// A tangle with up to this many places. It may have parallel, one-way and closed passages, places
// that are cut off, and no exit at all.
pub fn tangle(seed: u64, max_places: Int) -> District {
  var rng = random.new(seed)
  size = rng.between(2, max_places)
  exit_count = if rng.chance(0.03) { 0 } else { rng.between(1, min(size - 1, 3)) }
  var places = List<Place>(), passages = List<Passage>()
  for at in 0..size {
    is_exit = at < exit_count
    people = if is_exit or rng.chance(0.3) { 0 } else { rng.between(1, 30) }
    places.push(Place { name: "p{at}", people, is_area: not is_exit, is_exit })
  }

  rng.shuffle(edit places)
  for at in 0..rng.between(size - 1, 2 * size + 1) {
    from = rng.below(size)
    passages.push(Passage {
      name: "w{at}",
      kind: if rng.chance(0.3) { :stairs } else { :corridor },
      from,
      to: (from + rng.between(1, size - 1)) % size,
      length: Thousandths(rng.between(1, 5)),
      width: Thousandths(rng.between(1, 4)),
      pace: unit_pace,
      is_one_way: rng.chance(0.2),
      is_closed: rng.chance(0.1),
    })
  }

  District { step: 1, places, passages }
}

// A grid of corridors with a few large crowds and up to four flights of stairs. The crowds get in
// each other's way, so better signs often mean moving several of them at once.
pub fn grid(seed: u64, rows: Size, columns: Size) -> District {
  var rng = random.new(seed), passages = List<Passage>()
  size = rows * columns
  var places = List.filled_by(size, at => Place { name: "p{at}", is_area: true })
  for _ in 0..rng.between(2, 4) { places[rng.below(size)].people += rng.between(30, 150) }

  var ends = List<(Size, Size)>()
  for at in 0..size {
    if (at + 1) % columns > 0 { ends.push((at, at + 1)) }
    if at + columns < size { ends.push((at, at + columns)) }
  }

  for _ in 0..rng.between(2, 4) {
    ends.push((rng.below(size), places.size))
    places.push(Place { name: "p{places.size}", is_exit: true })
  }

  for at, (from, to) in ends {
    passages.push(Passage {
      name: "w{at}",
      kind: if to < size { :corridor } else { :stairs },
      from,
      to,
      length: Thousandths(rng.between(1, 3)),
      width: Thousandths(rng.between(2, if to < size { 8 } else { 5 })),
      pace: unit_pace,
    })
  }

  District { step: 1, places, passages }
}

// Hangs signs at some places, along any passages that a plan may name, but never in a circle.
pub fn with_sign_lines(take district: District, seed: u64) -> District {
  var rng = random.new(seed +% 1)
  for _ in 0..2 * district.places.size {
    at = rng.below(district.passages.size)
    passage = district.passages[at]
    place = if passage.is_one_way or rng.chance(0.5) { passage.from } else { passage.to }
    if district.places[place].is_exit { continue }
    before = replace(edit district.places[place].sign, at)
    if model.has_circle(district) { district.places[place].sign = before }
  }

  district
}

// The name of the passage that a generated number stands for.
pub fn passage_name(district: District, drawn: u8) -> Text {
  district.passages[Int(drawn) % district.passages.size].name
}

// Only the first area that has people keeps them, so that nobody passes most places.
pub fn nearly_empty(take district: District) -> District {
  first = district.places.find_where(place => place.people > 0) else return district
  for at in first + 1..district.places.size { district.places[at].people = 0 }
  district
}

// To make a district count as large, this adds passages between two more exits. They change
// nobody's route, but they leave the annealing to find the signs alone.
pub fn sized(take district: District, is_large: Bool) -> District {
  if is_large {
    (from, to) = (district.places.size, district.places.size + 1)
    district.places.grow_by(2, Place { name: "street", is_exit: true })
    district.passages.grow_by(25, Passage { ..district.passages[0], from, to, is_closed: false })
    expect not district.is_small()
  }

  district
}

// The plan's lines for a wide corridor from the hall, with a junction every metre, that ends in
// stairs.
pub fn arcade(name: Str, junctions: Int, stairs_width: Int, exit: Str) -> Text {
  var lines = "", last = "hall"
  for at in 0..junctions {
    next = "{name}-{at}"
    lines.add("junction {next}\ncorridor {next} {last} {next} length=1 width=20\n")
    last = next
  }

  "{lines}stairs {name} {last} {exit} length=1 width={stairs_width}\n"
}

pub fn hall_with(people: Int, arcades: Str) -> District {
  plan.parse("""
    step 1
    walking stairs speed=1 density=1
    area hall people={people}
    exit north
    exit south
    {arcades}
    """)
}
