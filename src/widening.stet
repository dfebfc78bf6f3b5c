// Which stairs would help most if they were wider, found by solving the district again for each.
import parallel
import ./district { District, Measure, Passage, Seconds, Thousandths }
import ./evacuation { Evacuation }
import ./quickest { Solution }

// What widening one flight of stairs, and nothing else, saves in the quickest flow.
pub data Gain { stairs: Size, steps: Int, person_steps: i128 }

pub data TooWide { stairs: Text }

// Every open flight of stairs that would save anyone any time. They're ranked by the clearing time,
// then by everyone's times added up, and then by their order in the plan. `now` is the quickest
// flow.
pub fn rank(district: District, now: Solution, extra_width: Measure) -> List<Gain> {
  gains = parallel.map(ever_full_stairs(district, now.flow), stairs => {
    var widened = copy district.passages
    widened[stairs].width = Measure.of(widened[stairs].width + extra_width)
      else fail TooWide { stairs: widened[stairs].name }
    wider = District { ..district, passages: widened }
    after = quickest.solve_like(wider, now.flow.steps(), now) catch _ {
      panic("wider stairs are never slower")
    }

    Gain {
      stairs,
      steps: now.flow.steps() - after.flow.steps(),
      person_steps: now.flow.person_steps() - after.flow.person_steps(),
    }
  })

  gains.filter(gain => gain.person_steps > 0).sorted_by(gain => (-gain.steps, -gain.person_steps))
}

// The open flights of stairs that would take in no more people in a step if they were wider, in the
// plan's order. Solving the district again says nothing about these.
pub fn rounded_away(district: District, extra_width: Measure) -> List<Size> {
  claim every at, passage in district.passages {
    result.has(at) == is_rounded_away(passage, extra_width, district.step)
  }

  List
    .filled_by(district.passages.size, at => Size(at))
    .filter(at => is_rounded_away(district.passages[at], extra_width, district.step))
}

fn is_rounded_away(passage: Passage, extra_width: Measure, step: Seconds) -> Bool {
  passage.kind == :stairs
    and not passage.is_closed
    and passage.capacity_if_wider(extra_width, step) == passage.capacity(step)
}

// Stairs that have room to spare in every step hold nobody up, so they needn't be tried.
fn ever_full_stairs(district: District, now: Evacuation) -> List<Size> {
  var full = Set<Size>()
  for move in now.moves {
    passage = district.passages[move.passage]
    if passage.kind == :stairs and move.people == passage.capacity(district.step) {
      full.add(move.passage)
    }
  }

  full.keys().sorted()
}
