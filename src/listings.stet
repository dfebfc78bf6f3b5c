// The detail behind the report, as CSV or as lines of a plan.
import csv
import ./district { District }
import ./evacuation { Evacuation }
import ./losses { Loss }
import ./signs { Signs }

pub fn passages(district: District) -> Text {
  var writer = csv.Writer.for_people(',', line_ending: :lf)
  writer.write_row(["passage", "kind", "from", "to", "use", "people_per_step", "steps_to_walk"])
  for passage in district.passages {
    writer.write_row([
      passage.name,
      passage.kind.name,
      district.places[passage.from].name,
      district.places[passage.to].name,
      if passage.is_closed { "closed" } else if passage.is_one_way { "one-way" } else { "two-way" },
      "{if passage.is_closed { 0 } else { passage.capacity(district.step) }}",
      "{passage.travel_steps(district.step)}",
    ])
  }

  writer.take_text()
}

// Who enters which passage when. Here steps count from 1, so that the last arrival is in the step
// that ends at the clearing time.
pub fn moves(district: District, evacuation: Evacuation) -> Text {
  var writer = csv.Writer.for_people(',', line_ending: :lf)
  writer.write_row(["step", "passage", "from", "to", "people", "arrival_step"])
  for move in evacuation.moves {
    writer.write_row([
      "{move.step + 1}",
      district.passages[move.passage].name,
      district.places[move.from].name,
      district.places[move.to].name,
      "{move.people}",
      "{move.arrival_step(district) + 1}",
    ])
  }

  writer.take_text()
}

pub fn lost_stairs(district: District, losses: [Loss]) -> Text {
  var writer = csv.Writer.for_people(',', line_ending: :lf)
  writer.write_row(["stairs", "cut_off", "turned_back", "quickest_seconds", "today_seconds"])
  for loss in losses {
    writer.write_row([
      district.passages[loss.stairs].name,
      "{loss.cut_off}",
      "{loss.turned_back}",
      "{loss.quickest_steps * district.step}",
      "{loss.today_steps * district.step}",
    ])
  }

  writer.take_text()
}

pub fn sign_lines(district: District, signs: Signs) -> Text {
  var lines = ""
  for (at, sign) in signs.needed(district) {
    lines.add("sign {district.places[at].name} {district.passages[sign.passage].name}\n")
  }

  lines
}
