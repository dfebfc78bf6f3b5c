// The detail behind the report, as CSV.
import csv
import ./district { District }

pub fn passages(district: District) -> Text {
  var writer = csv.Writer.for_people(',', line_ending: :lf)
  writer.write_row(["passage", "kind", "from", "to", "use", "people_per_step", "steps_to_walk"])
  for passage in district.passages {
    writer.write_row([
      passage.name,
      passage.kind.name,
      district.places[passage.from].name,
      district.places[passage.to].name,
      if passage.is_closed { "closed" } else if passage.is_one_way { "one-way" } else { "two-way" },
      "{if passage.is_closed { 0 } else { passage.capacity(district.step) }}",
      "{passage.travel_steps(district.step)}",
    ])
  }

  writer.take_text()
}
