import ./crowd
import ./listings
import ./model
import ./samples

test "the flow is that of people who follow today's signs, and turn back, one by one" (seed: u64) {
  planned = samples.with_sign_lines(each(samples.tangle(seed, 9), samples.grid(seed, 2, 3)), seed)
  today = TodaysSigns.of(planned)
  for at, passage in planned.passages {
    other = planned.passages[(at * 7 + 3) % planned.passages.size]
    district =
      planned.with_closed(if at % 2 == 0 { [passage.name] } else { [passage.name, other.name] })
    expected = model.walk_out_today(planned, district)
    evacuation = follow(district, today, 1000)
    expect listings.moves(district, evacuation).lines()[1..].map(line => copy line)
      == expected.moves
    expect today.turned_back(district) == expected.turned_back
    expect expected.turned_back.sum() <= evacuation.reached
  }
}

test "it gives up just when the flow takes more steps than it's allowed" (seed: u64) {
  district = samples.with_sign_lines(samples.tangle(seed, 9), seed)
  today = TodaysSigns.of(district)
  steps = follow(district, today, 1000).steps()
  expect follow(district, today, steps).steps() == steps
  if steps > 0 {
    expect follow(district, today, steps - 1) fails :for_todays_signs
  }
}

test "unless someone turns back, the repaired signs give just the same flow as today's" (
  seed: u64,
) {
  planned = samples.with_sign_lines(each(samples.tangle(seed, 9), samples.grid(seed, 2, 3)), seed)
  today = TodaysSigns.of(planned)
  for passage in planned.passages {
    district = planned.with_closed([passage.name])
    if today.turned_back(district).sum() == 0 {
      signs = today.repaired(district)
      expect crowd.follow(district, signs, 1000).moves == follow(district, today, 1000).moves
    } else {
      expect model.walk_out_today(planned, district).turned_back.sum() > 0
    }
  }
}
