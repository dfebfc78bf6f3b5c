// What the planner reads.
import unicode
import ./district { District, Measure }
import ./evacuation { Evacuation }
import ./signs { Signs }
import ./today { TodaysSigns }
import ./widening { Gain }

// One way of emptying the district, under the name that the report gives it. A large district's
// flow has millions of moves, so it's borrowed.
pub data Approach { title: Str, evacuation: read Evacuation }

// Minutes and seconds, as in 7:05.
fn clock(district: District, steps: Int) -> Text {
  seconds = steps * district.step
  "{seconds / 60}:{(seconds % 60).zero_pad(2)}"
}

// A table whose first column holds names, and the rest numbers.
fn number_table(rows: [List<Text>]) -> Text {
  unicode.format_table(rows, List.filled_by(rows[0].size, at => if at == 0 {
    :left
  } else {
    :right
  }))
}

pub fn head_count(district: District, evacuation: Evacuation) -> Text {
  counts = number_table([
    ["People underground", district.people().with_commas()],
    ["Reach the street", evacuation.reached.with_commas()],
    ["Cut off", evacuation.cut_off.with_commas()],
  ])
  if evacuation.cut_off == 0 { return counts }

  var rows: List<List<Text>> = [["NO WAY OUT FROM", "People"]]
  for at, place in district.places {
    people = evacuation.final_counts[at]
    if not place.is_exit and people > 0 { rows.push([place.name, people.with_commas()]) }
  }

  "{counts}\n{number_table(rows)}"
}

pub fn times(district: District, approaches: [Approach]) -> Text {
  var rows: List<List<Text>> = [["MINUTES TO THE STREET", "Half", "90%", "All"]]
  for approach in approaches {
    var row: List<Text> = [approach.title]
    for percent in [50, 90, 100] {
      row.push(clock(district, approach.evacuation.steps_until(percent)))
    }

    rows.push(row)
  }

  note = if approaches[0].evacuation.cut_off > 0 {
    "These leave out the people who are cut off.\n"
  } else {
    ""
  }

  "{number_table(rows)}{note}"
}

// What the proposed signs cost against the quickest flow.
pub fn given_away(district: District, quickest: Evacuation, signed: Evacuation) -> Text {
  require 0 < quickest.steps() <= signed.steps()

  lost = signed.steps() - quickest.steps()
  if lost == 0 {
    return "The proposed signs give away nothing: they match the quickest time.\n"
  }

  percent = (100.0 * F64(lost) / F64(quickest.steps())).to_fixed(1)
  note = if district.is_small() {
    ""
  } else {
    "Quicker signs may exist: this district is too large to try them all.\n"
  }

  "The proposed signs give away {clock(district, lost)}, or {percent}% of the quickest time.\n{note}"
}

// `counts` has how many turn back at each place. It's none if nobody does.
pub fn turned_back(district: District, counts: [Int]) -> Text? {
  var rows: List<List<Text>> = [["TURNED BACK AT", "People"]]
  for at, people in counts {
    if people > 0 { rows.push([district.places[at].name, people.with_commas()]) }
  }

  if rows.size == 1 { none } else { number_table(rows) }
}

pub fn stairs_to_widen(
  district: District,
  quickest: Evacuation,
  extra_width: Measure,
  gains: [Gain],
) -> Text {
  // Widening is only called useless if it would let more people into every open flight.
  claim before no_flight_helps(_) {
    every passage in district.passages {
      if passage.kind == :stairs and not passage.is_closed {
        passage.capacity_if_wider(extra_width, district.step) > passage.capacity(district.step)
      }
    }
  }

  extra = extra_width.text().without_trailing_zeros()
  savings = if gains.is_empty() { "" } else { savings_table(district, quickest, extra, gains) }
  unjudged = widening.rounded_away(district, extra_width)
  if unjudged.is_empty() {
    return if gains.is_empty() { no_flight_helps(extra) } else { savings }
  }

  names = unjudged.map(stairs => district.passages[stairs].name).join(", ")
  reason = "in steps of {district.step} s, rounding hides {extra} m more"
  "{savings}Can't judge {names}: {reason}. Use a longer step.\n"
}

fn no_flight_helps(extra: Str) -> Text {
  "No one flight of stairs would save anyone time by being {extra} m wider.\n"
}

fn savings_table(district: District, quickest: Evacuation, extra: Str, gains: [Gain]) -> Text {
  var rows: List<List<Text>> = [
    ["STAIRS TO WIDEN BY {extra} m", "Width now", "Quickest time", "Saves", "Per person"],
  ]
  for gain in gains {
    stairs = district.passages[gain.stairs]
    average_seconds = F64(gain.person_steps) * F64(district.step) / F64(quickest.reached)
    rows.push([
      stairs.name,
      "{stairs.width.text().without_trailing_zeros()} m",
      clock(district, quickest.steps() - gain.steps),
      clock(district, gain.steps),
      "{average_seconds.to_fixed(1)} s",
    ])
  }

  note = if gains[0].steps == 0 {
    "None of these alone gets the last person out sooner.\n"
  } else {
    ""
  }

  "{number_table(rows)}{note}"
}

pub fn exits(district: District, approaches: [Approach]) -> Text {
  var rows: List<List<Text>> = [["PEOPLE AT EACH EXIT"]]
  for approach in approaches { rows[0].push(approach.title) }
  for at, place in district.places {
    if not place.is_exit { continue }
    var row: List<Text> = [place.name]
    for approach in approaches { row.push(approach.evacuation.final_counts[at].with_commas()) }
    rows.push(row)
  }

  number_table(rows)
}

// It's none if no place needs a sign.
pub fn sign_list(district: District, signs: Signs, today_if_any: TodaysSigns?) -> Text? {
  var rows: List<List<Text>> = [["PROPOSED SIGN AT", "Take", "To", "For exit"]]
  if today_if_any is not none { rows[0].push("Today") }
  for (at, sign) in signs.needed(district) {
    var row: List<Text> = [
      district.places[at].name,
      district.passages[sign.passage].name,
      district.places[sign.to].name,
      district.places[signs.destination(at)].name,
    ]
    if today_if_any is some(today) {
      now = today.at[at] else panic("a place with a way out has a sign today")
      row.push(if now == sign { "same" } else { district.passages[now.passage].name })
    }

    rows.push(row)
  }

  if rows.size == 1 { none } else { unicode.format_table(rows, []) }
}
