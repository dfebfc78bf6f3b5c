// What the planner reads.
import unicode
import ./district { District }
import ./evacuation { Evacuation }

// One way of emptying the district, under the name that the report gives it.
pub data Approach { title: Str, evacuation: read Evacuation }

// Minutes and seconds, as in 7:05.
fn clock(district: District, steps: Int) -> Text {
  seconds = steps * district.step
  "{seconds / 60}:{(seconds % 60).zero_pad(2)}"
}

// A table whose first column holds names, and the rest numbers.
fn number_table(rows: [List<Text>]) -> Text {
  unicode.format_table(rows, List.filled_by(rows[0].size, at => if at == 0 {
    :left
  } else {
    :right
  }))
}

pub fn head_count(district: District, evacuation: Evacuation) -> Text {
  counts = number_table([
    ["People underground", district.people().with_commas()],
    ["Reach the street", evacuation.reached.with_commas()],
    ["Cut off", evacuation.cut_off.with_commas()],
  ])
  if evacuation.cut_off == 0 { return counts }

  var rows: List<List<Text>> = [["NO WAY OUT FROM", "People"]]
  for at, place in district.places {
    people = evacuation.final_counts[at]
    if not place.is_exit and people > 0 { rows.push([place.name, people.with_commas()]) }
  }

  "{counts}\n{number_table(rows)}"
}

pub fn times(district: District, approaches: [Approach]) -> Text {
  var rows: List<List<Text>> = [["MINUTES TO THE STREET", "Half", "90%", "All"]]
  for approach in approaches {
    var row: List<Text> = [approach.title]
    for percent in [50, 90, 100] {
      row.push(clock(district, approach.evacuation.steps_until(percent)))
    }

    rows.push(row)
  }

  note = if approaches[0].evacuation.cut_off > 0 {
    "These leave out the people who are cut off.\n"
  } else {
    ""
  }

  "{number_table(rows)}{note}"
}

pub fn exits(district: District, approaches: [Approach]) -> Text {
  var rows: List<List<Text>> = [["PEOPLE AT EACH EXIT"]]
  for approach in approaches { rows[0].push(approach.title) }
  for at, place in district.places {
    if not place.is_exit { continue }
    var row: List<Text> = [place.name]
    for approach in approaches { row.push(approach.evacuation.final_counts[at].with_commas()) }
    rows.push(row)
  }

  number_table(rows)
}
