// Reads back what the command printed, for the tests of several modules.
import server/scenarios { run_command }
import ./district { District, Passage }
import ./model
import ./plan

pub fn number(text: Str) -> Int { text.to_int() else panic("it isn't a number") }

// The words in each row of the report's table that has this heading.
pub fn rows_under(report: Str, heading: Str) -> List<List<Text>> {
  table_text = report.cut_text(heading).1 else return []
  table_text.cut_text("\n\n").0.lines()[1..].map(line => line.words().map(word => copy word))
}

// The passage to take from each place: the one that the report lists, or else the only one there
// is.
pub fn printed_signs(district: District, report: Str) -> Map<Size, Passage> {
  rows = rows_under(report, "PROPOSED SIGN AT")
  var signs = Map<Size, Passage>()
  for at in model.places_with_a_way_out(district) {
    if district.places[at].is_exit { continue }
    var choices = district.passages.filter(passage => passage.from == at or passage.to == at)
    if rows.first_where(row => row[0] == district.places[at].name) is some(row) {
      choices.retain(passage => passage.name == row[1])
    }

    expect choices.size == 1
    signs[at] = choices[0]
  }

  // Each row also says where its sign leads next, and in the end.
  for row in rows {
    var walk: List<Size> = [
      district.places.find_where(place => place.name == row[0]) else panic("no such place"),
    ]
    while signs.get(walk[walk.size - 1]) is some(passage) {
      next = model.far_end(passage, walk[walk.size - 1]) else panic("the way is barred")
      expect not walk.has(next)
      walk.push(next)
    }

    expect row.size == if district.has_sign_lines() { 5 } else { 4 }
    expect row[2..4] == [district.places[walk[1]].name, district.places[walk[walk.size - 1]].name]
  }

  signs
}

// The rows of the report's signs that ask for a change.
pub fn changes(options: Str, input: Str) -> List<Text> {
  rows = rows_under(run_command("- {options}", input: input).stdout, "PROPOSED SIGN AT")
  expect not rows.is_empty()
  rows.filter(row => row[4] != "same").map(row => "{row[0]} {row[1]}")
}

// The step in which the last person comes up, in a listing of moves.
pub fn last_arrival(listing: Str) -> Int {
  listing.lines()[1..].map(line => number(line.cut_last(',').1 else "")).max() else 0
}

// The clearing time and the total time of a listing of moves, in steps.
pub fn times_of(district: District, listing: Str) -> (Int, Int) {
  var total = 0
  for line in listing.lines()[1..] {
    [_, _, _, to, people, arrival] = line.split(',').list() else panic("a move has six cells")
    if district.places.any(place => place.is_exit and place.name == to) {
      total += number(people) * number(arrival)
    }
  }

  (last_arrival(listing), total)
}

// What `--show signed` lists for the plan, and what it would list for the model's repaired signs.
pub fn proposed_and_repaired_moves(input: Str, closed: Str) -> (Text, Text) {
  planned = plan.parse(input)
  var repaired = input.lines().filter(line => not line.starts_with("sign ")).join("\n")
  for place, passage in model.repaired_passages(planned, planned.with_closed([closed])) {
    repaired.add("\nsign {planned.places[place].name} {passage.name}")
  }

  runs = [("signed", input), ("today", repaired[..])].map(
    ((show, text)) => run_command("- --close {closed} --show {show}", input: text)
  )
  expect runs.all(run => run.exit_code == 0)
  (runs[0].stdout, runs[1].stdout)
}
