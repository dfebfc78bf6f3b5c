type Step = Int where 0 <= it <= 140
type Steps = Int where 1 <= it <= 70
type People = Int where 0 <= it <= 2

// Each change sets the count for a stretch of steps, which may fill a whole word of marks.
test "answers as a list with a count for each step does" (
  changes: List<(Step, Steps, People)>,
  from: Step,
) {
  var traffic = Traffic.new(2), counts = List.filled(280, 0)
  for (first, steps, people) in changes {
    for step in first..first + steps {
      traffic.add(step, people - counts[step])
      counts[step] = people
    }
  }

  for until in 0..counts.size {
    steps = counts[from..max(until, from)]
    expect traffic.at(until) == counts[until]
    expect traffic.last_used(from, until) == steps.find_last_where(n => n > 0).map(at => from + at)
    expect traffic.last_with_room(from, until)
      == steps.find_last_where(n => n < 2).map(at => from + at)
  }
}
