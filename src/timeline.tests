type Step = Int where 0 <= it <= 7
type Amount = Int where -2 <= it <= 2

// The list's last step comes after every change, so it stands for all the later ones too.
test "answers as a list with a count for each step does" (changes: List<(Amount, Step, Step?)>) {
  var timeline = Timeline.of(1), counts = List.filled(16, 1)
  for (amount, from, extra) in changes {
    until = extra.map(steps => from + 1 + steps)
    timeline.add(amount, from, until)
    for step in from..(until else counts.size) { counts[step] += amount }
  }

  expect timeline.in_the_end() == counts[15]
  for from in 0..counts.size {
    expect timeline.at(from) == counts[from]
    expect timeline.least(from, none) == counts[from..].min()
    expect timeline.first_empty(from) == counts[from..].find(0).map(at => from + at)
    for until in from + 1..=counts.size {
      expect timeline.least(from, until) == counts[from..until].min()
    }
  }
}
