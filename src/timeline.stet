// A count for every step, kept as the steps at which it changes. A crowd that stays put for an hour
// is then as quick to look through as one step. stream.stet compares it with Stream and Traffic.

// The count is this from the step on, until the next entry's.
type Entry { step: Int, count: Int }

// The first entry is for step 0, and no two in a row have the same count.
pub type Timeline { entries: List<Entry> }

// The same count in every step.
pub fn Timeline.of(count: Int) -> Timeline { Timeline { entries: [Entry { step: 0, count }] } }

// The position of the entry that covers this step.
fn Timeline.find(self, step: Int) -> Int {
  @entries.partition_point(entry => entry.step <= step) - 1
}

pub fn Timeline.at(self, step: Int) -> Int { @entries[@find(step)].count }

pub fn Timeline.in_the_end(self) -> Int { @entries[@entries.size - 1].count }

// The least count in these steps. Here and below, an `until` of none means for ever.
pub fn Timeline.least(self, from: Int, until: Int?) -> Int {
  first = @find(from)
  var least = @entries[first].count
  for entry in @entries[first + 1..] {
    if until is some(end) and entry.step >= end { break }
    least = min(least, entry.count)
  }

  least
}

// The first step from this one on whose count is 0.
pub fn Timeline.first_empty(self, from: Int) -> Int? {
  max(from, (try @entries[@find(from)..].first_where(entry => entry.count == 0)).step)
}

pub fn Timeline.add(edit self, amount: Int, from: Int, until: Int?) {
  require if until is some(end) { from < end }

  first = @split_at(from)
  after = if until is some(end) { @split_at(end) } else { @entries.size }
  for edit entry in @entries[first..after] { entry.count += amount }
  for at in [after, first] {
    if 0 < at < @entries.size and @entries[at].count == @entries[at - 1].count {
      @entries.remove(at)
    }
  }
}

// Makes an entry begin at this step, and returns its position.
fn Timeline.split_at(edit self, step: Int) -> Int {
  at = @find(step)
  if @entries[at].step == step { return at }
  @entries.insert(at + 1, Entry { step, count: @entries[at].count })
  at + 1
}
