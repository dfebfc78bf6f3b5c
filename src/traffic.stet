// How many set out along one way in each step. The search for the quickest flow spends much of its
// time asking for a step with room or with someone in it, so each step has a bit for both.
// stream.stet compares it with Stream and Timeline.

// One bit for each of 64 steps, with the earliest lowest.
type Marks { is_used: u64 = 0, is_full: u64 = 0 }

// Nobody sets out in the steps beyond the lists' ends.
pub type Traffic { capacity: Int, counts: List<Int> = [], marks: List<Marks> = [] }

pub fn Traffic.new(capacity: Int) -> Traffic { Traffic { capacity } }

pub fn Traffic.at(self, step: Size) -> Int {
  if step < @counts.size { @counts[step] } else { 0 }
}

pub fn Traffic.add(edit self, step: Size, people: Int) {
  @counts.grow_to(step + 1, 0)
  @marks.grow_to(step / 64 + 1, Marks {})
  @counts[step] += people
  bit = u64(1) << (step % 64)
  edit marks = @marks[step / 64]
  marks.is_used = if @counts[step] > 0 { marks.is_used | bit } else { marks.is_used & ~bit }
  marks.is_full = if @counts[step] == @capacity {
    marks.is_full | bit
  } else {
    marks.is_full & ~bit
  }
}

// The last of these steps in which someone sets out.
pub fn Traffic.last_used(self, from: Size, until: Int) -> Size? {
  @last_marked(from, min(until, @counts.size), marks => marks.is_used)
}

// The last of these steps in which someone else could set out.
pub fn Traffic.last_with_room(self, from: Size, until: Int) -> Size? {
  if until > max(from, @counts.size) { return until - 1 }
  @last_marked(from, until, marks => ~marks.is_full)
}

fn Traffic.last_marked(self, from: Size, until: Int, bits_of: fn(Marks) -> u64) -> Size? {
  var end = until
  while end > from {
    last = end - 1
    bits = bits_of(@marks[last / 64]) <<% (63 - last % 64)
    if bits != 0 {
      step = last - bits.leading_zeros()
      return if step >= from { step } else { none }
    }

    end = last - last % 64
  }

  none
}
