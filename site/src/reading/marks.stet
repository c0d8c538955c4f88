// Some positions in a run of terms. Finding the nearest one needs no walk through the terms, which
// in a sentence of thousands of words would take seconds at each key press.

pub type Marks { positions: List<Int>, size: Int }

pub fn Marks.new(size: Int, is_marked: fn(Int) -> Bool) -> Marks {
  var positions = List<Int>()
  for at in 0..size {
    if is_marked(at) { positions.push(at) }
  }

  Marks { positions, size }
}

// Gives -1 if there's none.
pub fn Marks.last_before(self, at: Int) -> Int {
  @positions.get(@positions.partition_point(it => it < at) - 1) else -1
}

// Gives the number of terms if there's none.
pub fn Marks.first_from(self, at: Int) -> Int {
  @positions.get(@positions.partition_point(it => it < at)) else @size
}

pub fn Marks.has_any_in(self, start: Int, end: Int) -> Bool { @last_before(end) >= max(start, 0) }

test "the nearest marks are those that a walk would find" (flags: List<Bool>) {
  marks = Marks(flags.size, at => flags[at])
  for at in 0..=min(flags.size, 100) {
    expect marks.last_before(at) == (flags[..at].find_last_where(it => it) else -1)
    expect marks.first_from(at) == at + (flags[at..].find(true) else (flags.size - at))
    expect marks.has_any_in(at / 2, at) == flags[at / 2..at].has(true)
  }
}
