// The value that one of a node's keys had at each position, if any. A run of one value is stored
// once.

pub type Column {
  runs: List<Text?> = [none],
  run_at: List<Size> = [0],  // by position
}
  claim @run_at.size > 0 and @run_at[@run_at.size - 1] == @runs.size - 1
  claim every run in @run_at { run < @runs.size }

// There's no value before the first event.
pub fn Column.new() -> Column {
  claim result.size() == 1 and result.value(0) is none

  Column {}
}

pub fn Column.size(self) -> Size { @run_at.size }

// `at` for claims, which need a value for any position.
pub spec fn Column.value(self, position: Int) -> Text? { try @runs.get(try @run_at.get(position)) }

pub fn Column.at(self, position: Size) -> read Text? {
  claim position < @size() and result == @value(position)

  if @runs[@run_at[position]] is some(value) { value } else { none }
}

pub fn Column.push(edit self, value: read Text?) {
  claim @size() == (old self).size() + 1 and @value(@size() - 1) == value
  claim every position in 0..(old self).size() { @value(position) == (old self).value(position) }

  if @at(@size() - 1) != value { @runs.push(value) }
  @run_at.push(@runs.size - 1)
}

// True if the last position's value isn't that of the one before.
pub fn Column.has_changed(self) -> Bool { @at(@size() - 1) != @at(@size() - 2) }
