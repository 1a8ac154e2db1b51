// The left side of a condition at each position, with summaries of ever wider spans of them. With
// those a search can pass over a span in which no value meets a given right side.
import ./column { Column }
import ./meaning { compares }
import ./signs { Sign }

type Width = Size where it > 0

const widths: List<Width> = [16, 256, 4096, 65_536]

// Enough of a span's values that if any of them meets a right side, one of these does.
type Summary { samples: Set<Text> = Set() }

spec fn Summary.has_sample_for(self, sign: Sign, right: Text) -> Bool {
  any sample in @samples { compares(sample, sign, right) }
}

fn Summary.admits(self, sign: Sign, right: Text) -> Bool {
  claim result == @has_sample_for(sign, right)

  if sign is :equal { @samples.has(right) } else { @samples.any(left => sign.holds(left, right)) }
}

fn Summary.add(edit self, sign: Sign, value: Text) {
  claim every right: Text {
    if (old self).has_sample_for(sign, right) or compares(value, sign, right) {
      @has_sample_for(sign, right)
    }
  }

  if @samples.has(value) or not sign.can_compare(value) { return }
  match sign {
    :equal => {}
    :unequal => if @samples.size >= 2 { return }  // Nothing equals both.
    :less | :at_most | :greater | :at_least => {
      if @admits(sign, value) { return }  // A sample is at least as extreme.
      @samples.clear()
    }
  }

  @samples.add(value)
}

type Level { width: Width, summaries: List<Summary> = [] }

spec fn Level.covers(self, position: Int, sign: Sign, right: Text) -> Bool {
  @summaries.get(position / @width) is some(summary) and summary.has_sample_for(sign, right)
}

fn Level.add(edit self, position: Size, sign: Sign, value: Text) {
  claim every at: Size {
    every right: Text {
      if (old self).covers(at, sign, right) or at == position and compares(value, sign, right) {
        @covers(at, sign, right)
      }
    }
  }

  span = position / @width
  @summaries.grow_to(span + 1, Summary {})
  @summaries[span].add(sign, value)
}

// Returns the end of the position's span, unless a value in it meets the right side.
fn Level.skip(self, position: Size, sign: Sign, right: Text) -> Int? {
  claim if result is some(end) {
    position < end and every at in position..end { not @covers(at, sign, right) }
  }

  span = position / @width
  if @summaries.get(span) is some(summary) and summary.admits(sign, right) { return none }
  (span + 1) * @width
}

pub type IndexedColumn { pub readonly sign: Sign, pub readonly column: Column, levels: List<Level> }
  claim every level in @levels {
    every at in 0..@column.size() {
      every right: Text {
        if meets(@column, at, @sign, right) { level.covers(at, @sign, right) }
      }
    }
  }

pub spec fn meets(column: Column, position: Int, sign: Sign, right: Text) -> Bool {
  column.value(position) is some(left) and compares(left, sign, right)
}

pub fn IndexedColumn.new(sign: Sign) -> IndexedColumn {
  claim result.sign == sign and result.column.size() == 1 and result.column.value(0) is none

  IndexedColumn { sign, column: Column.new(), levels: widths.map(width => Level { width }) }
}

pub fn IndexedColumn.push(edit self, value: read Text?) {
  claim @sign == old @sign and @column.size() == (old @column).size() + 1
  claim @column.value(@column.size() - 1) == value
  claim every at in 0..(old @column).size() { @column.value(at) == (old @column).value(at) }

  if value is some(left) {
    for edit level in @levels { level.add(@column.size(), @sign, left) }
  }

  @column.push(value)
}

// Skips some of the positions whose values don't meet the right side. It may reach the one that's
// still to come.
pub fn IndexedColumn.next_to_try(self, right: Text, after: Size) -> Size {
  require after < @column.size()
  claim after < result <= @column.size()
  claim every at in after + 1..result { not meets(@column, at, @sign, right) }

  var next: Int = after + 1
  for level in @levels { next = level.skip(after + 1, @sign, right) else break }
  min(next, @column.size())
}
