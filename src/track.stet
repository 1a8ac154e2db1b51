// Where one node matched one part of the rule. A node is at position n once n of its events have
// happened.

// A run of positions at which a node matches a part, and doesn't change the values that the nodes
// have to share or compare. Equal shared values get equal numbers in `shared`.
pub data Stretch { since: Size, shared: Size }

// A node matches nothing before its first event, since it has set no key.
pub type Track {
  pub readonly stretches: List<Stretch?> = [none],  // by position
  beginnings: Map<Size, List<Size>> = Map(),        // of the stretches, by their shared values
  breaks: ProofOnly<List<Size>> = proof_only([]),   // where a compared value changed
}
  claim @stretches.size > 0

  // A stretch is unbroken, and goes back as far as it can without crossing a break.
  claim every at, each in @stretches {
    if each is some(stretch) {
      0 < stretch.since <= at
        and (@stretches[stretch.since - 1]?.shared != stretch.shared or @breaks.has(stretch.since))
        and every earlier in stretch.since..at { @stretches[earlier] == stretch }
    }
  }

  claim every _, positions in @beginnings {
    positions.is_sorted() and every position in positions { position < @stretches.size }
  }

  claim every each in @stretches {
    if each is some(stretch) {
      @beginnings.get(stretch.shared) is some(positions) and positions.has(stretch.since)
    }
  }

pub fn Track.new() -> Track { Track {} }

pub fn Track.last(self) -> Stretch? { @stretches[@stretches.size - 1] }

// Adds a position, with the number of its shared values, or none if the node doesn't match there.
// At a break, a new stretch begins even if those are as they were.
pub fn Track.push(edit self, shared: Size?, is_break: Bool) {
  claim @stretches.size == (old @stretches).size + 1 and @last()?.shared == shared
  claim every at, stretch in old @stretches { @stretches[at] == stretch }
  claim if is_break and @last() is some(stretch) { stretch.since == (old @stretches).size }

  if is_break { @breaks = proof_only(@breaks + [@stretches.size]) }
  last = @last()
  if shared is some(number) and (is_break or last?.shared != number) {
    @beginnings.get_or_insert(number, []).push(@stretches.size)
    @stretches.push(Stretch { since: @stretches.size, shared: number })
  } else {
    @stretches.push(if shared is none { none } else { last })
  }
}

// Skips the positions that don't have these shared values. It may reach the one that's still to
// come.
pub fn Track.next_with(self, shared: Size, after: Size) -> Size {
  require after < @stretches.size
  claim after < result <= @stretches.size
  claim every at in after + 1..result { @stretches[at]?.shared != shared }

  if @stretches[after]?.shared == shared { return after + 1 }
  positions = @beginnings.get(shared) else return @stretches.size
  positions.get(positions.partition_point(position => position <= after)) else @stretches.size
}
