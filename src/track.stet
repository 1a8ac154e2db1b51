// Where one node matched one part of the rule. A node is at position n once n of its events have
// happened.

// A run of positions at which a node matches a part, and doesn't change the values that the nodes
// have to share. Equal values get equal numbers in `shared`.
pub data Stretch { since: Size, shared: Size }

// A node matches nothing before its first event, since it has set no key.
pub type Track { pub readonly stretches: List<Stretch?> = [none] }  // by position
  claim @stretches.size > 0

  // A stretch is unbroken, and goes back as far as it can.
  claim every at, each in @stretches {
    if each is some(stretch) {
      0 < stretch.since <= at
        and @stretches[stretch.since - 1]?.shared != stretch.shared
        and every earlier in stretch.since..at { @stretches[earlier] == stretch }
    }
  }

pub fn Track.new() -> Track { Track {} }

pub fn Track.last(self) -> Stretch? { @stretches[@stretches.size - 1] }

// Adds a position, with the number of its shared values, or none if the node doesn't match there.
pub fn Track.push(edit self, shared: Size?) {
  claim @stretches.size == (old @stretches).size + 1 and @last()?.shared == shared
  claim every at, stretch in old @stretches { @stretches[at] == stretch }

  last = @last()
  @stretches.push(match shared {
    none => none
    some(number) if last?.shared == number => last
    some(number) => Stretch { since: @stretches.size, shared: number }
  })
}
