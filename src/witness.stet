// A Witness can only come from `check`, so a slip in the search can't get a false one printed.
import ./history { History }
import ./matches { Matches, Pin, forbidden_alike }
import ./meaning
import ./rule { Cast }

pub type Witness { pub readonly cast: Cast, pub readonly cut: List<Size> }

pub Witness is Equal

// Accepts a cut if it's consistent, and the cast's nodes are all in their forbidden states there.
pub fn check(cast: Cast, cut: [Size], history: History, matches: Matches) -> Witness? {
  claim if result is some(witness) { history.is_consistent(witness.cut) }
  claim (result is not none)
    == (history.is_consistent(cut)
      and meaning.is_forbidden(matches.rule, matches.events, cast, cut))
  claim if result is some(witness) { witness.cast == cast and witness.cut == cut }

  if not history.check_consistent(cut) or not is_forbidden(cast, cut, matches) { return none }
  Witness { cast, cut }
}

// True if each node meets its part, and all of them agree on the shared values.
pub fn is_forbidden(cast: Cast, cut: [Size], matches: Matches) -> Bool {
  claim result == meaning.is_forbidden(matches.rule, matches.events, cast, cut) by {
    if cast.size > 0 and (every node in cast { node < cut.size }) {
      forbidden_alike(matches, cast, cut)
    }
  }

  if cast.size != matches.rule.parts.size { return false }
  first = matches.at(cast[0], 0, cut[cast[0]]) else return false
  pin = Pin { node: cast[0], stretch: first }
  for part, node in cast {
    if matches.at(node, part, cut[node])?.shared != first.shared { return false }
    if part > 0 and not matches.meets_links(node, part, cut[node], pin) { return false }
  }

  true
}
