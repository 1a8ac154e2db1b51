// One search for a cast, and the cases that it splits into when its nodes disagree on a shared
// value.
import ./history { History }
import ./matches { Matches }
import ./rule { Cast }
import ./search { Search, Want }

// If it's pinned, the node of the first part may not leave the stretch that began at that position.
pub type Lead { pub readonly cast: Cast, pub readonly search: Search, pinned_to: Size? = none }

pub fn Lead.new(cast: Cast, node_count: Size) -> Lead {
  var wants = List<Want?>.filled(node_count, none)
  for part, node in cast { wants[node] = Want { part } }
  Lead { cast, search: Search.new(wants) }
}

// Returns false if the lead can't give a witness any more.
pub fn Lead.advance(edit self, history: History, matches: Matches) -> Bool {
  node = @cast[0]
  @search.advance(history, matches, cut => {
    @pinned_to is some(since) and matches.at(node, 0, cut[node])?.since != since
  })
}

// The nodes all match their parts, but disagree on a shared value. No one of them is forced to move
// on, so there are two cases to search: the others come to agree with the first node while it's in
// this stretch, or it reaches a later one.
pub fn Lead.split(self, matches: Matches) -> List<Lead> {
  first = @cast[0]
  stretch = matches.at(first, 0, @search.cut[first]) else panic("the node matches its part")
  var stays = Lead { ..self, pinned_to: stretch.since }, leaves = copy self
  for part, node in @cast {
    stays.search.wants[node] = Want { part, shared: stretch.shared }
  }

  leaves.search.wants[first] = Want { part: 0, begun_after: stretch.since }
  [stays, leaves]
}
