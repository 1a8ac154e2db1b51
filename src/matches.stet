// Replays each node's state changes, and records which parts of the rule the node matched at each
// position. A node is at position n once n of its events have happened.
import ./events { Assignment, Event }
import ./rule { Rule, State }

// A run of positions at which a node matches a part, and doesn't change the values that the nodes
// have to share. Equal values get equal numbers in `shared`.
pub data Stretch { since: Size, shared: Size }

pub type Matches {
  rule: Rule,
  states: List<State>,
  pub readonly stretches: List<List<List<Stretch?>>>,  // by node, part and position
  shared_numbers: Map<List<Text>, Size> = Map(),
}

pub fn Matches.new(take rule: Rule, node_count: Size) -> Matches {
  // A node matches nothing before its first event, since it has set no key.
  at_first: List<Stretch?> = [none]
  stretches = List.filled(node_count, List.filled(rule.parts.size, at_first))
  Matches { rule, states: List.filled(node_count, State()), stretches }
}

pub fn Matches.at(self, node: Size, part: Size, position: Size) -> Stretch? {
  @stretches[node][part][position]
}

pub fn Matches.add(edit self, node: Size, event: Event) {
  match event {
    :start(assignments) => {
      @states[node].clear()
      @assign(node, assignments)
    }
    :set(assignments) => @assign(node, assignments)
    :send(_) | :receive(_, _) => for edit track in @stretches[node] {
      track.push(track[track.size - 1])
    }
  }
}

fn Matches.assign(edit self, node: Size, assignments: [Assignment]) {
  for assignment in assignments { @states[node][assignment.key] = assignment.value }
  for part in 0..@rule.parts.size {
    edit track = @stretches[node][part]
    values = @rule.match_part(part, @states[node]) else {
      track.push(none)
      continue
    }

    shared = @shared_numbers.get_or_insert(values, @shared_numbers.size)
    if track[track.size - 1] is some(current) and current.shared == shared {
      track.push(current)
    } else {
      track.push(Stretch { since: track.size, shared })
    }
  }
}
