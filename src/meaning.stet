// What the rules mean, in terms of the logged events alone. Only claims use this, and it calls none
// of the code that it judges.
import ./events { Assignment, Event }
import ./numeric_keys { Place }
import ./rule { Condition, Link, Need, Rule, State }
import ./signs { Sign }

// A key's value after these assignments, if it was `before` without them.
pub spec fn assigned(assignments: [Assignment], key: Text, before: Text?) -> Text? {
  last = assignments.last() else return before
  if last.key == key { return last.value }
  assigned(assignments[..assignments.size - 1], key, before)
}

pub spec fn changed(event: Event, key: Text, before: Text?) -> Text? {
  match event {
    :start(assignments) => assigned(assignments, key, none)
    :set(assignments) => assigned(assignments, key, before)
    :send(_) | :receive(_, _) => before
  }
}

pub spec fn value_after(events: [Event], key: Text) -> Text? {
  last = events.last() else return none
  changed(last, key, value_after(events[..events.size - 1], key))
}

pub spec fn is_state_after(state: State, events: [Event]) -> Bool {
  every key: Text { state.get(key) == value_after(events, key) }
}

pub spec fn whole_number(text: [u8]) -> Int? {
  if text.starts_with("+") { none } else { parsed_int(text) }
}

pub spec fn compares(left: Text, sign: Sign, right: Text) -> Bool {
  match sign {
    :equal => left == right
    :unequal => left != right
    :less => whole_number(left) is some(a) and whole_number(right) is some(b) and a < b
    :at_most => whole_number(left) is some(a) and whole_number(right) is some(b) and a <= b
    :greater => whole_number(left) is some(a) and whole_number(right) is some(b) and a > b
    :at_least => whole_number(left) is some(a) and whole_number(right) is some(b) and a >= b
  }
}

// True if a node meets the condition after `events`, when the first part's node is after `first`.
pub spec fn meets(condition: Condition, events: [Event], first: [Event]) -> Bool {
  value_after(events, condition.key) is some(left) and match condition.right {
    :value(right) => compares(left, condition.sign, right)
    :first(key) => value_after(first, key) is some(right) and compares(left, condition.sign, right)
  }
}

pub spec fn meets_part(rule: Rule, part: Int, events: [Event], first: [Event]) -> Bool {
  0 <= part < rule.parts.size
    and every condition in rule.parts[part].conditions { meets(condition, events, first) }
}

pub spec fn has_shared_keys(rule: Rule, events: [Event]) -> Bool {
  every key in rule.same { value_after(events, key) is not none }
}

pub spec fn agree(rule: Rule, events: [Event], others: [Event]) -> Bool {
  every key in rule.same { value_after(events, key) == value_after(others, key) }
}

// True if at the cut each node of the cast meets its part, and all agree on the shared keys.
pub spec fn is_forbidden(rule: Rule, logs: [List<Event>], cast: [Size], cut: [Size]) -> Bool {
  0 < cast.size
    and cast.size == rule.parts.size
    and (every node in cast {
      node < logs.size and node < cut.size and cut[node] <= logs[node].size
    })
    and every part, node in cast {
      meets_part(rule, part, logs[node][..cut[node]], logs[cast[0]][..cut[cast[0]]])
        and has_shared_keys(rule, logs[node][..cut[node]])
        and agree(rule, logs[node][..cut[node]], logs[cast[0]][..cut[cast[0]]])
    }
}

// True if nothing in a node's own state keeps it from playing the part. A witness isn't defined by
// this, but implies it.
pub spec fn can_play(rule: Rule, part: Int, events: [Event]) -> Bool {
  0 <= part < rule.parts.size
    and has_shared_keys(rule, events)
    and (every condition in rule.parts[part].conditions {
      if part == 0 or condition.right is :value(_) {
        meets(condition, events, events)
      } else {
        is_comparable(condition.sign, value_after(events, condition.key))
      }
    })
    and if part == 0 {
      every other in rule.parts {
        every condition in other.conditions {
          if condition.right is :first(key) {
            is_comparable(condition.sign, value_after(events, key))
          }
        }
      }
    }
}

pub spec fn is_comparable(sign: Sign, side: Text?) -> Bool {
  side is some(value) and (sign is :equal | :unequal or whole_number(value) is not none)
}

pub spec fn is_link_of(rule: Rule, link: Link) -> Bool {
  link.part < rule.parts.size and any condition in rule.parts[link.part].conditions {
    condition.key == link.key
      and condition.sign == link.sign
      and condition.right == :first(link.first_key)
  }
}

// True if the nodes are all different, and each may play the part at its index.
pub spec fn can_begin_cast(rule: Rule, node_count: Int, nodes: [Size]) -> Bool {
  nodes.size <= rule.parts.size and every part, node in nodes {
    node < node_count
      and (if rule.parts[part].node is some(named) { node == named })
      and every earlier in 0..part { nodes[earlier] != node }
  }
}

pub spec fn is_cast(rule: Rule, node_count: Int, nodes: [Size]) -> Bool {
  nodes.size == rule.parts.size and can_begin_cast(rule, node_count, nodes)
}

// True if the cut has the sending of every message that it has the receipt of.
pub spec fn is_consistent(names: [Text], logs: [List<Event>], cut: [Size]) -> Bool {
  names.size == logs.size
    and cut.size == logs.size
    and (every node, log in logs { cut[node] <= log.size })
    and every node, log in logs {
      every at in 0..cut[node] {
        if log[at] is :receive(id, name) {
          names.find(name) is some(sender)
            and any sent_at in 0..cut[sender] { logs[sender][sent_at] == :send(id) }
        }
      }
    }
}

pub spec fn is_witness(
  rule: Rule,
  names: [Text],
  logs: [List<Event>],
  cast: [Size],
  cut: [Size],
) -> Bool {
  is_cast(rule, names.size, cast)
    and is_consistent(names, logs, cut)
    and is_forbidden(rule, logs, cast, cut)
}

// The order of witnesses: by their number of events, then by how far they are into each log, and
// then by who plays each part.
pub spec fn is_before(cast: [Size], cut: [Size], other_cast: [Size], other_cut: [Size]) -> Bool {
  if cut.sum() != other_cut.sum() { return cut.sum() < other_cut.sum() }
  if cut != other_cut { return cut < other_cut }
  cast < other_cast
}

// No two witnesses tie, so the logs alone decide which is first.
pub proof fn order_is_total(cast: [Size], cut: [Size], other_cast: [Size], other_cut: [Size]) {
  claim is_before(cast, cut, other_cast, other_cut)
    or is_before(other_cast, other_cut, cast, cut)
    or (cast == other_cast and cut == other_cut)
}

pub spec fn reads(condition: Condition, key: Text) -> Bool {
  condition.key == key or condition.right == :first(key)
}

// True of each key of the rule or of --same, and of each value that follows a plain `=`.
pub spec fn is_needed(rule: Rule, need: Need) -> Bool {
  need.value is none and rule.same.has(need.key) or any part in rule.parts {
    any condition in part.conditions {
      if need.value is some(value) {
        condition.key == need.key and condition.sign is :equal and condition.right == :value(value)
      } else {
        reads(condition, need.key)
      }
    }
  }
}

pub spec fn sets(event: Event, need: Need) -> Bool {
  event is :start(assignments) | :set(assignments) and any assignment in assignments {
    assignment.key == need.key and (need.value is none or need.value == assignment.value)
  }
}

pub spec fn is_unmet(rule: Rule, logs: [List<Event>], need: Need) -> Bool {
  is_needed(rule, need) and every log in logs {
    every event in log { not sets(event, need) }
  }
}

pub spec fn is_compared_as_number(rule: Rule, key: Text) -> Bool {
  any part in rule.parts {
    any condition in part.conditions {
      condition.sign is not :equal | :unequal and reads(condition, key)
    }
  }
}

pub spec fn sets_non_number(event: Event, key: Text) -> Bool {
  event is :start(assignments) | :set(assignments) and any assignment in assignments {
    assignment.key == key and whole_number(assignment.value) is none
  }
}

// True if the place is that of the first such event in the first such log, or none if there's none.
pub spec fn is_first_non_number(logs: [List<Event>], key: Text, place: Place?) -> Bool {
  (if place is some(first) {
    first.node < logs.size
      and first.at < logs[first.node].size
      and sets_non_number(logs[first.node][first.at], key)
  })
    and every node, log in logs {
      every at, event in log {
        if sets_non_number(event, key) {
          place is some(first) and (first.node < node or first.node == node and first.at <= at)
        }
      }
    }
}
