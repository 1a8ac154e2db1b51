// The values on both sides of one `first.` condition, for every node and position.
import ./column { Column }
import ./events { Event }
import ./indexed_column { IndexedColumn }
import ./meaning { can_play, compares, is_link_of, is_state_after, value_after }
import ./rule { Link, Rule, State }

pub type Comparison {
  pub readonly link: Link,
  pub readonly left: List<IndexedColumn>,  // by node, and empty where it can't play the part
  pub readonly right: List<Column>,        // by node
}

pub spec fn Comparison.records(self, rule: Rule, logs: [List<Event>]) -> Bool {
  @left.size == logs.size and @right.size == logs.size and every node, log in logs {
    @left[node].sign == @link.sign
      and @left[node].column.size() == log.size + 1
      and @right[node].size() == log.size + 1
      and every at in 0..=log.size {
        @left[node].column.value(at) == left_after(rule, @link, log[..at])
          and @right[node].value(at) == value_after(log[..at], @link.first_key)
      }
  }
}

pub spec fn left_after(rule: Rule, link: Link, events: [Event]) -> Text? {
  if can_play(rule, link.part, events) { value_after(events, link.key) } else { none }
}

pub spec fn meets_link(link: Link, events: [Event], first: [Event]) -> Bool {
  value_after(events, link.key) is some(left)
    and value_after(first, link.first_key) is some(right)
    and compares(left, link.sign, right)
}

pub fn Comparison.new(take link: Link, node_count: Size) -> Comparison {
  claim result.link == link
  claim every rule: Rule {
    every logs: [List<Event>] {
      if logs.size == node_count and (every log in logs { log.is_empty() }) {
        result.records(rule, logs)
      }
    }
  }

  left = List.filled(node_count, IndexedColumn.new(link.sign))
  Comparison { link, left, right: List.filled(node_count, Column.new()) }
}

// Adds a node's next position, at which it has this state.
pub fn Comparison.push(edit self, rule: Rule, node: Size, state: State) {
  claim @link == old @link and @right.size == (old @right).size
  claim every each, column in old @right {
    every at in 0..column.size() { @right[each].value(at) == column.value(at) }
  }

  claim every logs: [List<Event>] {
    every event: Event {
      if (old self).records(rule, logs)
          and node < logs.size
          and is_state_after(state, logs[node] + [event]) {
        @records(rule, logs.with_item_at(node, logs[node] + [event]))
      }
    }
  }

  plays = rule.match_part(@link.part, state) is not none
  @left[node].push(if plays { state.get(@link.key) } else { none })
  @right[node].push(state.get(@link.first_key))
}

// True if the node's last event changed a side that's its own when it plays this part.
pub fn Comparison.has_changed(self, node: Size, part: Size) -> Bool {
  part == @link.part and @left[node].column.has_changed()
    or part == 0 and @right[node].has_changed()
}

pub fn Comparison.is_met(
  self,
  node: Size,
  position: Size,
  first: Size,
  first_position: Size,
) -> Bool {
  claim every rule: Rule {
    every logs: [List<Event>] {
      if is_link_of(rule, @link) and @records(rule, logs) {
        node < logs.size
          and position <= logs[node].size
          and if can_play(rule, @link.part, logs[node][..position]) {
            first < logs.size
              and first_position <= logs[first].size
              and result == meets_link(@link, logs[node][..position], logs[first][..first_position])
          }
      }
    }
  }

  @left[node].column.at(position) is some(left)
    and @right[first].at(first_position) is some(right)
    and @link.sign.holds(left, right)
}

// Skips some of the node's positions at which the condition isn't met.
pub fn Comparison.next_to_try(
  self,
  node: Size,
  after: Size,
  first: Size,
  first_position: Size,
) -> Size {
  right = @right[first].at(first_position) else panic("the first part's node has set the key")
  @left[node].next_to_try(right, after)
}
