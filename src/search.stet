// Finds the earliest consistent cut at which chosen nodes are in chosen states, as in Garg and
// Waldecker's "Detection of Weak Unstable Predicates in Distributed Programs".
//
// The cut starts before every event, and a node moves on only when it's forced to: its state is
// wrong, or it has yet to send something that the cut receives. So the cut never passes an answer,
// and where it ends doesn't depend on the order of the moves or on how much had been logged.
import ./history { History, checkpoint_spacing }
import ./matches { Matches, Pin }

// What a node has to be doing: matching a part, in a stretch that began after a position, and
// perhaps with values that suit one stretch of the first part's node.
pub data Want { part: Size, begun_after: Size = 0, pin: Pin? = none }

pub type Search {
  pub wants: List<Want?>,        // by node
  pub readonly cut: List<Size>,  // A position past a log's end waits for that node's next event.
  followed: List<Size>,
}

// The sendings of the receipts before the positions in `followed` are in the cut.
pub spec fn Search.fits(self, history: History) -> Bool {
  @cut.size == history.logs.size
    and @followed.size == history.logs.size
    and @wants.size == history.logs.size
    and every node, log in history.logs {
      @followed[node] <= min(@cut[node], log.steps.size) and every at in 0..@followed[node] {
        if log.steps[at] is :receive(_, sender, sent_at) { sent_at < @cut[sender] }
      }
    }
}

// True if both have had the same number of each node's events.
pub spec fn is_in_step(history: History, matches: Matches) -> Bool {
  matches.events.size == history.logs.size
    and every node, log in history.logs { matches.events[node].size == log.steps.size }
}

pub fn Search.new(take wants: List<Want?>) -> Search {
  claim result.wants == wants and result.cut.size == wants.size and result.cut.all(at => at == 0)
  claim every history: History {
    if history.logs.size == wants.size { result.fits(history) }
  }

  Search { cut: List.filled(wants.size, 0), followed: List.filled(wants.size, 0), wants }
}

fn is_met(want: Want?, matches: Matches, node: Size, position: Size) -> Bool {
  claim result == holds(want, matches, node, position)

  wanted = want else return true
  stretch = matches.at(node, wanted.part, position) else return false
  if stretch.since <= wanted.begun_after { return false }
  pin = wanted.pin else return true
  if wanted.part == 0 { return stretch == pin.stretch }
  stretch.shared == pin.stretch.shared and matches.meets_links(node, wanted.part, position, pin)
}

// Each pin has a search of its own, so none can afford to walk through the whole log.
fn next_to_try(want: Want?, matches: Matches, node: Size, position: Size) -> Size {
  proved require node < matches.events.size and position <= matches.events[node].size
  claim position < result <= matches.events[node].size + 1
  claim every at in position + 1..result { not holds(want, matches, node, at) }

  some(Want { part, pin: some(pin), .. }) = want else return position + 1
  if part == 0 { position + 1 } else { matches.next_to_try(node, part, position, pin) }
}

pub spec fn holds(want: Want?, matches: Matches, node: Int, position: Int) -> Bool {
  wanted = want else return true
  stretch = matches.stretch(node, wanted.part, position) else return false
  stretch.since > wanted.begun_after
    and if wanted.pin is some(pin) {
      if wanted.part == 0 {
        stretch == pin.stretch
      } else {
        stretch.shared == pin.stretch.shared and matches.may_meet(node, wanted.part, position, pin)
      }
    }
}

// True if what has been logged so far doesn't rule out that `goal` is an answer. It may reach past
// the ends of the logs, to events that are still to come.
pub spec fn may_answer(goal: [Size], wants: [Want?], history: History, matches: Matches) -> Bool {
  goal.size == history.logs.size and wants.size == goal.size and every node, log in history.logs {
    (if goal[node] <= log.steps.size { holds(wants[node], matches, node, goal[node]) })
      and every at in 0..min(goal[node], log.steps.size) {
        if log.steps[at] is :receive(_, sender, sent_at) { sent_at < goal[sender] }
      }
  }
}

pub spec fn is_within(cut: [Size], goal: [Size]) -> Bool {
  cut.size == goal.size and every node in 0..cut.size { cut[node] <= goal[node] }
}

spec fn Search.is_at_rest(self, history: History, matches: Matches, node: Int) -> Bool {
  size = history.logs.get(node)?.steps.size else return false
  position = @cut.get(node) else return false
  (@followed.get(node) else 0) >= min(position, size)
    and (position > size or node < @wants.size and holds(@wants[node], matches, node, position))
}

// How many moves could still be made in the logs so far.
spec fn Search.moves_left(self, history: History) -> Int {
  range_list(0, history.logs.size).sum(node => @moves_left_at(history, node))
}

spec fn Search.moves_left_at(self, history: History, node: Int) -> Int {
  size = history.logs.get(node)?.steps.size else 0
  max(size + 1 - (@cut.get(node) else 0), 0) + max(size - (@followed.get(node) else 0), 0)
}

proof fn moves_shrink(before: Search, after: Search, history: History, moved: Int) {
  require 0 <= moved < history.logs.size
  require after.moves_left_at(history, moved) < before.moves_left_at(history, moved)
  require every node in 0..history.logs.size {
    after.moves_left_at(history, node) <= before.moves_left_at(history, node)
  }

  claim 0 <= after.moves_left(history) < before.moves_left(history)
}

// Makes one move that the node forces. Returns false if it forces none.
pub fn Search.step(edit self, history: History, matches: Matches, node: Size) -> Bool {
  proved require is_in_step(history, matches)
  claim @wants == old @wants and is_within(old @cut, @cut)
  claim if (old self).fits(history) { @fits(history) }
  claim if not result { self == old self and @is_at_rest(history, matches, node) }
  claim if result { 0 <= @moves_left(history) < (old self).moves_left(history) } by {
    if result { moves_shrink(old self, self, history, node) }
  }

  // The search never passes an answer, whatever is logged later.
  claim every goal: [Size] {
    if may_answer(goal, @wants, history, matches) and is_within(old @cut, goal) {
      is_within(@cut, goal)
    }
  }

  steps = history.logs[node].steps
  reached = min(@cut[node], steps.size)
  if reached - @followed[node] >= checkpoint_spacing {
    checkpoint = history.logs[node].checkpoint_at(reached)
    for sender, need in checkpoint.needs { @cut[sender] = max(@cut[sender], need) }
    @followed[node] = checkpoint.end
    return true
  }

  if @followed[node] < reached {
    if steps[@followed[node]] is :receive(_, sender, sent_at) {
      @cut[sender] = max(@cut[sender], sent_at + 1)
    }

    @followed[node] += 1
    return true
  }

  if @cut[node] > steps.size or is_met(@wants[node], matches, node, @cut[node]) { return false }
  @cut[node] = next_to_try(@wants[node], matches, node, @cut[node])
  true
}

// Moves until no move is forced, or `gives_up` is true of the cut. Returns false if it gave up.
pub fn Search.advance(
  edit self,
  history: History,
  matches: Matches,
  gives_up: fn([Size]) -> Bool,
) -> Bool {
  proved require is_in_step(history, matches)
  claim @wants == old @wants and is_within(old @cut, @cut)
  claim if (old self).fits(history) { @fits(history) }

  // It stops, and does so at an answer, unless it has given up or needs events that are to come.
  claim terminates
  claim if result and @fits(history) { may_answer(@cut, @wants, history, matches) }
  claim result or gives_up(@cut)

  // And that's the earliest answer.
  claim every goal: [Size] {
    if may_answer(goal, @wants, history, matches) and is_within(old @cut, goal) {
      is_within(@cut, goal)
    }
  }

  var node: Size = 0, nodes_at_rest = 0
  while nodes_at_rest < history.logs.size {
    // The nodes at rest are the ones just before `node`, going round.
    invariant every other in 0..history.logs.size {
      if node - nodes_at_rest <= other < node or other >= history.logs.size + node - nodes_at_rest {
        @is_at_rest(history, matches, other)
      }
    }

    decreases (@moves_left(history), history.logs.size - nodes_at_rest)

    if @step(history, matches, node) {
      if gives_up(@cut) { return false }
      nodes_at_rest = 0
    } else {
      nodes_at_rest += 1
      node = (node + 1) % history.logs.size
    }
  }

  true
}

// Returns the nodes whose next events the search needs. After `advance`, the cut is the answer if
// there are none.
pub fn Search.awaited(self, history: History) -> List<Size> {
  claim result.is_empty() == every node, log in history.logs { @cut[node] <= log.steps.size }

  var nodes = List<Size>()
  for node, log in history.logs {
    if @cut[node] > log.steps.size { nodes.push(node) }
  }

  nodes
}
