// One search for a cast, and the cases that it splits into when its nodes' values don't suit
// each other.
import ./history { History }
import ./matches { Matches, Pin, forbidden_alike }
import ./meaning
import ./rule { Cast }
import ./search { Search, Want, holds, is_in_step, is_within, may_answer }
import ./track { Stretch }

// If it's pinned, the node of the first part may not leave that stretch.
pub type Lead { pub readonly cast: Cast, pub readonly search: Search, pin: Pin? = none }
  claim every part, node in @cast {
    node < @search.wants.size and @search.wants[node]?.part == part
  }
  claim every node, each in @search.wants {
    if each is some(want) { @cast.get(want.part) == node }
  }
  claim if @pin is some(pin) {
    @cast.first() == pin.node and @search.cut.get(pin.node) is some(at) and pin.stretch.since <= at
  }

  claim every each in @search.wants {
    if each is some(want) { want.pin == @pin }
  }

// A witness that the logs may have, or may come to have, with the stretch of its first node.
pub spec data Goal { cast: List<Size>, cut: List<Size>, stretch: Stretch }

// True if what has been logged so far doesn't rule out the goal.
pub spec fn Goal.is_possible(self, history: History, matches: Matches) -> Bool {
  @cut.size == history.logs.size
    and @cast.size > 0
    and (every node in @cast { node < @cut.size })
    and (every node, log in history.logs {
      every at in 0..min(@cut[node], log.steps.size) {
        if log.steps[at] is :receive(_, sender, sent_at) { sent_at < @cut[sender] }
      }
    })
    and (every part, node in @cast {
      if @cut[node] <= history.logs[node].steps.size {
        matches.stretch(node, part, @cut[node])?.shared == @stretch.shared
          and if part > 0 {
            matches.may_meet(node, part, @cut[node], Pin { node: @cast[0], stretch: @stretch })
          }
      }
    })
    and 0 < @stretch.since <= @cut[@cast[0]]
    and every at in @stretch.since..=min(@cut[@cast[0]], history.logs[@cast[0]].steps.size) {
      matches.stretch(@cast[0], 0, at) == @stretch
    }
}

// True if the goal is in this lead's case, and the search hasn't passed it.
pub spec fn Lead.covers(self, goal: Goal) -> Bool {
  @cast == goal.cast
    and is_within(@search.cut, goal.cut)
    and (if @pin is some(pin) { pin.stretch == goal.stretch })
    and every each in @search.wants {
      if each is some(want) {
        want.begun_after < if want.part == 0 { goal.stretch.since } else { 1 }
      }
    }
}

// The most leads that this one could come to, itself included, in the logs so far. Each split uses
// up one of the first node's stretches, and a pinned lead never splits.
pub spec fn Lead.most_cases(self, matches: Matches) -> Int {
  claim result > 0

  if @pin is not none { return 1 }
  first = @cast.first() else return 1
  some(some(want)) = @search.wants.get(first) else return 1
  1 + 2 * max((matches.events.get(first)?.size else 0) - want.begun_after, 0)
}

pub fn Lead.new(cast: Cast, node_count: Size) -> Lead {
  proved require every part, node in cast {
    every earlier in 0..part { cast[earlier] != node }
  }

  claim result.cast == cast
  claim every history: History {
    if history.logs.size == node_count { result.search.fits(history) }
  }

  claim every goal: Goal {
    if goal.cast == cast and goal.cut.size == node_count and goal.stretch.since > 0 {
      result.covers(goal)
    }
  }

  var wants = List<Want?>.filled(node_count, none)
  for part, node in cast { wants[node] = Want { part } }
  Lead { cast, search: Search.new(wants) }
}

// Returns false if the lead can't give a witness any more.
pub fn Lead.advance(edit self, history: History, matches: Matches) -> Bool {
  proved require @search.fits(history) and is_in_step(history, matches)
  claim @cast == old @cast and @search.fits(history)
  claim @most_cases(matches) == (old self).most_cases(matches)
  claim if result { may_answer(@search.cut, @search.wants, history, matches) }

  // It neither passes a possible witness, nor gives up on one.
  claim every goal: Goal {
    if goal.is_possible(history, matches) and (old self).covers(goal) { result and @covers(goal) }
  }

  // A goal in this lead's case is one of the answers that the search never passes.
  prove every goal: Goal {
    if goal.is_possible(history, matches) and @covers(goal) {
      may_answer(goal.cut, @search.wants, history, matches)
    }
  }

  @search.advance(history, matches, cut => {
    @pin is some(pin) and matches.at(pin.node, 0, cut[pin.node]) != pin.stretch
  })
}

// The nodes all match their parts, but disagree on a shared value or fail a `first.` condition. No
// one of them is forced to move on, so there are two cases to search: the others come to suit the
// first node while it's in this stretch, or it reaches a later one.
pub fn Lead.split(self, matches: Matches) -> List<Lead> {
  proved require @cast.size > 0 and every node in @cast {
    node < @search.cut.size and holds(@search.wants[node], matches, node, @search.cut[node])
  }

  proved require @cast.size == matches.rule.parts.size
  proved require not meaning.is_forbidden(matches.rule, matches.events, @cast, @search.cut)
  claim result.sum(lead => lead.most_cases(matches)) < @most_cases(matches)
  claim every lead in result { lead.cast == @cast }
  claim every history: History {
    if @search.fits(history) {
      every lead in result { lead.search.fits(history) }
    }
  }

  // No possible witness is lost.
  claim every history: History {
    every goal: Goal {
      if is_in_step(history, matches) and goal.is_possible(history, matches) and @covers(goal) {
        any lead in result { lead.covers(goal) }
      }
    }
  }

  // A pinned lead whose wants all hold is at a witness, so this one isn't pinned.
  prove @pin is none by { forbidden_alike(matches, @cast, @search.cut) }

  first = @cast[0]
  stretch = matches.at(first, 0, @search.cut[first]) else panic("the node matches its part")
  pin = Pin { node: first, stretch }
  var stays = Lead { ..self, pin }, leaves = copy self
  stays.search.wants = @search.wants.map(each => each.map(want => Want { part: want.part, pin }))

  leaves.search.wants[first] = Want { part: 0, begun_after: stretch.since }
  [stays, leaves]
}
