// Runs a search for each way to cast the rule, and picks the first of their witnesses.
part proofs/detector

import ./events { Event }
import ./history { History, Step }
import ./lead { Goal, Lead }
import ./matches { Matches, forbidden_alike }
import ./meaning
import ./rule { Cast, Need, Rule }
import ./search { is_within }
import ./witness { Witness }

pub type Detector {
  pub readonly names: List<Text>,
  pub readonly history: History,
  pub readonly matches: Matches,
  leads: List<Lead>,
  best: Witness? = none,  // the earliest so far
}
  claim is_history_of(@history, @names, @matches.events)
  claim every lead in @leads { is_lead_for(lead, @matches.rule, @history) }
  claim if @best is some(best) {
    meaning.is_witness(@matches.rule, @names, @matches.events, best.cast, best.cut)
  }

  // No witness that could come before the best one is lost, whatever is logged later.
  claim every goal: Goal {
    if is_open(goal, @best, @history, @matches) {
      any lead in @leads { lead.covers(goal) }
    }
  }

// True if the events that have been added make this a witness.
pub spec fn Detector.has_witness(self, cast: [Size], cut: [Size]) -> Bool {
  meaning.is_witness(@matches.rule, @names, @matches.events, cast, cut)
}

// True if it's a real witness and no other is before it, or if it's none and there's no witness.
pub spec fn Detector.is_first_so_far(self, found: Witness?) -> Bool {
  (if found is some(first) { @has_witness(first.cast, first.cut) }) and every cast: Cast {
    every cut: List<Size> {
      if @has_witness(cast, cut) {
        found is some(first) and not meaning.is_before(cast, cut, first.cast, first.cut)
      }
    }
  }
}

// True if the rule has this need, and none of the events that have been added meets it.
pub spec fn Detector.leaves_unmet(self, need: Need) -> Bool {
  meaning.is_unmet(@matches.rule, @matches.events, need)
}

// The witness that has no rival left.
pub spec fn Detector.certain(self) -> Witness? {
  if @leads.is_empty() { @best } else { none }
}

// The earliest witness so far, and the nodes whose next events could give an earlier one.
pub data Finding { witness: Witness, awaited: List<Size> }

pub fn Finding.is_first(self) -> Bool { @awaited.is_empty() }

pub type BadMessage = sent_twice(id: Text) | unknown_sender(name: Text)

pub fn Detector.new(rule: Rule, names: [Text]) -> Detector uses nothing {
  claim result.matches.rule == rule and result.names == names
  claim every log in result.matches.events { log.is_empty() }

  Detector {
    names,
    history: History.new(names.size),
    matches: Matches.new(rule, names.size),
    leads: rule.casts(names.size).map(cast => Lead.new(cast, names.size)),
  }
}

// Adds a node's next event. Returns false, and adds nothing, for a receipt whose sending hasn't
// been added yet.
pub fn Detector.add(edit self, node: Size, event: Event) -> Bool uses nothing {
  claim @matches.rule == old @matches.rule
    and @names == old @names
    and @certain() == (old self).certain()
  claim @matches.events
    == if succeeds and result {
      (old @matches.events).with_item_at(node, (old @matches.events)[node] + [event])
    } else {
      old @matches.events
    }

  spec before = self
  match event {
    :start(_) | :set(_) => @history.add_local(node)
    :send(id) => if not @history.add_send(node, id) { fail BadMessage.sent_twice(id) }
    :receive(id, name) => {
      sender = @names.find(name) else fail BadMessage.unknown_sender(name)
      if not @history.add_receipt(node, id, sender) { return false }
    }
  }

  @matches.add(node, event)

  // A new event can only rule goals out, so the leads still cover the rest.
  prove every goal: Goal {
    if goal.is_possible(@history, @matches) { goal.is_possible(before.history, before.matches) }
  }

  true
}

// Searches the events that have been added since the last call.
pub fn Detector.find(edit self) -> Finding? uses nothing {
  claim terminates
  claim identical(@matches, old @matches) and @names == old @names
  claim @is_first_so_far(result?.witness)

  // Once a witness is called the first, it's the result from then on, whatever is added.
  claim @certain() == if result is some(found) and found.is_first() { found.witness } else { none }
  claim if (old self).certain() is some(first) { @certain() == first }

  @advance_leads()
  proof best_is_first(self)
  best = try @best

  // A lead's cut only grows, so one that's past a witness can never give an earlier one.
  prove every lead in @leads {
    every goal: Goal {
      if lead.covers(goal) and meaning.is_before(goal.cast, goal.cut, best.cast, best.cut) {
        meaning.is_before(lead.cast, lead.search.cut, best.cast, best.cut)
      }
    }
  }

  @leads.retain(lead => is_ahead(lead, best))
  var awaited = @leads.flat_map(rival => rival.search.awaited(@history)).sorted()
  awaited.dedup()
  Finding { witness: best, awaited }
}

// `find` takes some time for each of these, however few events are new.
pub fn Detector.lead_count(self) -> Size { @leads.size }

// True if there could yet be a witness before the best one, given the nodes that will have no more
// events.
pub fn Detector.has_rival(self, stalled: [Size]) -> Bool {
  claim every goal: Goal {
    if not result and is_open(goal, @best, @history, @matches) {
      any node in stalled {
        node < goal.cut.size and goal.cut[node] > @history.logs[node].steps.size
      }
    }
  }

  @leads.any(
    lead => not stalled.any(node => lead.search.cut[node] > @history.logs[node].steps.size)
  )
}

// The order of witnesses. It has nothing to do with when they're found.
fn is_ahead(lead: Lead, best: Witness) -> Bool {
  claim result == meaning.is_before(lead.cast, lead.search.cut, best.cast, best.cut)

  (lead.search.cut.sum(), lead.search.cut, lead.cast) < (best.cut.sum(), best.cut, best.cast)
}

// Afterward, each lead that's left awaits an event.
fn Detector.advance_leads(edit self) {
  claim identical(@matches, old @matches) and @names == old @names
  claim every lead in @leads { is_waiting(lead, @history) }
  claim if (old @leads).is_empty() { @leads.is_empty() and @best == old @best }

  var unfinished = replace(edit @leads, [])
  while unfinished.pop() is some(next) {
    invariant every lead in @leads { is_lead_for(lead, @matches.rule, @history) }
    invariant every lead in @leads { is_waiting(lead, @history) }
    invariant every goal: Goal {
      if is_open(goal, @best, @history, @matches) {
        (any lead in @leads { lead.covers(goal) }) or any lead in unfinished { lead.covers(goal) }
      }
    }

    invariant every lead in unfinished { is_lead_for(lead, @matches.rule, @history) }
    invariant if @best is some(best) {
      meaning.is_witness(@matches.rule, @names, @matches.events, best.cast, best.cut)
    }

    decreases unfinished.sum(lead => lead.most_cases(@matches))

    var lead = next
    if not lead.advance(@history, @matches) { continue }
    if not lead.search.awaited(@history).is_empty() {
      @leads.push(lead)
    } else if not witness.is_forbidden(lead.cast, lead.search.cut, @matches) {
      unfinished.append(lead.split(@matches))
    } else {
      proof consistent_alike(@history, @names, @matches.events, lead.search.cut)
      keep_earlier(edit @best, lead, @history, @matches)
    }
  }
}

// Retires a lead that has reached a witness.
fn keep_earlier(edit best: Witness?, lead: Lead, history: History, matches: Matches) {
  // This rules out the panic below.
  proved require history.is_consistent(lead.search.cut)
    and meaning.is_forbidden(matches.rule, matches.events, lead.cast, lead.search.cut)
  claim best is some(kept)
    and (best == old best or kept.cast == lead.cast and kept.cut == lead.search.cut)
  claim every goal: Goal {
    if is_open(goal, best, history, matches) {
      is_open(goal, old best, history, matches) and not lead.covers(goal)
    }
  } by {
    lead_is_no_later(lead, goal, lead.cast, lead.search.cut)
    if old best is some(earlier) { lead_is_no_later(lead, goal, earlier.cast, earlier.cut) }
  }

  if best is some(earlier) and not is_ahead(lead, earlier) { return }
  best = witness.check(lead.cast, lead.search.cut, history, matches)
    else panic("the search ended at a cut that isn't a witness")
}
