// Why the detector's claims hold.
part of detector

spec fn is_step_for(step: Step, event: Event, names: [Text]) -> Bool {
  match event {
    :start(_) | :set(_) => step is :local
    :send(id) => step is :send(sent) and sent == id
    :receive(id, name) =>
      step is :receive(received, sender, _) and received == id and names.find(name) == sender
  }
}

spec fn is_history_of(history: History, names: [Text], logs: [List<Event>]) -> Bool {
  history.logs.size == names.size and logs.size == names.size and every node, log in history.logs {
    log.steps.size == logs[node].size
      and every at, step in log.steps { is_step_for(step, logs[node][at], names) }
  }
}

spec fn is_lead_for(lead: Lead, rule: Rule, history: History) -> Bool {
  meaning.is_cast(rule, history.logs.size, lead.cast) and lead.search.fits(history)
}

proof fn consistent_alike(history: History, names: [Text], logs: [List<Event>], cut: [Size]) {
  require is_history_of(history, names, logs)
  claim history.is_consistent(cut) == meaning.is_consistent(names, logs, cut)
}

spec fn is_waiting(lead: Lead, history: History) -> Bool {
  any node, log in history.logs { (lead.search.cut.get(node) else 0) > log.steps.size }
}

// True if the goal could yet turn out to be a witness that's before the best one so far.
spec fn is_open(goal: Goal, best: Witness?, history: History, matches: Matches) -> Bool {
  meaning.is_cast(matches.rule, history.logs.size, goal.cast)
    and matches.rule.is_rising(goal.cast)
    and goal.is_possible(history, matches)
    and if best is some(found) {
      meaning.is_before(goal.cast, goal.cut, found.cast, found.cut)
    }
}

proof fn lead_is_no_later(lead: Lead, goal: Goal, cast: [Size], cut: [Size]) {
  claim if lead.covers(goal) and meaning.is_before(goal.cast, goal.cut, cast, cut) {
    meaning.is_before(lead.cast, lead.search.cut, cast, cut)
  }

  claim if lead.covers(goal) {
    not meaning.is_before(goal.cast, goal.cut, lead.cast, lead.search.cut)
  }
}

// With every lead waiting for more events, no witness among those so far is before the best.
proof fn none_in_rising_order_is_missed(detector: Detector, cast: [Size], cut: [Size]) {
  require every lead in detector.leads { is_waiting(lead, detector.history) }
  claim if detector.has_witness(cast, cut) and detector.matches.rule.is_rising(cast) {
    detector.best is some(best) and not meaning.is_before(cast, cut, best.cast, best.cut)
  }

  if detector.has_witness(cast, cut) {
    consistent_alike(detector.history, detector.names, detector.matches.events, cut)
    forbidden_alike(detector.matches, cast, cut)
    if detector.matches.stretch(cast[0], 0, cut[cast[0]]) is some(stretch) {
      goal = Goal { cast, cut, stretch }
      prove every lead in detector.leads { not lead.covers(goal) }
    }
  }
}

// Nor is one whose cast has no lead, since swapping the nodes of equal parts into rising order
// gives an earlier witness. The parts before `done` have been put in order.
proof fn none_is_missed(detector: Detector, cast: [Size], cut: [Size], done: Int) {
  require every lead in detector.leads { is_waiting(lead, detector.history) }
  require detector.has_witness(cast, cut) and 0 <= done <= cast.size
  require every later in 0..cast.size {
    every part in 0..min(done, later) { not is_swapped(detector.matches.rule, cast, part, later) }
  }

  decreases (cast.size - done, cast.get(done) else 0)
  claim detector.best is some(best) and not meaning.is_before(cast, cut, best.cast, best.cut)

  rule = detector.matches.rule
  if done == cast.size {
    none_in_rising_order_is_missed(detector, cast, cut)
  } else if every later in done + 1..cast.size { not is_swapped(rule, cast, done, later) } {
    none_is_missed(detector, cast, cut, done + 1)
  } else {
    prove every later in done + 1..cast.size {
      if is_swapped(rule, cast, done, later) {
        detector.best is some(best) and not meaning.is_before(cast, cut, best.cast, best.cut)
      }
    } by {
      swapped = cast.with_item_at(done, cast[later]).with_item_at(later, cast[done])
      none_is_missed(detector, swapped, cut, done)
    }
  }
}

proof fn best_is_first(detector: Detector) {
  require every lead in detector.leads { is_waiting(lead, detector.history) }
  claim detector.is_first_so_far(detector.best)

  prove every cast: Cast {
    every cut: List<Size> {
      if detector.has_witness(cast, cut) {
        detector.best is some(best) and not meaning.is_before(cast, cut, best.cast, best.cut)
      }
    }
  } by {
    none_is_missed(detector, cast, cut, 0)
  }
}

spec fn is_swapped(rule: Rule, cast: [Size], part: Int, later: Int) -> Bool {
  0 <= part < later < min(cast.size, rule.parts.size)
    and rule.are_alike(part, later)
    and cast[part] > cast[later]
}
