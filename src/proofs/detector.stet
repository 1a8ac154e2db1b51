// Why the detector's claims hold.
part of detector

spec fn is_step_for(step: Step, event: Event, names: [Text]) -> Bool {
  match event {
    :start(_) | :set(_) => step is :local
    :send(id) => step is :send(sent) and sent == id
    :receive(id, name) =>
      step is :receive(received, sender, _) and received == id and names.find(name) == sender
  }
}

spec fn is_history_of(history: History, names: [Text], logs: [List<Event>]) -> Bool {
  history.logs.size == names.size and logs.size == names.size and every node, log in history.logs {
    log.steps.size == logs[node].size
      and every at, step in log.steps { is_step_for(step, logs[node][at], names) }
  }
}

spec fn is_lead_for(lead: Lead, rule: Rule, history: History) -> Bool {
  meaning.is_cast(rule, history.logs.size, lead.cast) and lead.search.fits(history)
}

proof fn consistent_alike(history: History, names: [Text], logs: [List<Event>], cut: [Size]) {
  require is_history_of(history, names, logs)
  claim history.is_consistent(cut) == meaning.is_consistent(names, logs, cut)
}

proof fn witness_lasts(
  rule: Rule,
  names: [Text],
  logs: [List<Event>],
  later: [List<Event>],
  cast: [Size],
  cut: [Size],
) {
  require later.size == logs.size and every node, log in logs { log.is_prefix_of(later[node]) }
  require meaning.is_witness(rule, names, logs, cast, cut)
  claim meaning.is_witness(rule, names, later, cast, cut)

  prove every node, log in logs { later[node][..cut[node]] == log[..cut[node]] }
}
