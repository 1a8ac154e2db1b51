// Runs a search for each way to cast the rule, and picks the first of their witnesses.
import ./events { Event }
import ./history { History }
import ./matches { Matches }
import ./rule { Cast, Rule }
import ./search { Search, Want }
import ./witness { Witness }

// One search for a cast. If it's pinned, the node of the first part may not leave the stretch that
// began at that position.
type Lead { cast: Cast, search: Search, pinned_to: Size? = none }

pub type Detector {
  pub readonly names: List<Text>,
  pub readonly history: History,
  pub readonly matches: Matches,
  leads: List<Lead>,
}

// The earliest witness so far, and the nodes whose next events could give an earlier one.
pub data Finding { witness: Witness, awaited: List<Size> }

pub fn Finding.is_first(self) -> Bool { @awaited.is_empty() }

pub type BadMessage = sent_twice(id: Text) | unknown_sender(name: Text)

pub fn Detector.new(rule: Rule, names: [Text]) -> Detector uses nothing {
  leads = rule.casts(names.size).map(cast => {
    var wants = List<Want?>.filled(names.size, none)
    for part, node in cast { wants[node] = Want { part } }
    Lead { cast, search: Search.new(wants) }
  })

  Detector {
    names,
    history: History.new(names.size),
    matches: Matches.new(rule, names.size),
    leads,
  }
}

// Adds a node's next event. Returns false, and adds nothing, for a receipt whose sending hasn't
// been added yet.
pub fn Detector.add(edit self, node: Size, event: Event) -> Bool uses nothing {
  match event {
    :start(_) | :set(_) => @history.add_local(node)
    :send(id) => if not @history.add_send(node, id) { fail BadMessage.sent_twice(id) }
    :receive(id, name) => {
      sender = @names.find(name) else fail BadMessage.unknown_sender(name)
      if not @history.add_receipt(node, id, sender) { return false }
    }
  }

  @matches.add(node, event)
  true
}

// Searches the events that have been added since the last call.
pub fn Detector.find(edit self) -> Finding? uses nothing {
  @advance_leads()

  // A lead's cut only grows, so one that's past a witness can never give an earlier one.
  @leads.sort_by(lead => lead.rank())
  found = try @leads.find_where(lead => lead.search.awaited(@history).is_empty())
  @leads.truncate(found + 1)

  lead = @leads[found]
  checked = witness.check(lead.cast, lead.search.cut, @history, @matches)
    else panic("the search ended at a cut that isn't a witness")
  var awaited = @leads[..found].flat_map(rival => rival.search.awaited(@history)).sorted()
  awaited.dedup()
  Finding { witness: checked, awaited }
}

// The order of witnesses. It has nothing to do with when they're found.
fn Lead.rank(self) -> (Int, List<Size>, Cast) { (@search.cut.sum(), @search.cut, @cast) }

// Afterward, each lead either awaits an event or is at a witness.
fn Detector.advance_leads(edit self) {
  var unfinished = replace(edit @leads, [])
  while unfinished.pop() is some(next) {
    var lead = next
    if not lead.advance(@history, @matches) { continue }
    is_at_rest = not lead.search.awaited(@history).is_empty()
      or witness.is_forbidden(lead.cast, lead.search.cut, @matches)
    if is_at_rest { @leads.push(lead) } else { unfinished.append(lead.split(@matches)) }
  }
}

// Returns false if the lead can't give a witness any more.
fn Lead.advance(edit self, history: History, matches: Matches) -> Bool {
  node = @cast[0]
  @search.advance(history, matches, cut => {
    @pinned_to is some(since) and matches.at(node, 0, cut[node])?.since != since
  })
}

// The nodes all match their parts, but disagree on a shared value. No one of them is forced to move
// on, so there are two cases to search: the others come to agree with the first node while it's in
// this stretch, or it reaches a later one.
fn Lead.split(self, matches: Matches) -> List<Lead> {
  first = @cast[0]
  stretch = matches.at(first, 0, @search.cut[first]) else panic("the node matches its part")
  var stays = Lead { ..self, pinned_to: stretch.since }, leaves = copy self
  for part, node in @cast {
    stays.search.wants[node] = Want { part, shared: stretch.shared }
  }

  leaves.search.wants[first] = Want { part: 0, begun_after: stretch.since }
  [stays, leaves]
}
