// Which events must have preceded which: each node's events in their order, with every receipt
// tied to its sending. A node is a number, and nothing here has a time.

pub type Step =
  | local
  | send(id: Text)
  | receive(id: Text, sender: Size, sent_at: Size)  // `sent_at` is an index in the sender's steps.

pub type Log { pub readonly steps: List<Step> = [], sent_at: Map<Text, Size> = Map() }
  claim every id, at in @sent_at { at < @steps.size and @steps[at] == :send(id) }
  claim every at, step in @steps {
    if step is :send(id) { @sent_at.get(id) == at }
  }

pub type History { pub readonly logs: List<Log> }
  claim every log in @logs {
    every step in log.steps { is_tied(@logs, step) }
  }

spec fn is_tied(logs: [Log], step: Step) -> Bool {
  if step is :receive(id, sender, sent_at) {
    sender < logs.size
      and sent_at < logs[sender].steps.size
      and logs[sender].steps[sent_at] == :send(id)
  }
}

pub fn History.new(node_count: Size) -> History {
  History { logs: List.filled(node_count, Log {}) }
}

pub fn History.add_local(edit self, node: Size) { @logs[node].steps.push(:local) }

// Returns false, and adds nothing, if the node has already sent a message with this id.
pub fn History.add_send(edit self, node: Size, id: Str) -> Bool {
  claim result == not (old @logs)[node].steps.has(:send(id))

  edit log = @logs[node]
  if log.sent_at.has(id) { return false }
  log.sent_at[id] = log.steps.size
  log.steps.push(:send(id))
  true
}

// Returns false, and adds nothing, if the sending hasn't been added yet.
pub fn History.add_receipt(edit self, node: Size, id: Str, sender: Size) -> Bool {
  claim result == (old @logs)[sender].steps.has(:send(id))

  sent_at = @logs[sender].sent_at.get(id) else return false
  @logs[node].steps.push(:receive(id, sender, sent_at))
  true
}

// A cut is a moment: for each node, how many of its events have happened. It's consistent if it
// has the sending of every message that it has the receipt of.
pub spec fn History.is_consistent(self, cut: [Size]) -> Bool {
  cut.size == @logs.size
    and (every node in 0..cut.size { cut[node] <= @logs[node].steps.size })
    and every node in 0..cut.size {
      every at in 0..cut[node] {
        if @logs[node].steps[at] is :receive(id, sender, _) {
          any sent_at in 0..cut[sender] { @logs[sender].steps[sent_at] == :send(id) }
        }
      }
    }
}

pub fn History.check_consistent(self, cut: [Size]) -> Bool {
  claim result == @is_consistent(cut)

  if cut.size != @logs.size { return false }
  for node, log in @logs {
    if cut[node] > log.steps.size { return false }
  }

  for node, log in @logs {
    for at in 0..cut[node] {
      if log.steps[at] is :receive(_, sender, sent_at) and sent_at >= cut[sender] { return false }
    }
  }

  true
}
