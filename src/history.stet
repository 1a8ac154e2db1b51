// Which events must have preceded which: each node's events in their order, with every receipt
// tied to its sending. A node is a number, and nothing here has a time.

pub type Step =
  | local
  | send(id: Text)
  | receive(id: Text, sender: Size, sent_at: Size)  // `sent_at` is an index in the sender's steps.

// A search that passes many steps at once looks at a checkpoint, and not at each of them.
pub const checkpoint_spacing = 16

// For each sender, how many of its events come before the first `end` steps of a log.
pub data Checkpoint { end: Size, needs: List<Size> }

pub spec fn Checkpoint.sums_up(self, steps: [Step]) -> Bool {
  @end <= steps.size
    and (every at in 0..@end {
      if steps[at] is :receive(_, sender, sent_at) {
        sender < @needs.size and sent_at < @needs[sender]
      }
    })
    and every sender, need in @needs {
      need == 0 or any at in 0..@end {
        steps[at] is :receive(_, from, sent_at) and from == sender and sent_at + 1 == need
      }
    }
}

pub type Log {
  pub readonly steps: List<Step> = [],
  sent_at: Map<Text, Size> = Map(),
  latest: Checkpoint,
  checkpoints: List<Checkpoint> = [],
}
  claim every id, at in @sent_at { at < @steps.size and @steps[at] == :send(id) }
  claim every at, step in @steps {
    if step is :send(id) { @sent_at.get(id) == at }
  }

  claim @latest.end == @steps.size and @latest.sums_up(@steps)
  claim every index, checkpoint in @checkpoints {
    checkpoint.end == index * checkpoint_spacing and checkpoint.sums_up(@steps)
  }

  claim @checkpoints.size == @steps.size.ceil_div(checkpoint_spacing)

fn Log.push(edit self, take step: Step) {
  proved require if step is :send(id) { not @sent_at.has(id) }
  claim @steps == old @steps + [step]

  if @steps.size % checkpoint_spacing == 0 { @checkpoints.push(@latest) }
  if step is :send(id) { @sent_at[id] = @steps.size }
  if step is :receive(_, sender, sent_at) {
    @latest.needs[sender] = max(@latest.needs[sender], sent_at + 1)
  }

  @steps.push(step)
  @latest.end += 1
}

// Returns the last checkpoint that isn't past a position.
pub fn Log.checkpoint_at(self, position: Size) -> read Checkpoint {
  require position <= @steps.size
  claim result.sums_up(@steps) and position - checkpoint_spacing < result.end <= position

  if position == @steps.size { @latest } else { @checkpoints[position / checkpoint_spacing] }
}

pub type History { pub readonly logs: List<Log> }
  claim every log in @logs {
    every step in log.steps { is_tied(@logs, step) }
  }

spec fn is_tied(logs: [Log], step: Step) -> Bool {
  if step is :receive(id, sender, sent_at) {
    sender < logs.size
      and sent_at < logs[sender].steps.size
      and logs[sender].steps[sent_at] == :send(id)
  }
}

pub fn History.new(node_count: Size) -> History {
  log = Log { latest: Checkpoint { end: 0, needs: List.filled(node_count, 0) } }
  History { logs: List.filled(node_count, log) }
}

pub fn History.add_local(edit self, node: Size) { @logs[node].push(:local) }

// Returns false, and adds nothing, if the node has already sent a message with this id.
pub fn History.add_send(edit self, node: Size, id: Str) -> Bool {
  claim result == not (old @logs)[node].steps.has(:send(id))

  edit log = @logs[node]
  if log.sent_at.has(id) { return false }
  log.push(:send(id))
  true
}

// Returns false, and adds nothing, if the sending hasn't been added yet.
pub fn History.add_receipt(edit self, node: Size, id: Str, sender: Size) -> Bool {
  claim result == (old @logs)[sender].steps.has(:send(id))

  sent_at = @logs[sender].sent_at.get(id) else return false
  @logs[node].push(:receive(id, sender, sent_at))
  true
}

// A cut is a moment: for each node, how many of its events have happened. It's consistent if it
// has the sending of every message that it has the receipt of.
pub spec fn History.is_consistent(self, cut: [Size]) -> Bool {
  cut.size == @logs.size
    and (every node in 0..cut.size { cut[node] <= @logs[node].steps.size })
    and every node in 0..cut.size {
      every at in 0..cut[node] {
        if @logs[node].steps[at] is :receive(id, sender, _) {
          any sent_at in 0..cut[sender] { @logs[sender].steps[sent_at] == :send(id) }
        }
      }
    }
}

pub fn History.check_consistent(self, cut: [Size]) -> Bool {
  claim result == @is_consistent(cut)

  if cut.size != @logs.size { return false }
  for node, log in @logs {
    if cut[node] > log.steps.size { return false }
  }

  for node, log in @logs {
    checkpoint = log.checkpoint_at(cut[node])
    for sender, need in checkpoint.needs {
      if need > cut[sender] { return false }
    }

    for at in checkpoint.end..cut[node] {
      if log.steps[at] is :receive(_, sender, sent_at) and sent_at >= cut[sender] { return false }
    }
  }

  true
}
