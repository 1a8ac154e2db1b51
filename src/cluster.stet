// Turns the bytes of the nodes' logs into events for the detector. A receipt is held back, with
// all that follows it in its log, until its sending has been read.
import ./detector { Detector, Finding }
import ./events { Assignment, Event }
import ./meaning
import ./numeric_keys { NumericKey, Place }
import ./rule { Need, Rule }
import ./witness { Witness }

// Lines are numbered from the start of a node's whole log, across its rotated files. `end` counts
// its bytes in the same way, up to and including this line's newline.
pub data Line { number: Size, end: Size, text: List<u8> }

// Something in a node's log that keeps the rest of it from being checked.
pub data Problem { node: Size, line_number: Size, reason: Text }

// This spoils every log, since receipts of the second message may have been tied to the first.
pub data ReusedId { name: Text, line_number: Size, id: Text }

pub ReusedId is Shown {
  fn text(self) -> Text {
    "{@name}:{@line_number}: {@id} was sent before, and each message needs an id of its own"
  }
}

type NodeLog {
  unfinished_line: List<u8> = [],
  line_count: Size = 0,
  byte_count: Size = 0,
  event_lines: List<Line> = [],
  held: Deque<Event> = Deque(),  // the events of the last of `event_lines`
  is_abandoned: Bool = false,
  events: ProofOnly<List<Event>> = proof_only([]),  // the events of all of `event_lines`
}

pub type Cluster {
  pub readonly detector: Detector,
  logs: List<NodeLog>,
  unmet: List<Need>,
  pub readonly numeric_keys: List<NumericKey>,
  new_problems: List<Problem> = [],
}
  claim @logs.size == @detector.names.size

  // The detector gets each log's events once and in order, and only an abandoned log loses any.
  claim every node, log in @logs { is_released_from(log, @detector.matches.events[node]) }

  claim every log in @logs { log.is_parsed_from_lines() }

  claim every need: Need { @unmet.has(need) == @detector.leaves_unmet(need) }

  claim every key: Text {
    (any each in @numeric_keys { each.key == key })
      == meaning.is_compared_as_number(@detector.matches.rule, key)
  }

  claim every each in @numeric_keys {
    meaning.is_first_non_number(@detector.matches.events, each.key, each.non_number)
  }

  claim every method {
    @logs.size == (old @logs).size and every node, log in old @logs {
      if log.is_abandoned { @logs[node].is_abandoned }
    }
  }

spec fn is_released_from(log: NodeLog, released: [Event]) -> Bool {
  log.events.size == log.event_lines.size
    and (released + log.held.items() == log.events
      or log.is_abandoned and log.held.is_empty() and released.is_prefix_of(log.events))
}

spec fn NodeLog.is_parsed_from_lines(self) -> Bool {
  @events.size == @event_lines.size and every at, line in @event_lines {
    events.parse(line.text) returns parsed and parsed == @events[at]
  }
}

pub fn Cluster.new(rule: Rule, names: [Text]) -> Cluster {
  logs = List.filled(names.size, NodeLog {})
  numeric_keys = rule.numeric_keys().map(key => NumericKey { key })
  Cluster { detector: Detector.new(rule, names), logs, unmet: rule.needs(), numeric_keys }
}

// Returns a cluster of these nodes, which include the earlier one's, with all that was read of
// their logs. The search starts again, since the nodes are numbered by name. It doesn't go back to
// the files, which may have lost lines since.
pub fn Cluster.grown(take earlier: Cluster, rule: Rule, names: [Text]) -> Cluster uses nothing {
  require every node, name in earlier.detector.names { earlier.detector.names.find(name) == node }
  claim result.detector.names == names and result.detector.matches.rule == rule
  claim every node, name in earlier.detector.names {
    names.find(name) is some(place) and result.logs[place].has_read_the_same(earlier.logs[node])
  }

  var logs = List.filled(names.size, NodeLog {})
  places = earlier.detector.names.map(name => names.find(name) else panic("no node leaves"))
  new_problems =
    earlier.new_problems.map(problem => Problem { ..problem, node: places[problem.node] })

  spec before = earlier.logs
  for node, log in take earlier.logs {
    invariant logs.size == names.size
    invariant every each in logs {
      each.is_parsed_from_lines() and each.held.items() == each.events
    }

    invariant every done in 0..node { logs[places[done]].has_read_the_same(before[done]) }

    logs[places[node]] = log.with_all_held()
  }

  Cluster { ..Cluster.new(rule, names), logs, new_problems }
}

spec fn NodeLog.has_read_the_same(self, other: NodeLog) -> Bool {
  identical(self, NodeLog { ..other, held: @held })
}

fn NodeLog.with_all_held(take self) -> NodeLog {
  proved require @is_parsed_from_lines()
  claim result.has_read_the_same(self) and result.held.items() == @events

  var held = Deque<Event>()
  for line in @event_lines { held.push_back(line.event()) }

  NodeLog { ..self, held }
}

fn Line.event(self) -> Event {
  parsed = events.parse(@text) catch _ { panic("the line has been parsed before") }
  parsed else panic("only lines with events are kept")
}

// Takes the next bytes of a node's log, which may end in the middle of a line.
pub fn Cluster.feed(edit self, node: Size, bytes: [u8]) uses nothing {
  var rest = bytes
  while not @logs[node].is_abandoned {
    (piece, after) = rest.cut('\n')
    @logs[node].byte_count += piece.size + if after is none { 0 } else { 1 }

    // A file that's truncated under a writer that doesn't append begins with a run of zeros.
    for part in piece.split(0) { @logs[node].unfinished_line.extend(part) }
    rest = after else return
    if @logs[node].finish_line() is some(reason) { @abandon(node, reason) }
  }
}

// Returns the reason if the line can't be used.
fn NodeLog.finish_line(edit self) -> Str? {
  // A line is refused, or has no event, or has its event kept.
  claim if result is none {
    events.parse(old @unfinished_line) returns parsed
      and @events == match parsed {
        some(event) => old @events + [event]
        none => old @events
      }
  }

  text = replace(edit @unfinished_line, [])
  parsed = events.parse(text) catch malformed { return malformed.message }
  if parsed is some(event) {
    if @event_lines.is_empty() and event is not :start(_) {
      return "the first event isn't @start, so the log's beginning is missing"
    }

    @event_lines.push(Line { number: @line_count + 1, end: @byte_count, text })
    @held.push_back(event)
    @events = proof_only(@events + [event])
  }

  @line_count += 1
  none
}

// Takes no more of a node's log, since skipping a receipt could make up a witness. The lines that
// were read before still count, so the verdict doesn't depend on when the problem is met.
pub fn Cluster.abandon(edit self, node: Size, reason: Str) {
  @logs[node].is_abandoned = true
  @new_problems.push(Problem { node, line_number: @logs[node].line_count + 1, reason })
}

// By node. They're sorted.
pub fn Cluster.names(self) -> [Text] { @detector.names }

pub fn Cluster.rule(self) -> read Rule { @detector.matches.rule }

pub fn Cluster.is_abandoned(self, node: Size) -> Bool { @logs[node].is_abandoned }

pub fn Cluster.has_abandoned_all(self) -> Bool { @logs.all(log => log.is_abandoned) }

// The nodes that can't give the detector any more events, after `find`: those that were abandoned,
// and those whose next event is a receipt from such a node, or in a circle of receipts.
pub fn Cluster.stalled(self) -> List<Size> {
  List.filled_by(@logs.size, node => Size(node)).filter(node => @is_stalled(node))
}

fn Cluster.is_stalled(self, node: Size) -> Bool {
  var awaited = node
  for _ in 0..@logs.size {
    log = @logs[awaited]
    some(:receive(_, sender)) = log.held.first() else return log.is_abandoned

    // `find` has refused any unknown sender, unless it may yet join.
    awaited = @detector.names.find(sender) else return false
  }

  true
}

// True if every log has events, and the detector has had all that was read of it.
pub spec fn Cluster.has_checked_all(self) -> Bool {
  every node, log in @logs {
    not log.is_abandoned
      and log.unfinished_line.is_empty()
      and not log.events.is_empty()
      and @detector.matches.events[node] == log.events
  }
}

pub fn Cluster.is_fully_checked(self) -> Bool {
  claim result == @has_checked_all()

  @logs.all(log => {
    not log.is_abandoned
      and log.unfinished_line.is_empty()
      and log.held.is_empty()
      and not log.event_lines.is_empty()
  })
}

// Returns the reasons that logs have been abandoned for since the last call.
pub fn Cluster.take_problems(edit self) -> List<Problem> { replace(edit @new_problems, []) }

// If more nodes may join, a receipt from an unknown sender waits for that sender's log. Otherwise
// it makes a bad line.
pub fn Cluster.find(edit self, may_grow: Bool = false) -> Finding? uses nothing {
  claim if succeeds { @detector.is_first_so_far(result?.witness) }

  var has_released = true
  while has_released {
    has_released = false
    for node in 0..@logs.size {
      while @release_next(node, may_grow) { has_released = true }
    }
  }

  @detector.find()
}

fn Cluster.release_next(edit self, node: Size, may_grow: Bool) -> Bool {
  edit log = @logs[node]
  event = log.held.first() else return false
  place = Place { node, at: @detector.history.logs[node].steps.size }
  is_added = @detector.add(node, event) catch bad_message {
    line_number = log.first_held_number()
    match bad_message {
      :sent_twice(id) => fail ReusedId { name: @detector.names[node], line_number, id }
      :unknown_sender(_) if may_grow => return false
      :unknown_sender(name) => {
        reason = "the sender {name} isn't one of the nodes"
        @new_problems.push(Problem { node, line_number, reason })
        log.is_abandoned = true
        log.held.clear()
        return false
      }
    }
  }

  if not is_added { return false }
  if event is :start(assignments) | :set(assignments) {
    @unmet.retain(need => not assignments.any(assignment => meets(assignment, need)))
  }

  for edit each in @numeric_keys { each.notice(event, place) }
  _ = log.held.pop_front()
  true
}

fn meets(assignment: Assignment, need: Need) -> Bool {
  assignment.key == need.key and (need.value is none or need.value == assignment.value)
}

// The keys that the rule needs and no log sets, and the values that it needs of the other keys.
pub fn Cluster.unset(self) -> List<Need> {
  claim every need: Need {
    result.has(need)
      == (@detector.leaves_unmet(need)
        and (need.value is none or not @detector.leaves_unmet(Need { key: need.key, value: none })))
  }

  @unmet.filter(need => need.value is none or not @unmet.has(Need { key: need.key, value: none }))
}

fn NodeLog.first_held_number(self) -> Size { @event_lines[@event_lines.size - @held.size].number }

// The line that brought a node to a position, or none before its first event.
pub fn Cluster.line_at(self, node: Size, position: Size) -> read Line? {
  @logs[node].event_lines.get(position - 1)
}

// The position since which a node has been in the state that it has in a witness, or none if it
// plays no part.
pub fn Cluster.entered_at(self, witness: Witness, node: Size) -> Size? {
  part = try witness.cast.find(node)
  @detector.matches.at(node, part, witness.cut[node])?.since
}

// The value that a node last gave a key before a position. Only a witness needs this, so it's read
// back from the lines and not kept.
pub fn Cluster.last_value(self, node: Size, position: Size, key: Str) -> Text? {
  setting = "{key}="
  for line in reverse @logs[node].event_lines[..position] {
    if not line.text.contains(setting) { continue }
    if line.event() is :start(assignments) | :set(assignments)
        and assignments.last_where(each => each.key == key) is some(assignment) {
      return assignment.value
    }
  }

  none
}

// The receipt that a node's log is held at, after `find`.
pub fn Cluster.held_receipt(self, node: Size) -> Problem? {
  log = @logs[node]
  some(:receive(id, sender)) = log.held.first() else return none
  reason = if @detector.names.has(sender) {
    "no sending of {id} has been reached in {sender}'s log"
  } else {
    "the sender {sender} has no log"
  }

  Problem { node, line_number: log.first_held_number(), reason }
}

// What's left unchecked if the logs end here, apart from the logs that were abandoned.
pub fn Cluster.loose_ends(self) -> List<Problem> {
  var problems = List<Problem>()
  for node, log in @logs {
    if @held_receipt(node) is some(problem) {
      problems.push(problem)
    } else if not log.is_abandoned and not log.unfinished_line.is_empty() {
      problems.push(Problem {
        node,
        line_number: log.line_count + 1,
        reason: "the line has no end",
      })
    } else if not log.is_abandoned and log.event_lines.is_empty() {
      problems.push(Problem {
        node,
        line_number: log.line_count + 1,
        reason: "there are no events",
      })
    }
  }

  problems
}
