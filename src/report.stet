// Words the verdicts, and the warnings that go to standard error. A verdict is made from the logs'
// contents alone, so it's the same on every run that loses no lines.
import io
import printf
import ./cluster { Cluster, Problem }
import ./numeric_keys { Place }
import ./rule { Need }
import ./witness { Witness }

pub const all_clear = "No witness.\n"
pub const partly_checked = "No witness in the part of the logs that could be checked.\n"

// What could yet give an earlier witness than the one so far.
pub type Rival = more_lines(nodes: List<Size>) | new_log

// Lists the line at which each node of the cast entered its forbidden state, and the line that
// each node had reached at the witness's moment, if that's another one. `unsure` has the nodes
// whose logs may have lost lines before that moment.
pub fn describe_witness(cluster: Cluster, witness: Witness, unsure: [Size]) -> Text uses nothing {
  claim result.starts_with("Witness: ")

  var rows = List<(Text, Text)>()
  for node, position in witness.cut {
    entered_at = cluster.entered_at(witness, node)
    if entered_at is some(since) { rows.push(row(cluster, node, since, "entered")) }
    if entered_at != position { rows.push(row(cluster, node, position, "reached")) }
  }

  who = list_names(cluster, witness.cast.sorted())
  var text = if witness.cast.size == 1 {
    "Witness: {who} was in the forbidden state.\n"
  } else {
    "Witness: {who} could have been in the forbidden states together.\n"
  }

  width = rows.map(((place, _)) => place.char_count()).max() else panic("there's a node")
  for (place, what) in rows { text.add("  {place.pad_end(width)}  {what}\n") }
  if not cluster.rule().is_spelled_out() {
    for part, node in witness.cast { text.add(state_line(cluster, part, node, witness.cut[node])) }
  }

  for node in unsure {
    name = cluster.names()[node]
    text.add("Unsure: lines may be missing from {name}'s log, so this witness may be false.\n")
  }

  text
}

fn row(cluster: Cluster, node: Size, position: Size, verb: Str) -> (Text, Text) {
  name = cluster.names()[node]
  line = cluster.line_at(node, position) else return (name, "before its first event")
  shown = printf.replace_control_chars(line.text.trim_end().utf8_lossy().replace("\t", " "))
  ("{name}:{line.number}", "{verb}  {shown}")
}

fn state_line(cluster: Cluster, part: Size, node: Size, position: Size) -> Text {
  settings = cluster.rule().keys_of(part).map(key => {
    value = cluster.last_value(node, position, key) else panic("a witness has set the rule's keys")
    printf.replace_control_chars("{key}={value}")
  })

  "State: {cluster.names()[node]} had {settings.join(" ")}\n"
}

// As in "a, b and c".
fn list_names(cluster: Cluster, nodes: [Size]) -> Text {
  var names = nodes.map(node => cluster.names()[node])
  last = names.pop() else panic("there's a node")
  if names.is_empty() { last } else { "{names.join(", ")} and {last}" }
}

pub fn warn(message: Str) {
  io.print_error("both-led: {printf.replace_control_chars(message)}")
}

pub fn warn_unchecked(cluster: Cluster, problem: Problem) {
  warn("unchecked from {describe_problem(cluster, problem)}")
}

pub fn warn_waiting_at(cluster: Cluster, problem: Problem) {
  warn("waiting at {describe_problem(cluster, problem)}")
}

fn describe_problem(cluster: Cluster, problem: Problem) -> Text {
  "{cluster.names()[problem.node]}:{problem.line_number}: {problem.reason}"
}

pub fn warn_waiting_for_logs(shortfall: Str) { warn("waiting for more logs: {shortfall}") }

pub fn warn_uncertain(cluster: Cluster, rival: Rival) {
  source = match rival {
    :more_lines(nodes) => "more lines from {list_names(cluster, nodes)}"
    :new_log => "a log that has yet to appear"
  }

  warn("found a witness, but {source} could give an earlier one")
}

pub fn warn_replaced(cluster: Cluster, node: Size) {
  warn("{cluster.names()[node]}'s log was replaced; going on from the top of the new one")
}

pub fn warn_unset(need: Need) {
  suffix = if need.value is some(value) { "={value}" } else { "" }
  warn("no log sets {need.key}{suffix}")
}

pub fn warn_non_number(cluster: Cluster, key: Text, place: Place) {
  line = cluster.line_at(place.node, place.at + 1) else panic("each event has a line")
  warn("{key} isn't a whole number at {cluster.names()[place.node]}:{line.number}")
}
