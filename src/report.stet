// The text of a witness. It's made from the logs' contents alone, so it's the same on every run
// that loses no lines.
import printf
import ./cluster { Cluster, Problem }
import ./witness { Witness }

// Lists the line at which each node of the cast entered its forbidden state, and the line that
// each node had reached at the witness's moment, if that's another one. `unsure` has the nodes
// whose logs may have lost lines before that moment.
pub fn describe_witness(cluster: Cluster, witness: Witness, unsure: [Size]) -> Text uses nothing {
  claim result.starts_with("Witness: ")

  var rows = List<(Text, Text)>()
  for node, position in witness.cut {
    entered_at = entry_position(cluster, witness, node)
    if entered_at is some(since) { rows.push(row(cluster, node, since, "entered")) }
    if entered_at != position { rows.push(row(cluster, node, position, "reached")) }
  }

  who = list_names(cluster, witness.cast.sorted())
  var text = if witness.cast.size == 1 {
    "Witness: {who} was in the forbidden state.\n"
  } else {
    "Witness: {who} could have been in the forbidden states together.\n"
  }

  width = rows.map(((place, _)) => place.char_count()).max() else panic("there's a node")
  for (place, what) in rows { text.add("  {place.pad_end(width)}  {what}\n") }
  if not cluster.detector.matches.rule.is_spelled_out() {
    for part, node in witness.cast { text.add(state_line(cluster, part, node, witness.cut[node])) }
  }

  for node in unsure {
    name = cluster.detector.names[node]
    text.add("Unsure: lines may be missing from {name}'s log, so this witness may be false.\n")
  }

  text
}

fn entry_position(cluster: Cluster, witness: Witness, node: Size) -> Size? {
  part = try witness.cast.find(node)
  cluster.detector.matches.at(node, part, witness.cut[node])?.since
}

fn row(cluster: Cluster, node: Size, position: Size, verb: Str) -> (Text, Text) {
  name = cluster.detector.names[node]
  line = cluster.line_at(node, position) else return (name, "before its first event")
  shown = printf.replace_control_chars(line.text.trim_end().utf8_lossy().replace("\t", " "))
  ("{name}:{line.number}", "{verb}  {shown}")
}

fn state_line(cluster: Cluster, part: Size, node: Size, position: Size) -> Text {
  settings = cluster.detector.matches.rule.keys_of(part).map(key => {
    value = cluster.last_value(node, position, key) else panic("a witness has set the rule's keys")
    printf.replace_control_chars("{key}={value}")
  })

  "State: {cluster.detector.names[node]} had {settings.join(" ")}\n"
}

pub fn describe_problem(cluster: Cluster, problem: Problem) -> Text {
  "{cluster.detector.names[problem.node]}:{problem.line_number}: {problem.reason}"
}

// As in "a, b and c".
pub fn list_names(cluster: Cluster, nodes: [Size]) -> Text {
  var names = nodes.map(node => cluster.detector.names[node])
  last = names.pop() else panic("there's a node")
  if names.is_empty() { last } else { "{names.join(", ")} and {last}" }
}
