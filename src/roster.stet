// Which nodes are watched: those that the command line names, or else all that have a log in the
// folder. Their names are kept sorted, so that the order they come in can't change which witness is
// first.
import io
import ./log_files
import ./rule { Rule }

// A name has to fit in a file's name, in a receipt and in a rule.
const not_in_names = ascii_set("/:&= \t\r\n")

pub data NodeFile { node: Text, name: Text }

pub type BadNodes = bad_name(Text) | listed_twice(Text) | no_logs | one_file(NodeFile, NodeFile)

pub BadNodes is Shown {
  fn text(self) -> Text {
    match self {
      :bad_name(name) => "\"{name}\" can't be a node's name"
      :listed_twice(name) => "{name} is listed twice"
      :no_logs => "the folder has no log in it"
      :one_file(first, second) => "{first.node} and {second.node} can't both be nodes, "
        + "since {first.name} and {second.name} are one file"
    }
  }
}

fn can_be_name(name: Str) -> Bool { not name.is_empty() and name.find_in(not_in_names) is none }

pub fn named(nodes: [Text]) -> List<Text> {
  names = nodes.sorted()
  for index, name in names {
    if not can_be_name(name) { fail BadNodes.bad_name(name) }
    if index > 0 and names[index - 1] == name { fail BadNodes.listed_twice(name) }
  }

  names
}

// A node that's known stays one even if its files are gone, since they may have had unread lines.
pub fn in_folder(folder: Path, known: [Text] = []) -> List<Text> {
  var nodes = copy known

  // A listing can miss a file that's being renamed, so there are two.
  for file_name in io.list_names(folder) + io.list_names(folder) {
    for node in log_files.nodes_of(file_name) {
      if not nodes.has(node) and not is_subfolder("{folder}/{file_name}") { nodes.push(node) }
    }
  }

  named(nodes)
}

fn is_subfolder(path: Path) -> Bool { io.stat_no_follow(path)?.kind == :folder }

// Refuses nodes whose logs share a file, as through a link, since one node would be taken for two.
// What can't be looked at is left for the followers to report.
pub fn check_apart(folder: Path, names: [Text]) {
  var owners = Map<(Int, Int), NodeFile>()
  for name in io.list_names(folder) catch _ { return } {
    node = names.first_where(each => log_files.age_of(name, each) is not none) else continue
    identity = identity_of("{folder}/{name}") else continue
    file = NodeFile { node, name }
    owner = owners.get_or_insert(identity, file)

    // The first name is looked at again, in case its file was renamed, or removed and its inode
    // reused.
    if owner.node != node and identity_of("{folder}/{owner.name}") == identity {
      fail BadNodes.one_file(owner, file)
    }
  }
}

fn identity_of(path: Path) -> (Int, Int)? {
  stat = try (io.stat(path) catch _ { none })
  if stat.kind is :file { (stat.device, stat.inode) } else { none }
}

// A rule as the command line gives it. What it's parsed into depends on the nodes.
pub data Wording { forbid: Text, same: List<Text> }

pub fn Wording.rule_for(self, names: [Text]) -> Rule {
  if names.is_empty() { fail BadNodes.no_logs }
  rule.parse(@forbid, @same, names)
}

// The same, but it only fails if more nodes wouldn't help. Those that the rule names and that have
// no log yet are numbered after the real ones, so that it has no casts until they have joined.
pub fn Wording.rule_for_at_least(self, names: [Text]) -> Rule {
  rule.parse_for_at_least(@forbid, @same, names) catch mistake {
    if mistake is :unknown_node(name) and can_be_name(name) {
      return @rule_for_at_least(names + [name])
    }

    fail mistake
  }
}

// Whether a log that appears makes a node. That's only so while a run that names none follows the
// folder. The rule then has to be parsed again for each newcomer, and `shortfall` says why it can't
// be checked on the nodes so far, if it can't.
pub type Roster = closed | open(wording: Wording, shortfall: Text?)

pub fn Roster.open_with(wording: Wording, names: [Text]) -> Roster {
  _ = wording.rule_for(names) catch mistake { return :open(wording, "{mistake}") }
  :open(wording, none)
}

pub fn Roster.is_open(self) -> Bool { self is not :closed }

// True if a node whose log has yet to appear could play a part. Its log might then give the first
// witness, and that mustn't depend on how late it's written.
pub fn Roster.could_newcomer_play(self, rule: Rule) -> Bool {
  match self {
    :closed => false
    :open(_, shortfall) => shortfall is not none or rule.parts.any(part => part.node is none)
  }
}
