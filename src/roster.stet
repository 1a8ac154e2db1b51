// Which nodes are watched: those that the command line names, or else all that have a log in the
// folder. Their names are kept sorted, so that the order they come in can't change which witness is
// first.
import io
import ./log_files

// A name has to fit in a file's name, in a receipt and in a rule.
const not_in_names = ascii_set("/:&= \t\r\n")

pub type BadNodes = bad_name(Text) | listed_twice(Text) | no_logs

pub BadNodes is Shown {
  fn text(self) -> Text {
    match self {
      :bad_name(name) => "\"{name}\" can't be a node's name"
      :listed_twice(name) => "{name} is listed twice"
      :no_logs => "the folder has no log in it"
    }
  }
}

fn can_be_name(name: Str) -> Bool { not name.is_empty() and name.find_in(not_in_names) is none }

pub fn named(nodes: [Text]) -> List<Text> {
  names = nodes.sorted()
  for index, name in names {
    if not can_be_name(name) { fail BadNodes.bad_name(name) }
    if index > 0 and names[index - 1] == name { fail BadNodes.listed_twice(name) }
  }

  names
}

pub fn in_folder(folder: Path) -> List<Text> {
  var nodes = List<Text>()

  // A listing can miss a file that's being renamed, so there are two.
  for file_name in io.list_names(folder) + io.list_names(folder) {
    for node in log_files.nodes_of(file_name) {
      if not nodes.has(node) and not is_subfolder("{folder}/{file_name}") { nodes.push(node) }
    }
  }

  named(nodes)
}

fn is_subfolder(path: Path) -> Bool { io.stat_no_follow(path)?.kind == :folder }
