// Finds the files of a node's log: NODE.log, and the older NODE.log.1, NODE.log.2 and so on.
import io

const compressed_endings: List<Text> = [".gz", ".bz2", ".xz", ".zst", ".lz4", ".zip", ".Z"]

// A longer number is a date or a time, as in a.log.20270108, and those rise as files get newer.
const most_digits = 5

// Where a node's log is kept.
pub data Log { folder: Path, node: Text }

pub data LogFile { name: Text, age: Int, stat: io.Stat }

// The file that the node writes to, unless it has yet to notice a rotation.
pub fn LogFile.is_live(self) -> Bool { @age < 0 }

fn live_name(node: Str) -> Text { "{node}.log" }

pub fn Log.path_of(self, name: Str) -> Path { "{@folder}/{name}" }

pub fn Log.stat_live(self) -> io.Stat? { io.stat(@path_of(live_name(@node))) }

// Returns -1 for the live file, the number of a rotated one, and none for any other name.
pub fn age_of(file_name: Str, node: Str) -> Int? {
  suffix = try file_name.strip_prefix(live_name(node))
  if suffix.is_empty() { return -1 }
  digits = try suffix.strip_prefix(".")
  if digits.size > most_digits { return none }
  Int.of(try digits.parse_digits(10))
}

// A file has moved or changed since it was listed, so the follower has to look again.
pub data Moved {}

// A sign that part of a log can't be read. What follows it can't be used, since it would be joined
// to the wrong past.
pub type Hole =
  | missing(name: Text)
  | unreadable(name: Text)
  | skipped(name: Text)
  | linked(older: Text, newer: Text)

pub Hole is Shown {
  fn text(self) -> Text {
    match self {
      :missing(name) => "{name} is missing"
      :unreadable(name) => "{name} seems to be part of the log, but can't be read as one"
      :skipped(name) => "{name} appeared or changed after its turn, so earlier lines may be missing"
      :linked(older, newer) => "{older} and {newer} are one file, so the order is unknown"
    }
  }
}

// Looks for a skipped number between the first of a listing's files and the next one with any
// bytes, or the log's end if there's none. The numbers may end at 1 or at 0.
pub fn Log.find_gap(self, files: [LogFile]) -> Hole? {
  for index, file in files {
    if index > 0 and file.stat.size > 0 { break }
    if file.age > 1 and (files.get(index + 1)?.age else -1) < file.age - 1 {
      return :missing("{live_name(@node)}.{file.age - 1}")
    }
  }

  none
}

// Returns the names of the rotated files that `list` leaves out.
pub fn Log.list_unreadable(self) -> List<Text> {
  io.list_names(@folder).filter(name => match age_of(name, @node) {
    some(age) => age >= 0 and is_link_to_nothing(@path_of(name))
    none => looks_rotated(name, @node)
  })
}

// True of a name with a number, a date or a compressor's ending after NODE.log.
fn looks_rotated(file_name: Str, node: Str) -> Bool {
  suffix = file_name.strip_prefix(live_name(node)) else return false
  if suffix.bytes is ['.' | '-' | '_', '0'..='9', ..] { return true }
  compressed_endings.any(ending => suffix.ends_with(ending) and suffix[0] is '.' | '-' | '_')
}

// The nodes whose logs a file is taken to be part of, unless it's hidden. There may be several:
// a.log.1.log is the live file of a.log.1, and looks like a dated one of a's.
pub fn nodes_of(file_name: Str) -> List<Text> {
  claim every node: Text {
    result.has(node) == (not file_name.starts_with(".") and is_part_of_log(file_name, node))
  }

  var nodes = List<Text>()
  if file_name.starts_with(".") { return nodes }
  for at, byte in file_name.bytes {
    invariant every node: Text {
      nodes.has(node) == (node.size < at and is_part_of_log(file_name, node))
    }

    if byte == '.' and is_part_of_log(file_name, file_name[..at]) { nodes.push(file_name[..at]) }
  }

  nodes
}

fn is_part_of_log(file_name: Str, node: Str) -> Bool {
  claim if result {
    node.size < file_name.size and file_name.starts_with(node) and file_name[node.size] == '.'
  }

  age_of(file_name, node) is not none or looks_rotated(file_name, node)
}

fn is_link_to_nothing(path: Path) -> Bool {
  io.stat(path) is none and io.stat_no_follow(path)?.kind == :link
}

// Returns the files, oldest first. A listing can miss a file that's being renamed, so this returns
// none unless two in a row agree.
pub fn Log.list(self) -> List<LogFile>? {
  first = try @list_once()
  second = try @list_once()
  if first.size != second.size { return none }
  for index, file in first {
    if file.name != second[index].name or not file.stat.is_same_file(second[index].stat) {
      return none
    }
  }

  if find_linked(second) is some(hole) { fail hole }
  second
}

// Any rotation changes one of these, and they're much quicker to look at than the whole folder.
pub fn Log.stat_newest_rotated(self) -> [io.Stat?; 2] {
  [io.stat("{@folder}/{live_name(@node)}.0"), io.stat("{@folder}/{live_name(@node)}.1")]
}

// A file's place in the log goes by its name, so it may have only one. The exception is a live name
// that leads to the newest rotated file, since nothing comes between them.
fn find_linked(files: [LogFile]) -> Hole? {
  var places = Map<(Int, Int), Size>()
  for index, file in files {
    first = places.get_or_insert((file.stat.device, file.stat.inode), index)
    if first < index and not (file.is_live() and first == index - 1) {
      return :linked(files[first].name, file.name)
    }
  }

  none
}

fn Log.list_once(self) -> List<LogFile>? {
  var files = List<LogFile>()
  for name in io.list_names(@folder) {
    age = age_of(name, @node) else continue
    path = @path_of(name)
    stat = io.stat(path) else {
      // A link to nothing stays that way, but anything else has just been moved.
      if io.stat_no_follow(path)?.kind == :link { continue }
      return none
    }

    if stat.kind is not :file { fail io.error(path, :not_file) }
    files.push(LogFile { name, age, stat })
  }

  files.sort_by(file => -file.age)
  files
}

// Returns none if the name has stopped leading to the file that was listed.
pub fn Log.open(self, listed: LogFile) -> io.File? {
  file = io.open(@path_of(listed.name)) catch io.Error { reason: :missing, .. } { return none }
  if file.stat().is_same_file(listed.stat) { file } else { none }
}
