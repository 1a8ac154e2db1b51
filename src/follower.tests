import file_details
import io
import random
import system { FakeDisk }
import tasks
import ./follower/truncation_wait { copy_patience }

fn disk() -> FakeDisk {
  var fake = FakeDisk.new()
  fake.folders["logs"] = true
  fake
}

with Fs, Disk, FileInfo, FileControl = disk()

fn append(name: Str, text: Str) { io.open_to_write("logs/{name}").add(text) }

fn rename(from: Str, to: Str) { io.rename("logs/{from}", "logs/{to}") }

// Makes room for a new a.log.1.
fn shift_rotated_files() {
  var oldest = 0
  while io.exists("logs/a.log.{oldest + 1}") { oldest += 1 }
  for age in reverse 1..oldest + 1 { rename("a.log.{age}", "a.log.{age + 1}") }
}

fn rotate() {
  shift_rotated_files()
  rename("a.log", "a.log.1")
}

fn copy_to_rotated() {
  shift_rotated_files()
  append("a.log.1", io.read_text("logs/a.log"))
}

// As `cp a.log a.log.1` does, which keeps the old a.log.1's inode.
fn copy_over_rotated() { copy_over("a.log", "a.log.1") }

fn copy_over(from: Str, to: Str) {
  truncate(to)
  append(to, io.read_text("logs/{from}"))
}

fn truncate(name: Str = "a.log") { io.open_to_write("logs/{name}").resize(0) }

// Adds all that there is to the text, which keeps it even if this fails. A | marks where lines may
// have been missed. While the files are unsettled it polls after each pause, or with none it stops.
fn Follower.read_into(edit self, edit text: Text, pause: Duration?, is_ending: Bool = false) {
  loop {
    match @poll(is_ending) {
      :read(bytes) => text.add(bytes.utf8_lossy())
      :replaced => text.add("|")
      :moved_on => {}
      :unsettled => _ = tasks.sleep(pause else return)
      :caught_up => return
    }
  }
}

fn unmarked(text: Str) -> Text { text.replace("|", "") }

// Reads all that there is for now.
fn Follower.catch_up(edit self) -> Text {
  var text = ""
  @read_into(edit text, pause: none)
  text
}

// Waits for any rotation to settle, and adds the hole that it stopped at.
fn Follower.read_to_end(edit self) -> Text {
  var text = ""
  @read_into(edit text, pause: 1s) catch log_files.Hole(hole) { text.add("{hole}") }
  text
}

// Reads on as a run that's ending does. Returns the text, and whether the log could be cleared.
fn Follower.end_run(edit self) -> (Text, Bool) {
  var text = "", is_clear = true
  @read_into(edit text, pause: 100ms, is_ending: true) catch _ { is_clear = false }
  (unmarked(text), is_clear)
}

test "a log may appear late, and grow" {
  var follower = Follower.new("logs", "a")
  expect follower.catch_up() == ""
  append("a.log", "one")
  expect follower.catch_up() == "one"
  append("a.log", "two")
  expect follower.catch_up() == "two"
}

test "the rotated files are read first, and no others" {
  for name in ["a.log", "a.log.bak", "a.log3", "aa.log"] { append(name, "{name} ") }
  for age in 1..=10 { append("a.log.{age}", "{age} ") }
  var follower = Follower.new("logs", "a")
  expect follower.catch_up() == "10 9 8 7 6 5 4 3 2 1 a.log "
}

type Slot = absent | empty | written

test "any set of files is read up to the first number that's skipped" {
  var expected = "", has_begun = false, has_hole = false
  for age in reverse 0..=4 {
    name = if age == 0 { "a.log" } else { "a.log.{age}" }
    slot = each(Slot.all)
    if slot is :absent {
      if has_begun and not has_hole and age > 0 {
        expected.add("{name} is missing")
        has_hole = true
      }
    } else {
      text = if slot is :written { "{age} " } else { "" }
      append(name, text)
      has_begun = true
      if not has_hole { expected.add(text) }
    }
  }

  var follower = Follower.new("logs", "a")
  expect follower.read_to_end() == expected
}

test "a log that has a compressed or dated file at the start isn't read" {
  name = each(
    "a.log.1.gz",
    "a.log.2.zst",
    "a.log.gz",
    "a.log.old.xz",
    "a.log-20270108",
    "a.log.2027-01-08",
    "a.log_1",
    "a.log.99999999999999999999",
  )
  append(name, "one ")
  for other in ["a.log.1", "a.log"] {
    if each(true, false) { append(other, "two ") }
  }

  var follower = Follower.new("logs", "a")
  expect follower.catch_up() fails log_files.Hole.unreadable(name)
}

test "nothing is read of a log that has a dated file, however the date is written" (seed: Int) {
  var rng = random.new(seed)
  fields = [2000 + rng.below(100), 1 + rng.below(12), 1 + rng.below(28), rng.below(24)].map(
    field => field.zero_pad(2)
  )
  date = fields[..each(2..=4)].join(each("", "-", "_", "."))
  seconds = 1_000_000_000 + rng.below(2_000_000_000)
  stamp: Text = each(date, fields[..3].join("")[2..], "{seconds}", "{seconds}000")
  name = "a.log{each(".", "-", "_")}{stamp}"
  append(name, "one ")
  append("a.log", "two ")
  var follower = Follower.new("logs", "a")
  expect follower.read_to_end() == "{log_files.Hole.unreadable(name)}"
}

test "other files with a name like the log's aren't holes" {
  append(each("a.log.bak", "a.log~", "a.logs.gz", "a.log2.gz", "aa.log.1.gz", "b.log.1.gz"), "x")
  append("a.log", "one ")
  var follower = Follower.new("logs", "a")
  expect follower.read_to_end() == "one "
}

test "the files beside a link's target aren't part of the log" {
  io.make_folders("logs/run")
  io.save("logs/run/a.log.1", "one ")
  io.save("logs/run/a.log", "two ")
  file_details.make_symlink("run/a.log", "logs/a.log")
  var follower = Follower.new("logs", "a")
  expect follower.read_to_end() == "two "
}

test "what was unread isn't fetched from a compressed or dated copy, and counts as lost" {
  var follower = Follower.new("logs", "a")
  append("a.log", "one ")
  expect follower.catch_up() == "one "
  append("a.log", "lost ")
  append(each("a.log.1.gz", "a.log-20270108"), "one lost ")
  truncate()
  append("a.log", "three ")
  expect follower.catch_up() == "|three "
  expect follower.is_in_doubt("one t".size)
}

test "a link to nothing is a hole, unless it's the live file, which may be yet to come" {
  file_details.make_symlink("later", "logs/a.log")
  var follower = Follower.new("logs", "a")
  expect follower.catch_up() == ""
  file_details.make_symlink("gone", "logs/a.log.1")
  expect follower.catch_up() fails log_files.Hole.unreadable("a.log.1")
}

test "a link from the live name to an older number doesn't hide the files between" {
  // This logger counts upward, and keeps a link to the file that it's writing.
  append("a.log.1", "one ")
  append("a.log.2", "two ")
  file_details.make_symlink("a.log.2", "logs/a.log")
  var follower = Follower.new("logs", "a")
  expect follower.read_to_end() == "a.log.2 and a.log are one file, so the order is unknown"
}

test "whichever two names lead to one file, each file is read once or the log is refused" {
  names = ["a.log.3", "a.log.2", "a.log.1", "a.log"]
  link = each(0..4)
  target = each(0..4)
  var files = ""
  for index, name in names {
    if index == link and link != target {
      file_details.make_symlink(system.any_path(names[target]), "logs/{name}")
    } else {
      append(name, "{index} ")
      files.add("{index} ")
    }
  }

  // The order is only plain if the two names are the newest ones.
  older = names[min(link, target)]
  newer = names[max(link, target)]
  is_plain = link == target or older == "a.log.1"
  var follower = Follower.new("logs", "a")
  expect follower.read_to_end()
    == if is_plain { files } else { "{older} and {newer} are one file, so the order is unknown" }
}

test "a file that's compressed once it's open isn't a hole" {
  var follower = Follower.new("logs", "a")
  append("a.log", "one ")
  expect follower.catch_up() == "one "
  append("a.log", "two ")
  rotate()
  append("a.log.1.gz", "packed")
  io.remove("logs/a.log.1")
  append("a.log", "three ")
  expect follower.read_to_end() == "two |three "
}

test "the numbers may end at 0" {
  for name in ["a.log.1", "a.log.0", "a.log"] { append(name, "{name} ") }
  var follower = Follower.new("logs", "a")
  expect follower.read_to_end() == "a.log.1 a.log.0 a.log "
}

test "a number that's only free during a rotation isn't a hole" {
  var follower = Follower.new("logs", "a")
  append("a.log.3", "one ")
  append("a.log.1", "two ")
  append("a.log", "three ")
  expect follower.catch_up() == "one "
  _ = tasks.sleep(2s)
  rename("a.log.1", "a.log.2")
  expect follower.catch_up() == "two "
  _ = tasks.sleep(2s)
  expect follower.catch_up() == ""
  rename("a.log", "a.log.1")
  expect follower.read_to_end() == "three "
}

test "a file that's removed before its turn leaves a hole" {
  var follower = Follower.new("logs", "a")
  append("a.log", "one ")
  expect follower.catch_up() == "one "
  for text in ["lost ", "three "] {
    rotate()
    append("a.log", text)
  }

  io.remove("logs/a.log.1")
  expect follower.read_to_end() == "a.log.1 is missing"
}

test "a hole isn't forgotten when the file before it is removed" {
  var follower = Follower.new("logs", "a")
  append("a.log.2", "one ")
  append("a.log", "three ")
  expect follower.catch_up() == "one "
  io.remove("logs/a.log.2")
  expect follower.catch_up() fails Break.outrun
}

test "a renamed file is followed until the node writes to the new one" {
  var follower = Follower.new("logs", "a")
  append("a.log", "one ")
  expect follower.catch_up() == "one "
  rotate()
  append("a.log", "")
  expect follower.catch_up() == ""
  append("a.log.1", "two ")
  append("a.log", "three ")
  expect follower.catch_up() == "two three "

  append("a.log.1", "late")
  expect follower.catch_up() fails Break.late_write
}

test "a late write puts just the next file's lines in doubt" {
  append("a.log.1", "one ")
  append("a.log", "two ")
  var follower = Follower.new("logs", "a")
  expect follower.catch_up() == "one two "
  append("a.log.1", "late")
  if each(false, true) { expect follower.catch_up() fails Break.late_write }
  if each(false, true) {
    copy_to_rotated()
    truncate()
  }

  follower.look_back()
  expect not follower.is_in_doubt("one ".size) and follower.is_in_doubt("one t".size)
}

test "a late write isn't taken for a copy of a file that has only just been opened" {
  append("a.log.1", "one ")
  append("a.log", "two ")
  var follower = Follower.new("logs", "a")
  expect follower.poll() == :moved_on
  expect follower.poll() == :read(copy "one ".bytes)
  expect follower.poll() == :moved_on
  append("a.log.1", "late")
  expect follower.catch_up() fails Break.late_write
}

test "a file that's removed, or given another kind of name, is read to its end" {
  var follower = Follower.new("logs", "a")
  append("a.log.1", "one ")
  append("a.log", "two ")
  expect follower.catch_up() == "one two "
  for round in 0..2 {
    append("a.log", "end ")
    if each(true, false) { io.remove("logs/a.log") } else { rename("a.log", "a.log-{round}") }
    append("a.log", "new ")
    expect follower.catch_up() == "end |new "
  }
}

test "rotation that outruns the reader is reported" {
  var follower = Follower.new("logs", "a")
  append("a.log", "one ")
  expect follower.catch_up() == "one "
  for text in ["lost ", "three ", "four "] {
    rename("a.log", "a.log.1")
    append("a.log", text)
  }

  expect follower.catch_up() fails Break.outrun
}

test "a restart that truncates the log is noticed, however much it then writes" {
  var follower = Follower.new("logs", "a")
  append("a.log", "old")
  expect follower.catch_up() == "old"
  truncate()
  text = each("", "n", "new", "newer")
  append("a.log", text)
  expect follower.catch_up() == "|{text}"
}

type Aftermath = nothing | more_lines | renamed | copied

test "a line that's overwritten is noticed wherever it is, and the others aren't read again" (
  pick: u16,
) {
  lines = List.filled_by(each(2, 1000, 20_000), number => "old {number.zero_pad(5)}\n")
  append("a.log", lines.join(""))
  var follower = Follower.new("logs", "a")
  expect follower.catch_up() == lines.join("")

  // With its last line changed too, the file would look like one that was truncated.
  number = each(0, lines.size - 2, (pick + lines.size / 2) % (lines.size - 1))
  io.open_to_write("logs/a.log").write_at(number * lines[0].size, "new")
  match each(Aftermath.all) {
    :nothing => {}
    :more_lines => append("a.log", "more\n")
    :renamed => {
      rotate()
      append("a.log", "more\n")
    }
    :copied => {
      copy_to_rotated()
      truncate()
    }
  }

  (text, is_clear) = follower.end_run()
  expect not is_clear and not text.contains("old")
  if text.contains("more") { expect follower.is_in_doubt(lines.size * lines[0].size + 1) }
}

test "what was unread at a truncation is found in the copy" {
  var follower = Follower.new("logs", "a")
  first = each("", "one ", "1234567 ".repeat(20_000))
  append("a.log", first)
  expect follower.catch_up() == first
  for text in ["two ", "three "] {
    append("a.log", text)
    copy_to_rotated()
    truncate()
  }

  append("a.log", "four ")
  expect follower.catch_up() == "two three four "
}

test "what was unread is found in a copy that's made over the last one" {
  var follower = Follower.new("logs", "a")
  append("a.log.1", "one one one ")
  append("a.log", "two ")
  expect follower.catch_up() == "one one one two "
  text = each("three ", "three three three ")
  append("a.log", text)
  copy_over_rotated()
  truncate()
  append("a.log", "four ")
  expect follower.catch_up() == "{text}four "
}

test "what was read between the copy and the truncation isn't read again" {
  var follower = Follower.new("logs", "a")
  append("a.log", "one ")
  expect follower.catch_up() == "one "
  copy_to_rotated()
  append("a.log", "two ")
  expect follower.catch_up() == "two "
  truncate()
  append("a.log", "three ")
  expect follower.catch_up() == "three "
}

test "a copy that's made under another name may lack the lines that were read since" {
  var follower = Follower.new("logs", "a")
  append("a.log", "one ")
  expect follower.catch_up() == "one "
  append("saved", "one ")
  _ = tasks.sleep(50ms)
  append("a.log", "two ")
  expect follower.catch_up() == "two "
  rename("saved", "a.log.1")
  if each(false, true) { expect follower.catch_up() == "" }
  _ = tasks.sleep(50ms)
  truncate()
  append("a.log", "three ")
  expect follower.end_run() == ("three ", true)
}

test "a file that's only touched isn't read again" {
  var follower = Follower.new("logs", "a")
  append("a.log.1", "one ")
  text = each("", "two ")
  append("a.log", text)
  expect follower.catch_up() == "one {text}"
  _ = tasks.sleep(1s)
  now = system.FileTime.of(Clock.now())
  file_details.set_times("logs/{each("a.log", "a.log.1")}", now, now)
  expect follower.end_run() == ("", true)
}

test "a hole before a new copy isn't missed because the log was empty" {
  var follower = Follower.new("logs", "a")
  for text in ["one ", "lost ", "three "] {
    append("a.log", text)
    copy_to_rotated()
    truncate()
    if text == "one " { expect follower.catch_up() == "one " }
  }

  io.remove("logs/a.log.2")
  expect follower.read_to_end() == "a.log.2 is missing"
}

test "a copy that's still being made isn't read as well as its original" {
  var follower = Follower.new("logs", "a")
  append("a.log", "one two ")
  append("a.log.1", "one ")
  expect follower.catch_up() == "one "
  append("a.log.1", "two ")
  expect follower.catch_up() == "two "
  truncate()
  append("a.log", "three ")
  expect follower.catch_up() == "three "
}

test "whatever the log had beyond its copy when the follower began is read, or counts as lost" {
  extra = "two\n".repeat(each(1, 16_384, 16_385))
  append("a.log", "one\n{extra}")
  append("a.log.1", "on")
  var follower = Follower.new("logs", "a")
  expect follower.catch_up() == "on"
  append("a.log.1", "e\n")
  expect follower.catch_up() == "e\n"
  if each(false, true) { io.remove("logs/a.log") } else { truncate() }
  after = each("", "one\n", "one\n" + "new\n".repeat(20_000))
  append("a.log", after)
  expected = if extra.size <= 65_536 { extra + after } else { extra[..65_536] + after }
  expect follower.end_run() == (expected, extra.size <= 65_536)
}

test "a file that really does repeat the one before it is read after a wait" {
  var follower = Follower.new("logs", "a")
  append("a.log.1", "one ")
  append("a.log", "one two ")
  expect follower.catch_up() == "one "
  _ = tasks.sleep(copy_patience)
  expect follower.catch_up() == "one two "
}

test "a copy that was removed before it was read is reported" {
  var follower = Follower.new("logs", "a")
  append("a.log", "one ")
  expect follower.catch_up() == "one "
  truncate()
  append("a.log.1", each("3 ", "three "))
  expect follower.catch_up() fails Break.outrun
}

// Has the node write before each poll of a run that's ending. Returns how much was read, or none if
// that would go on without end.
fn size_read_in_flood(backlog: Size, piece_size: Size, rotates: Bool) -> Int? {
  append("a.log", "x".repeat(backlog))
  var follower = Follower.new("logs", "a"), size = 0
  for number in 0..1000 {
    if rotates and number % 50 == 49 { rotate() }
    append("a.log", "{number}".pad_end(piece_size))
    progress = follower.poll(is_ending: true) catch Break(_) { return size }
    expect progress is not :caught_up
    if progress is :read(bytes) { size += bytes.size }
  }

  none
}

test "a node that never stops writing can't keep the run from ending" {
  expect size_read_in_flood(0, 10_000, false) is not none
}

test "at any pace, an ending run reads all that was there, and only so much more" {
  backlog = each(0, 1, 100_000, 3_000_000)
  size = size_read_in_flood(backlog, each(10_000, 70_000), each(false, true))
  expect size is some(bytes) and backlog <= bytes <= 2 * backlog + 2_000_000
}

test "a log has to be a file" {
  io.make_folders("logs/a.log")
  var follower = Follower.new("logs", "a")
  expect follower.catch_up() fails io.Error { reason: :not_file, .. }
}

type Action = write | poll | rotate | reopen

test "every byte is read once and in order, through any rotations" (actions: List<Action>) {
  var follower = Follower.new("logs", "a"), written = "", seen = ""
  var writer = io.open_to_write("logs/a.log")
  for number, action in actions {
    match action {
      :write => {
        writer.add("{number} ")
        written.add("{number} ")
      }
      :poll => if follower.poll() is :read(bytes) { seen.add(bytes.utf8_lossy()) }
      :rotate => {
        rotate()
        append("a.log", "")
      }
      :reopen => writer = io.open_to_write("logs/a.log")
    }
  }

  seen += follower.catch_up()
  _ = tasks.sleep(copy_patience)  // An empty rotated file looks like a copy that has just begun.
  expect seen + follower.catch_up() == written
}

type CopyAction = write | poll | copy_more | rotate

// Returns what the node wrote and what the follower read. A rotation here takes several steps,
// between which the follower may look. The node doesn't write during one, since the truncation
// would destroy that. Unless old copies are kept, an empty log isn't rotated, and the follower
// reads each copy before it's overwritten.
fn play_slow_copies(actions: [CopyAction], appends: Bool, keeps_old_copies: Bool) -> (Text, Text) {
  var follower = Follower.new("logs", "a"), written = "", seen = "", copied: Size? = none
  writer = io.open_to_write("logs/a.log")
  for number, action in actions + [:rotate] {
    contents = io.read_text("logs/a.log")
    match action {
      :write => if copied is none {
        writer.write_at(if appends { contents.size } else { written.size }, "{number} ")
        written.add("{number} ")
      }
      :poll => if follower.poll() is :read(bytes) { seen.add(bytes.utf8_lossy()) }
      :copy_more | :rotate => {
        if contents.is_empty() and not keeps_old_copies { continue }
        if copied is none {
          if keeps_old_copies { shift_rotated_files() } else { truncate("a.log.1") }
        }

        from = copied else 0
        to = if action is :rotate { contents.size } else { min(from + 2, contents.size) }
        append("a.log.1", contents[from..to])
        copied = to
        if action is :rotate {
          truncate()
          copied = none
          if not keeps_old_copies { seen += follower.catch_up() }
        }
      }
    }
  }

  if keeps_old_copies { seen += follower.catch_up() }
  (written, seen)
}

test "every byte is read once and in order, through any copies and truncations" (
  actions: List<CopyAction>,
  appends: Bool,
) {
  (written, seen) = play_slow_copies(actions, appends, keeps_old_copies: true)
  expect seen.replace("\0", "") == written
}

// The follower may say that lines could be missing, since it can't always tell that it read the
// last copy.
test "every byte is read once and in order, when each copy overwrites the last" (
  actions: List<CopyAction>,
) {
  (written, seen) = play_slow_copies(actions, appends: true, keeps_old_copies: false)
  expect unmarked(seen) == written
}

// How a.log's lines get to a.log.1, and what becomes of the file that had that name.
type Style =
  | copy_over
  | copy_after_shift
  | copy_each_file
  | copy_and_remove
  | rename_over
  | rename_after_shift

// What comes between saving a.log and emptying it: nothing, some time, or a line that the follower
// has time to read.
type Pace = sudden | gradual | busy

// A restart is a rotation after which the node writes its banner at once.
type Step = write | write_banner | look | rotate(Style, Pace) | restart(Style, Pace) | truncate

const banner = "started\n"

// A node, its rotations and its follower. A line with a # is only ever written once.
type Scene {
  follower: Follower = Follower.new("logs", "a"),
  looks_at_every_step: Bool,
  written: Text = "",
  seen: Text = "",
  is_given_up: Bool = false,
  // What has been written since a.log was last empty.
  live: Text = "",
  // The file that the node has open, which stays the same if it's renamed.
  writer: io.File? = none,
  // The lines that were written to a file after the follower had read a # there. If one of them is
  // destroyed unread, the files show it, since none of them goes on from what was read.
  traceable: List<Text> = [],
  // The lines that were in a.log when the follower looked.
  in_view: Set<Text> = Set(),
}

fn Scene.play(edit self, steps: [Step]) {
  @empty_live()
  @look()
  for step in steps {
    match step {
      :write => @write("#{@written.size};\n")
      :write_banner => @write(banner)
      // If an empty log is copied, a truncation in the next few seconds is taken to go with that.
      :look => for _ in 0..2 {
        @look()
        _ = tasks.sleep(copy_patience)
      }
      :rotate(style, pace) | :restart(style, pace) => {
        @save(style)

        // Unless a copy is seen beside the log that's removed, it could be a later file.
        if pace is not :sudden or style is :copy_and_remove { @pass_time() }
        if pace is :busy {
          @write("#{@written.size};\n")
          @look()
        }

        if style is :copy_and_remove { io.remove("logs/a.log") }
        @empty_live()
        if step is :restart(_, _) { @write(banner) }
      }
      :truncate => if not @looks_at_every_step { @empty_live() }
    }

    @pass_time()
  }
}

fn Scene.write(edit self, line: Str) {
  // Rule 8 in NOTES.md excuses a line that seems to come between a copy and its truncation.
  saved = io.read_text("logs/a.log.1") catch io.Error { reason: :missing, .. } { "" }
  is_excused = not saved.is_empty() and @live.starts_with(saved)
  if not is_excused and @live.lines().any(each => each.starts_with("#") and @seen.contains(each)) {
    @traceable.push(line)
  }

  (@writer else panic("the node has begun")).add(line)
  @written.add(line)
  @live.add(line)
}

fn Scene.save(self, style: Style) {
  match style {
    :copy_over => copy_over_rotated()
    :copy_after_shift | :copy_and_remove => copy_to_rotated()
    :copy_each_file => {
      for age in reverse 1..3 {
        if io.exists("logs/a.log.{age}") { copy_over("a.log.{age}", "a.log.{age + 1}") }
      }

      copy_over_rotated()
    }
    :rename_over => rename("a.log", "a.log.1")
    :rename_after_shift => rotate()
  }
}

fn Scene.empty_live(edit self) {
  truncate()
  @writer = io.open_to_write("logs/a.log")
  @live = ""
}

fn Scene.pass_time(edit self) {
  if @looks_at_every_step { @look() }
  _ = tasks.sleep(50ms)
}

fn Scene.look(edit self) {
  for line in @live.lines() { @in_view.add(line) }
  if @is_given_up { return }
  var text = ""
  @follower.read_into(edit text, pause: none) catch _ { @is_given_up = true }
  @seen.add(unmarked(text))
}

// Ends the run, and returns true if the log could be cleared.
fn Scene.end(edit self) -> Bool {
  if @is_given_up { return false }
  (rest, is_clear) = @follower.end_run()
  @seen.add(rest)
  is_clear
}

fn Scene.expect_exact(edit self) {
  is_clear = @end()
  expect @seen == @written
  @follower.look_back()
  expect is_clear and not @follower.is_in_doubt(@seen.size)
}

fn Scene.expect_no_silent_loss(edit self) {
  is_clear = @end()
  on_disk = io.list_names("logs").map(name => io.read_text("logs/{name}")).join("")
  for line in @written.lines().filter(each => each.starts_with("#")) {
    expect @seen.count(line) <= 1
    is_shown = on_disk.contains(line) or @in_view.has(line) or @traceable.has("{line}\n")
    if is_clear and is_shown { expect @seen.contains(line) }
  }
}

test "rotations that are seen to lose nothing have each line read once, and leave no doubt" (
  steps: List<Step>,
) {
  var scene = Scene { looks_at_every_step: true }
  scene.play(steps)
  scene.expect_exact()
}

test "however long the follower is paused, a loss that the files show rules out the all clear" (
  steps: List<Step>,
) {
  var scene = Scene { looks_at_every_step: false }
  scene.play(steps)
  scene.expect_no_silent_loss()
}

// Generated runs found faults with these. Most are only hard with pauses, or only without.
const hard_cases: List<List<Step>> = [
  // The file that the reading waits before is copied and removed, and has to be read just once.
  [
    :rotate(:rename_over, :sudden),
    :look,
    :write,
    :rotate(:copy_and_remove, :gradual),
    :rotate(:copy_each_file, :gradual),
    :rotate(:copy_each_file, :busy),
  ],
  // A log is removed with a line that its copy lacks, and the copy is then shifted by copying.
  [:write, :rotate(:copy_and_remove, :busy), :rotate(:copy_each_file, :sudden)],
  // The reading begins in a copy, and its original is removed with a line that the copy lacks.
  [:write, :restart(:copy_and_remove, :busy), :restart(:copy_over, :busy)],
  // The reading waits in a copy for its truncation, and the next copy is made over it.
  [:write, :write, :rotate(:copy_over, :busy), :write, :rotate(:copy_over, :busy)],
  // The same, but both begin with a banner, so the second looks like more of the first.
  [:write_banner, :restart(:copy_after_shift, :busy), :write_banner, :restart(:copy_over, :busy)],
  // A copy is made over the renamed file that the reading waits in, before the truncation.
  [:rotate(:rename_over, :sudden), :write, :rotate(:copy_over, :busy)],
  // An empty log is renamed. The next one's copy is empty too, and lacks a line that's read.
  [:rotate(:rename_over, :gradual), :rotate(:copy_each_file, :busy)],
  // The same, but the renamed file had a line, and is shifted by copying.
  [:rotate(:rename_after_shift, :busy), :rotate(:copy_each_file, :busy)],
  // The current file and the next are both removed, so only an empty one keeps the place.
  [
    :rotate(:rename_over, :busy),
    :rotate(:rename_over, :gradual),
    :rotate(:copy_and_remove, :sudden),
    :write,
  ],
  // A restart leaves the log the same as its copy, so only its time shows the truncation.
  [
    :write_banner,
    :look,
    :restart(:copy_over, :sudden),
    :write,
    :look,
    :restart(:copy_and_remove, :sudden),
  ],
  // Files with the same banner are shifted by copying, and the newest is then renamed over.
  [
    :write_banner,
    :write,
    :restart(:copy_each_file, :gradual),
    :look,
    :restart(:copy_each_file, :sudden),
    :restart(:rename_over, :gradual),
  ],
]

test "the hard cases are followed, with pauses or without" {
  var scene = Scene { looks_at_every_step: each(false, true) }
  scene.play(hard_cases[each(0..hard_cases.size)])
  if scene.looks_at_every_step { scene.expect_exact() } else { scene.expect_no_silent_loss() }
}
