import io
import system { FakeDisk }

fn disk() -> FakeDisk {
  var fake = FakeDisk.new()
  fake.folders["logs"] = true
  fake
}

with Fs, Disk, FileInfo, FileControl = disk()

fn append(name: Str, text: Str) { io.open_to_write("logs/{name}").add(text) }

fn rename(from: Str, to: Str) { io.rename("logs/{from}", "logs/{to}") }

// Makes room for a new a.log.1.
fn shift_rotated_files() {
  var oldest = 0
  while io.exists("logs/a.log.{oldest + 1}") { oldest += 1 }
  for age in reverse 1..oldest + 1 { rename("a.log.{age}", "a.log.{age + 1}") }
}

fn rotate() {
  shift_rotated_files()
  rename("a.log", "a.log.1")
}

// Reads all that there is for now. A | marks where lines may have been missed.
fn Follower.catch_up(edit self) -> Text {
  var text = ""
  loop {
    match @poll() {
      :read(bytes) => text.add(bytes.utf8_lossy())
      :replaced => text.add("|")
      :moved_on => {}
      :caught_up | :unsettled => return text
    }
  }
}

test "a log may appear late, and grow" {
  var follower = Follower.new("logs", "a")
  expect follower.catch_up() == ""
  append("a.log", "one")
  expect follower.catch_up() == "one"
  append("a.log", "two")
  expect follower.catch_up() == "two"
}

test "the rotated files are read first, and no others" {
  for name in ["a.log", "a.log.1", "a.log.2", "a.log.10", "a.log.bak", "a.log3", "aa.log"] {
    append(name, "{name} ")
  }

  var follower = Follower.new("logs", "a")
  expect follower.catch_up() == "a.log.10 a.log.2 a.log.1 a.log "
}

test "a renamed file is followed until the node writes to the new one" {
  var follower = Follower.new("logs", "a")
  append("a.log", "one ")
  expect follower.catch_up() == "one "
  rotate()
  append("a.log", "")
  expect follower.catch_up() == ""
  append("a.log.1", "two ")
  append("a.log", "three ")
  expect follower.catch_up() == "two three "

  append("a.log.1", "late")
  expect follower.catch_up() fails Break.late_write
}

test "a file that's removed, or given another kind of name, is read to its end" {
  var follower = Follower.new("logs", "a")
  append("a.log.1", "one ")
  append("a.log", "two ")
  expect follower.catch_up() == "one two "
  for round in 0..2 {
    append("a.log", "end ")
    if each(true, false) { io.remove("logs/a.log") } else { rename("a.log", "a.log-{round}") }
    append("a.log", "new ")
    expect follower.catch_up() == "end |new "
  }
}

test "rotation that outruns the reader is reported" {
  var follower = Follower.new("logs", "a")
  append("a.log", "one ")
  expect follower.catch_up() == "one "
  for text in ["lost ", "three ", "four "] {
    rename("a.log", "a.log.1")
    append("a.log", text)
  }

  expect follower.catch_up() fails Break.outrun
}

test "a log has to be a file" {
  io.make_folders("logs/a.log")
  var follower = Follower.new("logs", "a")
  expect follower.catch_up() fails io.Error { reason: :not_file, .. }
}

type Action = write | poll | rotate | reopen

test "every byte is read once and in order, through any rotations" (actions: List<Action>) {
  var follower = Follower.new("logs", "a"), written = "", seen = ""
  var writer = io.open_to_write("logs/a.log")
  for number, action in actions {
    match action {
      :write => {
        writer.add("{number} ")
        written.add("{number} ")
      }
      :poll => if follower.poll() is :read(bytes) { seen.add(bytes.utf8_lossy()) }
      :rotate => {
        rotate()
        append("a.log", "")
      }
      :reopen => writer = io.open_to_write("logs/a.log")
    }
  }

  expect seen + follower.catch_up() == written
}
