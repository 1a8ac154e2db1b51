// What nodes and rotators do to the files. Each has to be done inside `change_files`, `step` or
// `change_unseen`, apart from `append`.
import io
import sim
import server/scenarios { main_host, wait }

pub fn change_files(change: concurrent fn() fails io.Error) {
  main_host().run_function(() => change() catch e { panic("{e}") })
}

// Changes the files, and lets the watcher catch up.
pub fn step(change: concurrent fn() fails io.Error) {
  change_files(change)
  wait(1s)
}

// Changes the files while the watcher is paused, and then gives it time to look at them.
pub fn change_unseen(change: concurrent fn() fails io.Error) {
  (_, changed) = sim.pause_at_file_operation(1, 1m, () => wait(5s), _ => change_files(change))
  expect changed is not none
}

// As `echo … >> a.log` does. A scene can call this without `change_files`.
pub fn append(node: Str, text: Str) {
  change_files(() => io.open_to_write("logs/{node}.log").add(text))
}

// As `echo … > a.log` does.
pub fn overwrite(node: Str, text: Str) { overwrite_file("logs/{node}.log", text) }

fn overwrite_file(path: Path, bytes: [u8]) {
  file = io.open_to_write(path)
  file.resize(0)
  file.add(bytes)
}

// As `cp a.log a.log.1` does, which keeps any old a.log.1's inode.
pub fn copy_log(node: Str) {
  overwrite_file("logs/{node}.log.1", io.read("logs/{node}.log"))
}

pub fn copy_and_restart(node: Str, text: Str = "") {
  copy_log(node)
  overwrite(node, text)
}

// Makes room for a new a.log.1.
pub fn shift_rotated(node: Str) {
  var oldest = 0
  while io.exists("logs/{node}.log.{oldest + 1}") { oldest += 1 }
  for age in reverse 1..=oldest {
    io.rename("logs/{node}.log.{age}", "logs/{node}.log.{age + 1}")
  }
}

// This leaves no a.log until the node writes again.
pub fn rotate_by_renaming(node: Str) {
  shift_rotated(node)
  io.rename("logs/{node}.log", "logs/{node}.log.1")
}

pub fn rotate_by_copying(node: Str) {
  shift_rotated(node)
  copy_and_restart(node)
}

// What becomes of a.log's lines, and whether a.log is then an emptied file or a new one.
pub type Fate = numbered | dated | compressed | destroyed

pub data Rotation { fate: Fate, is_copied: Bool }

// `number` tells this rotation's dated or compressed file from the others.
pub fn Rotation.apply(self, node: Str, number: Int) {
  if @fate is :numbered { shift_rotated(node) }
  live: Path = "logs/{node}.log"
  kept_as: Path = match @fate {
    :numbered => "logs/{node}.log.1"
    :dated => "logs/{node}.log-2027010{number}"
    :compressed => "logs/{node}.log.{number}.gz"
    :destroyed => "logs/trash"
  }

  if @is_copied { overwrite_file(kept_as, io.read(live)) } else { io.rename(live, kept_as) }
  overwrite(node, "")
}
