// The files after the current one, while the reading waits before them. It waits while the node may
// still write to a renamed file, or while the current file may be a copy of the live one.
import io
import ../finished_files { FinishedFiles }
import ../log_files { Log, LogFile }
import ../reading { Reading }

// What the live file has beyond the current one, while that may be its copy. These are the first
// bytes from `start`, and there may be more up to `end`.
pub data Surplus { start: Size, end: Int, bytes: List<u8> }

// The newest file. Any before it were seen to be empty, so it keeps the place in the log if they
// and the current one are removed.
pub data Next { file: Reading, surplus: Surplus? = none }

pub type Ahead {
  pub readonly next: Next? = none,
  // The last of those empty files. It outlasts `next`, to keep the place if that's removed too.
  last_between: io.Stat? = none,
}

pub fn Ahead.new() -> Ahead { Ahead {} }

pub fn Ahead.is_next(self, file: LogFile) -> Bool {
  @next is some(next) and next.file.is_in(file.stat)
}

// True if no line comes between the current file and this one.
pub fn Ahead.is_known_to_follow(self, file: LogFile) -> Bool {
  @is_next(file) or file.stat == @last_between
}

// Waits before the last of these files, and finishes the others, which are empty. While the last is
// unchanged, an empty file that appears may be a copy of it whose truncation is yet to come.
pub fn Ahead.wait_before(edit self, log: Log, newer: [LogFile], edit finished: FinishedFiles) {
  [.., newest] = newer else panic("there's a newer file")
  between = newer[..newer.size - 1]
  @last_between = between.last()?.stat
  if @next?.file.seen == newest.stat { return }
  if not @is_next(newest) {
    file = Reading.open(log, newest)
    if edit @next is some(next) { next.file = file } else { @next = Next { file } }
  }

  @awaited().file.mark_seen(newest.stat)
  for file in between { finished.add(file.stat) }
}

pub fn Ahead.hold(edit self, take surplus: Surplus) { @awaited().surplus = surplus }

pub fn Ahead.drop_surplus(edit self) {
  if edit @next is some(next) { next.surplus = none }
}

// The wait goes on, before a file that's to be read from its top.
pub fn Ahead.note_next_truncated(edit self) {
  @drop_surplus()
  @awaited().file.forget_seen()
}

pub fn Ahead.note_next_removed(edit self) { @next = none }

pub fn Ahead.take_next(edit self) -> Reading {
  next = @next.take() else panic("it's waiting before a file")
  take next.file
}

fn Ahead.awaited(self) -> edit Next { @next else panic("it's waiting before a file") }
