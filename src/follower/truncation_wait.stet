// A copy that awaits its truncation. Between `cp a.log a.log.1` and `: > a.log` the same lines are
// in two files, and only one may be read. The reading stays in whichever it was in, so this has a
// side for each. It's about the current file, and a new one is made whenever the reading goes to
// another.
import ../log_files { Log, LogFile }
import ../reading { Reading }

// How long a log may take to be truncated after it has been copied.
pub const copy_patience = 3s

// Both sides may be set at once, since a file that could be a copy can be copied in its turn.
pub type TruncationWait {
  // The reading is in the original, and this copy of it has been seen.
  seen_copy: SeenCopy? = none,
  // The reading may be in the copy. That's so if the live file repeats it, until this time.
  may_be_copy_until: MonotonicTime? = none,
}

pub type SeenCopy {
  saved: Reading,
  // If it ends up with less than this, then it isn't a copy of what was read.
  least_size: Size,
  expected_by: MonotonicTime,
}

// A copy of the current file, compared with the last one that was kept.
pub type Sighting = unchanged | changed(SeenCopy)

// For a file that's known not to be a copy whose original is still there.
pub fn TruncationWait.new() -> TruncationWait { TruncationWait {} }

// Any file but the live one may be such a copy.
pub fn TruncationWait.for_file(file: LogFile) -> TruncationWait {
  TruncationWait { may_be_copy_until: if file.is_live() { none } else { deadline() } }
}

fn deadline() -> MonotonicTime { Clock.monotonic() + copy_patience }

// Returns none unless the current file begins with all of this one.
pub fn TruncationWait.sight(self, log: Log, file: LogFile, current: Reading) -> Sighting? {
  if @seen_copy is some(known) and known.saved.seen == file.stat {
    return if known.saved.has_ends_in(current) { :unchanged } else { none }
  }

  var saved = Reading.open(log, file)
  saved.accept_as_copy(file.stat)
  if not saved.has_every_byte_in(current) { return none }

  // An empty one may only just have been begun. Any other was made by now, whatever it lacks.
  size_read = current.contents.size
  :changed(SeenCopy {
    least_size: if file.stat.size == 0 { size_read } else { min(saved.contents.size, size_read) },
    expected_by: @seen_copy?.expected_by else deadline(),
    saved,
  })
}

pub fn TruncationWait.keep_copy(edit self, take sighting: Sighting) {
  if take sighting is :changed(seen) { @seen_copy = seen }
}

pub fn TruncationWait.drop_copy(edit self) { @seen_copy = none }

pub fn TruncationWait.take_copy(edit self) -> Reading? { @seen_copy.take()?.saved }

pub fn TruncationWait.has_copy(self) -> Bool { @seen_copy is not none }

// Returns none unless this is the copy, as it was last seen or with more of it made.
pub fn TruncationWait.least_size_of(self, file: LogFile) -> Size? {
  known = try @seen_copy
  seen = try known.saved.seen
  is_same = seen == file.stat or seen.is_same_file(file.stat) and seen.size < file.stat.size
  if is_same { known.least_size } else { none }
}

pub fn TruncationWait.is_copy(self, file: LogFile) -> Bool { @least_size_of(file) is not none }

pub fn TruncationWait.is_overdue(self) -> Bool {
  @seen_copy is some(known) and Clock.monotonic() >= known.expected_by
}

// True while a copy with any bytes still has time for its truncation.
pub fn TruncationWait.is_due(self) -> Bool {
  @seen_copy is some(known) and known.saved.contents.size > 0 and not @is_overdue()
}

// A copy that grows is still being made, so its time starts again. And a file that grows once it
// has been renamed may be having a copy made over it.
pub fn TruncationWait.note_growth(edit self, is_renamed: Bool) {
  if is_renamed or @may_be_copy_until is not none { @may_be_copy_until = deadline() }
}

// A live file that repeats the current one has probably just been copied. If it stays that way,
// then the node really did write the same lines again.
pub fn TruncationWait.may_be_original(self, live: Reading, current: Reading) -> Bool {
  until = @may_be_copy_until else return false
  Clock.monotonic() < until and current.contents.size > 0 and current.has_ends_in(live)
}
