// Where the reading is among a log's files. From the oldest to the newest, they are the finished
// ones, the current one, and those ahead of it.
import io
import ../finished_files { FinishedFiles }
import ../log_files { Log, LogFile, Moved }
import ../reading { Reading }
import ./ahead { Ahead }
import ./doubt { Doubt }
import ./gap_wait { GapWait }
import ./truncation_wait { Sighting, TruncationWait }

pub type Trail {
  // These last as long as the log.
  pub readonly log: Log,
  pub finished: FinishedFiles = FinishedFiles.new(),
  pub gap: GapWait = GapWait.new(),
  pub doubt: Doubt = Doubt.new(),
  // The files NODE.log.0 and NODE.log.1, as they were when copies were last looked for.
  pub newest_rotated: [io.Stat?; 2] = [none, none],
  // What was written over other lines, or rescued from a truncation, until it's passed on.
  pub recovered: List<u8> = [],

  // These last until the reading goes on to a later file.
  pub readonly previous: Reading? = none,  // the last finished file that had any bytes
  pub ahead: Ahead = Ahead.new(),

  // These last until it goes to any other file, even a copy of the current one.
  pub current: Reading,
  pub truncation: TruncationWait,
  pub readonly stand_in: Reading? = none,  // the current file's copy, if that has been removed
}

pub fn Trail.new(log: Log, oldest: LogFile) -> Trail {
  Trail { log, current: Reading.open(log, oldest), truncation: TruncationWait.for_file(oldest) }
}

// Finishes the current file.
pub fn Trail.go_on_to(edit self, take next: Reading, take truncation: TruncationWait) {
  done = replace(edit @current, next)
  @truncation = truncation
  @finished.add_read(done)
  if @stand_in.take() is some(saved) { @finished.add_read(saved) }
  if done.contents.size > 0 { @previous = done }
  @ahead = Ahead.new()
  @doubt.begin_next_file()
}

// Goes to the same place in a copy of the current file. It's settled if its truncation is past.
pub fn Trail.go_to_copy(edit self, file: LogFile, is_settled: Bool) {
  var saved = @open(file)
  saved.resume_from(@current)
  @current = saved
  @truncation = if is_settled { TruncationWait.new() } else { TruncationWait.for_file(file) }
  @stand_in = none
  @forget_if_previous(file)
}

// Stays in the current file, now that this copy of it is known.
pub fn Trail.keep_copy(edit self, file: LogFile, take sighting: Sighting) {
  @truncation.keep_copy(sighting)
  @forget_if_previous(file)
}

// The copy that was kept takes the place of the current file, which has been removed.
pub fn Trail.let_copy_stand_in(edit self) { @stand_in = @truncation.take_copy() }

// A copy that's made over the previous file mustn't be taken for a late write to it.
fn Trail.forget_if_previous(edit self, file: LogFile) {
  if @is_previous(file) { @previous = none }
}

pub fn Trail.list(self) -> List<LogFile> { @log.list() else fail Moved {} }

pub fn Trail.open(self, file: LogFile) -> Reading { Reading.open(@log, file) }

pub fn Trail.position_in(self, files: [LogFile]) -> Size? {
  files.find_where(file => @current.is_in(file.stat) or @stand_in?.seen == file.stat)
}

// The same, or if the current file is gone, the position of the one that's known to follow it.
pub fn Trail.place_in(self, files: [LogFile]) -> Size? {
  @position_in(files) else files.find_where(file => @ahead.is_known_to_follow(file))
}

pub fn Trail.is_live_in(self, listing: [LogFile]) -> Bool {
  listing.last() is some(last) and last.is_live() and @current.is_in(last.stat)
}

pub fn Trail.is_previous(self, file: LogFile) -> Bool {
  @previous is some(previous) and previous.is_in(file.stat)
}

// True of a rotated file that's new or changed, and so may be a copy.
pub fn Trail.is_unexplained(self, file: LogFile) -> Bool {
  not file.is_live() and not @finished.has(file.stat)
}
