// Reads a node's log as one stream of bytes, whatever files it's spread over. A log may be rotated
// by renaming it, or by copying it and then truncating it.
import io
import tasks
import ./log_files { Hole, LogFile }
import ./reading { Reading }

// How long a log may take to be truncated after it has been copied.
const copy_patience = 3s

// How long a rotation may leave a number free, as it renames the files one by one.
const gap_patience = 3s

// How long to leave a rotation before looking at its files again.
pub const settling_time = 10ms

// A run that's ending reads up to twice what it had left, and this much more. That lets it catch up
// with a busy node, without being kept going by one that floods its log.
const spare_bytes = 1 << 20

pub type Progress =
  | read(List<u8>)
  | caught_up  // There's nothing more to read for now.
  | unsettled  // The files are being rotated, so ask again shortly.
  | moved_on   // It has gone on to another file, so ask again.
  | replaced   // The same, but the old contents are gone, along with any that weren't read.

// Ways that the stream is broken, or may be.
pub table Break | message: Str {
  outrun        | "a file was rotated away before it was read, so lines may be missing"
  late_write    | "a rotated file was written to after the next one, so the order is unknown"
  replaced      | "the log was replaced, so earlier lines may be missing"
  flooded       | "the log grows too fast to be read to its end"
}

pub type Follower {
  folder: Path,
  node: Text,
  current: Reading? = none,
  previous: Reading? = none,
  // A removed file's inode may be reused at once, so these include the size and the time.
  finished: List<io.Stat> = [],
  // Set while the current file could be a copy whose original has yet to be truncated.
  may_be_copy_until: MonotonicTime? = none,
  // Set while a number is skipped after the current file's.
  gap_seen_at: MonotonicTime? = none,
  was_replaced: Bool = false,
  // The lines that were written over others, until they're passed on.
  changed_lines: List<u8> = [],
  // Set once the run is ending.
  bytes_allowed: Int? = none,
  // These count the bytes of the whole stream.
  size_read: Size = 0,
  previous_end: Size = 0,
  // Lines may be missing before any of the bytes from here on.
  doubt_from: Size? = none,
}

pub fn Follower.new(take folder: Path, node: Str) -> Follower { Follower { folder, node } }

// When the run is ending, `:caught_up` also means that there's no sign of any line being missed.
pub fn Follower.poll(edit self, is_ending: Bool = false) -> Progress {
  if is_ending and @bytes_allowed is none {
    @bytes_allowed = 2 * (@unread_size() else return :unsettled) + spare_bytes
  }

  progress = @advance()
  if progress is :replaced {
    @was_replaced = true
    @doubt(@size_read)
  }

  if progress is :read(bytes) {
    @size_read += bytes.size
    if edit @bytes_allowed is some(allowed) {
      allowed -= bytes.size
      if allowed < 0 { fail Break.flooded }
    }
  }

  if is_ending and progress is :caught_up { @check_nothing_missed() } else { progress }
}

fn Follower.unread_size(self) -> Int? {
  files = try @list_unread()
  current = @current else return files.sum(file => file.stat.size)
  current.unread_size()
    + files.sum(file => if current.is_in(file.stat) { 0 } else { file.stat.size })
}

// These signs only count at the end, since the lines after them may still give a witness.
fn Follower.check_nothing_missed(edit self) -> Progress {
  if @current is none { return :caught_up }
  if not @check_whole() { return :unsettled }
  if @was_replaced { fail Break.replaced }
  files = log_files.list(@folder, @node) else return :unsettled
  position = @position_in(files) else fail Break.replaced
  if @notice_skipped(files[..position]) is some(hole) { fail hole }
  if @notice_unreadable() is some(hole) { fail hole }
  :caught_up
}

// True if the stream's first bytes include any that follow a loss which has been noticed.
pub fn Follower.is_in_doubt(self, size: Size) -> Bool { @doubt_from is some(from) and from < size }

fn Follower.doubt(edit self, from: Size) { @doubt_from = min(from, @doubt_from else from) }

// Looks for signs that lines are missing from what has been read, even if the reading has stopped.
// It waits to see whether a file that looks like a copy has its original truncated.
pub fn Follower.look_back(edit self) {
  if @current is none { return }
  _ = @check_whole()
  _ = @notice_late_write()
  _ = @notice_unreadable()
  deadline = Clock.monotonic() + copy_patience
  while @doubt_from != 0 {
    is_last_look = Clock.monotonic() >= deadline
    files = log_files.list(@folder, @node)
    if files is some(all) and @notice_skipped(all[..@count_passed(all)]) is none { return }
    if is_last_look { @doubt(0) } else { _ = tasks.sleep(settling_time) }
  }
}

// How many of a listing's files are older than the lines that were read last. Those are in the
// current file, or in its copy once it has been truncated.
fn Follower.count_passed(self, files: [LogFile]) -> Size {
  position = if @reading().has_fingerprint() and @reading().is_intact() {
    @position_in(files)
  } else {
    files.find_where(file => @has_unread_bytes(file) and @may_be_copy(file))
  }

  max(position else 0, files.find_last_where(file => @is_finished(file.stat)) else 0)
}

// Only the ends of the current file are compared at each poll, so this looks for a change between
// them. Returns false if they have changed too, which is left for the next poll.
fn Follower.check_whole(edit self) -> Bool {
  if @reading().is_whole() { return true }
  if not @reading().is_intact() { return false }
  @was_replaced = true
  @doubt(@previous_end)
  true
}

fn Follower.notice_late_write(edit self) -> Bool {
  is_late = @previous is some(previous) and previous.has_more() and previous.is_intact()
  if is_late { @doubt(@previous_end) }
  is_late
}

// Nothing says where in the stream such a file's lines belong, so all of it is in doubt.
fn Follower.notice_skipped(edit self, passed: [LogFile]) -> Hole? {
  file = try passed.first_where(file => @has_unread_bytes(file))
  if not @may_be_copy(file) { @doubt(0) }
  :skipped(file.name)
}

// The same goes for a compressed or dated file, unless it's one that was read under another name.
fn Follower.notice_unreadable(edit self) -> Hole? {
  names = log_files.list_unreadable(@folder, @node)
  for name in names {
    was_read = io.stat_no_follow("{@folder}/{name}") is some(stat)
      and (@is_finished(stat) or @current is some(current) and current.is_in(stat))
    if not was_read { @doubt(0) }
  }

  :unreadable(try names.first())
}

// True if the file agrees with what was read of the current one, or has moved since it was listed.
fn Follower.may_be_copy(self, file: LogFile) -> Bool {
  opened = Reading.open(@folder, file) catch io.Error(_) { return false }
  var other = opened else return true
  other.resume_from(@reading())
}

fn Follower.has_unread_bytes(self, file: LogFile) -> Bool {
  file.stat.size > 0 and not @is_finished(file.stat)
}

fn Follower.advance(edit self) -> Progress {
  if @notice_late_write() { fail Break.late_write }
  if not @changed_lines.is_empty() { return :read(replace(edit @changed_lines, [])) }
  edit current = @current else return @begin()
  bytes = current.peek() else return @recover_from_truncation()

  // With no fingerprint, the only sign of a truncation is a copy that has appeared.
  if not current.has_fingerprint() {
    unread = @list_unread() else return :unsettled
    if @position_in(unread) is some(index) and index > 0 { return @open_oldest() }
  }

  if bytes.is_empty() { return @move_to_next_file() }
  @accept(bytes)
  :read(bytes)
}

fn Follower.accept(edit self, bytes: [u8]) {
  @reading().accept(bytes)
  if @may_be_copy_until is not none { @may_be_copy_until = Clock.monotonic() + copy_patience }
}

// A file that's compressed or given another name later on is read through its open handle, so such
// names only stop the reading before the first file is opened.
fn Follower.begin(edit self) -> Progress {
  progress = @open_oldest()

  // This comes second, or a file that was compressed between the two looks would escape both.
  if @notice_unreadable() is some(hole) { fail hole }
  progress
}

fn Follower.open_oldest(edit self) -> Progress {
  unread = @list_unread() else return :unsettled
  oldest = unread.first() else return :caught_up
  @current = Reading.open(@folder, oldest) else return :unsettled
  @may_be_copy_until = copy_deadline(oldest)
  :moved_on
}

fn Follower.recover_from_truncation(edit self) -> Progress {
  unread = @list_unread() else return :unsettled
  @may_be_copy_until = none
  if unread.is_empty() or unread[0].is_live() or @reading().is_in(unread[0].stat) {
    if unread.first() is some(file) { @may_be_copy_until = copy_deadline(file) }
    @changed_lines = @reading().start_again()
    return :replaced
  }

  var in_copy = Reading.open(@folder, unread[0]) else return :unsettled
  if not in_copy.resume_from(@reading()) { fail Break.outrun }
  @current = in_copy
  :moved_on
}

fn Follower.move_to_next_file(edit self) -> Progress {
  live = io.stat("{@folder}/{log_files.live_name(@node)}")
  if live is some(stat) and @reading().is_in(stat) { return :caught_up }

  unread = @list_unread() else return :unsettled
  position = @position_in(unread)
  if @is_awaiting_gap(unread, position) { return :unsettled }
  newer = if position is some(index) { unread[index + 1..] } else { unread[..] }

  // A node may go on writing to a renamed file. It's done with it once it has written to a newer
  // one, so the last look at the old file has to come after the listing.
  if newer.all(file => file.stat.size == 0) { return :caught_up }
  next = Reading.open(@folder, newer[0]) else return :unsettled
  if newer[0].is_live() and @is_awaiting_truncation_of(next) { return :unsettled }
  if not @check_whole() or @reading().has_more() { return :moved_on }
  if position is none and not newer[0].is_live() { fail Break.outrun }

  @finished.push(@reading().stat())
  @previous = replace(edit @current, next)
  @previous_end = @size_read
  @may_be_copy_until = copy_deadline(newer[0])
  if position is none { :replaced } else { :moved_on }
}

// A gap in the numbers after the current file is either a rotation that's under way, or a hole.
fn Follower.is_awaiting_gap(edit self, unread: [LogFile], position: Size?) -> Bool {
  index = position else {
    if @gap_seen_at is not none { fail Break.outrun }
    return false
  }

  hole = log_files.find_gap(unread[index..], @node) else {
    @gap_seen_at = none
    return false
  }

  since = @gap_seen_at else Clock.monotonic()
  if Clock.monotonic() - since >= gap_patience { fail hole }
  @gap_seen_at = since
  true
}

// A live file that repeats the file before it has probably just been copied. If it stays that way,
// then the node really did write the same lines again.
fn Follower.is_awaiting_truncation_of(self, live: Reading) -> Bool {
  deadline = @may_be_copy_until else return false
  Clock.monotonic() < deadline and @reading().is_repeated_in(live)
}

fn copy_deadline(file: LogFile) -> MonotonicTime? {
  if file.is_live() { none } else { Clock.monotonic() + copy_patience }
}

fn Follower.reading(self) -> edit Reading { @current else panic("a file is open") }

fn Follower.position_in(self, files: [LogFile]) -> Size? {
  files.find_where(file => @reading().is_in(file.stat))
}

// Returns the files that are newer than all the finished ones, oldest first.
fn Follower.list_unread(self) -> List<LogFile>? {
  var files = try log_files.list(@folder, @node)
  if files.find_last_where(file => @is_finished(file.stat)) is some(index) {
    files.remove_range(0, index + 1)
  }

  files
}

fn Follower.is_finished(self, file: io.Stat) -> Bool {
  // `cp a.log a.log.1` puts new lines in the file that was read last, and keeps its inode.
  if @previous is some(previous) and previous.is_in(file) {
    return file.size == 0 or previous.is_intact()
  }

  @finished.has(file)
}
