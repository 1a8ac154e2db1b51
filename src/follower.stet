// Reads a node's log as one stream of bytes, whatever files it's spread over. A log may be rotated
// by renaming it, or by copying it and then truncating it.
part copies

import io
import tasks
import ./contents { chunk_size }
import ./finished_files { FinishedFiles }
import ./follower/ahead { Ahead, Surplus }
import ./follower/doubt { Doubt }
import ./follower/gap_wait { GapWait }
import ./follower/progress { Break, Progress, settling_time }
import ./follower/truncation_wait { Sighting, TruncationWait, copy_patience }
import ./log_files { Hole, Log, LogFile, Moved }
import ./reading { Peek, Reading }

// A run that's ending reads up to twice what it had left, and this much more. That lets it catch up
// with a busy node, without being kept going by one that floods its log.
const spare_bytes = 1 << 20

pub type Follower {
  log: Log,
  current: Reading? = none,
  // The last finished file that had any bytes.
  previous: Reading? = none,
  ahead: Ahead = Ahead.new(),
  finished: FinishedFiles = FinishedFiles.new(),
  truncation: TruncationWait = TruncationWait.new(),
  // The copy of the current file, if that has been removed.
  stand_in: Reading? = none,
  // These are as they were when copies were last looked for.
  newest_rotated: [io.Stat?; 2] = [none, none],
  gap: GapWait = GapWait.new(),
  // What was written over other lines, or rescued from a truncation, until it's passed on.
  recovered: List<u8> = [],
  // Set once the run is ending.
  bytes_allowed: Int? = none,
  doubt: Doubt = Doubt.new(),
}

pub fn Follower.new(take folder: Path, node: Str) -> Follower {
  Follower { log: Log { folder, node } }
}

// When the run is ending, `:caught_up` also means that there's no sign of any line being missed.
pub fn Follower.poll(edit self, is_ending: Bool = false) -> Progress {
  if is_ending and @bytes_allowed is none {
    @bytes_allowed = 2 * (@unread_size() else return :unsettled) + spare_bytes
  }

  progress = @advance() catch Moved(_) { :unsettled }
  if progress is :replaced { @doubt.note_replacement() }
  if progress is :read(bytes) {
    @doubt.count_read(bytes.size)
    if edit @bytes_allowed is some(allowed) {
      allowed -= bytes.size
      if allowed < 0 { fail Break.flooded }
    }
  }

  if is_ending and progress is :caught_up { @check_nothing_missed() } else { progress }
}

fn Follower.unread_size(self) -> Int? {
  files = try @list_unread()
  current = @current else return files.sum(file => file.stat.size)
  current.unread_size()
    + files.sum(file => if current.is_in(file.stat) { 0 } else { file.stat.size })
}

// These signs only count at the end, since the lines after them may still give a witness.
fn Follower.check_nothing_missed(edit self) -> Progress {
  if @current is none { return :caught_up }
  if not @check_whole() { return :unsettled }
  if @doubt.was_replaced { fail Break.replaced }
  if @doubt.skipped_file is some(name) { fail Hole.skipped(name) }
  files = @log.list() else return :unsettled
  if @is_rotating() { return :unsettled }
  position = @place_in(files) else fail Break.replaced
  if @notice_skipped(files, position) is some(hole) { fail hole }
  if @notice_unreadable() is some(hole) { fail hole }
  :caught_up
}

fn Follower.is_rotating(self) -> Bool {
  @log.stat_newest_rotated() != @newest_rotated or @truncation.is_due()
}

// True if the stream's first bytes include any that follow a loss which has been noticed.
pub fn Follower.is_in_doubt(self, size: Size) -> Bool { @doubt.reaches_into(size) }

// Looks for signs that lines are missing from what has been read, even if the reading has stopped.
// It waits to see whether a file that looks like a copy has its original truncated.
pub fn Follower.look_back(edit self) {
  if @current is none { return }
  _ = @check_whole()
  _ = @notice_unreadable()
  deadline = Clock.monotonic() + copy_patience
  while not @doubt.is_total() {
    is_last_look = Clock.monotonic() >= deadline
    @notice_late_write()
    files = @log.list()
    if files is some(all) and @notice_skipped(all, @count_passed(all)) is none { return }
    if is_last_look { @doubt.note_stray_file() } else { _ = tasks.sleep(settling_time) }
  }
}

// How many of a listing's files are older than the lines that were read last. Those are in the
// current file, or in its copy once it has been truncated.
fn Follower.count_passed(self, files: [LogFile]) -> Size {
  position = if @reading().has_fingerprint() and @reading().still_has_ends() {
    @position_in(files)
  } else {
    files.find_where(file => @has_unread_bytes(file) and @may_be_copy(file, @reading()))
  }

  max(position else 0, @finished.find_last(files) else 0)
}

// Only the ends of the current file are compared at each poll, so this looks for a change between
// them. Returns false if they have changed too, which is left for the next poll.
fn Follower.check_whole(edit self) -> Bool {
  if @reading().still_has_every_byte() { return true }
  if not @reading().still_has_ends() { return false }
  @doubt.note_overwrite()
  true
}

fn Follower.has_late_write(self) -> Bool {
  @previous is some(previous)
    and previous.origin is not :copied
    and previous.has_more()
    and previous.still_has_ends()
}

// The place of such lines is known, so they only put the later ones in doubt.
fn Follower.notice_late_write(edit self) {
  previous = @previous else return
  if not @has_late_write() or @reading().overlap_matches(previous) { return }
  @finished.add(previous.stat())
  @doubt.note_late_write()
}

fn Follower.fail_late_write(edit self) {
  @doubt.note_late_write()
  fail Break.late_write
}

// Looks among a listing's first files. Nothing says where in the stream such a file's lines belong,
// so all of it is in doubt.
fn Follower.notice_skipped(edit self, listing: [LogFile], passed_count: Size) -> Hole? {
  for index, file in listing[..passed_count] {
    if not @has_unread_bytes(file) { continue }
    if not @truncation.is_copy(file) and @finished.recognize(@log, file, listing) { continue }

    // One that's older than a finished file could only be a copy of that.
    is_older = @finished.find_last(listing) is some(last) and index < last
    may_be_copy = if is_older {
      @previous is some(previous) and @may_be_copy(file, previous)
    } else {
      @may_be_copy(file, @reading())
    }

    if not may_be_copy { @doubt.note_stray_file() }
    return :skipped(file.name)
  }

  none
}

// The same goes for a compressed or dated file, unless it's one that was read under another name.
fn Follower.notice_unreadable(edit self) -> Hole? {
  names = @log.list_unreadable()
  for name in names {
    was_read = io.stat_no_follow(@log.path_of(name)) is some(stat)
      and (@finished.has(stat) or @current is some(current) and current.is_in(stat))
    if not was_read { @doubt.note_stray_file() }
  }

  :unreadable(try names.first())
}

// True if the file agrees with what was read of the original, or has moved since it was listed.
fn Follower.may_be_copy(self, file: LogFile, original: Reading) -> Bool {
  opened = Reading.open(@log, file) catch e { return e is Moved(_) }
  original.overlap_matches(opened)
}

fn Follower.has_unread_bytes(self, file: LogFile) -> Bool {
  file.stat.size > 0 and not @finished.has(file.stat)
}

fn Follower.advance(edit self) -> Progress {
  if not @recovered.is_empty() { return :read(replace(edit @recovered, [])) }
  if @current is none { return @begin() }
  peek = @reading().peek()

  // This comes after the peek, so a copy that isn't there yet will have all of its bytes.
  newest_rotated = @log.stat_newest_rotated()
  if newest_rotated != @newest_rotated or @may_have_been_copied(peek) {
    if @follow_copies(peek) is some(progress) { return progress }
    @newest_rotated = newest_rotated
  }

  @reading().accept(peek)
  if peek.bytes.is_empty() { return @move_to_next_file() }

  @truncation.note_growth(is_renamed: @reading().origin is :live and newest_rotated.has(peek.stat))
  :read(take peek.bytes)
}

fn Follower.may_have_been_copied(self, peek: Peek) -> Bool {
  not peek.follows_on
    or @truncation.has_copy()
    or @reading().origin is :live and not @reading().has_fingerprint()
    or @has_late_write()
}

// A file that's compressed or given another name later on is read through its open handle, so such
// names only stop the reading before the first file is opened.
fn Follower.begin(edit self) -> Progress {
  progress = @open_oldest()

  // This comes second, or a file that was compressed between the two looks would escape both.
  if @notice_unreadable() is some(hole) { fail hole }
  progress
}

fn Follower.open_oldest(edit self) -> Progress {
  unread = @list_unread() else return :unsettled
  oldest = unread.first() else return :caught_up
  @current = Reading.open(@log, oldest) catch Moved(_) { return :unsettled }
  @truncation = TruncationWait.for_file(oldest)
  :moved_on
}

fn Follower.move_to_next_file(edit self) -> Progress {
  live = @log.stat_live()
  if live is some(stat) and @reading().is_in(stat) { return :caught_up }

  listing = @log.list() else return :unsettled
  if @place_in(listing) is none and @adopt_copy(listing) { return :replaced }
  unread = @finished.skip(listing)
  place = @place_in(unread)
  if @gap.wait_out(@log, unread, place) is some(progress) { return progress }
  newer = if @position_in(unread) is some(index) { unread[index + 1..] } else { unread[..] }
  if @release_surplus(newer) is some(progress) { return progress }
  if @ahead.next is some(next)
      and next.file.has_more()
      and not newer.any(file => @ahead.is_next(file)) {
    return @go_on_to_removed_next()
  }

  // A node may go on writing to a renamed file. It's done with it once it has written to a newer
  // one, so the last look at the old file has to come after the listing.
  index = newer.find_where(file => file.stat.size > 0) else {
    if not @reading().is_unchanged() { return :moved_on }
    if newer.is_empty() or place is none { return :caught_up }
    if @reading().origin is not :copied and @stand_in is none {
      @ahead.wait_before(@log, newer, edit @finished)
      return :caught_up
    }

    newer.size - 1
  }

  target = @open(newer[index])
  if newer[index].is_live() and @truncation.may_be_original(target, @reading()) {
    @hold_surplus(target, newer)
    return :unsettled
  }

  if not @is_done() { return :moved_on }
  if place is none and not newer[0].is_live() { fail Break.outrun }
  if not @ahead.is_next(newer[index]) { @finish_empty(newer[..index]) }
  @finish(target, TruncationWait.for_file(newer[index]))
  if place is none { :replaced } else { :moved_on }
}

fn Follower.is_done(edit self) -> Bool { @check_whole() and @reading().is_unchanged() }

fn Follower.finish_empty(edit self, files: [LogFile]) {
  for file in files { @finished.add(file.stat) }
}

// That file can still be read, though the current one may be a copy of its beginning.
fn Follower.go_on_to_removed_next(edit self) -> Progress {
  if not @is_done() { return :moved_on }
  var next = @ahead.take_next()
  if @reading().has_every_byte_in(next) { next.resume_from(@reading()) }
  @go_on_to_next(next)
}

fn Follower.go_on_to_next(edit self, take next: Reading) -> Progress {
  @finish(next, TruncationWait.new())
  :moved_on
}

fn Follower.finish(edit self, take next: Reading, take truncation: TruncationWait) {
  done = replace(edit @current, next) else panic("a file is open")
  @finished.add_read(done)
  if @stand_in.take() is some(saved) { @finished.add_read(saved) }
  if done.contents.size > 0 { @previous = done }
  @doubt.begin_next_file()
  @ahead = Ahead.new()
  @truncation = truncation
}

fn Follower.reading(self) -> edit Reading { @current else panic("a file is open") }

fn Follower.position_in(self, files: [LogFile]) -> Size? {
  files.find_where(file => @reading().is_in(file.stat) or @stand_in?.seen == file.stat)
}

// The same, or if the current file is gone, the position of the one that's known to follow it.
fn Follower.place_in(self, files: [LogFile]) -> Size? {
  @position_in(files) else files.find_where(file => @ahead.is_known_to_follow(file))
}

fn Follower.is_previous(self, file: LogFile) -> Bool {
  @previous is some(previous) and previous.is_in(file.stat)
}

// Returns the files that are newer than all the finished ones, oldest first.
fn Follower.list_unread(self) -> List<LogFile>? { @finished.skip(try @log.list()) }
