// Reads a node's log as one stream of bytes, whatever files it's spread over. A log may be rotated
// by renaming it, or by copying it and then truncating it.
part copies

import io
import tasks
import ./contents { chunk_size }
import ./follower/ahead { Ahead, Surplus }
import ./follower/progress { Break, Progress, settling_time }
import ./follower/trail { Trail }
import ./follower/truncation_wait { Sighting, TruncationWait, copy_patience }
import ./log_files { Hole, Log, LogFile, Moved }
import ./reading { Peek, Reading }

// A run that's ending reads up to twice what it had left, and this much more. That lets it catch up
// with a busy node, without being kept going by one that floods its log.
const spare_bytes = 1 << 20

pub type Follower {
  log: Log,
  trail: Trail? = none,        // set once a file has been opened
  bytes_allowed: Int? = none,  // set once the run is ending
}

pub fn Follower.new(take folder: Path, node: Str) -> Follower {
  Follower { log: Log { folder, node } }
}

// When the run is ending, `:caught_up` also means that there's no sign of any line being missed.
pub fn Follower.poll(edit self, is_ending: Bool = false) -> Progress {
  if is_ending and @bytes_allowed is none {
    @bytes_allowed = 2 * (@unread_size() else return :unsettled) + spare_bytes
  }

  edit trail = @trail else return @begin()
  progress = advance(edit trail) catch Moved(_) { :unsettled }
  if progress is :replaced { trail.doubt.note_replacement() }
  if progress is :read(bytes) {
    trail.doubt.count_read(bytes.size)
    if edit @bytes_allowed is some(allowed) {
      allowed -= bytes.size
      if allowed < 0 { fail Break.flooded }
    }
  }

  if is_ending and progress is :caught_up { check_nothing_missed(edit trail) } else { progress }
}

// Looks for signs that lines are missing from what has been read, even if the reading has stopped.
pub fn Follower.look_back(edit self) {
  if edit @trail is some(trail) { look_back(edit trail) }
}

// True if the stream's first bytes include any that follow a loss which has been noticed.
pub fn Follower.is_in_doubt(self, size: Size) -> Bool {
  @trail is some(trail) and trail.doubt.reaches_into(size)
}

fn Follower.unread_size(self) -> Int? {
  listing = try @log.list()
  trail = @trail else return listing.sum(file => file.stat.size)
  others = trail.finished.skip(listing).filter(file => not trail.current.is_in(file.stat))
  trail.current.unread_size() + others.sum(file => file.stat.size)
}

// A file that's compressed or given another name later on is read through its open handle, so such
// names only stop the reading before the first file is opened.
fn Follower.begin(edit self) -> Progress {
  progress = @open_oldest()

  // This comes second, or a file that was compressed between the two looks would escape both.
  if @log.list_unreadable().first() is some(name) { fail Hole.unreadable(name) }
  progress
}

fn Follower.open_oldest(edit self) -> Progress {
  listing = @log.list() else return :unsettled
  oldest = listing.first() else return :caught_up
  @trail = Trail.new(@log, oldest) catch Moved(_) { return :unsettled }
  :moved_on
}

// These signs only count at the end, since the lines after them may still give a witness.
fn check_nothing_missed(edit trail: Trail) -> Progress {
  if not check_whole(edit trail) { return :unsettled }
  if trail.doubt.was_replaced { fail Break.replaced }
  if trail.doubt.skipped_file is some(name) { fail Hole.skipped(name) }
  files = trail.log.list() else return :unsettled
  if is_rotating(trail) { return :unsettled }
  position = trail.place_in(files) else fail Break.replaced
  if notice_skipped(edit trail, files, position) is some(hole) { fail hole }
  if notice_unreadable(edit trail) is some(hole) { fail hole }
  :caught_up
}

fn is_rotating(trail: Trail) -> Bool {
  trail.log.stat_newest_rotated() != trail.newest_rotated or trail.truncation.is_due()
}

// Looks for signs that lines are missing from what has been read, even if the reading has stopped.
// It waits to see whether a file that looks like a copy has its original truncated.
fn look_back(edit trail: Trail) {
  _ = check_whole(edit trail)
  _ = notice_unreadable(edit trail)
  deadline = Clock.monotonic() + copy_patience
  while not trail.doubt.is_total() {
    is_last_look = Clock.monotonic() >= deadline
    notice_late_write(edit trail)
    files = trail.log.list()
    if files is some(all) and notice_skipped(edit trail, all, count_passed(trail, all)) is none {
      return
    }

    if is_last_look { trail.doubt.note_stray_file() } else { _ = tasks.sleep(settling_time) }
  }
}

// How many of a listing's files are older than the lines that were read last. Those are in the
// current file, or in its copy once it has been truncated.
fn count_passed(trail: Trail, files: [LogFile]) -> Size {
  position = if trail.current.has_fingerprint() and trail.current.still_has_ends() {
    trail.position_in(files)
  } else {
    files.find_where(
      file => has_unread_bytes(trail, file) and may_be_copy(trail, file, trail.current)
    )
  }

  max(position else 0, trail.finished.find_last(files) else 0)
}

// Only the ends of the current file are compared at each poll, so this looks for a change between
// them. Returns false if they have changed too, which is left for the next poll.
fn check_whole(edit trail: Trail) -> Bool {
  if trail.current.still_has_every_byte() { return true }
  if not trail.current.still_has_ends() { return false }
  trail.doubt.note_overwrite()
  true
}

fn has_late_write(trail: Trail) -> Bool {
  trail.previous is some(previous)
    and previous.origin is not :copied
    and previous.has_more()
    and previous.still_has_ends()
}

// The place of such lines is known, so they only put the later ones in doubt.
fn notice_late_write(edit trail: Trail) {
  previous = trail.previous else return
  if not has_late_write(trail) or trail.current.overlap_matches(previous) { return }
  trail.finished.add(previous.stat())
  trail.doubt.note_late_write()
}

fn fail_late_write(edit trail: Trail) {
  trail.doubt.note_late_write()
  fail Break.late_write
}

// Looks among a listing's first files. Nothing says where in the stream such a file's lines belong,
// so all of it is in doubt.
fn notice_skipped(edit trail: Trail, listing: [LogFile], passed_count: Size) -> Hole? {
  for index, file in listing[..passed_count] {
    if not has_unread_bytes(trail, file) { continue }
    if not trail.truncation.is_copy(file) and trail.finished.recognize(trail.log, file, listing) {
      continue
    }

    // One that's older than a finished file could only be a copy of that.
    is_older = trail.finished.find_last(listing) is some(last) and index < last
    may_be_copy = if is_older {
      trail.previous is some(previous) and may_be_copy(trail, file, previous)
    } else {
      may_be_copy(trail, file, trail.current)
    }

    if not may_be_copy { trail.doubt.note_stray_file() }
    return :skipped(file.name)
  }

  none
}

// The same goes for a compressed or dated file, unless it's one that was read under another name.
fn notice_unreadable(edit trail: Trail) -> Hole? {
  names = trail.log.list_unreadable()
  for name in names {
    was_read = io.stat_no_follow(trail.log.path_of(name)) is some(stat)
      and (trail.finished.has(stat) or trail.current.is_in(stat))
    if not was_read { trail.doubt.note_stray_file() }
  }

  :unreadable(try names.first())
}

// True if the file agrees with what was read of the original, or has moved since it was listed.
fn may_be_copy(trail: Trail, file: LogFile, original: Reading) -> Bool {
  opened = Reading.open(trail.log, file) catch e { return e is Moved(_) }
  original.overlap_matches(opened)
}

fn has_unread_bytes(trail: Trail, file: LogFile) -> Bool {
  file.stat.size > 0 and not trail.finished.has(file.stat)
}

fn advance(edit trail: Trail) -> Progress {
  if not trail.recovered.is_empty() { return :read(replace(edit trail.recovered, [])) }
  peek = trail.current.peek()

  // This comes after the peek, so a copy that isn't there yet will have all of its bytes.
  newest_rotated = trail.log.stat_newest_rotated()
  if newest_rotated != trail.newest_rotated or may_have_been_copied(trail, peek) {
    if follow_copies(edit trail, peek) is some(progress) { return progress }
    trail.newest_rotated = newest_rotated
  }

  trail.current.accept(peek)
  if peek.bytes.is_empty() { return move_to_next_file(edit trail) }

  trail.truncation.note_growth(
    is_renamed: trail.current.origin is :live and newest_rotated.has(peek.stat)
  )
  :read(take peek.bytes)
}

fn may_have_been_copied(trail: Trail, peek: Peek) -> Bool {
  not peek.follows_on
    or trail.truncation.has_copy()
    or trail.current.origin is :live and not trail.current.has_fingerprint()
    or has_late_write(trail)
}

fn move_to_next_file(edit trail: Trail) -> Progress {
  live = trail.log.stat_live()
  if live is some(stat) and trail.current.is_in(stat) { return :caught_up }

  listing = trail.list()
  if trail.place_in(listing) is none and adopt_copy(edit trail, listing) { return :replaced }
  unread = trail.finished.skip(listing)
  place = trail.place_in(unread)
  if trail.gap.wait_out(trail.log, unread, place) is some(progress) { return progress }
  newer = if trail.position_in(unread) is some(index) { unread[index + 1..] } else { unread[..] }
  if release_surplus(edit trail, newer) is some(progress) { return progress }
  if trail.ahead.next is some(next)
      and next.file.has_more()
      and not newer.any(file => trail.ahead.is_next(file)) {
    return go_on_to_removed_next(edit trail)
  }

  // A node may go on writing to a renamed file. It's done with it once it has written to a newer
  // one, so the last look at the old file has to come after the listing.
  index = newer.find_where(file => file.stat.size > 0) else {
    if not trail.current.is_unchanged() { return :moved_on }
    if newer.is_empty() or place is none { return :caught_up }
    if trail.current.origin is not :copied and trail.stand_in is none {
      trail.ahead.wait_before(trail.log, newer, edit trail.finished)
      return :caught_up
    }

    newer.size - 1
  }

  target = trail.open(newer[index])
  if newer[index].is_live() and trail.truncation.may_be_original(target, trail.current) {
    hold_surplus(edit trail, target, newer)
    return :unsettled
  }

  if not is_done(edit trail) { return :moved_on }
  if place is none and not newer[0].is_live() { fail Break.outrun }
  if not trail.ahead.is_next(newer[index]) {
    for file in newer[..index] { trail.finished.add(file.stat) }
  }

  trail.go_on_to(target, TruncationWait.for_file(newer[index]))
  if place is none { :replaced } else { :moved_on }
}

fn is_done(edit trail: Trail) -> Bool { check_whole(edit trail) and trail.current.is_unchanged() }

// That file can still be read, though the current one may be a copy of its beginning.
fn go_on_to_removed_next(edit trail: Trail) -> Progress {
  if not is_done(edit trail) { return :moved_on }
  var next = trail.ahead.take_next()
  if trail.current.has_every_byte_in(next) { next.resume_from(trail.current) }
  go_on_to_next(edit trail, next)
}

fn go_on_to_next(edit trail: Trail, take next: Reading) -> Progress {
  trail.go_on_to(next, TruncationWait.new())
  :moved_on
}
