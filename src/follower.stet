// Reads a node's log as one stream of bytes, whatever files it's spread over. A log may be rotated
// by renaming it, or by copying it and then truncating it.
part copies

import io
import tasks
import ./follower/losses
import ./follower/progress { Break, Progress, settling_time }
import ./follower/trail { Trail }
import ./follower/truncation_wait { Sighting, TruncationWait, copy_patience }
import ./log_files { Hole, Log, LogFile, Moved }
import ./reading { Peek, Reading }
import ./rotation/copying
import ./rotation/renaming
import ./rotation/untruncated

// A run that's ending reads up to twice what it had left, and this much more. That lets it catch up
// with a busy node, without being kept going by one that floods its log.
const spare_bytes = 1 << 20

pub type Follower {
  log: Log,
  trail: Trail? = none,        // set once a file has been opened
  bytes_allowed: Int? = none,  // set once the run is ending
}

pub fn Follower.new(take folder: Path, node: Str) -> Follower {
  Follower { log: Log { folder, node } }
}

// When the run is ending, `:caught_up` also means that there's no sign of any line being missed.
pub fn Follower.poll(edit self, is_ending: Bool = false) -> Progress {
  if is_ending and @bytes_allowed is none {
    @bytes_allowed = 2 * (@unread_size() else return :unsettled) + spare_bytes
  }

  edit trail = @trail else return @begin()
  progress = advance(edit trail) catch Moved(_) { :unsettled }
  if progress is :replaced { trail.doubt.note_replacement() }
  if progress is :read(bytes) {
    trail.doubt.count_read(bytes.size)
    if edit @bytes_allowed is some(allowed) {
      allowed -= bytes.size
      if allowed < 0 { fail Break.flooded }
    }
  }

  if is_ending and progress is :caught_up {
    losses.check_nothing_missed(edit trail)
  } else {
    progress
  }
}

// Looks for signs that lines are missing from what has been read, even if the reading has stopped.
pub fn Follower.look_back(edit self) {
  if edit @trail is some(trail) { losses.look_back(edit trail) }
}

// True if the stream's first bytes include any that follow a loss which has been noticed.
pub fn Follower.is_in_doubt(self, size: Size) -> Bool {
  @trail is some(trail) and trail.doubt.reaches_into(size)
}

fn Follower.unread_size(self) -> Int? {
  listing = try @log.list()
  trail = @trail else return listing.sum(file => file.stat.size)
  others = trail.finished.skip(listing).filter(file => not trail.current.is_in(file.stat))
  trail.current.unread_size() + others.sum(file => file.stat.size)
}

// A file that's compressed or given another name later on is read through its open handle, so such
// names only stop the reading before the first file is opened.
fn Follower.begin(edit self) -> Progress {
  progress = @open_oldest()

  // This comes second, or a file that was compressed between the two looks would escape both.
  if @log.list_unreadable().first() is some(name) { fail Hole.unreadable(name) }
  progress
}

fn Follower.open_oldest(edit self) -> Progress {
  listing = @log.list() else return :unsettled
  oldest = listing.first() else return :caught_up
  @trail = Trail.new(@log, oldest) catch Moved(_) { return :unsettled }
  :moved_on
}

fn advance(edit trail: Trail) -> Progress {
  if not trail.recovered.is_empty() { return :read(replace(edit trail.recovered, [])) }
  peek = trail.current.peek()

  // This comes after the peek, so a copy that isn't there yet will have all of its bytes.
  newest_rotated = trail.log.stat_newest_rotated()
  if newest_rotated != trail.newest_rotated or may_have_been_copied(trail, peek) {
    if follow_copies(edit trail, peek) is some(progress) { return progress }
    trail.newest_rotated = newest_rotated
  }

  trail.current.accept(peek)
  if peek.bytes.is_empty() { return move_to_next_file(edit trail) }

  trail.truncation.note_growth(
    is_renamed: trail.current.origin is :live and newest_rotated.has(peek.stat)
  )
  :read(take peek.bytes)
}

fn may_have_been_copied(trail: Trail, peek: Peek) -> Bool {
  not peek.follows_on
    or trail.truncation.has_copy()
    or trail.current.origin is :live and not trail.current.has_fingerprint()
    or renaming.has_late_write(trail)
}

fn move_to_next_file(edit trail: Trail) -> Progress {
  live = trail.log.stat_live()
  if live is some(stat) and trail.current.is_in(stat) { return :caught_up }

  listing = trail.list()
  if trail.place_in(listing) is none and adopt_copy(edit trail, listing) { return :replaced }
  unread = trail.finished.skip(listing)
  place = trail.place_in(unread)
  if trail.gap.wait_out(trail.log, unread, place) is some(progress) { return progress }
  newer = if trail.position_in(unread) is some(index) { unread[index + 1..] } else { unread[..] }
  if untruncated.release_surplus(edit trail, newer) is some(progress) { return progress }
  if trail.ahead.next is some(next)
      and next.file.has_more()
      and not newer.any(file => trail.ahead.is_next(file)) {
    return go_on_to_removed_next(edit trail)
  }

  // A node may go on writing to a renamed file. It's done with it once it has written to a newer
  // one, so the last look at the old file has to come after the listing.
  index = newer.find_where(file => file.stat.size > 0) else {
    if not trail.current.is_unchanged() { return :moved_on }
    if newer.is_empty() or place is none { return :caught_up }
    if renaming.may_node_write_to_current(trail) {
      return renaming.wait_for_node(edit trail, newer)
    }

    newer.size - 1
  }

  target = trail.open(newer[index])
  if newer[index].is_live() and trail.truncation.may_be_original(target, trail.current) {
    return untruncated.wait_in_copy(edit trail, target, newer)
  }

  if losses.take_last_look(edit trail) is :changed { return :moved_on }
  if place is none and not newer[0].is_live() { fail Break.outrun }
  if not trail.ahead.is_next(newer[index]) {
    for file in newer[..index] { trail.finished.add(file.stat) }
  }

  trail.go_on_to(target, TruncationWait.for_file(newer[index]))
  if place is none { :replaced } else { :moved_on }
}

// That file can still be read, though the current one may be a copy of its beginning.
fn go_on_to_removed_next(edit trail: Trail) -> Progress {
  if losses.take_last_look(edit trail) is :changed { return :moved_on }
  var next = trail.ahead.take_next()
  if trail.current.has_every_byte_in(next) { next.resume_from(trail.current) }
  go_on_to_next(edit trail, next)
}

fn go_on_to_next(edit trail: Trail, take next: Reading) -> Progress {
  trail.go_on_to(next, TruncationWait.new())
  :moved_on
}
