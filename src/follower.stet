// Reads a node's log as one stream of bytes, whatever files it's spread over. At each poll it works
// out which kind of rotation the files show, and leaves that to its module in src/rotation. What's
// kept between polls is in src/follower.
import ./follower/losses
import ./follower/progress { Break, Progress }
import ./follower/trail { Trail }
import ./follower/truncation_wait { TruncationWait }
import ./log_files { Hole, Log, LogFile, Moved }
import ./reading { Peek, Reading }
import ./rotation/copying
import ./rotation/copying_over
import ./rotation/overwriting
import ./rotation/removal
import ./rotation/renaming
import ./rotation/shifting
import ./rotation/untruncated

// A run that's ending reads up to twice what it had left, and this much more. That lets it catch up
// with a busy node, without being kept going by one that floods its log.
const spare_bytes = 1 << 20

pub type Follower {
  log: Log,
  trail: Trail? = none,        // set once a file has been opened
  bytes_allowed: Int? = none,  // set once the run is ending
}

pub fn Follower.new(take folder: Path, node: Str) -> Follower {
  Follower { log: Log { folder, node } }
}

// When the run is ending, `:caught_up` also means that there's no sign of any line being missed.
pub fn Follower.poll(edit self, is_ending: Bool = false) -> Progress {
  if is_ending and @bytes_allowed is none {
    @bytes_allowed = 2 * (@unread_size() else return :unsettled) + spare_bytes
  }

  edit trail = @trail else return @begin()
  progress = advance(edit trail) catch Moved(_) { :unsettled }
  if progress is :replaced { trail.doubt.note_replacement() }
  if progress is :read(bytes) {
    trail.doubt.count_read(bytes.size)
    if edit @bytes_allowed is some(allowed) {
      allowed -= bytes.size
      if allowed < 0 { fail Break.flooded }
    }
  }

  if is_ending and progress is :caught_up {
    losses.check_nothing_missed(edit trail)
  } else {
    progress
  }
}

// Looks for signs that lines are missing from what has been read, even if the reading has stopped.
pub fn Follower.look_back(edit self) {
  if edit @trail is some(trail) { losses.look_back(edit trail) }
}

// True if the stream's first bytes include any that follow a loss which has been noticed.
pub fn Follower.is_in_doubt(self, size: Size) -> Bool {
  @trail is some(trail) and trail.doubt.reaches_into(size)
}

fn Follower.unread_size(self) -> Int? {
  listing = try @log.list()
  trail = @trail else return listing.sum(file => file.stat.size)
  others = trail.finished.skip(listing).filter(file => not trail.current.is_in(file.stat))
  trail.current.unread_size() + others.sum(file => file.stat.size)
}

// A file that's compressed or given another name later on is read through its open handle, so such
// names only stop the reading before the first file is opened.
fn Follower.begin(edit self) -> Progress {
  progress = @open_oldest()

  // This comes second, or a file that was compressed between the two looks would escape both.
  if @log.list_unreadable().first() is some(name) { fail Hole.unreadable(name) }
  progress
}

fn Follower.open_oldest(edit self) -> Progress {
  listing = @log.list() else return :unsettled
  oldest = listing.first() else return :caught_up
  @trail = Trail.new(@log, oldest) catch Moved(_) { return :unsettled }
  :moved_on
}

fn advance(edit trail: Trail) -> Progress {
  if not trail.recovered.is_empty() { return :read(replace(edit trail.recovered, [])) }
  peek = trail.current.peek()

  // This comes after the peek, so a copy that isn't there yet will have all of its bytes.
  newest_rotated = trail.log.stat_newest_rotated()
  if newest_rotated != trail.newest_rotated or may_have_been_copied(trail, peek) {
    if follow_changes(edit trail, peek) is some(progress) { return progress }
    trail.newest_rotated = newest_rotated
  }

  trail.current.accept(peek)
  if peek.bytes.is_empty() { return look_past_end(edit trail) }
  is_renamed = trail.current.origin is :live and newest_rotated.has(peek.stat)
  trail.truncation.note_growth(is_renamed)
  :read(take peek.bytes)
}

fn may_have_been_copied(trail: Trail, peek: Peek) -> Bool {
  not peek.follows_on
    or trail.truncation.has_copy()
    or trail.current.origin is :live and not trail.current.has_fingerprint()
    or renaming.has_late_write(trail)
}

// Looks at the current file and the older ones. Returns none if the reading goes on where it was.
fn follow_changes(edit trail: Trail, peek: Peek) -> Progress? {
  // A copy may be made over the previous file at any time, so this has to come before the listing.
  is_late = renaming.has_late_write(trail)
  listing = trail.list()
  unread = trail.finished.skip(listing)
  older = unread[..trail.place_in(unread) else unread.size]
  changed = older.filter(file => trail.is_unexplained(file))
  if is_late and not changed.any(file => trail.is_previous(file)) {
    renaming.fail_late_write(edit trail)
  }

  unshifted = shifting.pass_over_copies(edit trail, changed, listing)

  // A file that has been removed is read to its end first.
  if peek.follows_on and trail.position_in(unread) is none { return none }

  // While the reading waits before the next file, an empty one can only be a copy of that.
  copies = unshifted.filter(file => file.stat.size > 0 or trail.ahead.next is none)
  if not copies.is_empty() { return copying.follow(edit trail, copies, listing, peek) }

  // No copy is left, so only the current file can have changed.
  trail.truncation.drop_copy()
  if not peek.follows_on and untruncated.release_surplus(edit trail, listing) is some(progress) {
    return progress
  }

  if copying_over.has_happened(trail, peek) { return copying_over.go_on_to_original(edit trail) }
  if peek.follows_on { none } else { overwriting.read_new_contents(edit trail, unread) }
}

// What comes after the last byte that was read of the current file.
type Sequel =
  | more_of_current
  | nothing_yet
  | empty_files_after_renaming
  | removed_next
  | untruncated_original(live: Reading)
  | newer_file(index: Size, Reading)

// Looks at the newer files, once the current one has been read to its end.
fn look_past_end(edit trail: Trail) -> Progress {
  if trail.log.stat_live() is some(live) and trail.current.is_in(live) { return :caught_up }
  listing = trail.list()

  // A rotation that's under way, or has only just ended, is settled first.
  if removal.adopt_copy(edit trail, listing) is some(progress) { return progress }
  unread = trail.finished.skip(listing)
  place = trail.place_in(unread)
  if trail.gap.wait_out(trail.log, unread, place) is some(progress) { return progress }
  newer = if trail.position_in(unread) is some(index) { unread[index + 1..] } else { unread[..] }
  if untruncated.release_surplus(edit trail, newer) is some(progress) { return progress }

  has_place = place is not none
  match take find_sequel(trail, newer, has_place) {
    :more_of_current => :moved_on
    :nothing_yet => :caught_up
    :empty_files_after_renaming => renaming.wait_for_node(edit trail, newer)
    :removed_next => removal.go_on_to_removed_next(edit trail)
    :untruncated_original(live) => untruncated.wait_in_copy(edit trail, live, newer)
    :newer_file(index, opened) => go_on(edit trail, newer, index, opened, has_place)
  }
}

fn find_sequel(trail: Trail, newer: [LogFile], has_place: Bool) -> Sequel {
  if removal.is_next_removed(trail, newer) { return :removed_next }
  if newer.find_where(file => file.stat.size > 0) is some(index) {
    return open_sequel(trail, newer, index)
  }

  // The node may still be writing to the current file, so this has to come after the listing.
  if not trail.current.is_unchanged() { return :more_of_current }
  if newer.is_empty() or not has_place { return :nothing_yet }
  if renaming.may_node_write_to_current(trail) { return :empty_files_after_renaming }
  open_sequel(trail, newer, newer.size - 1)
}

fn open_sequel(trail: Trail, newer: [LogFile], index: Size) -> Sequel {
  opened = trail.open(newer[index])
  is_original = newer[index].is_live() and trail.truncation.may_be_original(opened, trail.current)
  if is_original { :untruncated_original(opened) } else { :newer_file(index, opened) }
}

// Leaves the current file for a newer one. Any files before `index` are empty.
fn go_on(
  edit trail: Trail,
  newer: [LogFile],
  index: Size,
  take opened: Reading,
  has_place: Bool,
) -> Progress {
  if losses.take_last_look(edit trail) is :changed { return :moved_on }

  // With the current file gone, nothing says how many others went before a numbered one.
  if not has_place and not newer[0].is_live() { fail Break.outrun }
  if not trail.ahead.is_next(newer[index]) {
    for file in newer[..index] { trail.finished.add(file.stat) }
  }

  trail.go_on_to(opened, TruncationWait.for_file(newer[index]))
  if has_place { :moved_on } else { :replaced }
}
