// Rotation by copying and removing: `cp a.log a.log.1; rm a.log`. The removed file is still open,
// so it's read to its end, but it no longer has a place among the others.
import ../follower/losses
import ../follower/progress { Progress }
import ../follower/trail { Trail }
import ../follower/truncation_wait { TruncationWait }
import ../log_files { LogFile }

// If the current file is gone, lets its copy take its place. That counts as a replacement if the
// copy wasn't seen in time, since it may be a later file with the same lines. Otherwise this
// returns none.
pub fn adopt_copy(edit trail: Trail, listing: [LogFile]) -> Progress? {
  if trail.place_in(listing) is not none { return none }
  files = trail.finished.skip(listing).filter(file => trail.is_unexplained(file))
  best = try find_copy(trail, files)
  was_seen = trail.truncation.is_copy(files[best])
  sighting = try trail.truncation.sight(trail.log, files[best], trail.current)
  trail.keep_copy(files[best], sighting)
  losses.pass_over(edit trail, files[..best], listing)
  trail.let_copy_stand_in()
  if was_seen { none } else { :replaced }
}

// The oldest file that has just what was read, or else the one that was seen to be a copy.
fn find_copy(trail: Trail, files: [LogFile]) -> Size? {
  exact = files.find_where(file => {
    file.stat.size == trail.current.contents.size
      and trail.current.has_every_byte_in(trail.open(file))
  })

  exact else files.find_where(file => trail.truncation.is_copy(file))
}

// True if the file that the reading waits before was given lines, and then removed.
pub fn is_next_removed(trail: Trail, newer: [LogFile]) -> Bool {
  trail.ahead.next is some(next)
    and next.file.has_more()
    and not newer.any(file => trail.ahead.is_next(file))
}

// That file can still be read, though the current one may be a copy of its beginning.
pub fn go_on_to_removed_next(edit trail: Trail) -> Progress {
  if losses.take_last_look(edit trail) is :changed { return :moved_on }
  var next = trail.ahead.take_next()
  if trail.current.has_every_byte_in(next) { next.resume_from(trail.current) }
  trail.go_on_to(next, TruncationWait.new())
  :moved_on
}
