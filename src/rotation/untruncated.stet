// The middle of a rotation by copying: `cp a.log a.log.1` has run, and `: > a.log` has yet to. The
// reading waits in whichever of the two files it was in.
import ../contents { chunk_size }
import ../follower/ahead { Surplus }
import ../follower/progress { Progress }
import ../follower/trail { Trail }
import ../follower/truncation_wait { Sighting }
import ../log_files { LogFile, Moved }
import ../reading { Reading }

// The reading goes on in the original, since the copy will lack whatever the node writes before the
// truncation.
pub fn wait_in_original(edit trail: Trail, saved: LogFile, take sighting: Sighting) {
  trail.keep_copy(saved, sighting)

  // Truncating an empty log may leave no trace, and its copy mustn't excuse a later truncation.
  if saved.stat.size == 0 and trail.truncation.is_overdue() {
    trail.finished.add(saved.stat)
    trail.truncation.drop_copy()
  }
}

// Waits before a live file that repeats the current one. If they turn out to be separate it's read
// from its top, but a truncation would destroy the rest of it, so that's kept meanwhile.
pub fn wait_in_copy(edit trail: Trail, live: Reading, newer: [LogFile]) -> Progress {
  start = trail.current.contents.size
  end = newer[newer.size - 1].stat.size
  bytes = live.read_at(start, end)
  if bytes.size < (end - start).clamp(0, chunk_size) { fail Moved {} }
  trail.ahead.wait_before(trail.log, newer, edit trail.finished)
  trail.ahead.hold(Surplus { start, end, bytes })
  :unsettled
}

// Once that live file has been truncated or removed, passes on what no copy of it has. Returns none
// until then, or if nothing was kept.
pub fn release_surplus(edit trail: Trail, files: [LogFile]) -> Progress? {
  next = try trail.ahead.next
  surplus = try next.surplus
  is_listed = files.any(file => trail.ahead.is_next(file))
  if is_listed and has_surplus(next.file, surplus, trail.current) { return none }

  // The copy may have been completed since it was last read.
  if trail.current.has_more() and trail.current.peek().follows_on { return :moved_on }
  is_saved = files.any(file => {
    trail.is_unexplained(file) and has_surplus(trail.open(file), surplus, trail.current)
  })

  // What has been read since is part of the surplus, unless a later copy was made over this one.
  size = trail.current.contents.size
  taken = surplus.bytes.first_items(max(size - surplus.start, 0))
  is_same_copy = trail.current.has_at(surplus.start, taken)
  trail.recovered = if is_saved or not is_same_copy { [] } else { surplus.bytes[taken.size..] }
  is_lost = not is_saved and (not is_same_copy or surplus.end > size + trail.recovered.size)
  if is_listed { trail.ahead.note_next_truncated() } else { trail.ahead.note_next_removed() }
  if is_lost { :replaced } else { :moved_on }
}

fn has_surplus(file: Reading, surplus: Surplus, current: Reading) -> Bool {
  file.stat().size >= surplus.end
    and current.has_ends_in(file)
    and file.has_at(surplus.start, surplus.bytes)
}
