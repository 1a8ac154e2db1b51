// What the follower makes of a rotated file that's new or changed, and older than the current one.
// Usually it's a copy of the current one, which has been truncated or soon will be.
part of follower

// Returns none if the reading goes on in the current file.
fn follow_copies(edit trail: Trail, peek: Peek) -> Progress? {
  // A copy may be made over the previous file at any time, so this has to come before the listing.
  is_late = renaming.has_late_write(trail)
  listing = trail.list()
  unread = trail.finished.skip(listing)
  older = unread[..trail.place_in(unread) else unread.size]
  changed = older.filter(file => trail.is_unexplained(file))
  if is_late and not changed.any(file => trail.is_previous(file)) {
    renaming.fail_late_write(edit trail)
  }

  // While the live file is being read, a file that has its lines is likelier to be its copy.
  needs_proof = trail.is_live_in(listing) and trail.current.has_fingerprint()
  shifted = trail.finished.count_shifted(trail.log, changed, listing, needs_proof)
  losses.pass_over(edit trail, changed[..shifted], listing)
  trail.finished.note_ages(listing)

  // A file that has been removed is read to its end first.
  if peek.follows_on and trail.position_in(unread) is none { return none }

  // While the reading waits before the next file, an empty one can only be a copy of that.
  copies = changed[shifted..].filter(file => file.stat.size > 0 or trail.ahead.next is none)
  if not copies.is_empty() { return copying.follow(edit trail, copies, listing, peek) }
  trail.truncation.drop_copy()
  if not peek.follows_on and untruncated.release_surplus(edit trail, listing) is some(progress) {
    return progress
  }

  if is_copied_over(trail, peek) {
    trail.current.mark_as_copy()
    return go_on_to_next(edit trail, trail.ahead.take_next())
  }

  if peek.follows_on { none } else { start_again(edit trail, unread) }
}

// If the current file was removed once it had been copied, the copy takes its place among the
// files. Returns true if it wasn't seen in time, and so may be a later file with the same lines.
fn adopt_copy(edit trail: Trail, listing: [LogFile]) -> Bool {
  copies = trail.finished.skip(listing).filter(file => trail.is_unexplained(file))
  best = copies.find_where(file => {
    file.stat.size == trail.current.contents.size
      and trail.current.has_every_byte_in(trail.open(file))
  })
    else copies.find_where(file => trail.truncation.is_copy(file))
    else return false

  was_seen = trail.truncation.is_copy(copies[best])
  sighting = trail.truncation.sight(trail.log, copies[best], trail.current) else return false
  trail.keep_copy(copies[best], sighting)
  losses.pass_over(edit trail, copies[..best], listing)
  trail.let_copy_stand_in()
  not was_seen
}

// True if the current file had been read to its end, and the next one has since been copied over
// it. Otherwise it's the node that has changed it.
fn is_copied_over(trail: Trail, peek: Peek) -> Bool {
  next = trail.ahead.next?.file else return false
  seen = trail.current.seen else return false
  if peek.stat == seen or trail.current.contents.size < seen.size { return false }
  if peek.stat.size == 0 { return true }
  if not peek.follows_on { return next.has_more() or not next.is_unchanged() }

  // A file that the next one already repeated is a copy that's still being made.
  if trail.ahead.next?.surplus is not none { return false }
  if not next.has_more() {
    return trail.current.origin is not :live and not next.is_unchanged()
  }

  trail.current.has_ends_in(next) and next.has_at(seen.size, peek.bytes)
}

fn start_again(edit trail: Trail, unread: [LogFile]) -> Progress {
  trail.truncation = if unread.first() is some(file) {
    TruncationWait.for_file(file)
  } else {
    TruncationWait.new()
  }

  if trail.current.is_written_over() {
    trail.recovered = trail.current.accept_changed_lines()
  } else {
    trail.current.rewind()
  }

  trail.ahead.drop_surplus()
  :replaced
}
