// What the follower makes of a rotated file that's new or changed, and older than the current one.
// Usually it's a copy of the current one, which has been truncated or soon will be.
part of follower

// Returns none if the reading goes on in the current file.
fn follow_copies(edit trail: Trail, peek: Peek) -> Progress? {
  // A copy may be made over the previous file at any time, so this has to come before the listing.
  is_late = renaming.has_late_write(trail)
  listing = trail.list()
  unread = trail.finished.skip(listing)
  older = unread[..trail.place_in(unread) else unread.size]
  changed = older.filter(file => trail.is_unexplained(file))
  if is_late and not changed.any(file => trail.is_previous(file)) {
    renaming.fail_late_write(edit trail)
  }

  // While the live file is being read, a file that has its lines is likelier to be its copy.
  needs_proof = trail.is_live_in(listing) and trail.current.has_fingerprint()
  shifted = trail.finished.count_shifted(trail.log, changed, listing, needs_proof)
  losses.pass_over(edit trail, changed[..shifted], listing)
  trail.finished.note_ages(listing)

  // A file that has been removed is read to its end first.
  if peek.follows_on and trail.position_in(unread) is none { return none }

  // While the reading waits before the next file, an empty one can only be a copy of that.
  copies = changed[shifted..].filter(file => file.stat.size > 0 or trail.ahead.next is none)
  if not copies.is_empty() { return choose_copy(edit trail, copies, listing, peek) }
  trail.truncation.drop_copy()
  if not peek.follows_on and release_surplus(edit trail, listing) is some(progress) {
    return progress
  }

  if is_copied_over(trail, peek) {
    trail.current.mark_as_copy()
    return go_on_to_next(edit trail, trail.ahead.take_next())
  }

  if peek.follows_on { none } else { start_again(edit trail, unread) }
}

fn choose_copy(edit trail: Trail, copies: [LogFile], listing: [LogFile], peek: Peek) -> Progress? {
  // Those before the best match were made earlier, and their original was never seen truncated.
  best = find_copy(trail, copies, peek) else copies.size - 1
  file = copies[best]
  is_truncated = not peek.follows_on or is_rewritten_after(trail, file, peek)
  is_live = trail.is_live_in(listing)
  if is_live
      and not is_truncated
      and best == copies.size - 1
      and take sight_copy(trail, file) is some(sighting) {
    wait_in_original(edit trail, file, sighting)
    losses.pass_over(edit trail, copies[..best], listing)
    return none
  }

  if (is_truncated or may_have_begun_again(trail, file)) and may_resume_in(trail, file, peek) {
    losses.pass_over(edit trail, copies[..best], listing)

    // Otherwise this may be a copy of the live file as it is now, whose truncation is yet to come.
    is_settled = trail.ahead.next is not none or is_live and trail.current.has_fingerprint()
    return resume_in(edit trail, file, listing, is_settled)
  }

  if peek.follows_on and not trail.current.still_has_ends() { fail Moved {} }
  if copies.any(each => trail.is_previous(each)) and renaming.has_late_write(trail) {
    renaming.fail_late_write(edit trail)
  }

  if not peek.follows_on { fail Break.outrun }
  losses.pass_over(edit trail, copies, listing)
  trail.truncation.drop_copy()
  none
}

// The oldest file that has all that was read of the current one, or else that may be its copy.
fn find_copy(trail: Trail, files: [LogFile], peek: Peek) -> Size? {
  if files.size == 1 { return 0 }
  files.find_where(file => file.stat.size > 0 and trail.current.has_every_byte_in(trail.open(file)))
    else files.find_where(file => not peek.follows_on and may_resume_in(trail, file, peek))
}

// If the current file was removed once it had been copied, the copy takes its place among the
// files. Returns true if it wasn't seen in time, and so may be a later file with the same lines.
fn adopt_copy(edit trail: Trail, listing: [LogFile]) -> Bool {
  copies = trail.finished.skip(listing).filter(file => trail.is_unexplained(file))
  best = copies.find_where(file => {
    file.stat.size == trail.current.contents.size
      and trail.current.has_every_byte_in(trail.open(file))
  })
    else copies.find_where(file => trail.truncation.is_copy(file))
    else return false

  was_seen = trail.truncation.is_copy(copies[best])
  sighting = trail.truncation.sight(trail.log, copies[best], trail.current) else return false
  trail.keep_copy(copies[best], sighting)
  losses.pass_over(edit trail, copies[..best], listing)
  trail.let_copy_stand_in()
  not was_seen
}

// True if the current file had been read to its end, and the next one has since been copied over
// it. Otherwise it's the node that has changed it.
fn is_copied_over(trail: Trail, peek: Peek) -> Bool {
  next = trail.ahead.next?.file else return false
  seen = trail.current.seen else return false
  if peek.stat == seen or trail.current.contents.size < seen.size { return false }
  if peek.stat.size == 0 { return true }
  if not peek.follows_on { return next.has_more() or not next.is_unchanged() }

  // A file that the next one already repeated is a copy that's still being made.
  if trail.ahead.next?.surplus is not none { return false }
  if not next.has_more() {
    return trail.current.origin is not :live and not next.is_unchanged()
  }

  trail.current.has_ends_in(next) and next.has_at(seen.size, peek.bytes)
}

fn start_again(edit trail: Trail, unread: [LogFile]) -> Progress {
  trail.truncation = if unread.first() is some(file) {
    TruncationWait.for_file(file)
  } else {
    TruncationWait.new()
  }

  if trail.current.is_written_over() {
    trail.recovered = trail.current.accept_changed_lines()
  } else {
    trail.current.rewind()
  }

  trail.ahead.drop_surplus()
  :replaced
}

// If a file is truncated and given the very same bytes, or none again, only its time shows that.
fn is_rewritten_after(trail: Trail, saved: LogFile, peek: Peek) -> Bool {
  seen = trail.current.seen else return false
  is_rewritten = peek.stat.size == seen.size
    and peek.stat.size == saved.stat.size
    and peek.stat.modified != seen.modified
    and peek.stat.modified >= saved.stat.modified
  if not is_rewritten or seen.size == 0 { return is_rewritten }

  // A write changes the time a moment before the size.
  _ = tasks.sleep(settling_time)
  if trail.current.stat() != peek.stat { fail Moved {} }
  true
}

// The current file still has what was read of it. But if it has been written to, it may have been
// truncated first, and have begun the same way again.
fn may_have_begun_again(trail: Trail, saved: LogFile) -> Bool {
  if not trail.is_previous(saved) {
    return not trail.current.is_unchanged() or not trail.current.has_fingerprint()
  }

  // If that file has only grown, it's likelier to have had a late write than a copy, unless it was
  // never seen as the live file and it goes on from what was read of the current one.
  may_be_copy = trail.previous?.origin != :live and trail.current.has_fingerprint()
  not trail.current.is_unchanged() and (may_be_copy or not renaming.has_late_write(trail))
}

// Returns none unless this is a copy whose original is yet to be truncated.
fn sight_copy(trail: Trail, file: LogFile) -> Sighting? {
  // If none of the original has been read, the two may just as well be separate.
  if file.stat.size > 0 and not trail.current.has_fingerprint() { return none }
  trail.truncation.sight(trail.log, file, trail.current)
}

// The reading goes on in the original, since the copy will lack whatever the node writes before the
// truncation.
fn wait_in_original(edit trail: Trail, file: LogFile, take sighting: Sighting) {
  trail.keep_copy(file, sighting)

  // Truncating an empty log may leave no trace, and its copy mustn't excuse a later truncation.
  if file.stat.size == 0 and trail.truncation.is_overdue() {
    trail.finished.add(file.stat)
    trail.truncation.drop_copy()
  }
}

// A copy may only lack lines that were read if it was made before them. Otherwise it's a copy of
// later contents, and the one that had the rest of these is gone.
fn may_resume_in(trail: Trail, file: LogFile, peek: Peek) -> Bool {
  has_all = file.stat.size >= trail.current.contents.size
  was_seen_earlier = trail.truncation.least_size_of(file) is some(size) and file.stat.size >= size
  is_earlier = file.stat.size > 0
    and trail.current.seen is some(seen)
    and file.stat.modified <= seen.modified
    and file.stat.modified < trail.current.stat().modified
  (has_all or not peek.follows_on and (was_seen_earlier or is_earlier))
    and trail.current.overlap_matches(trail.open(file))
}

fn resume_in(edit trail: Trail, file: LogFile, listing: [LogFile], is_settled: Bool) -> Progress {
  // If a number is skipped before this file, then the real copy is gone.
  if trail.finished.find_last(listing) is some(index) and trail.is_previous(listing[index]) {
    if trail.gap.wait_out(trail.log, listing, index) is some(progress) { return progress }
  }

  // The original may have been seen to hold more than was read, and than the copy has.
  is_cut_short = trail.current.seen is some(seen)
    and seen.size > max(trail.current.contents.size, file.stat.size)
  trail.go_to_copy(file, is_settled)
  if is_cut_short { :replaced } else { :moved_on }
}

// Waits before a live file that repeats the current one. If they turn out to be separate it's read
// from its top, but a truncation would destroy the rest of it, so that's kept meanwhile.
fn hold_surplus(edit trail: Trail, live: Reading, newer: [LogFile]) {
  start = trail.current.contents.size
  end = newer[newer.size - 1].stat.size
  bytes = live.read_at(start, end)
  if bytes.size < (end - start).clamp(0, chunk_size) { fail Moved {} }
  trail.ahead.wait_before(trail.log, newer, edit trail.finished)
  trail.ahead.hold(Surplus { start, end, bytes })
}

// Once that file has been truncated or removed, passes on what no copy of it has.
fn release_surplus(edit trail: Trail, files: [LogFile]) -> Progress? {
  next = trail.ahead.next else return none
  surplus = next.surplus else return none
  is_listed = files.any(file => trail.ahead.is_next(file))
  if is_listed and is_holding(trail, next.file, surplus) { return none }

  // The copy may have been completed since it was last read.
  if trail.current.has_more() and trail.current.peek().follows_on { return :moved_on }
  is_saved = files.any(file => {
    trail.is_unexplained(file) and is_holding(trail, trail.open(file), surplus)
  })

  // What has been read since is part of the surplus, unless a later copy was made over this one.
  size = trail.current.contents.size
  taken = surplus.bytes.first_items(max(size - surplus.start, 0))
  is_same_copy = trail.current.has_at(surplus.start, taken)
  trail.recovered = if is_saved or not is_same_copy { [] } else { surplus.bytes[taken.size..] }
  is_lost = not is_saved and (not is_same_copy or surplus.end > size + trail.recovered.size)
  if is_listed { trail.ahead.note_next_truncated() } else { trail.ahead.note_next_removed() }
  if is_lost { :replaced } else { :moved_on }
}

fn is_holding(trail: Trail, file: Reading, surplus: Surplus) -> Bool {
  file.stat().size >= surplus.end
    and trail.current.has_ends_in(file)
    and file.has_at(surplus.start, surplus.bytes)
}
