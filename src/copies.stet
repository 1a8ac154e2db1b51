// What the follower makes of a rotated file that's new or changed, and older than the current one.
// Usually it's a copy of the current one, which has been truncated or soon will be.
part of follower

// Returns none if the reading goes on in the current file.
fn Follower.follow_copies(edit self, peek: Peek) -> Progress? {
  // A copy may be made over the previous file at any time, so this has to come before the listing.
  is_late = @has_late_write()
  listing = @log.list() else fail Moved {}
  unread = @finished.skip(listing)
  older = unread[..@place_in(unread) else unread.size]
  changed = older.filter(file => not file.is_live() and not @finished.has(file.stat))
  if is_late and not changed.any(file => @is_previous(file)) { @fail_late_write() }

  // While the live file is being read, a file that has its lines is likelier to be its copy.
  needs_proof = @is_live_in(listing) and @reading().has_fingerprint()
  shifted = @finished.count_shifted(@log, changed, listing, needs_proof)
  @pass_over(changed[..shifted], listing)
  @finished.note_ages(listing)

  // A file that has been removed is read to its end first.
  if peek.follows_on and @position_in(unread) is none { return none }

  // While the reading waits before the next file, an empty one can only be a copy of that.
  copies = changed[shifted..].filter(file => file.stat.size > 0 or @ahead.next is none)
  if not copies.is_empty() { return @choose_copy(copies, listing, peek) }
  @truncation.drop_copy()
  if not peek.follows_on and @release_surplus(listing) is some(progress) { return progress }
  if @is_copied_over(peek) {
    @reading().mark_as_copy()
    return @go_on_to_next(@ahead.take_next())
  }

  if peek.follows_on { none } else { @start_again(unread) }
}

fn Follower.choose_copy(edit self, copies: [LogFile], listing: [LogFile], peek: Peek) -> Progress? {
  // Those before the best match were made earlier, and their original was never seen truncated.
  best = @find_copy(copies, peek) else copies.size - 1
  file = copies[best]
  is_truncated = not peek.follows_on or @is_rewritten_after(file, peek)
  is_live = @is_live_in(listing)
  if is_live
      and not is_truncated
      and best == copies.size - 1
      and take @sight_copy(file) is some(sighting) {
    @wait_in_original(file, sighting)
    @pass_over(copies[..best], listing)
    return none
  }

  if (is_truncated or @may_have_begun_again(file)) and @may_resume_in(file, peek) {
    @pass_over(copies[..best], listing)

    // Otherwise this may be a copy of the live file as it is now, whose truncation is yet to come.
    is_settled = @ahead.next is not none or is_live and @reading().has_fingerprint()
    return @resume_in(file, listing, is_settled)
  }

  if peek.follows_on and not @reading().still_has_ends() { fail Moved {} }
  if copies.any(each => @is_previous(each)) and @has_late_write() { @fail_late_write() }
  if not peek.follows_on { fail Break.outrun }
  @pass_over(copies, listing)
  @truncation.drop_copy()
  none
}

// The oldest file that has all that was read of the current one, or else that may be its copy.
fn Follower.find_copy(self, files: [LogFile], peek: Peek) -> Size? {
  if files.size == 1 { return 0 }
  files.find_where(file => file.stat.size > 0 and @reading().has_every_byte_in(@open(file)))
    else files.find_where(file => not peek.follows_on and @may_resume_in(file, peek))
}

// If the current file was removed once it had been copied, the copy takes its place among the
// files. Returns true if it wasn't seen in time, and so may be a later file with the same lines.
fn Follower.adopt_copy(edit self, listing: [LogFile]) -> Bool {
  copies =
    @finished.skip(listing).filter(file => not file.is_live() and not @finished.has(file.stat))
  best = copies.find_where(file => {
    file.stat.size == @reading().contents.size and @reading().has_every_byte_in(@open(file))
  })
    else copies.find_where(file => @truncation.is_copy(file))
    else return false

  was_seen = @truncation.is_copy(copies[best])
  sighting = @truncation.sight(@log, copies[best], @reading()) else return false
  @keep_copy(copies[best], sighting)
  @pass_over(copies[..best], listing)
  @stand_in = @truncation.take_copy()
  not was_seen
}

// True if the current file had been read to its end, and the next one has since been copied over
// it. Otherwise it's the node that has changed it.
fn Follower.is_copied_over(self, peek: Peek) -> Bool {
  next = @ahead.next?.file else return false
  seen = @reading().seen else return false
  if peek.stat == seen or @reading().contents.size < seen.size { return false }
  if peek.stat.size == 0 { return true }
  if not peek.follows_on { return next.has_more() or not next.is_unchanged() }

  // A file that the next one already repeated is a copy that's still being made.
  if @ahead.next?.surplus is not none { return false }
  if not next.has_more() {
    return @reading().origin is not :live and not next.is_unchanged()
  }

  @reading().has_ends_in(next) and next.has_at(seen.size, peek.bytes)
}

fn Follower.start_again(edit self, unread: [LogFile]) -> Progress {
  @truncation = if unread.first() is some(file) {
    TruncationWait.for_file(file)
  } else {
    TruncationWait.new()
  }

  if @reading().is_written_over() {
    @recovered = @reading().accept_changed_lines()
  } else {
    @reading().rewind()
  }

  @ahead.drop_surplus()
  :replaced
}

// If a file is truncated and given the very same bytes, or none again, only its time shows that.
fn Follower.is_rewritten_after(self, saved: LogFile, peek: Peek) -> Bool {
  seen = @reading().seen else return false
  is_rewritten = peek.stat.size == seen.size
    and peek.stat.size == saved.stat.size
    and peek.stat.modified != seen.modified
    and peek.stat.modified >= saved.stat.modified
  if not is_rewritten or seen.size == 0 { return is_rewritten }

  // A write changes the time a moment before the size.
  _ = tasks.sleep(settling_time)
  if @reading().stat() != peek.stat { fail Moved {} }
  true
}

// The current file still has what was read of it. But if it has been written to, it may have been
// truncated first, and have begun the same way again.
fn Follower.may_have_begun_again(self, saved: LogFile) -> Bool {
  if not @is_previous(saved) {
    return not @reading().is_unchanged() or not @reading().has_fingerprint()
  }

  // If that file has only grown, it's likelier to have had a late write than a copy, unless it was
  // never seen as the live file and it goes on from what was read of the current one.
  may_be_copy = @previous?.origin != :live and @reading().has_fingerprint()
  not @reading().is_unchanged() and (may_be_copy or not @has_late_write())
}

// Returns none unless this is a copy whose original is yet to be truncated.
fn Follower.sight_copy(self, file: LogFile) -> Sighting? {
  // If none of the original has been read, the two may just as well be separate.
  if file.stat.size > 0 and not @reading().has_fingerprint() { return none }
  @truncation.sight(@log, file, @reading())
}

// The reading goes on in the original, since the copy will lack whatever the node writes before the
// truncation.
fn Follower.wait_in_original(edit self, file: LogFile, take sighting: Sighting) {
  @keep_copy(file, sighting)

  // Truncating an empty log may leave no trace, and its copy mustn't excuse a later truncation.
  if file.stat.size == 0 and @truncation.is_overdue() {
    @finished.add(file.stat)
    @truncation.drop_copy()
  }
}

fn Follower.keep_copy(edit self, file: LogFile, take sighting: Sighting) {
  @truncation.keep_copy(sighting)
  if @is_previous(file) { @previous = none }
}

// A copy may only lack lines that were read if it was made before them. Otherwise it's a copy of
// later contents, and the one that had the rest of these is gone.
fn Follower.may_resume_in(self, file: LogFile, peek: Peek) -> Bool {
  has_all = file.stat.size >= @reading().contents.size
  was_seen_earlier = @truncation.least_size_of(file) is some(size) and file.stat.size >= size
  is_earlier = file.stat.size > 0
    and @reading().seen is some(seen)
    and file.stat.modified <= seen.modified
    and file.stat.modified < @reading().stat().modified
  (has_all or not peek.follows_on and (was_seen_earlier or is_earlier))
    and @reading().overlap_matches(@open(file))
}

fn Follower.resume_in(edit self, file: LogFile, listing: [LogFile], is_settled: Bool) -> Progress {
  // If a number is skipped before this file, then the real copy is gone.
  if @finished.find_last(listing) is some(index) and @is_previous(listing[index]) {
    if @gap.wait_out(@log, listing, index) is some(progress) { return progress }
  }

  // The original may have been seen to hold more than was read, and than the copy has.
  is_cut_short =
    @reading().seen is some(seen) and seen.size > max(@reading().contents.size, file.stat.size)
  var saved = @open(file)
  saved.resume_from(@reading())
  @current = saved
  @stand_in = none
  if @is_previous(file) { @previous = none }
  @truncation = if is_settled { TruncationWait.new() } else { TruncationWait.for_file(file) }
  if is_cut_short { :replaced } else { :moved_on }
}

// Waits before a live file that repeats the current one. If they turn out to be separate it's read
// from its top, but a truncation would destroy the rest of it, so that's kept meanwhile.
fn Follower.hold_surplus(edit self, live: Reading, newer: [LogFile]) {
  start = @reading().contents.size
  end = newer[newer.size - 1].stat.size
  bytes = live.read_at(start, end)
  if bytes.size < (end - start).clamp(0, chunk_size) { fail Moved {} }
  @ahead.wait_before(@log, newer, edit @finished)
  @ahead.hold(Surplus { start, end, bytes })
}

// Once that file has been truncated or removed, passes on what no copy of it has.
fn Follower.release_surplus(edit self, files: [LogFile]) -> Progress? {
  next = @ahead.next else return none
  surplus = next.surplus else return none
  is_listed = files.any(file => @ahead.is_next(file))
  if is_listed and @is_holding(next.file, surplus) { return none }

  // The copy may have been completed since it was last read.
  if @reading().has_more() and @reading().peek().follows_on { return :moved_on }
  is_saved = files.any(file => {
    not file.is_live() and not @finished.has(file.stat) and @is_holding(@open(file), surplus)
  })

  // What has been read since is part of the surplus, unless a later copy was made over this one.
  size = @reading().contents.size
  taken = surplus.bytes.first_items(max(size - surplus.start, 0))
  is_same_copy = @reading().has_at(surplus.start, taken)
  @recovered = if is_saved or not is_same_copy { [] } else { surplus.bytes[taken.size..] }
  is_lost = not is_saved and (not is_same_copy or surplus.end > size + @recovered.size)
  if is_listed { @ahead.note_next_truncated() } else { @ahead.note_next_removed() }
  if is_lost { :replaced } else { :moved_on }
}

fn Follower.is_holding(self, file: Reading, surplus: Surplus) -> Bool {
  file.stat().size >= surplus.end
    and @reading().has_ends_in(file)
    and file.has_at(surplus.start, surplus.bytes)
}

// These files have no place in the stream, so unless they were read before, all of it is in doubt.
fn Follower.pass_over(edit self, files: [LogFile], listing: [LogFile]) {
  for file in reverse files {
    // An empty one only counts where it may have been the copy of what was being read.
    is_harmless = file.stat.size == 0
      and (@truncation.has_copy()
        or not @reading().has_fingerprint()
        or @reading().still_has_ends())
    if not is_harmless and not @finished.recognize(@log, file, listing) {
      if io.stat(@log.path_of(file.name)) != file.stat { fail Moved {} }
      @doubt.note_skipped_file(file.name)
    }

    @finished.add(file.stat)
  }
}

fn Follower.is_live_in(self, listing: [LogFile]) -> Bool {
  listing.last() is some(last) and last.is_live() and @reading().is_in(last.stat)
}

fn Follower.open(self, file: LogFile) -> Reading { Reading.open(@log, file) }
