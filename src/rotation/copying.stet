// Rotation by copying and truncating: `cp a.log a.log.1; : > a.log`. The copy shows up as a rotated
// file that's new or changed, and older than the current one. Other things can show up so too.
import tasks
import ../follower/losses
import ../follower/progress { Break, Progress, settling_time }
import ../follower/trail { Trail }
import ../follower/truncation_wait { Sighting }
import ../log_files { LogFile, Moved }
import ../reading { Peek, Reading }
import ./renaming
import ./untruncated

// What such a file turns out to be.
type Kind =
  | copy_before_truncation(Sighting)
  | copy_after_truncation
  | copy_of_later_lines  // The log was rotated again, and the first copy is gone.
  | late_write           // It's the previous file, which the node has added to.
  | stray                // The current file is as it was, and this one has nothing to do with it.

// Returns none if the reading goes on in the current file.
pub fn follow(edit trail: Trail, files: [LogFile], listing: [LogFile], peek: Peek) -> Progress? {
  // Those before the best match were made earlier, and their original was never seen truncated.
  best = find_best_match(trail, files, peek) else files.size - 1
  match take classify(trail, files, best, listing, peek) {
    :copy_before_truncation(sighting) => {
      untruncated.wait_in_original(edit trail, files[best], sighting)
      losses.pass_over(edit trail, files[..best], listing)
    }
    :copy_after_truncation => {
      losses.pass_over(edit trail, files[..best], listing)
      return resume_in(edit trail, files[best], listing)
    }
    :copy_of_later_lines => fail Break.outrun
    :late_write => renaming.fail_late_write(edit trail)
    :stray => {
      losses.pass_over(edit trail, files, listing)
      trail.truncation.drop_copy()
    }
  }

  none
}

// The oldest file that has all that was read of the current one, or else that may be its copy.
fn find_best_match(trail: Trail, files: [LogFile], peek: Peek) -> Size? {
  if files.size == 1 { return 0 }
  files.find_where(file => file.stat.size > 0 and trail.current.has_every_byte_in(trail.open(file)))
    else files.find_where(file => not peek.follows_on and may_resume_in(trail, file, peek))
}

fn classify(trail: Trail, files: [LogFile], best: Size, listing: [LogFile], peek: Peek) -> Kind {
  file = files[best]
  is_truncated = not peek.follows_on or is_rewritten_after(trail.current, file, peek)
  may_be_under_way = not is_truncated and trail.is_live_in(listing) and best == files.size - 1
  if may_be_under_way and take sight_copy(trail, file) is some(sighting) {
    return :copy_before_truncation(sighting)
  }

  if (is_truncated or may_have_begun_again(trail, file)) and may_resume_in(trail, file, peek) {
    return :copy_after_truncation
  }

  classify_non_copies(trail, files, peek)
}

// For files of which none is a copy of what was read.
fn classify_non_copies(trail: Trail, files: [LogFile], peek: Peek) -> Kind {
  // A truncation since the peek would have made a real copy look like none.
  if peek.follows_on and not trail.current.still_has_ends() { fail Moved {} }
  if files.any(file => trail.is_previous(file)) and renaming.has_late_write(trail) {
    return :late_write
  }

  if peek.follows_on { :stray } else { :copy_of_later_lines }
}

fn sight_copy(trail: Trail, file: LogFile) -> Sighting? {
  // If none of the original has been read, the two may just as well be separate.
  if file.stat.size > 0 and not trail.current.has_fingerprint() { return none }
  trail.truncation.sight(trail.log, file, trail.current)
}

// If a file is truncated and given the very same bytes, or none again, only its time shows that.
fn is_rewritten_after(current: Reading, saved: LogFile, peek: Peek) -> Bool {
  seen = current.seen else return false
  is_rewritten = peek.stat.size == seen.size
    and peek.stat.size == saved.stat.size
    and peek.stat.modified != seen.modified
    and peek.stat.modified >= saved.stat.modified
  if not is_rewritten or seen.size == 0 { return is_rewritten }

  // A write changes the time a moment before the size.
  _ = tasks.sleep(settling_time)
  if current.stat() != peek.stat { fail Moved {} }
  true
}

// The current file still has what was read of it. But if it has been written to, it may have been
// truncated first, and have begun the same way again, as a restarted node's log does.
fn may_have_begun_again(trail: Trail, saved: LogFile) -> Bool {
  if not trail.is_previous(saved) {
    return not trail.current.is_unchanged() or not trail.current.has_fingerprint()
  }

  // If that file has only grown, it's likelier to have had a late write than a copy, unless it was
  // never seen as the live file and it goes on from what was read of the current one.
  may_be_copy = trail.previous?.origin != :live and trail.current.has_fingerprint()
  not trail.current.is_unchanged() and (may_be_copy or not renaming.has_late_write(trail))
}

// A copy may only lack lines that were read if it was made before them. Otherwise it's a copy of
// later contents, and the one that had the rest of these is gone.
fn may_resume_in(trail: Trail, file: LogFile, peek: Peek) -> Bool {
  has_all = file.stat.size >= trail.current.contents.size
  was_seen_earlier = trail.truncation.least_size_of(file) is some(size) and file.stat.size >= size
  is_earlier = file.stat.size > 0
    and trail.current.seen is some(seen)
    and file.stat.modified <= seen.modified
    and file.stat.modified < trail.current.stat().modified
  (has_all or not peek.follows_on and (was_seen_earlier or is_earlier))
    and trail.current.overlap_matches(trail.open(file))
}

fn resume_in(edit trail: Trail, file: LogFile, listing: [LogFile]) -> Progress {
  // If a number is skipped before this file, then the real copy is gone.
  if trail.finished.find_last(listing) is some(index) and trail.is_previous(listing[index]) {
    if trail.gap.wait_out(trail.log, listing, index) is some(progress) { return progress }
  }

  // The original may have been seen to hold more than was read, and than the copy has.
  is_cut_short = trail.current.seen is some(seen)
    and seen.size > max(trail.current.contents.size, file.stat.size)

  // Otherwise this may be a copy of the live file as it is now, whose truncation is yet to come.
  is_settled =
    trail.ahead.next is not none or trail.is_live_in(listing) and trail.current.has_fingerprint()
  trail.go_to_copy(file, is_settled)
  if is_cut_short { :replaced } else { :moved_on }
}
