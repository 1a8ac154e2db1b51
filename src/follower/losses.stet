// Looks for signs that lines of a log were missed, and notes them in its doubt.
import io
import tasks
import ../log_files { Hole, LogFile, Moved }
import ../reading { Reading }
import ../rotation/renaming
import ./progress { Break, Progress, settling_time }
import ./trail { Trail }
import ./truncation_wait { copy_patience }

// What a look at all of the current file has found. A change is left for the next poll.
pub type Recheck = settled | changed

// For a run that's ending. These signs only count then, since the lines after them may still give a
// witness.
pub fn check_nothing_missed(edit trail: Trail) -> Progress {
  if recheck_lines_read(edit trail) is :changed { return :unsettled }
  if trail.doubt.was_replaced { fail Break.replaced }
  if trail.doubt.skipped_file is some(name) { fail Hole.skipped(name) }
  files = trail.log.list() else return :unsettled
  if is_rotating(trail) { return :unsettled }
  position = trail.place_in(files) else fail Break.replaced
  if notice_skipped(edit trail, files, position) is some(hole) { fail hole }
  if notice_unreadable(edit trail) is some(hole) { fail hole }
  :caught_up
}

fn is_rotating(trail: Trail) -> Bool {
  trail.log.stat_newest_rotated() != trail.newest_rotated or trail.truncation.is_due()
}

// For a witness, even if the reading has stopped. It waits to see whether a file that looks like a
// copy has its original truncated.
pub fn look_back(edit trail: Trail) {
  _ = recheck_lines_read(edit trail)
  _ = notice_unreadable(edit trail)
  deadline = Clock.monotonic() + copy_patience
  while not trail.doubt.is_total() {
    is_last_look = Clock.monotonic() >= deadline
    renaming.notice_late_write(edit trail)
    if trail.log.list() is some(files)
        and notice_skipped(edit trail, files, count_passed(trail, files)) is none {
      return
    }

    if is_last_look { trail.doubt.note_stray_file() } else { _ = tasks.sleep(settling_time) }
  }
}

// For a reading that's about to leave the current file.
pub fn take_last_look(edit trail: Trail) -> Recheck {
  if recheck_lines_read(edit trail) is :changed { return :changed }
  if trail.current.is_unchanged() { :settled } else { :changed }
}

// Each poll only compares the ends of what was read, so this notes any change between them.
fn recheck_lines_read(edit trail: Trail) -> Recheck {
  if trail.current.still_has_every_byte() { return :settled }
  if not trail.current.still_has_ends() { return :changed }
  trail.doubt.note_overwrite()
  :settled
}

// Goes on without these files. They have no place in the stream, so unless they were read before,
// all of it is in doubt.
pub fn pass_over(edit trail: Trail, files: [LogFile], listing: [LogFile]) {
  for file in reverse files {
    if not is_harmless(trail, file) and not trail.finished.recognize(trail.log, file, listing) {
      if io.stat(trail.log.path_of(file.name)) != file.stat { fail Moved {} }
      trail.doubt.note_skipped_file(file.name)
    }

    trail.finished.add(file.stat)
  }
}

// An empty file only counts where it may have been the copy of what was being read.
fn is_harmless(trail: Trail, file: LogFile) -> Bool {
  file.stat.size == 0
    and (trail.truncation.has_copy()
      or not trail.current.has_fingerprint()
      or trail.current.still_has_ends())
}

// How many of a listing's files are older than the lines that were read last. Those are in the
// current file, or in its copy once it has been truncated.
fn count_passed(trail: Trail, files: [LogFile]) -> Size {
  position = if trail.current.has_fingerprint() and trail.current.still_has_ends() {
    trail.position_in(files)
  } else {
    files.find_where(
      file => has_unread_bytes(trail, file) and may_be_copy(trail, file, trail.current)
    )
  }

  max(position else 0, trail.finished.find_last(files) else 0)
}

// Looks for an unread file among a listing's first ones. It brings no doubt yet if it may be a
// copy.
fn notice_skipped(edit trail: Trail, listing: [LogFile], passed_count: Size) -> Hole? {
  for index, file in listing[..passed_count] {
    if not has_unread_bytes(trail, file) { continue }
    if not trail.truncation.is_copy(file) and trail.finished.recognize(trail.log, file, listing) {
      continue
    }

    // One that's older than a finished file could only be a copy of that.
    is_older = trail.finished.find_last(listing) is some(last) and index < last
    is_excused = if is_older {
      trail.previous is some(previous) and may_be_copy(trail, file, previous)
    } else {
      may_be_copy(trail, file, trail.current)
    }

    if not is_excused { trail.doubt.note_stray_file() }
    return :skipped(file.name)
  }

  none
}

// Looks for a compressed or dated file. It brings no doubt if it was read under another name.
fn notice_unreadable(edit trail: Trail) -> Hole? {
  names = trail.log.list_unreadable()
  for name in names {
    was_read = io.stat_no_follow(trail.log.path_of(name)) is some(stat)
      and (trail.finished.has(stat) or trail.current.is_in(stat))
    if not was_read { trail.doubt.note_stray_file() }
  }

  :unreadable(try names.first())
}

// True if the file matches what was read of the original, or has moved since it was listed.
fn may_be_copy(trail: Trail, file: LogFile, original: Reading) -> Bool {
  opened = trail.open(file) catch e { return e is Moved(_) }
  original.overlap_matches(opened)
}

fn has_unread_bytes(trail: Trail, file: LogFile) -> Bool {
  file.stat.size > 0 and not trail.finished.has(file.stat)
}
