// Rotation by renaming: `mv a.log a.log.1`. The node may go on writing to the renamed file, and is
// only done with it once it has written to a newer one.
import ../follower/progress { Break, Progress }
import ../follower/trail { Trail }
import ../log_files { LogFile }

// No node writes to a copy, or to a file whose copy has taken its place.
pub fn may_node_write_to_current(trail: Trail) -> Bool {
  trail.current.origin is not :copied and trail.stand_in is none
}

// Stays in the current file while all the newer ones are empty.
pub fn wait_for_node(edit trail: Trail, newer: [LogFile]) -> Progress {
  trail.ahead.wait_before(trail.log, newer, edit trail.finished)
  :caught_up
}

// True if the previous file has grown since the reading left it.
pub fn has_late_write(trail: Trail) -> Bool {
  trail.previous is some(previous)
    and previous.origin is not :copied
    and previous.has_more()
    and previous.still_has_ends()
}

pub fn fail_late_write(edit trail: Trail) {
  trail.doubt.note_late_write()
  fail Break.late_write
}

// The same for a reading that may have stopped, unless the file may be a copy of the current one.
// It's then finished, so that it isn't also taken for a stray file, which puts more in doubt.
pub fn notice_late_write(edit trail: Trail) {
  previous = trail.previous else return
  if not has_late_write(trail) or trail.current.overlap_matches(previous) { return }
  trail.finished.add(previous.stat())
  trail.doubt.note_late_write()
}
