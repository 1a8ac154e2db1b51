// A file that's truncated or written over with no copy made, as by `node > a.log` at a restart. Any
// of its lines that weren't read are lost.
import ../follower/progress { Progress }
import ../follower/trail { Trail }
import ../follower/truncation_wait { TruncationWait }
import ../log_files { LogFile }

// Goes on with what the current file has now. `unread` has the files after the finished ones.
pub fn read_new_contents(edit trail: Trail, unread: [LogFile]) -> Progress {
  // Unless only the live file is left, those contents may be a copy's.
  trail.truncation = match unread.first() {
    some(file) => TruncationWait.for_file(file)
    none => TruncationWait.new()
  }

  if trail.current.is_written_over() {
    trail.recovered = trail.current.accept_changed_lines()
  } else {
    trail.current.rewind()
  }

  trail.ahead.drop_surplus()
  :replaced
}
