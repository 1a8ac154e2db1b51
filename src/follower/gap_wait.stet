// A number that's skipped among a log's files is either a rotation that's under way, or a hole.
// Only time tells them apart.
import ../log_files { Log, LogFile }
import ./progress { Break, Progress }

// How long a rotation may leave a number free, as it renames the files one by one.
const gap_patience = 3s

pub type GapWait { since: MonotonicTime? = none }

pub fn GapWait.new() -> GapWait { GapWait {} }

// Holds the reading up while a number is skipped after its place among the files, and fails if
// that lasts or the place is lost meanwhile. Returns none if there's no gap.
pub fn GapWait.wait_out(edit self, log: Log, files: [LogFile], place: Size?) -> Progress? {
  index = place else {
    if @since is not none { fail Break.outrun }
    return none
  }

  hole = log.find_gap(files[index..]) else {
    @since = none
    return none
  }

  since = @since else Clock.monotonic()
  if Clock.monotonic() - since >= gap_patience { fail hole }
  @since = since
  :unsettled
}
