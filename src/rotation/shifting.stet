// A rotation that makes room by copying the older files: `cp a.log.1 a.log.2`. Each then looks new,
// though it has been read. Renaming them only leaves a gap, which src/follower/gap_wait.stet
// covers.
import ../follower/losses
import ../follower/trail { Trail }
import ../log_files { LogFile }

// Goes on without the changed files that are such copies, and returns the ones after them.
pub fn pass_over_copies(
  edit trail: Trail,
  changed: [LogFile],
  listing: [LogFile],
) -> List<LogFile> {
  // While the live file is being read, a file that has its lines is likelier to be its copy.
  needs_proof = trail.is_live_in(listing) and trail.current.has_fingerprint()
  count = trail.finished.count_shifted(trail.log, changed, listing, needs_proof)
  losses.pass_over(edit trail, changed[..count], listing)
  trail.finished.note_ages(listing)
  changed[count..]
}
