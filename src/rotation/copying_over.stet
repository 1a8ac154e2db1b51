// A rotation by copying that comes while the reading still waits at the end of a.log.1, as it does
// after a renaming. `cp a.log a.log.1` then writes over the very file that's being read, which has
// to be told from the node's writing to it.
import ../follower/ahead { Next }
import ../follower/progress { Progress }
import ../follower/trail { Trail }
import ../follower/truncation_wait { TruncationWait }
import ../reading { Peek, Reading }

// What has become of a file since it was read to its end.
type Change = emptied | rewritten | added_to(old_size: Int)

// True if the next file has been copied over the current one.
pub fn has_happened(trail: Trail, peek: Peek) -> Bool {
  next = trail.ahead.next else return false
  match change_since_end(trail.current, peek) else return false {
    // A copy begins by emptying the file, and leaves it so if the log is empty.
    :emptied => true
    // Those lines can only be the next file's if that has some, or has had some since it was seen.
    :rewritten => next.file.has_more() or not next.file.is_unchanged()
    // That's how a copy looks if the log begins with all of the file that it's made over.
    :added_to(old_size) => is_addition_copied(trail.current, next, old_size, peek.bytes)
  }
}

fn change_since_end(current: Reading, peek: Peek) -> Change? {
  seen = try current.seen
  if peek.stat == seen or current.contents.size < seen.size { return none }
  if peek.stat.size == 0 { return :emptied }
  if peek.follows_on { :added_to(seen.size) } else { :rewritten }
}

fn is_addition_copied(current: Reading, next: Next, old_size: Int, added: [u8]) -> Bool {
  // If the next file already repeated this one, this is an earlier copy that's still being made.
  if next.surplus is not none { return false }

  // Before the truncation, the next file has the same bytes. After it, only its time has changed,
  // which isn't enough if the node may have this file open.
  if next.file.has_more() {
    current.has_ends_in(next.file) and next.file.has_at(old_size, added)
  } else {
    current.origin is not :live and not next.file.is_unchanged()
  }
}

// The copy is then met as any other is, as a changed file behind the one that's being read.
pub fn go_on_to_original(edit trail: Trail) -> Progress {
  trail.current.mark_as_copy()
  original = trail.ahead.take_next()
  trail.go_on_to(original, TruncationWait.new())
  :moved_on
}
