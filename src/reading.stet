// A place in one open file. It remembers what it has read, because a file that's overwritten, or
// truncated and written again, may be as long as it was before.
import io
import ./contents { Contents, read_chunk }
import ./log_files { Log, LogFile, Moved }

// What a file was when it was opened. A node may go on writing to any file but a copy.
pub type Origin = live | rotated | copied

pub type Reading {
  file: io.File,
  identity: io.Stat,
  pub readonly origin: Origin,
  pub readonly contents: Contents = Contents.new(),
  // The file as it was last seen, which is usually at the last peek that was accepted.
  pub readonly seen: io.Stat? = none,
  // Set once the file has been written over without being truncated.
  was_written_over: Bool = false,
}

// The next bytes of a file. They only follow on from what was read if the file hasn't shrunk, and
// still has both ends of that.
pub data Peek { stat: io.Stat, bytes: List<u8>, follows_on: Bool }

pub fn Reading.open(log: Log, listed: LogFile) -> Reading {
  origin: Origin = if listed.is_live() { :live } else { :rotated }
  file = log.open(listed) else fail Moved {}
  Reading { file, identity: listed.stat, origin }
}

pub fn Reading.is_in(self, file: io.Stat) -> Bool { @identity.is_same_file(file) }

pub fn Reading.stat(self) -> io.Stat { @file.stat() }

pub fn Reading.is_unchanged(self) -> Bool { @file.stat() == @seen }

pub fn Reading.has_fingerprint(self) -> Bool { @contents.has_fingerprint }

pub fn Reading.has_more(self) -> Bool { @file.size() > @contents.size }

pub fn Reading.unread_size(self) -> Int {
  size = @file.size()
  if @still_has_ends() { max(size - @contents.size, 0) } else { size }
}

pub fn Reading.peek(self) -> Peek {
  stat = @file.stat()
  bytes = read_chunk(@file, @contents.size, stat.size)

  // This comes second, so that it also vouches for the bytes that were just read.
  Peek { stat, bytes, follows_on: stat.size >= (@seen?.size else 0) and @still_has_ends() }
}

pub fn Reading.accept(edit self, peek: Peek) {
  @seen = peek.stat
  if not peek.bytes.is_empty() { @contents.add(peek.bytes) }
}

pub fn Reading.mark_seen(edit self, listed: io.Stat) { @seen = listed }

// For a truncation that has been dealt with. Otherwise the next peek would find the file shorter
// than it was seen to be, and take that for another.
pub fn Reading.forget_seen(edit self) { @seen = none }

pub fn Reading.mark_as_copy(edit self) { @origin = :copied }

// Takes in all that the file had when it was listed.
pub fn Reading.accept_as_copy(edit self, listed: io.Stat) {
  @seen = listed
  @contents = Contents.of(@file, listed.size)
}

// Of a file that no longer follows on, true if it was written over and not truncated. It's then no
// shorter, and still ends as it did, so old lines are left in it.
pub fn Reading.is_written_over(self) -> Bool {
  @file.size() >= @contents.size and (@was_written_over or @contents.has_last_line_in(@file))
}

// Stays in its place in a file that was written over, and returns the new lines before that.
pub fn Reading.accept_changed_lines(edit self) -> List<u8> {
  @was_written_over = true
  before = replace(edit @contents, Contents.of(@file, @contents.size))
  @forget_seen()
  before.lines_changed_in(@contents)
}

// Goes back to the top of a file that was truncated.
pub fn Reading.rewind(edit self) {
  @was_written_over = false
  @contents = Contents.new()
  @forget_seen()
}

// The next five compare what was read here with a file as it is now, as src/contents.stet
// describes. The `still_` ones look at this reading's own file, and the rest at the other's.
pub fn Reading.still_has_ends(self) -> Bool { @has_ends_in(self) }

pub fn Reading.still_has_every_byte(self) -> Bool { @has_every_byte_in(self) }

pub fn Reading.has_ends_in(self, other: Reading) -> Bool { @contents.has_ends_in(other.file) }

pub fn Reading.has_every_byte_in(self, other: Reading) -> Bool {
  @contents.has_every_byte_in(other.file)
}

pub fn Reading.overlap_matches(self, other: Reading) -> Bool {
  @contents.overlap_matches(other.file)
}

pub fn Reading.read_at(self, at: Size, end: Int) -> List<u8> { read_chunk(@file, at, end) }

pub fn Reading.has_at(self, at: Int, bytes: [u8]) -> Bool {
  @file.read_exact(at, bytes.size) == bytes
}

// Goes to the same place in this copy of the original's file. It may be shorter, if the original
// was read further between the copy and the truncation.
pub fn Reading.resume_from(edit self, original: Reading) {
  size = @file.size()
  @origin = :copied
  @contents = if size < original.contents.size {
    Contents.of(@file, size)
  } else {
    original.contents
  }
}
