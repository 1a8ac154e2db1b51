// A place in one open file. It remembers what it has read, because a file that's overwritten, or
// truncated and written again, may be as long as it was before.
import io
import ./contents { Contents, read_chunk }
import ./log_files { LogFile }

// What a file was when it was opened. A node may go on writing to any file but a copy.
pub type Origin = live | rotated | copied

pub type Reading {
  file: io.File,
  identity: io.Stat,
  pub readonly origin: Origin,
  pub readonly contents: Contents = Contents.new(),
  // The file as it was at the last peek that was accepted.
  pub readonly seen: io.Stat? = none,
  // Set once the file has been written over without being truncated.
  is_written_over: Bool = false,
}

// The next bytes of a file. They're only of use if it's intact.
pub data Peek { stat: io.Stat, bytes: List<u8>, is_intact: Bool }

// Returns none if the file has moved since it was listed.
pub fn Reading.open(folder: Path, listed: LogFile) -> Reading? {
  origin: Origin = if listed.is_live() { :live } else { :rotated }
  Reading { file: try listed.open(folder), identity: listed.stat, origin }
}

pub fn Reading.is_in(self, file: io.Stat) -> Bool { @identity.is_same_file(file) }

pub fn Reading.stat(self) -> io.Stat { @file.stat() }

pub fn Reading.is_unchanged(self) -> Bool { @file.stat() == @seen }

pub fn Reading.has_fingerprint(self) -> Bool { @contents.has_fingerprint }

pub fn Reading.has_more(self) -> Bool { @file.size() > @contents.size }

pub fn Reading.unread_size(self) -> Int {
  size = @file.size()
  if @is_intact() { max(size - @contents.size, 0) } else { size }
}

pub fn Reading.peek(self) -> Peek {
  stat = @file.stat()
  bytes = read_chunk(@file, @contents.size, stat.size)

  // This comes second, so that it also vouches for the bytes that were just read.
  Peek { stat, bytes, is_intact: stat.size >= (@seen?.size else 0) and @is_intact() }
}

pub fn Reading.accept(edit self, peek: Peek) {
  @seen = peek.stat
  if not peek.bytes.is_empty() { @contents.add(peek.bytes) }
}

pub fn Reading.note(edit self, listed: io.Stat?) { @seen = listed }

pub fn Reading.mark_as_copy(edit self) { @origin = :copied }

// Takes in all that the file had when it was listed.
pub fn Reading.accept_as_copy(edit self, listed: io.Stat) {
  @seen = listed
  @contents = Contents.of(@file, listed.size)
}

// Goes back to the top of a file that isn't intact. But if it still ends as it did, then it was
// written over, and old lines are left in it. So it stays in its place, and returns the new ones.
pub fn Reading.start_again(edit self) -> List<u8> {
  @is_written_over =
    @file.size() >= @contents.size and (@is_written_over or @contents.has_last_line_in(@file))
  kept_size = if @is_written_over { @contents.size } else { 0 }
  before = replace(edit @contents, Contents.of(@file, kept_size))
  @seen = none
  before.lines_changed_in(@contents)
}

// False if the file has been truncated, or overwritten at either end, since it was read.
pub fn Reading.is_intact(self) -> Bool { @is_repeated_in(self) }

// The same, but it reads all of the file again.
pub fn Reading.is_whole(self) -> Bool { @is_all_in(self) }

// True if the other's file has the two ends of what was read here, at the same places.
pub fn Reading.is_repeated_in(self, other: Reading) -> Bool { @contents.has_ends_in(other.file) }

pub fn Reading.is_all_in(self, other: Reading) -> Bool { @contents.is_all_in(other.file) }

pub fn Reading.read_at(self, at: Size, end: Int) -> List<u8> { read_chunk(@file, at, end) }

pub fn Reading.has_at(self, at: Int, bytes: [u8]) -> Bool {
  @file.read_exact(at, bytes.size) == bytes
}

// True if the other's file has what was read here, as far as it goes.
pub fn Reading.agrees_with(self, other: Reading) -> Bool { @contents.agrees_with(other.file) }

// Goes to the same place in this copy of the original's file. It may be shorter, if the original
// was read further between the copy and the truncation.
pub fn Reading.resume_from(edit self, original: Reading) {
  size = @file.size()
  @origin = :copied
  @contents = if size < original.contents.size {
    Contents.of(@file, size)
  } else {
    original.contents
  }
}
