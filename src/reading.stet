// A place in one open file. It remembers what it has read, because a file that's overwritten, or
// truncated and written again, may be as long as it was before.
import io
import ./contents { Contents, read_chunk }
import ./log_files { LogFile }

pub type Reading {
  file: io.File,
  identity: io.Stat,
  pub readonly contents: Contents = Contents.new(),
  // Set once the file has been written over without being truncated.
  is_written_over: Bool = false,
}

// Returns none if the file has moved since it was listed.
pub fn Reading.open(folder: Path, listed: LogFile) -> Reading? {
  Reading { file: try listed.open(folder), identity: listed.stat }
}

pub fn Reading.is_in(self, file: io.Stat) -> Bool { @identity.is_same_file(file) }

pub fn Reading.stat(self) -> io.Stat { @file.stat() }

pub fn Reading.has_fingerprint(self) -> Bool { @contents.has_fingerprint }

pub fn Reading.has_more(self) -> Bool { @file.size() > @contents.size }

pub fn Reading.unread_size(self) -> Int {
  size = @file.size()
  if @is_intact() { max(size - @contents.size, 0) } else { size }
}

// Returns the next bytes without moving past them, or none if the file has been truncated.
pub fn Reading.peek(self) -> List<u8>? {
  bytes = read_chunk(@file, @contents.size, @file.size())

  // This comes second, so that it also vouches for the bytes that were just read.
  if @is_intact() { bytes } else { none }
}

pub fn Reading.accept(edit self, bytes: [u8]) { @contents.add(bytes) }

// Goes back to the top of a file that isn't intact. But if it still ends as it did, then it was
// written over, and old lines are left in it. So it stays in its place, and returns the new ones.
pub fn Reading.start_again(edit self) -> List<u8> {
  @is_written_over =
    @file.size() >= @contents.size and (@is_written_over or @contents.has_last_line_in(@file))
  kept_size = if @is_written_over { @contents.size } else { 0 }
  before = replace(edit @contents, Contents.of(@file, kept_size))
  before.lines_changed_in(@contents)
}

// False if the file has been truncated, or overwritten at either end, since it was read.
pub fn Reading.is_intact(self) -> Bool { @is_repeated_in(self) }

// The same, but it reads all of the file again.
pub fn Reading.is_whole(self) -> Bool { @contents.is_all_in(@file) }

// True if the other's file has the two ends of what was read here, at the same places.
pub fn Reading.is_repeated_in(self, other: Reading) -> Bool { @contents.has_ends_in(other.file) }

// If this file is a copy of the original's, goes to the same place in it, and returns true. It may
// be shorter, if the original was read further between the copy and the truncation.
pub fn Reading.resume_from(edit self, original: Reading) -> Bool {
  if not original.contents.agrees_with(@file) { return false }
  size = @file.size()
  @contents = if size < original.contents.size {
    Contents.of(@file, size)
  } else {
    original.contents
  }

  true
}
