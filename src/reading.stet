// A place in one open file. It remembers some of what it has read, because a file that's truncated
// and written again may be as long as it was before.
import io
import ./log_files { LogFile }

const chunk_size = 64 << 10
const fingerprint_size = 4 << 10

pub type Reading {
  file: io.File,
  identity: io.Stat,
  offset: Size = 0,
  // The first and the last bytes that have been read.
  head: List<u8> = [],
  tail: List<u8> = [],
  // False while the bytes so far couldn't show a truncation: there were none, or only the zeros
  // that a truncation leaves under a writer that doesn't append.
  pub readonly has_fingerprint: Bool = false,
}

// Returns none if the file has moved since it was listed.
pub fn Reading.open(folder: Path, listed: LogFile) -> Reading? {
  Reading { file: try listed.open(folder), identity: listed.stat }
}

pub fn Reading.is_in(self, file: io.Stat) -> Bool { @identity.is_same_file(file) }

pub fn Reading.stat(self) -> io.Stat { @file.stat() }

pub fn Reading.has_more(self) -> Bool { @file.size() > @offset }

pub fn Reading.unread_size(self) -> Int {
  size = @file.size()
  if @is_intact() { max(size - @offset, 0) } else { size }
}

// Returns the next bytes without moving past them, or none if the file has been truncated.
pub fn Reading.peek(self) -> List<u8>? {
  var bytes = List.filled((@file.size() - @offset).clamp(0, chunk_size), u8(0))
  bytes.truncate(@file.read_at(@offset, edit bytes))

  // This comes second, so that it also vouches for the bytes that were just read.
  if @is_intact() { bytes } else { none }
}

pub fn Reading.accept(edit self, bytes: [u8]) {
  @offset += bytes.size
  @head.extend(bytes.first_items(Size(fingerprint_size - @head.size)))
  @tail = concat([@tail, bytes.last_items(fingerprint_size)]).last_items(fingerprint_size)
  @has_fingerprint = @has_fingerprint or bytes.any(byte => byte != 0)
}

pub fn Reading.rewind(edit self) {
  @offset = 0
  @head.clear()
  @tail.clear()
  @has_fingerprint = false
}

// False if the file has been truncated or overwritten since it was read.
pub fn Reading.is_intact(self) -> Bool { @is_repeated_in(self) }

// True if the other's file has what was last read here, at the same place.
pub fn Reading.is_repeated_in(self, other: Reading) -> Bool {
  other.file.read_exact(@offset - @tail.size, @tail.size) == @tail
}

// If this file is a copy of the original's, goes to the same place in it, and returns true.
pub fn Reading.resume_from(edit self, original: Reading) -> Bool {
  size = @file.size()
  if size < original.offset {
    // The original was read further, between the copy and the truncation.
    head = original.head.first_items(size)
    if @file.read_exact(0, head.size) != head { return false }
    @offset = size
  } else {
    if not original.is_repeated_in(self) { return false }
    @offset = original.offset
    @tail = original.tail
  }

  @head = original.head
  @has_fingerprint = original.has_fingerprint
  true
}
