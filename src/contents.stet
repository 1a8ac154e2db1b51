// What has been read of a file, in enough detail to tell whether a file still holds it. Logs can be
// too large to keep, so it has just their two ends, and a checksum of each block.
import io
import xxh

const block_size = 4 << 10
pub const chunk_size = 16 * block_size

pub type Contents {
  pub readonly size: Size = 0,
  head: List<u8> = [],  // the first chunk
  tail: List<u8> = [],  // a block's worth, so it covers what `sums` doesn't
  sums: List<u64> = [],
  // False while the bytes so far couldn't show a truncation: there were none, or only the zeros
  // that a truncation leaves under a writer that doesn't append.
  pub readonly has_fingerprint: Bool = false,
}

pub data Digest { size: Size, sum: u64 }

pub fn Contents.new() -> Contents { Contents {} }

// The first bytes of a file, or all of it if it has fewer.
pub fn Contents.of(file: io.File, size: Int) -> Contents {
  var contents = Contents {}
  loop {
    bytes = read_chunk(file, contents.size, size)
    if bytes.is_empty() { return contents }
    contents.add(bytes)
  }
}

// Reads from `at`, but not past `end`.
pub fn read_chunk(file: io.File, at: Size, end: Int) -> List<u8> {
  var bytes = List.filled((end - at).clamp(0, chunk_size), u8(0))
  if not bytes.is_empty() { bytes.truncate(file.read_at(at, edit bytes)) }
  bytes
}

pub fn Contents.add(edit self, bytes: [u8]) {
  for block in concat([@tail.last_items(@size % block_size), bytes]).chunks(block_size) {
    if block.size == block_size { @sums.push(xxh.xxh64(block)) }
  }

  @size += bytes.size
  @head.extend(bytes.first_items(Size(chunk_size - @head.size)))
  @tail = concat([@tail, bytes.last_items(block_size)]).last_items(block_size)
  @has_fingerprint = @has_fingerprint or bytes.any(byte => byte != 0)
}

pub fn Contents.digest(self) -> Digest {
  var sum = xxh.Xxh64.new()
  for each in @sums { sum.add(each.le_bytes()) }
  sum.add(@tail)
  Digest { size: @size, sum: sum.digest() }
}

// True if the file has the first and the last block in their places. This is quick enough for every
// poll, but misses a change between them.
pub fn Contents.has_ends_in(self, file: io.File) -> Bool {
  @ends_with_in(@tail, file)
    and (@size == @tail.size or file.read_exact(0, block_size) == @head[..block_size])
}

pub fn Contents.has_last_line_in(self, file: io.File) -> Bool {
  newline = @tail.first_items(max(@tail.size - 1, 0)).find_last('\n')
  @ends_with_in(@tail[(newline else 0)..], file)
}

fn Contents.ends_with_in(self, end: [u8], file: io.File) -> Bool {
  file.read_exact(@size - end.size, end.size) == end
}

// True if the file begins with all of these contents. This reads them all again.
pub fn Contents.has_every_byte_in(self, file: io.File) -> Bool {
  @overlap_matches(file) and @has_ends_in(file)
}

// The same, but the file may be shorter, as an unfinished copy is. Nothing differs as far as both
// go.
pub fn Contents.overlap_matches(self, file: io.File) -> Bool {
  for start in 0..@size by chunk_size {
    var at = start
    for block in read_chunk(file, start, @size).chunks(block_size) {
      if not @has_block(at, block) { return false }
      at += block.size
    }

    if at < start + chunk_size { break }
  }

  true
}

// Part of a block can only be compared where its bytes were kept.
fn Contents.has_block(self, at: Size, block: [u8]) -> Bool {
  if block.size == block_size { return xxh.xxh64(block) == @sums[at / block_size] }
  if at < @head.size { return @head[at..].starts_with(block) }
  tail_start = @size - @tail.size
  @tail[max(at - tail_start, 0)..].starts_with(block[(tail_start - at).clamp(0, block.size)..])
}

// The lines of the other's first chunk that aren't here at the same place.
pub fn Contents.lines_changed_in(self, other: Contents) -> List<u8> {
  var changed = List<u8>(), at = 0
  while at < other.head.size {
    end = match other.head[at..].find('\n') {
      some(newline) => at + newline + 1
      none if other.size == other.head.size => other.size
      none => break
    }

    if @head.slice(at, end) != other.head[at..end] { changed.extend(other.head[at..end]) }
    at = end
  }

  changed
}
