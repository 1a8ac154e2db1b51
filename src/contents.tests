import io
import random
import system { FakeDisk }

with Fs, Disk, FileInfo, FileControl = FakeDisk.new()

fn file_with(bytes: [u8]) -> io.File {
  io.save("file", bytes)
  io.open("file")
}

test "a file holds the contents unless a byte differs, however they were read" (seed: Int) {
  var rng = random.new(seed)
  size = each(1, block_size - 1, block_size, 3 * block_size + 7, chunk_size, chunk_size + 9000)
  var bytes = List.filled_by(size, at => u8.wrap(at * at / 7))
  var contents = Contents.new()
  while contents.size < size {
    contents.add(bytes[contents.size..].first_items(1 + rng.below(2 * block_size)))
  }

  expect contents == Contents.of(file_with(bytes + [1]), size)
  expect contents.has_every_byte_in(file_with(bytes))
    and contents.has_every_byte_in(file_with(bytes + [1]))

  shorter = file_with(bytes[..rng.below(size)])
  expect contents.overlap_matches(shorter) and not contents.has_every_byte_in(shorter)

  at = each(0, rng.below(size), size - 1)
  bytes[at] = bytes[at] +% 1
  expect not contents.overlap_matches(file_with(bytes))
    and not contents.has_every_byte_in(file_with(bytes))
  if at < chunk_size or at >= size - block_size {
    expect not contents.overlap_matches(file_with(bytes[..at + 1]))
  }
}
