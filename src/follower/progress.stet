// How a look at a log's files ends.

// How long to leave a rotation before looking at its files again.
pub const settling_time = 10ms

pub type Progress =
  | read(List<u8>)
  | caught_up  // There's nothing more to read for now.
  | unsettled  // The files are being rotated, so ask again shortly.
  | moved_on   // It has gone on to another file, so ask again.
  | replaced   // The same, but the old contents are gone, along with any that weren't read.

// Ways that the stream is broken, or may be.
pub table Break | message: Str {
  outrun        | "a file was rotated away before it was read, so lines may be missing"
  late_write    | "a rotated file was written to after the next one, so the order is unknown"
  replaced      | "the log was replaced, so earlier lines may be missing"
  flooded       | "the log grows too fast to be read to its end"
}
