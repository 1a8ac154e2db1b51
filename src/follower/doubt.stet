// Which of a log's lines may have others missing before them. A place in the log is a count of the
// bytes that have been passed on, across all its files.

pub type Doubt {
  size_read: Size = 0,
  current_file_start: Size = 0,
  // Lines may be missing before any of the bytes from here on.
  from: Size? = none,
  // Either of these rules out the all clear, even if the files come to look whole again.
  pub readonly was_replaced: Bool = false,
  pub readonly skipped_file: Text? = none,
}
  // No doubt is ever taken back.
  claim every method {
    (every size: Size {
      if (old self).reaches_into(size) { @reaches_into(size) }
    })
      and (if old @was_replaced { @was_replaced })
      and (if old @skipped_file is not none { @skipped_file is not none })
  }

pub fn Doubt.new() -> Doubt { Doubt {} }

pub fn Doubt.count_read(edit self, size: Size) { @size_read += size }

pub fn Doubt.begin_next_file(edit self) { @current_file_start = @size_read }

// True if the log's first bytes include any that follow a loss which has been noticed.
pub fn Doubt.reaches_into(self, size: Size) -> Bool { @from is some(from) and from < size }

pub fn Doubt.is_total(self) -> Bool { @from == 0 }

// The rest of a file is gone, so the doubt begins with whatever is read next.
pub fn Doubt.note_replacement(edit self) {
  @was_replaced = true
  @extend_to(@size_read)
}

// The current file has changed somewhere in what was read of it.
pub fn Doubt.note_overwrite(edit self) {
  @was_replaced = true
  @extend_to(@current_file_start)
}

// The previous file has grown, and those lines belong before the current one's.
pub fn Doubt.note_late_write(edit self) { @extend_to(@current_file_start) }

// A file has lines that weren't read, and nothing says where in the log they belong.
pub fn Doubt.note_stray_file(edit self) { @extend_to(0) }

// The same, once the reading has gone on without that file.
pub fn Doubt.note_skipped_file(edit self, name: Str) {
  @skipped_file = name
  @note_stray_file()
}

fn Doubt.extend_to(edit self, place: Size) { @from = min(place, @from else place) }
