// Has read three bytes of one file, and two of the next.
fn in_second_file() -> Doubt {
  var doubt = Doubt.new()
  doubt.count_read(3)
  doubt.begin_next_file()
  doubt.count_read(2)
  doubt
}

fn Doubt.begins_at(self, place: Size) -> Bool {
  not @reaches_into(place) and @reaches_into(place + 1)
}

test "each kind of loss puts the log in doubt from where its lines belong" {
  var doubt = in_second_file()
  expect not doubt.reaches_into(6)
  doubt.note_replacement()
  expect doubt.begins_at(5)
  if each(false, true) { doubt.note_overwrite() } else { doubt.note_late_write() }
  expect doubt.begins_at(3) and not doubt.is_total()
  if each(false, true) { doubt.note_stray_file() } else { doubt.note_skipped_file("a.log.2") }
  expect doubt.begins_at(0) and doubt.is_total()
}
