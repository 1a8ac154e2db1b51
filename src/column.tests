test "a column gives back each position's value, and tells when it changes" (picks: List<u8>) {
  choices: List<Text?> = [none, "", "7", "07"]
  var column = Column.new(), values: List<Text?> = [none]
  for pick in picks {
    value = choices[pick % choices.size]
    column.push(value)
    expect column.has_changed() == (value != values[values.size - 1])
    values.push(value)
  }

  for position, value in values { expect column.at(position) == value }
}
