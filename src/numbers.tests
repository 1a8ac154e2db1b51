test "only digits, perhaps after a minus, are a whole number" {
  expect is_whole(each("0", "-0", "007", "-12", "123456789012345678901234567890"))

  other = each("", "-", "--1", "+1", "1-", "3,", "1.0", "1e3", "0x1", "1_000", "none", "٣")
  expect not is_whole(other)
  expect compare(other, "1") is none and compare("1", other) is none
  expect compare(other, other) is none
}

test "numbers compare by value, however long they are" {
  rising = [
    "-100000000000000000000", "-99999999999999999999", "-010", "-9", "0", "9", "010", "11",
    "99999999999999999998", "99999999999999999999", "100000000000000000000",
  ]
  left = each(0..rising.size)
  right = each(0..rising.size)
  expect compare(rising[left], rising[right]) == (left - right).sign()
}

test "zero has no sign" {
  expect compare(each("0", "-0", "-00"), each("0", "-0", "000")) == 0
}

fn written(number: Int, zeros: Size) -> Text {
  "{if number < 0 { "-" } else { "" }}{"0".repeat(zeros)}{number.abs()}"
}

test "leading zeros make no difference" (left: i32, right: i32) {
  expect compare(written(left, each(0, 1, 30)), written(right, each(0, 2)))
    == (Int(left) - right).sign()
}
