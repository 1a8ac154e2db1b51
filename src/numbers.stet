// Whole numbers of any length: an optional `-` and then digits. They're compared as they're
// written, so a long one costs no more than reading it.
import ./meaning { whole_number }

pub fn is_whole(text: [u8]) -> Bool {
  claim result == (whole_number(text) is not none)

  digits = text.strip_prefix("-") else text
  not digits.is_empty() and digits.all(byte => byte.is_digit())
}

// Returns the sign of `left - right`, or none unless both are whole numbers.
pub fn compare(left: [u8], right: [u8]) -> Int? {
  claim if whole_number(left) is some(a) and whole_number(right) is some(b) {
    result is some(order) and order == sign_of(a - b)
  } else {
    result is none
  }

  if not is_whole(left) or not is_whole(right) { return none }
  match (left.strip_prefix("-"), right.strip_prefix("-")) {
    (none, none) => compare_digits(left, right)
    (some(a), some(b)) => compare_digits(b, a)
    (some(a), none) => if is_zero(a) and is_zero(right) { 0 } else { -1 }
    (none, some(b)) => if is_zero(left) and is_zero(b) { 0 } else { 1 }
  }
}

spec fn sign_of(number: Int) -> Int {
  if number < 0 { -1 } else if number > 0 { 1 } else { 0 }
}

spec fn are_digits(bytes: [u8]) -> Bool {
  every byte in bytes { '0' <= byte <= '9' }
}

fn compare_digits(left: [u8], right: [u8]) -> Int {
  proved require are_digits(left) and are_digits(right)
  claim result == sign_of(value_of_digits(left, 10) - value_of_digits(right, 10))

  a = significant(left)
  b = significant(right)
  proof sorts_by_value(a, b)
  proof sorts_by_value(b, a)
  if a.size != b.size { return (a.size - b.size).sign() }
  if a < b { -1 } else if a == b { 0 } else { 1 }
}

fn is_zero(digits: [u8]) -> Bool {
  proved require are_digits(digits)

  compare_digits(digits, "0") == 0
}

fn significant(digits: [u8]) -> [u8] {
  proved require are_digits(digits)
  claim are_digits(result) and result.first() != '0'
  claim value_of_digits(result, 10) == value_of_digits(digits, 10)

  var rest = digits
  while rest.first() == '0' {
    proof leading_zero_adds_nothing(rest)
    rest = rest[1..]
  }

  rest
}

proof fn leading_zero_adds_nothing(digits: [u8]) {
  require digits.first() == '0'
  claim value_of_digits(digits[1..], 10) == value_of_digits(digits, 10)
}

// Without leading zeros, a shorter number is smaller, and those of one length sort as text.
proof fn sorts_by_value(a: [u8], b: [u8]) {
  require are_digits(a) and are_digits(b) and b.first() != '0'
  claim if a.size < b.size or a.size == b.size and a < b {
    value_of_digits(a, 10) < value_of_digits(b, 10)
  }

  if b.size == 0 { return }
  last = b.size - 1
  if a.size == b.size {
    if a[..last] == b[..last] { less_past(a, b, last) } else { less_before(a, b, last) }
  }

  sorts_by_value(a[..max(a.size - 1, 0)], b[..last])
}
