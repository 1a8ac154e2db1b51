// What stands between the two sides of a condition.
import ./meaning
import ./numbers

pub table Sign | symbol: Str | is_numeric: Bool {
  equal        | "="         | false
  unequal      | "!="        | false
  less         | "<"         | true
  at_most      | "<="        | true
  greater      | ">"         | true
  at_least     | ">="        | true
}

pub fn Sign.holds(self, left: Text, right: Text) -> Bool {
  claim result == meaning.compares(left, self, right)

  match self {
    :equal => left == right
    :unequal => left != right
    :less => numbers.compare(left, right) is some(order) and order < 0
    :at_most => numbers.compare(left, right) is some(order) and order <= 0
    :greater => numbers.compare(left, right) is some(order) and order > 0
    :at_least => numbers.compare(left, right) is some(order) and order >= 0
  }
}

// False of a value that fails the sign whatever is on its other side.
pub fn Sign.can_compare(self, value: Text) -> Bool {
  claim result == meaning.is_comparable(self, value)

  not @is_numeric or numbers.is_whole(value)
}
