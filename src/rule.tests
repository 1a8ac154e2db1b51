import ./events

const names: List<Text> = ["a", "b", "c"]

fn casts_of(text: Str) -> List<Cast> { parse(text, [], names).casts(names.size) }

fn state(pairs: [(Text, Text)]) -> State { Map.of_pairs(pairs) }

test "a part has conditions, and may name its node" {
  expect parse("b: role=leader at=x:1&role!=leader", [], names).parts == [
    Part {
      node: 1,
      conditions: [
        Condition { key: "role", sign: :equal, right: :value("leader") },
        Condition { key: "at", sign: :equal, right: :value("x:1") },
      ],
    },
    Part {
      node: none,
      conditions: [Condition { key: "role", sign: :unequal, right: :value("leader") }],
    },
  ]
}

test "a rule that could never match is refused" {
  expect parse(each("", "x=1 &", "x=1 && x=1", "a:"), [], names) fails :empty_part
  expect parse(each("leader", "=1", "!=1", "x==1", "x=1,y=2"), [], names) fails :bad_condition(_)
  expect parse("d: x=1", [], names) fails :unknown_node("d")
  expect parse(each("a: x=1 & a: x=2", "x=1 & x=1 & x=1 & x=1"), [], names) fails :too_few_nodes
}

test "a condition is split at its `=`, or else at its first `<` or `>`" {
  for (word, key, sign, value) in [
    ("x<1", "x", Sign.less, "1"),
    ("x<=-1", "x", :at_most, "-1"),
    ("x>007", "x", :greater, "007"),
    ("a->b>=3", "a->b", :at_least, "3"),
    ("a->b=up", "a->b", :equal, "up"),
    ("leader=<nil>", "leader", :equal, "<nil>"),
    ("leader!=<nil>", "leader", :unequal, "<nil>"),
    ("x=>3", "x", :equal, ">3"),
    ("x!!=", "x!", :unequal, ""),
  ] {
    expect parse_condition(word) == Condition { key, sign, right: :value(value) }
  }
}

test "a comparison needs a key and a whole number" {
  expect parse(each("<1", "<=1", ">1", ">=1", "x<==1"), [], names) fails :bad_condition(_)
  expect parse(
    each("x<", "x>=y", "x>+1", "x<1.5", "x<=-", "x>>1", "1<x<5", "a->b>3"),
    [],
    names,
  ) fails :not_a_number(_)
}

test "`first.` counts at the start of a right side, and needs a key" {
  sign = each(Sign.all)
  key = each("y", "7", "first.y", "a->b")
  expect parse_condition("first.x{sign.symbol}first.{key}")
    == Condition { key: "first.x", sign, right: :first(key) }
  expect parse_condition("x{sign.symbol}first.") fails :no_first_key(_)
  expect parse_condition("{sign.symbol}first.y") fails :bad_condition(_)
  for value in ["first", "First.y", "a.first.y"] {
    expect parse_condition("x={value}").right == :value(value)
  }
}

test "a colon after a comparison doesn't make it a node's name" {
  expect parse(each("x>first.a:b", " x>1 a:b=2"), [], names).parts[0].node is none
  expect parse(each("b:x>1", " b : x>first.a:b"), [], names).parts[0].node == 1
  expect parse(each("x>1: y>2", "x>1:y=2"), [], ["a", "x>1"]).parts[0].node == 1
  expect parse(each("d:x>1", "d>1:x=1"), [], names) fails :unknown_node(_)
}

test "a log can set every key of a rule that's accepted, unless it quotes a restart" (word: Text) {
  key = each("", "term") + each("", " ", "\t", "=", "!", "-") + each("", word, `"@start"`)
  (text, same): (Text, List<Text>) = each(("x=1", [key]), ("{key}=1", []))
  rule = parse(text, same, names) catch _ { return }
  for used in rule.same + rule.parts.flat_map(part => part.conditions.map(each => each.key)) {
    line = "@set {used}=1"
    if has_quoted_restart(used) {
      expect events.parse(line) fails :in_quotes
    } else {
      expect events.parse(line) == :set([events.Assignment { key: used, value: "1" }])
    }
  }
}

// Every other piece is inside quotes, unless it's the last.
fn has_quoted_restart(key: Str) -> Bool {
  pieces = key.split('"').list()
  for index, piece in pieces[..pieces.size - 1] {
    if index % 2 == 1 and piece.ends_with("@start") { return true }
  }

  false
}

test "each part is played by a different node" {
  expect casts_of("x=1 & x=1") == [[0, 1], [0, 2], [1, 2]]
  expect casts_of("x=1 & x=2") == [[0, 1], [0, 2], [1, 0], [1, 2], [2, 0], [2, 1]]
  expect casts_of("x=1 & b: x=1") == [[0, 1], [2, 1]]
}

test "with a `first.` in any part, either node of two equal parts may be the first" {
  expect casts_of("x>first.y & x>first.y").size == 6
  expect casts_of("x=1 & x=1 & y>first.y").size == 6
  expect casts_of("x=1 & y>first.y & y>first.y") == [[0, 1, 2], [1, 0, 2], [2, 0, 1]]
}

test "a node matches a part only if it has set every key" {
  rule = parse("role=leader & role!=leader", ["term"], names)
  expect rule.match_part(0, state([("role", "leader"), ("term", "2")])) == ["2"]
  expect rule.match_part(1, state([("role", "leader"), ("term", "2")])) is none
  expect rule.match_part(1, state([("role", "follower"), ("term", "3")])) == ["3"]
  expect rule.match_part(0, state([("role", "leader")])) is none
  expect rule.match_part(1, state([("term", "2")])) is none
}

test "while nodes may join, a rule can have more parts than nodes, but can't name one twice" {
  expect parse_for_at_least("x=1 & a: x=1 & x=2", [], ["a"]).casts(1) == []
  expect parse_for_at_least("a: x=1 & x=1 & a: x=2", [], ["a"]) fails :too_few_nodes
}
