// Generated runs of a cluster, generated rules, and a slow model of the verdict that tries every
// cut and every cast. The model calls nothing of the program's.
import random

pub const names: List<Text> = ["a", "b", "c", "d", "e"]

// The model tries every cut, so a larger cluster gets a shorter run.
const most_events_by_node_count = [0, 30, 45, 45, 28, 20]

pub type Pairs = List<(Text, Text)>
pub type Line = start(Pairs) | set(Pairs) | send(id: Int) | receive(id: Int, sender: Size)

pub fn Line.text(self) -> Text {
  match self {
    :start(pairs) => "@start{pairs_text(pairs)}"
    :set(pairs) => "@set{pairs_text(pairs)}"
    :send(id) => "@send m{id}"
    :receive(id, sender) => "@recv m{id} from {names[sender]}"
  }
}

fn pairs_text(pairs: Pairs) -> Text { pairs.map(((key, value)) => " {key}={value}").join("") }

// With these values, a term and a zone would be mixed up if they were compared as one text.
const few_values: List<Text> = ["1", "11"]

// These sort differently as numbers and as text, and two aren't numbers.
const many_values: List<Text> = ["-10", "-2", "-0", "0", "1", "1", "01", "2", "2", "10", "3,", ""]

fn random_pair(edit rng: random.Rng, values: [Text]) -> (Text, Text) {
  match rng.below(11) {
    0..=2 => ("role", "leader")
    3..=4 => ("role", "follower")
    5..=7 => ("term", values[rng.below(values.size)])
    else => ("zone", values[rng.below(values.size)])
  }
}

fn random_pairs(edit rng: random.Rng, count: Size, values: [Text]) -> Pairs {
  var pairs = Pairs()
  for _ in 0..count { pairs.push(random_pair(edit rng, values)) }
  pairs
}

// Plays a run in which messages are lost, reordered and duplicated, and returns each node's log.
pub fn random_logs(
  edit rng: random.Rng,
  node_count: Size,
  values: [Text] = few_values,
) -> List<List<Line>> {
  var logs = List<List<Line>>(), receipts = List<Line>()
  for _ in 0..node_count {
    logs.push([:start(random_pairs(edit rng, rng.below(4), values))])
  }

  // Comparisons need many keys to be set at once.
  if values != few_values {
    for edit log in logs { log.push(:set(random_pairs(edit rng, 6, values))) }
  }

  for _ in 0..rng.below(most_events_by_node_count[node_count]) {
    node = Size(rng.below(node_count))
    edit log = logs[node]
    match rng.below(20) {
      0 => log.push(:start(random_pairs(edit rng, rng.below(4), values)))
      1..=9 => log.push(:set(random_pairs(edit rng, 1 + rng.below(2), values)))
      10..=13 => {
        id = log.count(line => line is :send(_))
        log.push(:send(id))
        receipts.push(:receive(id, node))
      }
      else => if rng.choice(receipts.last_items(3)) is some(receipt) { log.push(receipt) }
    }
  }

  logs
}

// What's given to --forbid and --same, and the terms and zones of the runs to try it on.
pub data Rule { text: Text, same: List<Text> = [], values: List<Text> = few_values }

pub const two_leaders = Rule { text: "role=leader & role=leader" }

pub const chosen_rules: List<Rule> = [
  Rule { text: "role=leader term=1" },
  two_leaders,
  Rule { text: "role=leader & role=leader", same: ["term"] },
  Rule { text: "c: role=leader & a: role=leader", same: ["term"] },
  Rule { text: "role!=leader & role=leader", same: ["term"] },
  Rule { text: "role=leader & role=leader & role!=nobody", same: ["term"] },
  Rule { text: "role=leader & role=leader", same: ["term", "zone"] },
  Rule { text: "role=leader term>1 & zone<=0", values: many_values },
  Rule { text: "zone>0 & role=leader term>=first.term term<first.zone", values: many_values },
  Rule { text: "zone!=1 & zone!=1 zone!=first.zone", same: ["term"], values: many_values },
  Rule { text: "term>first.zone & term>first.zone", values: many_values },
  Rule { text: "role=leader & role=leader & term=first.zone", values: many_values },
]

const plain_conditions: List<Text> = [
  "role=leader",
  "role=leader",
  "role!=leader",
  "role!=nobody",
  "term!=1",
  "role=leader zone=1",
]

// A rule that spells its values out.
pub fn random_rule(edit rng: random.Rng, node_count: Size) -> Rule {
  rule_from(edit rng, node_count, plain_conditions)
}

const signs: List<Text> = ["!=", "<=", ">=", "=", "<", ">"]

fn pick(edit rng: random.Rng, choices: [Text]) -> Text { choices[rng.below(choices.size)] }

fn random_comparison(edit rng: random.Rng) -> Text {
  key = pick(edit rng, ["term", "zone"])
  sign = pick(edit rng, signs)
  number = pick(edit rng, ["-2", "0", "01", "2"])
  key + sign + pick(edit rng, [number, "first.term", "first.zone"])
}

// It has few conditions to choose from, so that parts are often equal.
pub fn comparing_rule(edit rng: random.Rng, node_count: Size) -> Rule {
  var conditions: List<Text> = [pick(edit rng, plain_conditions), random_comparison(edit rng)]
  conditions.push("{pick(edit rng, conditions)} {random_comparison(edit rng)}")
  rule = rule_from(edit rng, node_count, conditions)

  // A first part that compares a key with itself mostly can't be met, so few of those are kept.
  first_part = conditions_in(rule.text.cut('&').0)
  if first_part.any(each => each.first_key() == each.key) and rng.below(4) > 0 {
    return comparing_rule(edit rng, node_count)
  }

  Rule { text: rule.text, same: rule.same.first_items(rng.below(3)), values: many_values }
}

// Up to four parts, some of which name their nodes, and up to three keys to share.
fn rule_from(edit rng: random.Rng, node_count: Size, conditions: [Text]) -> Rule {
  var unnamed = copy names[..node_count], parts = List<Text>()
  rng.shuffle(edit unnamed)
  for part in 0..min(node_count, [1, 2, 2, 2, 3, 3, 4][rng.below(7)]) {
    label = if rng.below(5) == 0 { "{unnamed[part]}: " } else { "" }
    parts.push(label + conditions[rng.below(conditions.size)])
  }

  var keys: List<Text> = ["term", "zone", "role"]
  rng.shuffle(edit keys)
  Rule { text: parts.join(" & "), same: keys[..[0, 0, 1, 1, 2, 2, 3][rng.below(7)]] }
}

// Makes a few slips in the spelling of a rule's keys and values.
pub fn misspelt(edit rng: random.Rng, rule: Rule) -> Rule {
  Rule {
    ..rule,
    text: rule.text.words().list().map(word => misspell(edit rng, word)).join(" "),
    same: rule.same.map(key => misspell(edit rng, key)),
  }
}

fn misspell(edit rng: random.Rng, word: Str) -> Text {
  slips = [("role", "Role"), ("leader", "Leader"), ("term", "trem"), ("zone", "zon"), ("=1", "=")]
  (right, wrong) = slips[rng.below(slips.size)]
  word.replace(right, wrong)
}

fn value_after(lines: [Line], key: Str) -> Text? {
  for line in reverse lines {
    if line is :start(pairs) | :set(pairs)
        and pairs.last_where(pair => pair.0 == key) is some(pair) {
      return pair.1
    }

    if line is :start(_) { return none }
  }

  none
}

data Condition { key: Text, sign: Text, right: Text }

fn conditions_in(text: Str) -> List<Condition> {
  text.words().filter_map(word => {
    sign = try signs.first_where(each => word.contains(each))
    (key, right) = word.cut_text(sign)
    Condition { key, sign, right: try right }
  })
}

fn Condition.is_numeric(self) -> Bool { @sign != "=" and @sign != "!=" }

fn Condition.first_key(self) -> Text? { @right.strip_prefix("first.") }

fn Condition.keys(self) -> List<Text> {
  if @first_key() is some(other) { [@key, other] } else { [@key] }
}

// `first` has the lines of the node that plays the first part.
fn Condition.is_met(self, lines: [Line], first: [Line]) -> Bool {
  left = value_after(lines, @key) else return false
  right = if @first_key() is some(key) { value_after(first, key) else return false } else { @right }
  if not @is_numeric() { return (left == right) == (@sign == "=") }
  (some(a), some(b)) = (left.to_int(), right.to_int()) else return false
  @sign.contains(if a < b { "<" } else if a > b { ">" } else { "=" })
}

// The keys that count for a part's node whatever its own conditions are.
fn common_keys(rule: Rule, part: Size) -> List<Text> {
  if part > 0 { return rule.same }
  conditions_in(rule.text).filter_map(condition => condition.first_key()) + rule.same
}

// If the node meets the part's conditions that have no `first.` after these lines, returns the
// values that may not have changed since it entered its state.
fn play(rule: Rule, part: Size, node: Size, lines: [Line]) -> List<Text>? {
  text = rule.text.split('&').list()[part]
  if text.has(':') and not text.trim().starts_with("{names[node]}:") { return none }
  var values = List<Text>()
  for condition in conditions_in(text) {
    if condition.first_key() is not none {
      values.push(try value_after(lines, condition.key))
    } else if not condition.is_met(lines, []) {
      return none
    }
  }

  for key in common_keys(rule, part) { values.push(try value_after(lines, key)) }
  values
}

fn are_all_met(parts: [List<Condition>], logs: [List<Line>], cast: [Size], cut: [Size]) -> Bool {
  first = logs[cast[0]][..cut[cast[0]]]
  for part, node in cast {
    if not parts[part].all(each => each.is_met(logs[node][..cut[node]], first)) { return false }
  }

  true
}

fn is_consistent(logs: [List<Line>], cut: [Size]) -> Bool {
  for node, log in logs {
    for line in log[..cut[node]] {
      if line is :receive(id, sender) and not logs[sender][..cut[sender]].has(:send(id)) {
        return false
      }
    }
  }

  true
}

// Every list of numbers that are below these limits, from the lowest to the highest.
fn all_below(limits: [Size]) -> List<List<Size>> {
  var lists: List<List<Size>> = [[]]
  for limit in limits {
    lists = lists.flat_map(list => List.filled_by(limit, number => list + [Size(number)]))
  }

  lists
}

// `entered` has the position at which each node of the cast came into its forbidden state.
pub data Witness { cast: List<Size>, cut: List<Size>, entered: List<Size>, states: Text }

// The consistent, forbidden cut with the fewest events, and of those the lowest, with the lowest
// cast that's forbidden there.
pub fn first_witness(rule: Rule, logs: [List<Line>]) -> Witness? {
  parts = rule.text.split('&').list().map(text => conditions_in(text))
  plays = List.filled_by(parts.size, part => {
    List.filled_by(logs.size, node => {
      List.filled_by(logs[node].size + 1, at => play(rule, part, node, logs[node][..at]))
    })
  })

  casts = all_below(plays.map(_ => logs.size)).filter(cast => Set.of(cast).size == cast.size)
  for cut in all_below(logs.map(log => Size(log.size + 1))).sorted_by(cut => cut.sum()) {
    if not is_consistent(logs, cut) { continue }
    for cast in casts {
      if entries(plays, rule.same.size, cast, cut) is some(entered)
          and are_all_met(parts, logs, cast, cut) {
        return Witness { cast, cut, entered, states: states_text(rule, logs, cast, cut) }
      }
    }
  }

  none
}

// Returns none unless each node can play its part at the cut, and they agree on their last
// `same_count` values. `plays` is by part, node and position.
fn entries(
  plays: [List<List<List<Text>?>>],
  same_count: Size,
  cast: [Size],
  cut: [Size],
) -> List<Size>? {
  first = try plays[0][cast[0]][cut[cast[0]]]
  var entered = List<Size>()
  for part, node in cast {
    values = try plays[part][node][cut[node]]
    if values.last_items(same_count) != first.last_items(same_count) { return none }
    var at = cut[node]
    while plays[part][node][at - 1] == values { at -= 1 }
    entered.push(at)
  }

  entered
}

fn states_text(rule: Rule, logs: [List<Line>], cast: [Size], cut: [Size]) -> Text {
  if rule.same.is_empty() and not ["<", ">", "first."].any(form => rule.text.contains(form)) {
    return ""
  }

  var text = ""
  for part, words in rule.text.split('&').list() {
    node = cast[part]
    text.add("State: {names[node]} had")
    keys = conditions_in(words).map(each => each.key) + common_keys(rule, part)
    for key in Set.of(keys).keys().sorted() {
      text.add(" {key}={value_after(logs[node][..cut[node]], key) else panic("it's set")}")
    }

    text.add("\n")
  }

  text
}

// A log as a node writes it, with a wrong clock and other output between its events.
pub data Written { text: Text = "", events: List<(Size, Text)> = [] }  // with their line numbers

pub fn write_out(edit rng: random.Rng, log: [Line]) -> Written {
  var written = Written {}
  for line in log {
    while rng.below(3) == 0 { written.text.add(["\n", "timed out\n"][rng.below(2)]) }
    text = "10:{rng.below(60).zero_pad(2)} {line.text()}"
    written.text.add("{text}\n")
    written.events.push((written.text.count("\n"), text))
  }

  written
}

// What the program has to print for these logs.
pub fn verdict_text(first: Witness?, logs: [Written]) -> Text {
  witness = first else return "No witness.\n"
  var rows = List<(Text, Text)>(), named = List<Text>()
  for node, log in logs {
    var shown = List<(Size, Text)>()
    if witness.cast.find(node) is some(part) {
      named.push(names[node])
      shown.push((witness.entered[part], "entered"))
    }

    if witness.cut[node] == 0 {
      rows.push((names[node], "before its first event"))
    } else if shown.all(((position, _)) => position < witness.cut[node]) {
      shown.push((witness.cut[node], "reached"))
    }

    for (position, verb) in shown {
      (number, text) = log.events[position - 1]
      rows.push(("{names[node]}:{number}", "{verb}  {text}"))
    }
  }

  heading = if named is [only] {
    "{only} was in the forbidden state"
  } else {
    who = "{named[..named.size - 1].join(", ")} and {named[named.size - 1]}"
    "{who} could have been in the forbidden states together"
  }

  width = rows.map(row => row.0.size).max() else panic("there's a node")
  "Witness: {heading}.\n"
    + rows.map(row => "  {row.0.pad_end(width)}  {row.1}\n").join("")
    + witness.states
}

// What the all clear has to come with: the rule's keys and wanted values that no log sets.
pub fn unset_text(rule: Rule, logs: [List<Line>]) -> Text {
  var pairs = Pairs(), unset = List<Text>()
  for line in logs.flat_map(log => log) {
    if line is :start(set) | :set(set) { pairs.extend(set) }
  }

  for condition in conditions_in(rule.text) {
    for key in condition.keys() {
      if not pairs.any(pair => pair.0 == key) {
        unset.push_unique(key)
      } else if condition.sign == "=" and condition.first_key() is none {
        if not pairs.has((key, condition.right)) { unset.push_unique("{key}={condition.right}") }
      }
    }
  }

  for key in rule.same {
    if not pairs.any(pair => pair.0 == key) { unset.push_unique(key) }
  }

  unset.map(setting => "both-led: no log sets {setting}\n").join("")
}

// What follows that: where each key that's compared as a number is first set to something else.
pub fn non_numbers_text(rule: Rule, logs: [List<Line>], written: [Written]) -> Text {
  var warnings = List<Text>()
  for key in conditions_in(rule.text)
      .filter(each => each.is_numeric())
      .flat_map(each => each.keys()) {
    place = first_non_number(key, logs, written) else continue
    warnings.push_unique("both-led: {key} isn't a whole number at {place}\n")
  }

  warnings.join("")
}

fn first_non_number(key: Str, logs: [List<Line>], written: [Written]) -> Text? {
  for node, log in logs {
    for at, line in log {
      if line is :start(pairs) | :set(pairs)
          and pairs.any(pair => pair.0 == key and pair.1.to_int() is none) {
        return "{names[node]}:{written[node].events[at].0}"
      }
    }
  }

  none
}
