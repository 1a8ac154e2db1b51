// The forbidden combination, such as `role=leader & role=leader`. Each part describes a different
// node.
import ./events { Event }
import ./meaning
import ./numbers
import ./signs { Sign }

// What a node has set since it last started.
pub type State = Map<Text, Text>

// `first` stands for a key's value on the node that plays the rule's first part.
pub type Operand = value(Text) | first(key: Text)

pub data Condition { key: Text, sign: Sign, right: Operand }

// A condition whose right side is a `first.`, and the part that it's in.
pub data Link { part: Size, key: Text, sign: Sign, first_key: Text }

// A part with no node of its own may be played by any node.
pub data Part { node: Size?, conditions: List<Condition> } where conditions.size > 0

// The nodes also have to agree on the value of each key in `same`.
pub data Rule { parts: List<Part>, same: List<Text> }

// A key that a rule needs some log to set, to this value if there is one.
pub data Need { key: Text, value: Text? }

// The node that plays each part.
pub type Cast = List<Size>

pub type BadRule =
  | empty_part
  | bad_condition(Text)
  | not_a_number(Text)
  | no_first_key(Text)
  | unknown_node(Text)
  | too_few_nodes
  | bad_key(Text)

// A log could set a key with a comma in it, but `--same term,zone` is surely meant as two.
const not_in_keys = ascii_set("=,")

const angle_brackets = ascii_set("<>")

pub BadRule is Shown {
  fn text(self) -> Text {
    match self {
      :empty_part => "--forbid: each part needs a KEY=VALUE or a KEY!=VALUE"
      :bad_condition(word) => "--forbid: expected KEY=VALUE or KEY!=VALUE, but found {word}"
      :not_a_number(word) => "--forbid: expected a whole number or first.KEY on the right of {word}"
      :no_first_key(word) => "--forbid: expected a key at the end of {word}"
      :unknown_node(name) => "--forbid: {name} isn't one of the nodes"
      :too_few_nodes => "--forbid: each part needs a node of its own"
      :bad_key(key) => "--same: expected one key, but found \"{key}\""
    }
  }
}

pub fn parse(text: Str, same: [Text], names: [Text]) -> Rule {
  rule = parse_wording(text, same, names)
  rule.check_playable(names.size)
  rule
}

// The same for nodes that others may join, so it's no mistake if there are too few for the parts.
pub fn parse_for_at_least(text: Str, same: [Text], names: [Text]) -> Rule {
  rule = parse_wording(text, same, names)
  rule.check_playable(max(names.size, rule.parts.size))
  rule
}

fn parse_wording(text: Str, same: [Text], names: [Text]) -> Rule {
  for key in same {
    if key.is_empty() or key.bytes.any(byte => byte.is_space() or not_in_keys.has(byte)) {
      fail BadRule.bad_key(key)
    }
  }

  Rule { parts: text.split('&').list().map(part => parse_part(part, names)), same }
}

fn Rule.check_playable(self, node_count: Size) {
  if @casts(node_count).is_empty() { fail BadRule.too_few_nodes }
}

fn parse_part(text: Str, names: [Text]) -> Part {
  var node: Size? = none, rest = text
  if text.cut(':') is (label, some(after)) and is_label(label, text, names) {
    name = label.trim()
    node = names.find_where(each => each == name) else fail BadRule.unknown_node(name)
    rest = after
  }

  conditions = rest.words().list().map(word => parse_condition(word))
  if conditions.is_empty() { fail BadRule.empty_part }
  Part { node, conditions }
}

// False if what's before a part's first `:` has a sign, as in `at=x:1` or `x>first.a:b`. A node's
// name may have a `<` or a `>` too.
fn is_label(label: Str, part: Str, names: [Text]) -> Bool {
  if label.has('=') { return false }
  is_comparison =
    label.find_in(angle_brackets) is not none and part.words().first()?.has('=') == false
  not is_comparison or names.any(name => name == label.trim())
}

fn parse_condition(word: Str) -> Condition {
  (key, sign, value) = cut_at_sign(word) else fail BadRule.bad_condition(word)

  // `role==leader` would be a rule that silently never matches.
  if key.is_empty() or value.has('=') { fail BadRule.bad_condition(word) }
  if value.strip_prefix("first.") is some(first_key) {
    if first_key.is_empty() { fail BadRule.no_first_key(word) }
    return Condition { key, sign, right: :first(first_key) }
  }

  if sign.is_numeric and not numbers.is_whole(value) { fail BadRule.not_a_number(word) }
  Condition { key, sign, right: :value(value) }
}

// An `=` outranks a `<` or a `>`, which may be part of a key or a value, as in `leader=<nil>`.
fn cut_at_sign(word: Str) -> (Str, Sign, Str)? {
  at = try (word.find('=') else word.find_in(angle_brackets))
  before = word[..at + 1]
  sign = try Sign.all.filter(each => before.ends_with(each.symbol)).max_by(each => each.symbol.size)
  (before.trim_suffix(sign.symbol), sign, word[at + 1..])
}

// A key that isn't set meets no condition, not even `!=`. Only the first part's node has both sides
// of a `first.` condition, so of another node this asks only that its own side can be compared.
fn Condition.may_be_met(self, state: State, is_first: Bool) -> Bool {
  left = state.get(@key) else return false
  match @right {
    :value(right) => @sign.holds(left, right)
    :first(key) if is_first => state.get(key) is some(right) and @sign.holds(left, right)
    :first(_) => @sign.can_compare(left)
  }
}

// True if every key after a `first.` has a value that can be compared.
fn Rule.has_first_keys(self, state: State) -> Bool {
  @parts.all(part => part.conditions.all(condition => {
    :first(key) = condition.right else return true
    state.get(key) is some(value) and condition.sign.can_compare(value)
  }))
}

// If a node in this state can play the part, returns the values that the others have to share.
pub fn Rule.match_part(self, part: Size, state: State) -> List<Text>? {
  claim every log: [Event] {
    if meaning.is_state_after(state, log) {
      (result is not none) == meaning.can_play(self, part, log)
    }
  }

  claim if result is some(values) {
    values.size == @same.size and every index, key in @same { state.get(key) == values[index] }
  }

  is_first = part == 0
  if not @parts[part].conditions.all(each => each.may_be_met(state, is_first)) { return none }
  if is_first and not @has_first_keys(state) { return none }
  var values = List<Text>()
  for key in @same { values.push(try state.get(key)) }
  values
}

pub fn Rule.links(self) -> List<Link> {
  claim every link: Link { result.has(link) == meaning.is_link_of(self, link) }

  var links = List<Link>()
  for index, part in @parts {
    links.append(part.conditions.filter_map(condition => condition.as_link(index)))
  }

  links
}

fn Condition.as_link(self, part: Size) -> Link? {
  :first(first_key) = @right else return none
  Link { part, key: @key, sign: @sign, first_key }
}

// Returns each need once, in the order of the rule's text and then of the shared keys.
pub fn Rule.needs(self) -> List<Need> {
  claim every need: Need { result.has(need) == meaning.is_needed(self, need) }

  var needs = List<Need>()
  for part in @parts {
    for condition in part.conditions {
      needs.push_unique(Need { key: condition.key, value: none })
      match condition.right {
        :value(value) => if condition.sign is :equal {
          needs.push_unique(Need { key: condition.key, value })
        }
        :first(key) => needs.push_unique(Need { key, value: none })
      }
    }
  }

  for key in @same { needs.push_unique(Need { key, value: none }) }
  needs
}

// Returns each key that's compared as a number once, in the order of the rule's text.
pub fn Rule.numeric_keys(self) -> List<Text> {
  claim every key: Text { result.has(key) == meaning.is_compared_as_number(self, key) }

  var keys = List<Text>()
  for part in @parts {
    for condition in part.conditions {
      if not condition.sign.is_numeric { continue }
      keys.push_unique(condition.key)
      if condition.right is :first(key) { keys.push_unique(key) }
    }
  }

  keys
}

// True if the rule does no more than list values that keys have or don't have.
pub fn Rule.is_spelled_out(self) -> Bool {
  @same.is_empty() and @numeric_keys().is_empty() and not @has_links()
}

// The keys that the rule reads on the node that plays a part, in order and once each.
pub fn Rule.keys_of(self, part: Size) -> List<Text> {
  var keys = @parts[part].conditions.map(condition => condition.key) + @same
  if part == 0 { keys.append(@links().map(link => link.first_key)) }
  keys.sort()
  keys.dedup()
  keys
}

// True if swapping the nodes of two parts can't change whether a moment is forbidden. A `first.`
// sets the first part apart even from an equal one.
pub fn Rule.are_alike(self, earlier: Size, later: Size) -> Bool {
  @parts[earlier] == @parts[later] and (earlier > 0 or not @has_links())
}

fn Rule.has_links(self) -> Bool {
  @parts.any(part => part.conditions.any(condition => condition.right is :first(_)))
}

// True if the nodes of parts that are alike are in rising order.
pub spec fn Rule.is_rising(self, nodes: [Size]) -> Bool {
  nodes.size <= @parts.size and every part, node in nodes {
    every earlier in 0..part {
      if @are_alike(earlier, part) { nodes[earlier] <= node }
    }
  }
}

spec fn Rule.is_kept(self, node_count: Int, nodes: [Size]) -> Bool {
  meaning.can_begin_cast(self, node_count, nodes) and @is_rising(nodes)
}

// Returns every way to give the parts to different nodes. Of those that only swap the nodes of
// parts that are alike, it keeps the one that has them in rising order.
pub fn Rule.casts(self, node_count: Size) -> List<Cast> {
  claim every cast: Cast {
    result.has(cast) == (meaning.is_cast(self, node_count, cast) and @is_rising(cast))
  }

  var casts: List<Cast> = [[]]
  for index in 0..@parts.size {
    invariant every cast: Cast {
      casts.has(cast) == (cast.size == index and @is_kept(node_count, cast))
    }

    casts = @lengthen(casts, index, node_count)
  }

  casts
}

fn Rule.lengthen(self, casts: [Cast], part: Size, node_count: Size) -> List<Cast> {
  claim every cast: Cast {
    result.has(cast)
      == (cast.last() is some(node)
        and node < node_count
        and casts.has(cast[..cast.size - 1])
        and @can_add(cast[..cast.size - 1], part, node))
  }

  var longer = List<Cast>()
  for cast in casts {
    for node in 0..node_count {
      if @can_add(cast, part, node) { longer.push(cast + [node]) }
    }
  }

  longer
}

fn Rule.can_add(self, cast: Cast, part: Size, node: Size) -> Bool {
  if @parts[part].node is some(named) and named != node { return false }
  for earlier, other in cast {
    if other == node or (other > node and @are_alike(earlier, part)) { return false }
  }

  true
}
