// The format of a log's lines. An event may follow any prefix, such as a timestamp, with or without
// a space between them, and takes the rest of its line, which may have no other event.

pub data Assignment { key: Text, value: Text }

pub type Event =
  | start(List<Assignment>)
  | set(List<Assignment>)
  | send(id: Text)
  | receive(id: Text, sender: Text)

pub table Malformed | message: Str {
  unknown_event     | "expected @start, @set, @send or @recv"
  bad_state         | "expected KEY=VALUE"
  bad_send          | "expected @send ID"
  bad_receipt       | "expected @recv ID from NODE"
  not_utf8          | "the event isn't UTF-8"
  in_quotes         | "the event is in quotes"
  two_events        | "the line has two events"
}

// Returns none for a line that has no event, such as a node's other output.
pub fn parse(line: [u8]) -> Event? {
  // An event is read or refused, and never skipped as other output.
  claim if succeeds and result is none {
    every at in 0..line.size {
      not has_word_at(line, at, "@start")
        and not has_word_at(line, at, "@set")
        and not has_word_at(line, at, "@send")
        and not has_word_at(line, at, "@recv")
    }
  }

  // Nor is one skipped as part of an earlier event, unless a restart outranks them both.
  claim if succeeds {
    every at in 0..line.size {
      if is_second_event(line, at) {
        any later in at + 1..line.size { has_restart_at(line, later) }
      }
    }
  }

  // If a line's last restart is in quotes, the line is refused, whatever else is on it.
  claim every at in 0..line.size {
    if is_last_restart(line, at) and is_enclosed(line, at) { fails Malformed.in_quotes }
  }

  at = try (find_start(line) else find_event(line))
  if is_in_quotes(line, at) { fail Malformed.in_quotes }

  // A misspelt event is refused as that, whatever follows it. No @start can, since the last counts.
  is_followed = has_set_send_or_recv_after(line, at)
  if is_followed and not is_event_name_at(line, at) { fail Malformed.unknown_event }

  // Threads that print at once may leave two events on a line. Nothing says where the first ends.
  if is_followed { fail Malformed.two_events }

  words = line[at..].words().list()
  [verb, ..] = words else panic("an event begins with a word")
  operands = words[1..]
  match text_of(verb)[..] {
    "@start" => :start(operands.map(word => parse_assignment(word)))
    "@set" => {
      if operands.is_empty() { fail Malformed.bad_state }
      :set(operands.map(word => parse_assignment(word)))
    }
    "@send" => {
      [id, ..] = operands else fail Malformed.bad_send
      :send(text_of(id))
    }
    "@recv" => {
      [id, from, sender, ..] = operands else fail Malformed.bad_receipt
      if from != "from".bytes { fail Malformed.bad_receipt }
      :receive(text_of(id), text_of(sender))
    }
    else => fail Malformed.unknown_event
  }
}

spec fn has_word_at(line: [u8], at: Int, word: [u8]) -> Bool {
  end = at + word.size
  0 <= at
    and end <= line.size
    and line[at..end] == word
    and (end == line.size or line[end].is_space())
}

spec fn has_event_at(line: [u8], at: Int) -> Bool {
  has_word_at(line, at, "@start")
    or has_word_at(line, at, "@set")
    or has_word_at(line, at, "@send")
    or has_word_at(line, at, "@recv")
}

spec fn is_second_event(line: [u8], at: Int) -> Bool {
  has_event_at(line, at)
    and not has_word_at(line, at, "@start")
    and any earlier in 0..at { has_event_at(line, earlier) }
}

spec fn is_enclosed(line: [u8], at: Int) -> Bool {
  0 <= at <= line.size and line[..at].count(byte => byte == '"') % 2 == 1 and line[at..].has('"')
}

spec fn has_restart_at(line: [u8], at: Int) -> Bool {
  has_word_at(line, at, "@start") or is_enclosed(line, at) and line[at..].starts_with(`@start"`)
}

spec fn is_last_restart(line: [u8], at: Int) -> Bool {
  has_restart_at(line, at) and every later in at + 1..line.size { not has_restart_at(line, later) }
}

// A node that's killed may leave half a line, to which its next run adds a @start. So the last
// @start counts wherever it is, even in the middle of a word, and what's before it is dropped.
// It needs no operands, so a closing quote can end it as well as white space.
fn find_start(line: [u8]) -> Size? {
  claim every at in 0..line.size {
    if has_restart_at(line, at) { result is some(found) and at <= found }
  }

  claim if result is some(found) { found < line.size and has_restart_at(line, found) }

  var last: Size? = none, is_quoted = false
  for at, byte in line {
    invariant is_quoted == (line[..at].count(each => each == '"') % 2 == 1)
    invariant every earlier in 0..at {
      if has_restart_at(line, earlier) { last is some(found) and earlier <= found }
    }

    if byte == '"' { is_quoted = not is_quoted }
    if byte != '@' { continue }
    if is_word_at(line, at, "@start") or is_quoted and line[at..].starts_with(`@start"`) {
      last = at
    }
  }

  last
}

// Any word that starts with @ and a letter counts, so that a misspelt event is refused. Inside a
// word only an event's exact name does, so that an address stays plain text.
fn find_event(line: [u8]) -> Size? {
  claim every at in 0..line.size {
    if is_set_send_or_recv_at(line, at) { result is some(found) and found <= at }
  }

  for at, byte in line {
    if byte != '@' { continue }
    begins_word = at == 0 or line[at - 1].is_space()
    if begins_word and line.get(at + 1) is some(next) and next.is_letter() { return at }
    if is_set_send_or_recv_at(line, at) { return at }
  }

  none
}

fn has_set_send_or_recv_after(line: [u8], first: Size) -> Bool {
  claim result == any at in first + 1..line.size { is_set_send_or_recv_at(line, at) }

  for at in first + 1..line.size {
    if line[at] == '@' and is_set_send_or_recv_at(line, at) { return true }
  }

  false
}

fn is_event_name_at(line: [u8], at: Size) -> Bool {
  is_word_at(line, at, "@start") or is_set_send_or_recv_at(line, at)
}

// @start has rules of its own, which are in `find_start`.
fn is_set_send_or_recv_at(line: [u8], at: Size) -> Bool {
  is_word_at(line, at, "@set") or is_word_at(line, at, "@send") or is_word_at(line, at, "@recv")
}

fn is_word_at(line: [u8], at: Size, word: [u8]) -> Bool {
  claim result == has_word_at(line, at, word)

  line[at..].strip_prefix(word) is some(rest) and (rest.is_empty() or rest[0].is_space())
}

// Such an event can't be read, since the closing quote would become part of a value or an id.
fn is_in_quotes(line: [u8], at: Size) -> Bool {
  line[at..].has('"') and line[..at].count(byte => byte == '"') % 2 == 1
}

fn parse_assignment(word: [u8]) -> Assignment {
  (key, some(value)) = word.cut('=') else fail Malformed.bad_state
  if key.is_empty() { fail Malformed.bad_state }
  Assignment { key: text_of(key), value: text_of(value) }
}

fn text_of(word: [u8]) -> Str { word.utf8() else fail Malformed.not_utf8 }
