fn assign(key: Str, value: Str) -> Assignment { Assignment { key, value } }

test "each kind of event" {
  expect parse("@start") == :start([])
  expect parse("@start role=follower") == :start([assign("role", "follower")])
  expect parse("@set role=leader  vote=") == :set([assign("role", "leader"), assign("vote", "")])
  expect parse("@send m1") == :send("m1")
  expect parse("@recv m1 from a\r") == :receive("m1", "a")
}

test "a message may be followed by anything" {
  expect parse("@send m1 hello @bob") == :send("m1")
  expect parse(concat(["@recv m1 from a ", [0xff]])) == :receive("m1", "a")
}

test "other output isn't an event" {
  expect parse(each("", "ready", "mail ann@set.example", "listening @ 9000", "@", "@@x")) is none
  expect parse(each("ops@settings x=1", "x@sned m1", "x@send: m1", "x@recv2 m1 from a")) is none
}

test "a line with two events is refused, whichever they are and however they're joined" {
  first = each("@start", "@start x=1", "@set x=1", "@send m1", "@send m1 hi", "@recv m1 from a")
  second = each("@set x=2", "@send m2", "@recv m2 from a", "@set", "@send\t", "@recv\r")
  gap = if first == "@start" { " " } else { each("", " ", "10:00:02 ", "INFO:root:") }
  expect parse("{each("", "x")}{first}{gap}{second}") fails :two_events
}

test "the first event takes the rest of its line, unless a @start follows" {
  rest = each("", "to ann@set.example", "@all @sender", "@recv: m2", "@Set x=1")
  expect parse("{each("", "x", "a@b.c:")}@send m1 {rest}") == :send("m1")
  expect parse("@send m1 hi@set x=1@start") == :start([])
  expect parse("@bob x@send m1") fails :unknown_event
  expect parse("x@send m1 x@start x=1 x@start") == :start([])
}

test "a mistyped event is refused, and not skipped" {
  expect parse(each("@recieve m1 from a", "@started")) fails :unknown_event
  expect parse(each("@set", "@@set", "@set leader", "@set =x", "@start now")) fails :bad_state
  expect parse("@send") fails :bad_send
  expect parse(each("@recv m1", "@recv m1 from", "@recv m1 to a")) fails :bad_receipt
  expect parse(concat(["@send ", [0xff]])) fails :not_utf8
}

test "a misspelt event is reported as that if another follows, even if it isn't UTF-8" {
  misspelt = concat(["@s", [0xff]])
  expect parse(misspelt) fails :not_utf8
  expect parse(concat([misspelt, " @set x=1"])) fails :unknown_event
}

test "only the event that counts is refused for being in quotes" {
  expect parse(each(`"@send m1"`, `msg="a: @start"`, `@send m1 "x @start x=1"`)) fails :in_quotes
  expect parse(`@send m1 "@set x=1"`) fails :two_events
  expect parse(`"@set x=1" @start`) == :start([])
  expect parse(each(`msg="ann@set.example"`, `msg="@set"`)) is none
  expect parse(`msg="@start"`) fails :in_quotes
}

test "half a line from a killed node is dropped at its restart" {
  torn = "10:00 @start role=leader"
  restart = each("@start term=1", "10:01 @start term=1")
  expect parse("{torn[..each(0..=torn.size)]}{restart}") == :start([assign("term", "1")])
}

type Outcome = parsed(Event?) | refused(Malformed)

fn outcome(line: [u8]) -> Outcome {
  Outcome.parsed(parse(line)) catch e { :refused(e) }
}

test "what comes before an event has no effect" (prefix: List<u8>) {
  line = each(
    "@start",
    "@set role=leader",
    "@send m1",
    "@recv m1 from a",
    "ready",
    "@start now",
    "@set",
    "@send\t",
    "@recv m1\r",
    "@send m1 x@set role=leader",
  )
  gap = each(" ", "", "root@host:")
  expect outcome(concat([prefix.filter(byte => byte != '@'), gap, line])) == outcome(line)
}

// Text that may surround a restart: quotes, an event that it outranks, and words that only look
// like one.
table Filler | text: Str {
  quote      | `"`
  space      | " "
  address    | "ann@start.example"
  longer     | "x@starting"
  torn       | "@set role=lea"
  restarted  | "@start role=leader "
}

test "a @start before a closing quote is refused, and before an opening one is plain text" (
  before: List<Filler>,
  after: List<Filler>,
) {
  opening = before.map(filler => filler.text).join("")
  closing = after.filter(filler => filler is not :restarted).map(filler => filler.text).join("")
  line = "{opening}x@start\"{closing}"
  if before.count(filler => filler is :quote) % 2 == 1 {
    expect outcome(line) == :refused(:in_quotes)
  } else {
    as_text = outcome("{opening}x@other\"{closing}")
    expect "{outcome(line)}" == "{as_text}".replace("@other", "@start")
  }
}

test "any bytes are parsed or refused" (verb: u8, rest: List<u8>) {
  verbs = ["", "@start ", "@set ", "@send ", "@recv "]
  _ = parse(concat([verbs[verb % 5], rest])) catch _ { none }
}
