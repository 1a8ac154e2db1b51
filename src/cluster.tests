import random
import ./model
import ./rule

fn two_leaders(logs: [Str]) -> Cluster {
  names = model.names[..logs.size]
  var cluster = Cluster.new(rule.parse("role=leader & role=leader", [], names), names)
  for node, log in logs { cluster.feed(node, log) }
  cluster
}

fn places(problems: [Problem]) -> List<(Size, Size)> {
  problems.map(problem => (problem.node, problem.line_number))
}

test "a receipt that's read before its sending waits for it" {
  var cluster = two_leaders(["@start role=leader\n", "@start\n@recv m1 from a\n@set role=leader\n"])
  expect cluster.find() is none
  expect places(cluster.loose_ends()) == [(1, 2)]

  var resigned = copy cluster
  resigned.feed(0, "@set role=follower\n@send m1\n")
  expect resigned.find() is none and resigned.loose_ends() == []

  cluster.feed(0, "@send m1\n@set role=follower\n")
  expect cluster.find()?.witness.cut == [2, 3]
}

test "receipts that each come before the other's sending are never used" {
  log = "@start\n@recv m from NODE\n@send m\n@set role=leader\n"
  var cluster = two_leaders([log.replace("NODE", "b"), log.replace("NODE", "a")])
  expect cluster.find() is none and places(cluster.loose_ends()) == [(0, 2), (1, 2)]
}

test "a log is stalled if it waits on one that was abandoned, or on itself" {
  var cluster = two_leaders([
    "@start\n@recv m from b\n@send m\n@oops\n",
    "@start\n",
    "@start\n@recv lost from a\n",
    "@start\n@recv m from d\n@send m\n",
  ])
  expect cluster.find() is none and cluster.stalled() == [3]
  cluster.feed(1, "@send m\n")
  expect cluster.find() is none and cluster.stalled() == [0, 2, 3]
}

test "half a line doesn't count" {
  var cluster = two_leaders(["@start role=leader\n", "@start\n@set role=leader"])
  expect cluster.find() is none and places(cluster.loose_ends()) == [(1, 2)]
  cluster.feed(1, "-elect\n")
  expect cluster.find() is none and cluster.loose_ends() == []
}

test "a log with no events is a loose end" {
  expect places(two_leaders(["", "hello\n"]).loose_ends()) == [(0, 1), (1, 2)]
}

test "a log counts up to its first bad line, and no further" {
  bad = each("@recieve m from a", "@recv m from z")
  leader = "@start role=leader\n"
  var after = two_leaders([leader, "@start\nhello\n@send m\n{bad}\n@set role=leader\n"])
  expect after.find() is none and after.is_abandoned(1)
  expect places(after.take_problems()) == [(1, 4)] and after.take_problems() == []

  var before = two_leaders([leader, "@start\n@send m\n@set role=leader\n{bad}\n"])
  expect before.find()?.witness.cut == [1, 3]
}

test "an id that's reused after a restart doesn't make up a witness" {
  var cluster = two_leaders([
    "@start role=leader\n@send m1\n@start\n@send m1\n",
    "@start\n@recv m1 from a\n@set role=leader\n",
  ])
  expect cluster.find() fails ReusedId { name: "a", line_number: 4, id: "m1" }
}

test "a log that has lost its beginning isn't used" {
  var cluster = two_leaders(["@start role=leader\n", "@set role=leader\n"])
  expect cluster.find() is none and places(cluster.take_problems()) == [(1, 1)]
}

test "lines are numbered with the node's other output, and zeros are dropped" {
  cluster = two_leaders(["booting\n\n\0\0@start\n", ""])
  expect cluster.line_at(0, 0) is none
  expect cluster.line_at(0, 1) == Line { number: 3, end: 18, text: "@start".bytes }
}

// A timestamp, any bytes that may be in a prefix, both or neither, and perhaps a space.
fn random_prefix(edit rng: random.Rng) -> List<u8> {
  time = if rng.below(2) == 0 { "10:{rng.below(60).zero_pad(2)}" } else { "" }
  var bytes = List<u8>()
  for _ in 0..rng.below(4) { bytes.push(u8(rng.below(256))) }
  bytes.retain(byte => byte is not '@' | '"' | '\n')
  concat([time, bytes, if rng.below(2) == 0 { " " } else { "" }])
}

test "timestamps, other prefixes, and where the writes were split, have no effect" (seed: Int) {
  var rng = random.new(seed), cluster = two_leaders(["", "", ""])
  logs = model.random_logs(edit rng, 3)
  expected = model.first_witness(model.two_leaders, logs)?.cut
  var unread = List.filled(3, List<u8>())
  for node, log in logs {
    for line in log {
      unread[node].extend(concat([random_prefix(edit rng), "{line.text()}\n"]))
    }
  }

  while unread.any(bytes => not bytes.is_empty()) {
    node = Size(rng.below(3))
    size = min(rng.below(80), unread[node].size)
    cluster.feed(node, unread[node][..size])
    unread[node].remove_range(0, size)
    if cluster.find() is some(finding) and finding.is_first() {
      expect finding.witness.cut == expected
    }
  }

  expect cluster.find()?.witness.cut == expected
  expect cluster.loose_ends() == [] and cluster.take_problems() == []
}

fn grow(take cluster: Cluster, names: [Text]) -> Cluster {
  forbidden = rule.parse("role=leader & role=leader", [], model.names)
  Cluster.grown(cluster, forbidden, names)
}

test "a receipt from a node that may yet join waits for it" {
  var cluster = grow(two_leaders(["", ""]), ["a", "b"])
  cluster.feed(0, "@start\n@recv m from c\n@set role=leader\n")
  cluster.feed(1, "@start role=leader\n")
  expect cluster.find(may_grow: true) is none
  expect cluster.stalled() == [] and cluster.take_problems() == []
  expect cluster.loose_ends()
    == [Problem { node: 0, line_number: 2, reason: "the sender c has no log" }]

  var joined = grow(cluster, ["a", "b", "c"])
  joined.feed(2, "@start\n@send m\n")
  expect joined.find(may_grow: true)?.witness.cut == [3, 1, 2]

  expect cluster.find(may_grow: false) is none and places(cluster.take_problems()) == [(0, 2)]
}

test "a log keeps its bad line when another node joins ahead of it" {
  var cluster = grow(two_leaders(["@start role=leader\n@oops\n", ""]), ["0", "a", "b"])
  cluster.feed(0, "@start role=leader\n")
  expect cluster.find()?.witness.cut == [1, 1, 0]
  expect cluster.stalled() == [1] and places(cluster.take_problems()) == [(1, 2)]
}

test "when each node joins has no effect" (seed: Int) {
  var rng = random.new(seed)
  logs = model.random_logs(edit rng, 4)
  var unread = logs.map(log => log.map(line => "{line.text()}\n").join(""))
  var cluster = Cluster.new(rule.parse("role=leader & role=leader", [], model.names), [])
  while unread.any(text => not text.is_empty()) {
    node = Size(rng.below(4))
    name = model.names[node]
    if not cluster.names().has(name) {
      cluster = grow(cluster, (cluster.names() + [name]).sorted())
    }

    size = min(rng.below(80), unread[node].size)
    cluster.feed(cluster.names().find(name) else panic("it has joined"), unread[node][..size])
    unread[node] = unread[node][size..]
    _ = cluster.find(may_grow: true)
  }

  expect cluster.find()?.witness.cut == model.first_witness(model.two_leaders, logs)?.cut
  expect cluster.is_fully_checked() and cluster.take_problems() == []
}

fn with_quotes(edit rng: random.Rng, count: Size) -> Text {
  fillers = ["", "x", "msg=", "\\", "'", "é"]
  List.filled(count + 1, 0).map(_ => fillers[rng.below(fillers.size)]).join("\"")
}

test "an event in quotes is a bad line, and other quotes have no effect" (seed: Int) {
  before = each(0..5)
  after = each(0..3)
  is_enclosed = before % 2 == 1 and after > 0

  var rng = random.new(seed)
  logs = model.random_logs(edit rng, 3)
  var lines = logs.map(log => log.map(line => "{line.text()}\n"))
  node = Size(rng.below(3))
  at = Size(rng.below(logs[node].size))
  prefix = with_quotes(edit rng, before) + " ".repeat(rng.below(2))
  lines[node][at] = "{prefix}{logs[node][at].text()} note={with_quotes(edit rng, after)}\n"

  var cluster = two_leaders(["", "", ""])
  for index, log in lines { cluster.feed(index, log.join("")) }
  cut = cluster.find()?.witness.cut
  if is_enclosed {
    problem = Problem { node, line_number: at + 1, reason: "the event is in quotes" }
    expect cluster.take_problems() == [problem] and cluster.is_abandoned(node)
  } else {
    expect cut == model.first_witness(model.two_leaders, logs)?.cut
    expect cluster.loose_ends() == [] and cluster.take_problems() == []
  }
}
