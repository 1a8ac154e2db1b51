import random
import ./events
import ./model { two_leaders }
import ./rule

fn detector_for(forbidden: model.Rule, node_count: Size = 3) -> Detector {
  names = model.names[..node_count]
  Detector.new(rule.parse(forbidden.text, forbidden.same, names), names)
}

fn Detector.add_line(edit self, node: Size, line: Str) -> Bool {
  @add(node, events.parse(line) else panic("each line has an event"))
}

fn Detector.log(edit self, node: Size, lines: [Str]) {
  for line in lines { expect @add_line(node, line) }
}

test "a witness isn't certain while a slow log could give an earlier one" {
  var detector = detector_for(two_leaders)
  detector.log(0, ["@start role=leader"])
  detector.log(1, ["@start", "@set x=1", "@set role=leader"])
  some(finding) = detector.find() else panic("a and b both lead")
  expect finding.witness.cut == [1, 3, 0] and finding.awaited == [2]

  var overtaken = copy detector
  overtaken.log(2, ["@start role=leader"])
  expect overtaken.find() is some(first) and first.witness.cut == [1, 0, 1] and first.awaited == []

  detector.log(2, ["@start", "@set x=1", "@set x=2"])
  expect detector.find() == Finding { witness: finding.witness, awaited: [] }
}

test "a term that comes round again after a restart is still the same term" {
  var detector = detector_for(model.Rule { ..two_leaders, same: ["term"] })
  detector.log(0, ["@start role=leader term=1"])
  detector.log(1, ["@start role=leader term=2", "@set term=3"])
  expect detector.find() is none
  detector.log(1, ["@start role=leader term=1"])
  expect detector.find()?.witness.cut == [1, 3, 0]
}

test "a search that skips far ahead in a log still heeds the receipts on the way" {
  var detector = detector_for(model.Rule { ..two_leaders, same: ["term"] })
  gap = each(0..40)
  is_handed_over = each(false, true)
  detector.log(0, ["@start role=leader term=1", "@send early", "@set role=follower", "@send late"])
  detector.log(1, ["@start role=leader term=2"])
  for at in 0..40 {
    message = if is_handed_over { "late" } else { "early" }
    detector.log(1, [if at == gap { "@recv {message} from a" } else { "@set x=1" }])
  }

  detector.log(1, ["@set term=1"])
  if is_handed_over {
    expect detector.find() is none
  } else {
    expect detector.find()?.witness.cut == [2, 42, 0]
  }
}

test "one late line may give very many witnesses, in either order" {
  var detector = detector_for(model.Rule { text: "a: commit>0 & b: last<first.commit" }, 2)
  detector.log(1, ["@start last=999999"])
  for commit in 1..=300_000 { detector.log(0, ["@set commit={commit}"]) }

  // Each look reverses the waiting leads. If checking each witness took time for all of its events,
  // this would exceed the test's time limit.
  for _ in 0..each(1, 2) { expect detector.find() is none }
  detector.log(1, ["@set last=6"])
  expect detector.find()?.witness.cut == [7, 2]
}

test "a message that can't be matched to one sending is refused" {
  var detector = detector_for(two_leaders)
  detector.log(0, ["@start", "@send m1", "@start"])
  expect detector.add_line(0, "@send m1") fails :sent_twice("m1")
  expect detector.add_line(0, "@recv m1 from d") fails :unknown_sender("d")
}

test "of two casts at one moment, the witness names the one whose nodes come first" {
  var detector = detector_for(model.Rule { text: "role=leader & role=voter" })
  detector.log(2, ["@start", "@send m1"])
  detector.log(1, ["@start", "@send m1", "@recv m1 from c"])
  detector.log(2, ["@recv m1 from b"])
  detector.log(1, ["@set role=voter", "@send m2"])
  detector.log(2, ["@set role=voter", "@send m2"])
  detector.log(0, ["@start", "@recv m2 from c", "@recv m2 from b", "@set role=leader"])
  expect detector.find() is some(found)
    and found.witness.cut == [4, 5, 5]
    and found.witness.cast == [0, 1]
}

fn expect_same(finding: Finding?, expected: model.Witness?) {
  expect finding?.witness.cut == expected?.cut and finding?.witness.cast == expected?.cast
}

// Adds the events in a random order, with some logs far slower than others. Returns true if the
// run has a witness.
fn check_against_model(forbidden: model.Rule, node_count: Size, edit rng: random.Rng) -> Bool {
  var detector = detector_for(forbidden, node_count), added = List.filled(node_count, 0)
  logs = model.random_logs(edit rng, node_count, forbidden.values)
  expected = model.first_witness(forbidden, logs)
  while added.sum() < logs.sum(log => log.size) {
    node = Size(rng.below(node_count))
    for _ in 0..rng.below(12) {
      line = logs[node].get(added[node]) else break
      if detector.add_line(node, line.text()) { added[node] += 1 }
    }

    if detector.find() is some(finding) and finding.is_first() { expect_same(finding, expected) }
  }

  expect_same(detector.find(), expected)
  expected is not none
}

test "the first witness is the model's, whatever order the events come in" (seed: Int) {
  var rng = random.new(seed)
  _ = check_against_model(each(model.chosen_rules), 3, edit rng)
}

test "the first witness is the model's, for any rule and one to five nodes" (seed: Int) {
  var rng = random.new(seed)
  node_count = Size(each(1..=5))
  forbidden = model.random_rule(edit rng, node_count)
  _ = check_against_model(forbidden, node_count, edit rng)
}

test "the first witness is the model's, for any rule that compares" (seed: Int) {
  var rng = random.new(seed)
  node_count = Size(each(1..=5))
  forbidden = model.comparing_rule(edit rng, node_count)
  _ = check_against_model(forbidden, node_count, edit rng)
}

test "the model's rules with a `first.` have both verdicts for every number of parts" {
  var verdicts = Set<(Int, Bool)>()
  for seed in 0..200 {
    var rng = random.new(seed)
    forbidden = model.comparing_rule(edit rng, 4)
    if not forbidden.text.contains("first.") { continue }
    verdicts.add((forbidden.text.count("&"), check_against_model(forbidden, 4, edit rng)))
  }

  expect verdicts.size == 8
}

test "the model's runs have both verdicts for every chosen rule" {
  forbidden = each(model.chosen_rules)
  var with_witness = 0
  for seed in 0..200 {
    var rng = random.new(seed)
    if check_against_model(forbidden, 3, edit rng) { with_witness += 1 }
  }

  expect 10 <= with_witness <= 190
}

test "the model's runs have both verdicts for every size of cluster and number of shared keys" {
  node_count = Size(each(1..=5))
  var verdicts = Set<(Int, Bool)>()
  for seed in 0..100 {
    var rng = random.new(seed)
    forbidden = model.random_rule(edit rng, node_count)
    verdicts.add((forbidden.same.size, check_against_model(forbidden, node_count, edit rng)))
  }

  expect verdicts.size == 8
}
