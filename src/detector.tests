import random
import ./events
import ./model { Case, names }
import ./rule

fn detector_for(case: Case) -> Detector {
  same: List<Text> = if case.has_same_term { ["term"] } else { [] }
  Detector.new(rule.parse(case.rule, same, names), names)
}

fn Detector.add_line(edit self, node: Size, line: Str) -> Bool {
  @add(node, events.parse(line) else panic("each line has an event"))
}

fn Detector.log(edit self, node: Size, lines: [Str]) {
  for line in lines { expect @add_line(node, line) }
}

test "a witness isn't certain while a slow log could give an earlier one" {
  var detector = detector_for(:two_leaders)
  detector.log(0, ["@start role=leader"])
  detector.log(1, ["@start", "@set x=1", "@set role=leader"])
  some(finding) = detector.find() else panic("a and b both lead")
  expect finding.witness.cut == [1, 3, 0] and finding.awaited == [2]

  var overtaken = copy detector
  overtaken.log(2, ["@start role=leader"])
  expect overtaken.find() is some(first) and first.witness.cut == [1, 0, 1] and first.awaited == []

  detector.log(2, ["@start", "@set x=1", "@set x=2"])
  expect detector.find() == Finding { witness: finding.witness, awaited: [] }
}

test "a term that comes round again after a restart is still the same term" {
  var detector = detector_for(:two_in_a_term)
  detector.log(0, ["@start role=leader term=1"])
  detector.log(1, ["@start role=leader term=2", "@set term=3"])
  expect detector.find() is none
  detector.log(1, ["@start role=leader term=1"])
  expect detector.find()?.witness.cut == [1, 3, 0]
}

test "a message that can't be matched to one sending is refused" {
  var detector = detector_for(:two_leaders)
  detector.log(0, ["@start", "@send m1", "@start"])
  expect detector.add_line(0, "@send m1") fails :sent_twice("m1")
  expect detector.add_line(0, "@recv m1 from d") fails :unknown_sender("d")
}

// Adds the events in a random order, with some logs far slower than others.
fn check_against_model(case: Case, seed: Int) -> Bool {
  var rng = random.new(seed), detector = detector_for(case), added = [0, 0, 0]
  logs = model.random_logs(edit rng)
  expected = model.first_witness(case, logs)
  while added.sum() < logs.sum(log => log.size) {
    node = Size(rng.below(3))
    for _ in 0..rng.below(12) {
      line = logs[node].get(added[node]) else break
      if detector.add_line(node, line.text()) { added[node] += 1 }
    }

    if detector.find() is some(finding) and finding.is_first() {
      expect finding.witness.cut == expected
    }
  }

  expect detector.find()?.witness.cut == expected
  expected is not none
}

test "the first witness is the model's, whatever order the events come in" (case: Case, seed: Int) {
  _ = check_against_model(case, seed)
}

test "the model's runs have both verdicts for every rule" {
  case = each(Case.all)
  var with_witness = 0
  for seed in 0..200 {
    if check_against_model(case, seed) { with_witness += 1 }
  }

  expect 10 <= with_witness <= 190
}
