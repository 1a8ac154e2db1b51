// Generated runs of a cluster, and a slow model of the verdict that tries every cut. The model
// calls nothing of the program's.
import random

pub const names: List<Text> = ["a", "b", "c"]

pub type Line = start | set(key: Text, value: Text) | send(id: Int) | receive(id: Int, sender: Size)

pub fn Line.text(self) -> Text {
  match self {
    :start => "@start"
    :set(key, value) => "@set {key}={value}"
    :send(id) => "@send m{id}"
    :receive(id, sender) => "@recv m{id} from {names[sender]}"
  }
}

// Plays a run in which messages are lost, reordered and duplicated, and returns each node's log.
pub fn random_logs(edit rng: random.Rng) -> List<List<Line>> {
  var logs = List<List<Line>>.filled(names.size, [:start]), receipts = List<Line>()
  for _ in 0..rng.below(45) {
    node = Size(rng.below(names.size))
    edit log = logs[node]
    match rng.below(20) {
      0 => log.push(:start)
      1..=3 => log.push(:set("role", "leader"))
      4..=5 => log.push(:set("role", "follower"))
      6..=9 => log.push(:set("term", "{rng.below(2)}"))
      10..=13 => {
        id = log.count(line => line is :send(_))
        log.push(:send(id))
        receipts.push(:receive(id, node))
      }
      else => if rng.choice(receipts.last_items(3)) is some(receipt) { log.push(receipt) }
    }
  }

  logs
}

pub table Case    | rule: Str                                  | has_same_term: Bool {
  one_leader      | "role=leader term=1"                       | false
  two_leaders     | "role=leader & role=leader"                | false
  two_in_a_term   | "role=leader & role=leader"                | true
  named_leaders   | "c: role=leader & a: role=leader"          | true
  leader_and_not  | "role!=leader & role=leader"               | true
  three_in_a_term | "role=leader & role=leader & role!=nobody" | true
}

fn value_at(log: [Line], position: Size, key: Str) -> Text? {
  for line in reverse log[..position] {
    if line is :start { return none }
    if line is :set(set_key, value) and set_key == key { return value }
  }

  none
}

fn is_forbidden(case: Case, roles: [Text?], terms: [Text?]) -> Bool {
  for x in 0..3 {
    for y in 0..3 {
      if x == y or roles[x] != "leader" { continue }
      z = 3 - x - y
      agree = terms[x] is not none and terms[x] == terms[y]
      holds = match case {
        :one_leader => terms[x] == "1"
        :two_leaders => roles[y] == "leader"
        :two_in_a_term => roles[y] == "leader" and agree
        :named_leaders => roles[y] == "leader" and agree and z == 1
        :leader_and_not => roles[y] == "follower" and agree
        :three_in_a_term => {
          roles[y] == "leader" and roles[z] is not none and agree and terms[z] == terms[x]
        }
      }

      if holds { return true }
    }
  }

  false
}

fn is_consistent(logs: [List<Line>], cut: [Size]) -> Bool {
  for node, log in logs {
    for line in log[..cut[node]] {
      if line is :receive(id, sender) and not logs[sender][..cut[sender]].has(:send(id)) {
        return false
      }
    }
  }

  true
}

// The consistent, forbidden cut with the fewest events, and of those the lowest.
pub fn first_witness(case: Case, logs: [List<Line>]) -> List<Size>? {
  var best: List<Size>? = none
  for a in 0..=logs[0].size {
    for b in 0..=logs[1].size {
      for c in 0..=logs[2].size {
        cut: List<Size> = [a, b, c]
        if best is some(earlier) and earlier.sum() <= cut.sum() { continue }
        if not is_consistent(logs, cut) { continue }
        roles = List.filled_by(3, node => value_at(logs[node], cut[node], "role"))
        terms = List.filled_by(3, node => value_at(logs[node], cut[node], "term"))
        if is_forbidden(case, roles, terms) { best = cut }
      }
    }
  }

  best
}
