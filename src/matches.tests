import ./events
import ./rule

// Returns where the stretch at each position began, or 0 where there's none.
fn beginnings(lines: [Str]) -> List<Size> {
  var matches = Matches.new(rule.parse("role=leader", ["term"], ["a"]), 1)
  for line in lines {
    matches.add(0, events.parse(line) else panic("each line has an event"))
  }

  matches.tracks[0][0].stretches.map(stretch => stretch?.since else 0)
}

test "a stretch lasts through messages and unrelated changes" {
  lines = ["@start term=1", "@set role=leader", "@send m", "@set commit=4", "@set role=follower"]
  expect beginnings(lines) == [0, 0, 2, 2, 2, 0]
}

test "a new shared value begins a new stretch" {
  lines = ["@start role=leader term=1", "@set term=1", "@set term=2", "@set term=1"]
  expect beginnings(lines) == [0, 1, 1, 3, 4]
}

test "a restart forgets the state" {
  lines = ["@start role=leader term=1", "@start", "@set role=leader", "@set term=1"]
  expect beginnings(lines) == [0, 1, 0, 0, 4]
}

test "the assignments on one line happen at once" {
  expect beginnings(["@start role=leader term=1 role=follower"]) == [0, 0]
}
