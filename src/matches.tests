import ./events
import ./rule

// Returns where the stretch at each position began, or 0 where there's none.
fn beginnings(lines: [Str], forbidden: Str = "role=leader", part: Size = 0) -> List<Size> {
  var matches = Matches.new(rule.parse(forbidden, ["term"], ["a", "b"]), 2)
  for line in lines {
    matches.add(0, events.parse(line) else panic("each line has an event"))
  }

  matches.tracks[0][part].stretches.map(stretch => stretch?.since else 0)
}

test "a stretch lasts through messages and unrelated changes" {
  lines = ["@start term=1", "@set role=leader", "@send m", "@set commit=4", "@set role=follower"]
  expect beginnings(lines) == [0, 0, 2, 2, 2, 0]
}

test "a new shared value begins a new stretch" {
  lines = ["@start role=leader term=1", "@set term=1", "@set term=2", "@set term=1"]
  expect beginnings(lines) == [0, 1, 1, 3, 4]
}

test "a restart forgets the state" {
  lines = ["@start role=leader term=1", "@start", "@set role=leader", "@set term=1"]
  expect beginnings(lines) == [0, 1, 0, 0, 4]
}

test "the assignments on one line happen at once" {
  expect beginnings(["@start role=leader term=1 role=follower"]) == [0, 0]
}

test "a change to a node's own side of a `first.` condition begins a new stretch" {
  lines = ["@start term=1 n=1 x=1 y=7", "@set n=2 x=1", "@set x=2", "@set y=07", "@send m"]
  expect beginnings(lines, "n>0 & n>0 x<first.y", 0) == [0, 1, 1, 1, 4, 4]
  expect beginnings(lines, "n>0 & n>0 x<first.y", 1) == [0, 1, 1, 3, 3, 3]
  expect beginnings(lines, "n>0 x<first.y") == [0, 1, 1, 3, 4, 4]
}
