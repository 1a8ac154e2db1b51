import ./events
import ./rule

test "a cut is refused unless it's consistent, and its nodes match and agree" {
  forbidden = rule.parse("role=leader & role=leader", ["term", "zone"], ["a", "b"])
  var history = History.new(2), matches = Matches.new(forbidden, 2)
  for (node, line) in [
    (0, "@start role=leader term=1 zone=11"),
    (0, "@send m1"),
    (1, "@start role=leader term=11 zone=1"),
    (1, "@recv m1 from a"),
    (1, "@set term=1 zone=11"),
    (1, "@start term=1 zone=11"),
  ] {
    event = events.parse(line) else panic("each line has an event")
    matches.add(Size(node), event)
    match event {
      :start(_) | :set(_) => history.add_local(Size(node))
      :send(id) => expect history.add_send(Size(node), id)
      :receive(id, _) => expect history.add_receipt(Size(node), id, 0)
    }
  }

  cut: List<Size> = [Size(each(0..=2)), Size(each(0..=4))]
  expect (check([0, 1], cut, history, matches) is not none) == (cut == [2, 3])
}
