import ./events
import ./rule

type Fixture { history: History, matches: Matches }

// Nodes 0 and 1 are the ones that have to lead.
fn both_lead() -> Search { Search.new([Want { part: 0 }, Want { part: 0 }, none]) }

fn Fixture.new() -> Fixture {
  Fixture { history: History.new(3), matches: Matches.new(rule.parse("leads=yes", [], ["a"]), 3) }
}

fn Fixture.log(edit self, node: Size, lines: [Str]) {
  for line in lines {
    event = events.parse(line) else panic("each line has an event")
    match event {
      :start(_) | :set(_) => @history.add_local(node)
      :send(id) => expect @history.add_send(node, id)
      :receive(id, sender) => expect @history.add_receipt(node, id, Size(sender[0] - 'a'))
    }

    @matches.add(node, event)
  }
}

fn Fixture.advance(self, edit search: Search) -> List<Size> {
  expect search.advance(@history, @matches, _ => false)
  search.awaited(@history)
}

test "states that no message orders could have coexisted" {
  var fixture = Fixture.new(), search = both_lead()
  fixture.log(0, ["@start", "@set leads=yes", "@set leads=no"])
  expect fixture.advance(edit search) == [1]
  fixture.log(1, ["@start", "@set x=1", "@set leads=yes"])
  expect fixture.advance(edit search) == [] and search.cut == [2, 3, 0]
}

test "a handover through a third node orders the two leaders" {
  var fixture = Fixture.new(), search = both_lead()
  fixture.log(0, ["@start leads=yes", "@set leads=no", "@send resign"])
  fixture.log(2, ["@start", "@recv resign from a", "@send vote"])
  fixture.log(1, ["@start", "@recv vote from c", "@set leads=yes"])
  expect fixture.advance(edit search) == [0]

  fixture.log(0, ["@set leads=yes"])
  expect fixture.advance(edit search) == [] and search.cut == [4, 3, 3]
}

test "a search can be given up" {
  var fixture = Fixture.new(), search = both_lead()
  fixture.log(0, ["@start", "@set x=1", "@set x=2"])
  expect not search.advance(fixture.history, fixture.matches, cut => cut[0] == 2)
  expect search.cut == [2, 0, 0]
}
