// Replays each node's state changes, and records which parts of the rule the node matched at each
// position.
part proofs/matches

import ./column { Column }
import ./comparison { Comparison, meets_link }
import ./events { Assignment, Event }
import ./meaning {
  agree, assigned, can_play, changed, is_link_of, is_state_after, meets_part, value_after,
}
import ./rule { Link, Rule, State }
import ./track { Stretch, Track }

// Gives each list of shared values a number of its own.
type Numbering { numbers: Map<List<Text>, Size> = Map() }
  claim every index, entry in @numbers.entry_list() { entry.value == index }

spec fn Numbering.lists(self) -> [List<Text>] { @numbers.keys() }

fn Numbering.number(edit self, values: List<Text>) -> Size {
  claim result < @lists().size and @lists()[result] == values
  claim (old self).lists().is_prefix_of(@lists())

  @numbers.get_or_insert(values, @numbers.size)
}

pub type Matches {
  pub readonly rule: Rule,
  pub readonly events: ProofOnly<List<List<Event>>>,  // by node
  pub readonly tracks: List<List<Track>>,             // by node and part
  comparisons: List<Comparison>,
  states: List<State>,
  numbering: Numbering = Numbering {},
}
  claim @states.size == @events.size and @tracks.size == @events.size
  claim every node, state in @states { is_state_after(state, @events[node]) }
  claim every node, tracks in @tracks {
    tracks.size == @rule.parts.size and every part, track in tracks {
      is_track_of(track, @rule, part, @events[node], @numbering.lists())
    }
  }

  claim every each in @comparisons {
    is_link_of(@rule, each.link) and each.records(@rule, @events)
  }
  claim every link: Link {
    if is_link_of(@rule, link) {
      any each in @comparisons { each.link == link }
    }
  }

  // No key after a `first.` changes within a stretch of the first part.
  claim every each in @comparisons {
    every node, tracks in @tracks { tracks.size > 0 and is_steady(each.right[node], tracks[0]) }
  }

spec fn is_steady(column: Column, track: Track) -> Bool {
  every at, each in track.stretches {
    if each is some(stretch) { column.value(at) == column.value(stretch.since) }
  }
}

// The node that plays the first part, and a stretch that it's held to.
pub data Pin { node: Size, stretch: Stretch }

// True if the track has a stretch exactly where the node can play the part, with its shared values.
spec fn is_track_of(
  track: Track,
  rule: Rule,
  part: Int,
  log: [Event],
  lists: [List<Text>],
) -> Bool {
  track.stretches.size == log.size + 1 and every at, stretch in track.stretches {
    describes(stretch?.shared, rule, part, log[..at], lists)
  }
}

spec fn describes(
  shared: Size?,
  rule: Rule,
  part: Int,
  events: [Event],
  lists: [List<Text>],
) -> Bool {
  number = shared else return not can_play(rule, part, events)
  can_play(rule, part, events) and number < lists.size and has_values(rule, events, lists[number])
}

spec fn has_values(rule: Rule, events: [Event], values: [Text]) -> Bool {
  values.size == rule.same.size
    and every index, key in rule.same { value_after(events, key) == values[index] }
}

pub fn Matches.new(take rule: Rule, node_count: Size) -> Matches {
  claim result.rule == rule and result.events.size == node_count
  claim every log in result.events { log.is_empty() }

  tracks = List.filled(node_count, List.filled(rule.parts.size, Track.new()))
  spec events = range_list(0, node_count).map(_ => List<Event>())
  comparisons = rule.links().map(link => Comparison.new(link, node_count))
  Matches {
    rule,
    events: proof_only(events),
    tracks,
    comparisons,
    states: List.filled(node_count, State()),
  }
}

pub fn Matches.at(self, node: Size, part: Size, position: Size) -> Stretch? {
  @tracks[node][part].stretches[position]
}

// `at` for claims, which need a value for any arguments.
pub spec fn Matches.stretch(self, node: Int, part: Int, position: Int) -> Stretch? {
  tracks = try @tracks.get(node)
  track = try tracks.get(part)
  try track.stretches.get(position)
}

// False if the node has reached the position, the pin's stretch has begun, and with those values
// the node doesn't meet the part.
pub spec fn Matches.may_meet(self, node: Int, part: Int, position: Int, pin: Pin) -> Bool {
  log = @events.get(node) else return true
  first = @events.get(pin.node) else return true
  if 0 <= position <= log.size and pin.stretch.since <= first.size {
    meets_part(@rule, part, log[..position], first[..pin.stretch.since])
  }
}

// True if a node that matches its part also meets the part's `first.` conditions.
pub fn Matches.meets_links(self, node: Size, part: Size, position: Size, pin: Pin) -> Bool {
  claim if @stretch(node, part, position) is not none {
    result == @may_meet(node, part, position, pin)
  } by {
    if @events.get(pin.node) is some(first) and pin.stretch.since <= first.size {
      links_decide(@rule, part, @events[node][..position], first[..pin.stretch.since])
    }
  }

  @comparisons.all(each => {
    each.link.part != part or each.is_met(node, position, pin.node, pin.stretch.since)
  })
}

// Skips some of the positions at which the node can't play the part beside the pinned one.
pub fn Matches.next_to_try(self, node: Size, part: Size, after: Size, pin: Pin) -> Size {
  claim node < @events.size and after < result <= @events[node].size + 1
  claim every at in after + 1..result {
    @stretch(node, part, at)?.shared != pin.stretch.shared or not @may_meet(node, part, at, pin)
  }

  var next = @tracks[node][part].next_with(pin.stretch.shared, after)
  for each in @comparisons {
    if each.link.part == part {
      next = max(next, each.next_to_try(node, after, pin.node, pin.stretch.since))
    }
  }

  next
}

pub fn Matches.add(edit self, node: Size, event: Event) {
  claim @rule == old @rule
  claim every each, log in old @events {
    every part: Size {
      every at in 0..=log.size {
        @stretch(each, part, at) == (old self).stretch(each, part, at)
      }
    }
  }

  claim @events == (old @events).with_item_at(node, (old @events)[node] + [event])

  apply(edit @states[node], event)
  for edit comparison in @comparisons { comparison.push(@rule, node, @states[node]) }
  spec log = @events[node]
  extend_all(
    edit @tracks[node],
    edit @numbering,
    @rule,
    @states[node],
    event,
    proof_only(log),
    @comparisons,
    node,
  )
  @events = proof_only(@events.with_item_at(node, log + [event]))
}

// Adds the event's position to a node's tracks. `state` is the one after the event.
fn extend_all(
  edit tracks: List<Track>,
  edit numbering: Numbering,
  rule: Rule,
  state: State,
  event: Event,
  log: ProofOnly<List<Event>>,
  comparisons: [Comparison],
  node: Size,
) {
  proved require is_state_after(state, log + [event])
  proved require every part, track in tracks {
    is_track_of(track, rule, part, log, numbering.lists())
  }

  claim every part, track in old tracks {
    part < tracks.size and track.stretches.is_prefix_of(tracks[part].stretches)
  }

  claim tracks.size == (old tracks).size and (old numbering).lists().is_prefix_of(numbering.lists())
  claim every part, track in tracks {
    is_track_of(track, rule, part, log + [event], numbering.lists())
  }

  claim every each in comparisons {
    if tracks.size > 0
        and each.right.get(node) is some(column)
        and column.size() == log.size + 2
        and is_steady(column, (old tracks)[0]) {
      is_steady(column, tracks[0])
    }
  }

  for part in 0..tracks.size {
    invariant tracks.size == (old tracks).size
      and (old numbering).lists().is_prefix_of(numbering.lists())
    invariant every later in part..tracks.size { identical(tracks[later], (old tracks)[later]) }
    invariant every each in comparisons {
      if tracks.size > 0
          and each.right.get(node) is some(column)
          and column.size() == log.size + 2
          and is_steady(column, (old tracks)[0]) {
        is_steady(column, tracks[0])
      }
    }

    // A message changes no state, so the track can repeat its last position.
    prove if event is :send(_) | :receive(_, _) {
      every key: Text { value_after(log + [event], key) == value_after(log, key) }
    }

    shared = match event {
      :start(_) | :set(_) => rule.match_part(part, state).map(values => numbering.number(values))
      :send(_) | :receive(_, _) => tracks[part].last()?.shared
    }

    prove describes(shared, rule, part, log + [event], numbering.lists())
    tracks[part].push(shared, comparisons.any(each => each.has_changed(node, part)))
    prove every at in 0..=log.size { (log + [event])[..at] == log[..at] }
    prove is_track_of(tracks[part], rule, part, log + [event], numbering.lists())
  }
}

fn apply(edit state: State, event: Event) {
  claim every key: Text { state.get(key) == changed(event, key, (old state).get(key)) }

  match event {
    :start(assignments) => {
      state.clear()
      assign(edit state, assignments)
    }
    :set(assignments) => assign(edit state, assignments)
    :send(_) | :receive(_, _) => {}
  }
}

fn assign(edit state: State, assignments: [Assignment]) {
  claim every key: Text {
    state.get(key) == assigned(assignments, key, (old state).get(key))
  }

  for assignment in assignments { state[assignment.key] = assignment.value }
}
