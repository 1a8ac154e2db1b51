// Why the tracks and the comparisons together say whether a moment is forbidden.
part of matches

// For a node that can play a part, only the part's links are left to ask about.
proof fn links_decide(rule: Rule, part: Size, events: [Event], first: [Event]) {
  require can_play(rule, part, events)
  claim meets_part(rule, part, events, first) == every link: Link {
    if is_link_of(rule, link) and link.part == part { meets_link(link, events, first) }
  }

  prove every condition in rule.parts[part].conditions {
    if condition.right is :first(first_key) {
      link = Link { part, key: condition.key, sign: condition.sign, first_key }
      is_link_of(rule, link)
        and meets_link(link, events, first) == meaning.meets(condition, events, first)
    }
  }
}

// The beginning of a stretch of the first part can stand for any of its positions.
proof fn beginning_stands_for(
  matches: Matches,
  pin: Pin,
  position: Int,
  part: Size,
  events: [Event],
) {
  require matches.stretch(pin.node, 0, position) == pin.stretch and part < matches.rule.parts.size
  claim pin.node < matches.events.size
    and pin.stretch.since <= position <= matches.events[pin.node].size
  claim meets_part(matches.rule, part, events, matches.events[pin.node][..position])
    == meets_part(matches.rule, part, events, matches.events[pin.node][..pin.stretch.since])

  log = matches.events[pin.node]
  prove every condition in matches.rule.parts[part].conditions {
    if condition.right is :first(key) {
      value_after(log[..position], key) == value_after(log[..pin.stretch.since], key)
    }
  } by {
    if condition.right is :first(first_key) {
      link = Link { part, key: condition.key, sign: condition.sign, first_key }
      prove is_link_of(matches.rule, link)
    }
  }
}

pub proof fn forbidden_alike(matches: Matches, cast: [Size], cut: [Size]) {
  require cast.size > 0 and every node in cast { node < cut.size }
  claim meaning.is_forbidden(matches.rule, matches.events, cast, cut)
    == (cast.size == matches.rule.parts.size
      and matches.stretch(cast[0], 0, cut[cast[0]]) is some(stretch)
      and every part, node in cast {
        matches.stretch(node, part, cut[node])?.shared == stretch.shared
          and if part > 0 {
            matches.may_meet(node, part, cut[node], Pin { node: cast[0], stretch })
          }
      })

  rule = matches.rule
  logs = matches.events
  if meaning.is_forbidden(rule, logs, cast, cut) {
    prove every part, node in cast { can_play(rule, part, logs[node][..cut[node]]) }
  }

  if matches.stretch(cast[0], 0, cut[cast[0]]) is some(stretch) {
    pin = Pin { node: cast[0], stretch }
    prove every part, node in cast {
      if matches.stretch(node, part, cut[node]) is not none {
        matches.may_meet(node, part, cut[node], pin)
          == meets_part(rule, part, logs[node][..cut[node]], logs[cast[0]][..cut[cast[0]]])
      }
    } by {
      beginning_stands_for(matches, pin, cut[cast[0]], part, logs[node][..cut[node]])
    }
  }
}
