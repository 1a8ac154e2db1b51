// Logs that several tests use, and what the program prints for them.

pub const start_leader = "@start role=leader\n"
pub const start_follower = "@start role=follower\n"
pub const set_leader = "@set role=leader\n"
pub const elected_in_term_1 = "@start role=follower term=0\n@set role=leader term=1\n"
pub const elected_after_m1 = "@start role=follower\n@recv m1 from a\n@set role=leader\n"

pub const elected_with_prefix =
  "INFO:root:@start role=follower\nINFO:root:@set role=leader term=1\n"

// By the clocks, a resigns five seconds before b takes over.
pub const log_a = """
  10:00:00 @start role=follower
  10:00:01 @set role=leader term=1
  10:00:02 @send m1 heartbeat
  10:00:03 @set role=follower
  10:00:04 @send m2 resign

  """

pub const log_b = """
  10:00:00 @start role=follower
  10:00:07 timed out
  10:00:07 @recv m1 from c
  10:00:08 @set role=leader term=2

  """

// c votes for b when it has heard of the heartbeat, or else of the resignation.
pub fn log_c(heard: Str) -> Text {
  "10:00:00 @start role=follower\n10:00:05 @recv {heard} from a\n10:00:06 @send m1 vote\n"
}

pub const witness = """
  Witness: a and b could have been in the forbidden states together.
    a:2  entered  10:00:01 @set role=leader term=1
    a:3  reached  10:00:02 @send m1 heartbeat
    b:4  entered  10:00:08 @set role=leader term=2
    c:3  reached  10:00:06 @send m1 vote

  """

pub const all_clear = "No witness.\n"
pub const partly_checked = "No witness in the part of the logs that could be checked.\n"

// The witness of a's first line, and of b's `@set role=leader`.
pub fn led_at(line_number: Int) -> Text {
  place = "b:{line_number}"
  """
    Witness: a and b could have been in the forbidden states together.
      {"a:1".pad_end(place.size)}  entered  @start role=leader
      {place}  entered  @set role=leader

    """
}

pub fn in_quotes(place: Str) -> Text {
  "both-led: unchecked from {place}: the event is in quotes\n"
}

pub fn unsure(node: Str) -> Text {
  "Unsure: lines may be missing from {node}'s log, so this witness may be false.\n"
}
