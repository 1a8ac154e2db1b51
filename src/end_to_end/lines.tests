// Finding the event on a line: prefixes, lines with two events, and quotes.
import server/scenarios { CommandResult, write_file }
import ../main { with_logs }
import ./helpers/commands { check, check_pair, two_leaders_of_three }
import ./helpers/samples {
  all_clear, elected_after_m1, elected_in_term_1, elected_with_prefix, in_quotes, led_at,
  partly_checked, start_follower, start_leader,
}

test "two leaders are found when a logger's prefix touches their events" with scenarios {
  with_logs(elected_with_prefix, elected_with_prefix, "", () => {
    expect check_pair() == CommandResult {
      exit_code: 1,
      stdout: """
        Witness: a and b could have been in the forbidden states together.
          a:2  entered  INFO:root:@set role=leader term=1
          b:2  entered  INFO:root:@set role=leader term=1

        """,
    }
  })
}

test "messages that touch their prefix keep two leaders apart" with scenarios {
  a = "INFO:root:@start role=leader\nINFO:root:@set role=follower\nINFO:root:@send m1\n"
  b = "INFO:root:@start role=follower\nINFO:root:@recv m1 from a\nINFO:root:@start role=leader\n"
  with_logs(a, b, "", () => { expect check_pair() == CommandResult { stdout: all_clear } })
}

test "each node may have its own prefix, which the witness shows" with scenarios {
  a = """
    [10:00]@start role=follower
    [10:01]@set role=leader
    [10:02]@send m1 heartbeat
    [10:03]@set role=follower

    """
  b = "b|@start role=follower\nb|@recv m1 from c\nb|@set role=leader\n"
  c = "10:00:00@start role=follower\n10:00:05@recv m1 from a\n10:00:06@send m1 vote\n"
  with_logs(a, b, c, () => {
    expect check(two_leaders_of_three) == CommandResult {
      exit_code: 1,
      stdout: """
        Witness: a and b could have been in the forbidden states together.
          a:2  entered  [10:01]@set role=leader
          a:3  reached  [10:02]@send m1 heartbeat
          b:3  entered  b|@set role=leader
          c:3  reached  10:00:06@send m1 vote

        """,
    }
  })
}

test "a malformed event that touches its prefix is a bad line" with scenarios {
  a = "INFO:root:@start role=follower\nINFO:root:@recv m1\nINFO:root:@set role=leader\n"
  with_logs(a, elected_with_prefix, "", () => {
    stderr = "both-led: unchecked from a:2: expected @recv ID from NODE\n"
    expect check_pair() == CommandResult { exit_code: 3, stdout: partly_checked, stderr }
  })
}

test "an address, a message's text and half a line don't make a leader" with scenarios {
  a = """
    INFO:root:@start role=follower
    INFO:root:mail ann@set.example role=leader
    INFO:root:ops@settings role=leader
    INFO:root:@send m1 to ann@set.example and @all @sender
    INFO:root:@send m2 hi@set role=leaderINFO:root:@start role=follower

    """
  with_logs(a, "INFO:root:@start role=leader\nINFO:root:@recv m1 from a\n", "", () => {
    expect check_pair() == CommandResult { stdout: all_clear }

    write_file("logs/a.log", a.replace("to ann@set.example", "relay x@set role=leader"))
    result = check_pair()
    expect result.exit_code == 3 and result.stdout == partly_checked
    expect result.stderr.contains("a:4: the line has two events")
  })
}

test "a leader on a line with two events doesn't get the all clear" with scenarios {
  (a, b, place) = each(
    (start_leader, "{start_follower}@send m1 hi@set role=leader\n\n", "b:2"),
    (start_leader, "{start_follower}hello\n@send m1 hi@start role=follower@set term=2\n", "b:3"),
    (
      "{start_leader}@set role=follower\n@send m1\n",
      """
        10:00:01 @start role=follower
        10:00:02 @send h1 ping10:00:02 @recv m1 from a

        10:00:03 @set role=leader

        """,
      "b:2",
    ),
  )
  with_logs(a, b, "", () => {
    stderr = "both-led: unchecked from {place}: the line has two events\n"
    expect check_pair() == CommandResult { exit_code: 3, stdout: partly_checked, stderr }
  })
}

test "a witness from before a line with two events still counts" with scenarios {
  with_logs(start_leader, "{start_follower}@set role=leader\n@send m1 hi@send m2 hi\n", "", () => {
    result = check_pair()
    expect result.exit_code == 1 and result.stdout == led_at(2)
  })
}

test "two leaders whose logger quotes its messages don't get the all clear" with scenarios {
  log = """
    level=INFO msg="@start role=follower"
    level=INFO msg="@set role=leader"

    """
  with_logs(log, log, "", () => {
    stderr = in_quotes("a:1") + in_quotes("b:1")
    expect check_pair() == CommandResult { exit_code: 3, stdout: partly_checked, stderr }
  })
}

test "an event in the middle of a JSON string is a bad line" with scenarios {
  a = "@start role=follower\n" + `{"level":"info","msg":"node a: @set role=leader"}` + "\n"
  with_logs(a, elected_with_prefix, "", () => {
    stderr = in_quotes("a:2")
    expect check_pair() == CommandResult { exit_code: 3, stdout: partly_checked, stderr }
  })
}

test "a restart that's alone in its quotes doesn't make up a witness" with scenarios {
  a = """
    @start role=leader
    level=INFO msg="@start"
    @send m1

    """
  with_logs(a, elected_after_m1, "", () => {
    held = "both-led: unchecked from b:2: no sending of m1 has been reached in a's log\n"
    stderr = in_quotes("a:2") + held
    expect check_pair() == CommandResult { exit_code: 3, stdout: partly_checked, stderr }
  })
}

test "a restart that's alone in its quotes outranks half a line" with scenarios {
  a = "@start role=follower\n@set role=follower" + `{"level":"info","msg":"@start"}` + "\n"
  with_logs(a, elected_in_term_1, "", () => {
    stderr = in_quotes("a:2")
    expect check_pair() == CommandResult { exit_code: 3, stdout: partly_checked, stderr }
  })
}

test "text that only looks like a restart in quotes stays plain" with scenarios {
  a = """
    @start role=leader
    mail to="ann@start.example"
    msg="@starting"
    "x" y@start"
    @send m1

    """
  with_logs(a, elected_after_m1, "", () => {
    expect check_pair() == CommandResult {
      exit_code: 1,
      stdout: """
        Witness: a and b could have been in the forbidden states together.
          a:1  entered  @start role=leader
          a:5  reached  @send m1
          b:3  entered  @set role=leader

        """,
    }
  })
}

test "quotes that don't enclose an event have no effect" with scenarios {
  a = """
    "a":@start role=follower
    "a":@send m1 say "hi@start role=follower
    "a":@set role=leader cmd="put"

    """
  with_logs(a, elected_with_prefix, "", () => {
    expect check_pair() == CommandResult {
      exit_code: 1,
      stdout: """
        Witness: a and b could have been in the forbidden states together.
          a:3  entered  "a":@set role=leader cmd="put"
          b:2  entered  INFO:root:@set role=leader term=1

        """,
    }
  })
}
