// Which witness finished logs give, and how it's shown.
import server/scenarios { CommandResult }
import ../main { with_logs }
import ./helpers/commands { check, two_leaders, two_leaders_of_three }
import ./helpers/samples { all_clear, log_a, log_b, log_c, start_leader, witness }

test "leaders whose times don't overlap could still have coexisted" with scenarios {
  with_logs(log_a, log_b, log_c("m1"), () => {
    expect check(two_leaders_of_three) == CommandResult { exit_code: 1, stdout: witness }
    expect check("{two_leaders} logs c b a").stdout == witness
    expect check("--same term {two_leaders_of_three}") == CommandResult { stdout: all_clear }
  })
}

test "leaders whose times overlap are cleared by a chain of messages" with scenarios {
  with_logs(log_a, log_b.replace("10:00:0", "09:59:5"), log_c("m2"), () => {
    expect check(two_leaders_of_three) == CommandResult { stdout: all_clear }
  })
}

test "a tie goes to the witness that's least far into the first log by name" with scenarios {
  with_logs(start_leader, start_leader, start_leader, () => {
    expect check(two_leaders_of_three) == CommandResult {
      exit_code: 1,
      stdout: """
        Witness: b and c could have been in the forbidden states together.
          a    before its first event
          b:1  entered  @start role=leader
          c:1  entered  @start role=leader

        """,
    }
  })
}

test "a witness of three nodes has each one's state since its last restart" with scenarios {
  a = "@start s=waiting\n@start\n@send m1\n@set s=waiting\n"
  b = "@start s=eating\n@recv m1 from a\n@set s=waiting\n"
  with_logs(a, b, "@start s=waiting\n@set s=eating\n", () => {
    expect check("--forbid 's=waiting & s=waiting & s=waiting' logs c a b") == CommandResult {
      exit_code: 1,
      stdout: """
        Witness: a, b and c could have been in the forbidden states together.
          a:4  entered  @set s=waiting
          b:3  entered  @set s=waiting
          c:1  entered  @start s=waiting

        """,
    }
  })
}

test "a witness names every log, and can't control the terminal" with scenarios {
  with_logs("\u{1b}[2J\t@start role=leader\r\n", "@start\n", "@start\n", () => {
    expect check("--forbid a:role=leader logs a b").stdout == """
      Witness: a was in the forbidden state.
        a:1  entered  \u{fffd}[2J @start role=leader
        b    before its first event

      """
  })
}
