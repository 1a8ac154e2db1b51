// Receipts that have no sending, and ids that are reused.
import server/scenarios { CommandResult, wait }
import ../main { with_logs }
import ./helpers/commands { check, check_pair, outcome, two_leaders_of_three, watch_pair }
import ./helpers/files { append }
import ./helpers/samples {
  elected_after_m1, log_a, log_b, log_c, partly_checked, set_leader, start_follower, start_leader,
}

test "logs that can't be checked to their ends don't get the all clear" with scenarios {
  with_logs("{log_a}@sned m3\n", log_b, log_c("m3"), () => {
    expect check(two_leaders_of_three) == CommandResult {
      exit_code: 3,
      stdout: partly_checked,
      stderr: """
        both-led: unchecked from a:6: expected @start, @set, @send or @recv
        both-led: unchecked from b:3: no sending of m1 has been reached in c's log
        both-led: unchecked from c:2: no sending of m3 has been reached in a's log

        """,
    }
  })
}

test "a leader that's held up by a receipt, or by half a line, isn't a witness" with scenarios {
  (a, b, reason) = each(
    (
      "{start_leader}@send m1\n",
      "{start_follower}@recv m9 from a\n{set_leader}",
      "no sending of m9 has been reached in a's log",
    ),
    (
      start_leader,
      "{start_follower}@recv m1 from c\n{set_leader}",
      "the sender c isn't one of the nodes",
    ),
    (start_leader, "{start_follower}@set role=leader", "the line has no end"),
  )
  with_logs(a, b, "{start_follower}@send m1\n", () => {
    stderr = "both-led: unchecked from b:2: {reason}\n"
    expect check_pair() == CommandResult { exit_code: 3, stdout: partly_checked, stderr }
  })
}

test "a reused id leaves no verdict" with scenarios {
  with_logs("{log_a}@start\n@send m1\n", log_b, log_c("m1"), () => {
    stderr = "both-led: a:7: m1 was sent before, and each message needs an id of its own\n"
    expect check(two_leaders_of_three) == CommandResult { exit_code: 2, stderr }
  })
}

test "an id that's reused after a restart discredits an earlier witness" with scenarios {
  with_logs("{start_leader}@send m1\n{start_follower}@send m1\n", elected_after_m1, "", () => {
    stderr = "both-led: a:4: m1 was sent before, and each message needs an id of its own\n"
    expect check_pair() == CommandResult { exit_code: 2, stderr }
  })
}

test "an id that's reused once the watcher has ended doesn't take its witness back" with scenarios {
  with_logs("@start role=leader\n@send m1\n", elected_after_m1, "", () => {
    process = watch_pair()
    printed = outcome(process)
    append("a", "@start\n@send m1\n")
    wait(5s)
    expect printed.exit_code == 1 and outcome(process) == printed
    expect check_pair().exit_code == 2
  })
}
