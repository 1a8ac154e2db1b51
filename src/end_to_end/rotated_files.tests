// Logs that were rotated before the watcher started.
import server/scenarios { CommandResult, wait, write_file }
import ../main { with_files, with_logs }
import ./helpers/commands {
  check, check_pair, expect_led_at, outcome, two_leaders_of_three, watch_pair,
}
import ./helpers/samples {
  all_clear, elected_in_term_1, log_a, log_b, log_c, partly_checked, set_leader, start_follower,
  start_leader, witness,
}

test "the witness is the same wherever a log was rotated" with scenarios {
  split = each(0, 20, 30, log_a.size)
  with_logs(log_a[split..], log_b, log_c("m1"), () => {
    write_file("logs/a.log.1", log_a[..split])
    expect check(two_leaders_of_three) == CommandResult { exit_code: 1, stdout: witness }
  })
}

test "the numbers may end at 0, and a line may be split over three files" with scenarios {
  files = [
    ("a.log", start_leader),
    ("b.log.1", "{start_follower}booting\n@set ro"),
    ("b.log.0", "le=candidate\n@set role=le"),
    ("b.log", "ader\n"),
  ]
  with_files(files, () => expect_led_at(4, check_pair()))
}

test "a.log.old and a.1.log aren't part of a log" with scenarios {
  with_logs("@start role=follower\n", elected_in_term_1, "", () => {
    for name in ["a.log.old", "a.1.log"] { write_file("logs/{name}", "@start role=leader\n") }
    expect check_pair() == CommandResult { stdout: all_clear }
  })
}

test "a log with a skipped number counts up to the hole, and no further" with scenarios {
  // Read as one log, a's two files would have it lead along with b. The missing one may well have
  // the receipt of m1.
  b = "@start role=leader\n@set role=follower\n@send m1\n"
  with_logs("", b, "", () => {
    write_file("logs/a.log.3", "@start role=follower\n")
    write_file("logs/a.log.1", "@set role=leader\n")
    stderr = "both-led: unchecked from a:2: a.log.2 is missing\n"
    expect check_pair() == CommandResult { exit_code: 3, stdout: partly_checked, stderr }
    expect check("--forbid role=follower&role=leader logs a b").exit_code == 1

    write_file("logs/a.log.2", "@recv m1 from b\n")
    expect check_pair() == CommandResult { stdout: all_clear }
  })
}

test "a leader after a hole isn't a witness" with scenarios {
  files = [
    ("a.log", start_leader),
    ("b.log.3", start_follower),
    ("b.log.1", set_leader),
    ("b.log", "hello\n"),
  ]
  with_files(files, () => {
    stderr = "both-led: unchecked from b:2: b.log.2 is missing\n"
    expect check_pair() == CommandResult { exit_code: 3, stdout: partly_checked, stderr }
  })
}

test "a witness from before a hole isn't unsure" with scenarios {
  with_logs("@send m1\n", elected_in_term_1, "", () => {
    write_file("logs/a.log.3", "@start role=leader\n")
    write_file("logs/a.log.1", "@set role=follower\n")
    result = check_pair()
    expect result.exit_code == 1
    expect result.stdout == """
      Witness: a and b could have been in the forbidden states together.
        a:1  entered  @start role=leader
        b:2  entered  @set role=leader term=1

      """
  })
}

test "a log with a compressed file gets neither the all clear nor a witness" with scenarios {
  // The compressed file could have a's time as a leader, or a receipt that clears it.
  with_logs(
    each("@start role=follower\n", "@start role=leader\n"),
    "@start role=leader\n",
    "",
    () => {
      write_file("logs/a.log.1.gz", "packed")
      reason = "a.log.1.gz seems to be part of the log, but can't be read as one"
      stderr = "both-led: unchecked from a:1: {reason}\n"
      expect check_pair() == CommandResult { exit_code: 3, stdout: partly_checked, stderr }

      process = watch_pair()
      wait(100ms)
      process.signal(:int)
      expect outcome(process) == CommandResult { exit_code: 3, stdout: partly_checked, stderr }
    },
  )
}

test "files that are dated in digits alone don't make up a witness" with scenarios {
  // Read as rotation numbers, the dates would put a's restart before its receipt.
  with_logs("@set x=1\n", "@start role=leader\n@set role=follower\n@send m1\n", "", () => {
    write_file("logs/a.log.20270107", "@start role=follower\n@recv m1 from b\n")
    write_file("logs/a.log.20270108", "@start role=leader\n")
    reason = "a.log.20270107 seems to be part of the log, but can't be read as one"
    stderr = "both-led: unchecked from a:1: {reason}\n"
    expect check_pair() == CommandResult { exit_code: 3, stdout: partly_checked, stderr }
  })
}
