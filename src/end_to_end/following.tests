// When a watcher that follows the logs ends, and what it says as it waits.
import server/scenarios { CommandResult, start_command, wait }
import ../main { with_logs }
import ./helpers/commands { outcome, two_leaders_of_three }
import ./helpers/files { append }
import ./helpers/samples { all_clear, log_a, log_b, log_c, witness }

test "the witness is printed while the cluster runs" with scenarios {
  with_logs("", "", "", () => {
    process = start_command(two_leaders_of_three)
    for (node, text) in [("b", log_b), ("a", log_a), ("c", log_c("m1"))] {
      append(node, text)
      wait(100ms)
    }

    // Until c has logged enough, it could yet turn out to have led earlier.
    expect process.exit_code() is none and process.stdout() == ""
    append("c", "@set idle=yes\n".repeat(5))
    expect outcome(process) == CommandResult { exit_code: 1, stdout: witness }
  })
}

test "a signal gets the verdict on all that has been written" with scenarios {
  (heard, expected) = each(
    ("m1", CommandResult { exit_code: 1, stdout: witness }),
    ("m2", CommandResult { stdout: all_clear }),
  )
  with_logs(log_a, log_b, "", () => {
    process = start_command(two_leaders_of_three)
    wait(100ms)
    append("c", log_c(heard))
    process.signal(each(:int, :term))
    expect outcome(process) == expected
  })
}

test "a witness that a quiet log leaves uncertain is shown once, on standard error" with scenarios {
  with_logs(log_a, log_b, log_c("m1"), () => {
    process = start_command(two_leaders_of_three)
    wait(5s)
    heading = "both-led: found a witness, but more lines from c could give an earlier one"
    expect process.stderr() == "{heading}\n{witness}" and process.stdout() == ""
    process.signal(:int)
    expect outcome(process).stdout == witness
  })
}

test "a witness doesn't wait for a log that's been given up" with scenarios {
  with_logs(log_a, log_b, "{log_c("m1")}@oops\n", () => {
    stderr = "both-led: unchecked from c:4: expected @start, @set, @send or @recv\n"
    process = start_command(two_leaders_of_three)
    expect outcome(process) == CommandResult { exit_code: 1, stdout: witness, stderr }
  })
}

test "a witness doesn't wait for a quiet log to be compared with what isn't a number"
    with scenarios {
  with_logs("@start x=none\n@set z=1\n@set z=2\n@set x=2\n", "@start y=1\n", "", () => {
    forbidden = each("a: x!=0 & b: y<first.x", "b: y!=0 & a: x>first.y")
    expect outcome(start_command("--forbid '{forbidden}' logs a b")).exit_code == 1
  })
}

test "the watcher ends when no log is left to read" with scenarios {
  with_logs("@start\n", "@oops\n", "@oops\n", () => {
    process = start_command(two_leaders_of_three)
    wait(5s)
    expect process.exit_code() is none
    append("a", "@oops\n")
    expect outcome(process).exit_code == 3
  })
}

test "a wait is mentioned only if it lasts" with scenarios {
  with_logs("@start\n", "@start\n@recv m1 from a\n@recv m2 from a\n", "@start\n", () => {
    process = start_command(two_leaders_of_three)
    wait(500ms)
    append("a", "@send m1\n")
    wait(5s)
    expect process.stderr()
      == "both-led: waiting at b:3: no sending of m2 has been reached in a's log\n"
  })
}
