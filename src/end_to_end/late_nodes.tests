// Following a folder with no node named, while more logs appear in it.
import io
import server/scenarios { CommandResult, start_command, wait }
import ../main { with_files }
import ./helpers/commands {
  check, check_pair, outcome, stop_if_running, stopped, two_leaders_in_folder, two_leaders_of_three,
}
import ./helpers/files { append, change_unseen, overwrite }
import ./helpers/samples {
  elected_after_m1, elected_in_term_1, log_a, log_b, log_c, partly_checked, start_follower,
  start_leader, unsure, witness,
}

test "a log that appears while the watcher follows makes a node" with scenarios {
  with_files([("b.log", start_leader), ("c.log", start_follower)], () => {
    process = start_command(two_leaders_in_folder)
    wait(5s)
    append("a", start_leader)
    wait(each(0s, 5s))
    result = stopped(process)
    expect result.exit_code == 1 and result.stdout == """
      Witness: a and b could have been in the forbidden states together.
        a:1  entered  @start role=leader
        b:1  entered  @start role=leader
        c    before its first event

      """
  })
}

test "with no node named, a witness is shown early, since a later log may give the first"
    with scenarios {
  with_files([("a.log", start_leader), ("b.log", elected_in_term_1)], () => {
    process = start_command(two_leaders_in_folder)
    wait(5s)
    heading =
      "both-led: found a witness, but a log that has yet to appear could give an earlier one"
    expect process.stderr() == "{heading}\n{check_pair().stdout}" and process.stdout() == ""

    append("c", start_leader)
    wait(5s)
    first = check(two_leaders_of_three)
    expect first.stdout.starts_with("Witness: a and c ")
      and process.stderr().ends_with(first.stdout)
    expect stopped(process).stdout == first.stdout
  })
}

test "a rule that names all its nodes waits for their logs, and then ends at its witness"
    with scenarios {
  with_files([], () => {
    process = start_command("--forbid 'a: role=leader & b: role=leader' logs")
    for (node, text) in [("b", log_b), ("a", log_a), ("c", log_c("m1") + "@set x=1\n".repeat(9))] {
      wait(5s)
      append(node, text)
    }

    expect outcome(process) == CommandResult {
      exit_code: 1,
      stdout: witness,
      stderr: """
        both-led: waiting for more logs: the folder has no log in it
        both-led: waiting for more logs: --forbid: a isn't one of the nodes
        both-led: waiting at b:3: the sender c has no log
        both-led: waiting at b:3: the sender c has no log

        """,
    }
  })
}

test "logs that were given up don't end the run while a later one could give a witness"
    with scenarios {
  (forbidden, a) = each(
    ("role=leader", "@oops\n"),
    ("c: role=leader", "@oops\n"),
    ("a: role=leader", "@start\n@recv m1 from c\n@set role=leader\n@oops\n"),
  )
  with_files([("a.log", a)], () => {
    process = start_command("--forbid '{forbidden}' logs")
    wait(5s)
    expect process.exit_code() is none
    append("c", "{start_leader}@send m1\n")
    expect stop_if_running(process).exit_code == 1
  })
}

test "once all the nodes that a rule names are given up, the run ends" with scenarios {
  with_files([("a.log", "@oops\n")], () => {
    expect outcome(start_command("--forbid a:role=leader logs")).exit_code == 3
  })
}

test "a run that's stopped before its nodes have logs ends as --once would" with scenarios {
  (forbidden, files, exit_code) = each(
    ("role=leader", 0, 2),
    ("role=leader & role=leader", 1, 2),
    ("c: role=leader", 1, 2),
    ("role=leader", 1, 3),
  )
  with_files([("b.log", elected_after_m1)].first_items(files), () => {
    process = start_command("--forbid '{forbidden}' logs")
    wait(100ms)
    result = stopped(process)
    expect result.exit_code == exit_code and result == check("--forbid '{forbidden}' logs")
  })
}

test "a mistake that no further log could mend is refused at once" with scenarios {
  with_files([], () => {
    for (arguments, message) in [
      ("'a: x=1 & x==1' logs", "--forbid: expected KEY=VALUE or KEY!=VALUE, but found x==1"),
      ("'a: x=1 & a: x=2' logs", "--forbid: each part needs a node of its own"),
      ("'a b: x=1' logs", "--forbid: a b isn't one of the nodes"),
      ("x=1 --same a,b logs", "--same: expected one key, but found \"a,b\""),
      ("x=1 nowhere", "\"nowhere\": no such file or folder"),
    ] {
      stderr = "both-led: {message}\n"
      expect outcome(start_command("--forbid {arguments}"))
        == CommandResult { exit_code: 2, stderr }
    }
  })
}

test "a name that no node may have ends the run as soon as its log appears" with scenarios {
  with_files([("a.log", start_follower)], () => {
    process = start_command("--forbid role=leader logs")
    wait(5s)
    append("host:80", start_leader)
    stderr = "both-led: \"host:80\" can't be a node's name\n"
    expect outcome(process) == CommandResult { exit_code: 2, stderr }
  })
}

test "a folder that's removed ends the run, with the witness if there's one" with scenarios {
  (a, exit_code) = each((start_follower, 3), (start_leader, 1))
  with_files([("a.log", "@start\n")], () => {
    process = start_command("--forbid role=leader logs")
    wait(100ms)
    change_unseen(() => {
      append("a", a)
      io.remove_tree("logs")
    })

    expect outcome(process).exit_code == exit_code
  })
}

test "a newcomer doesn't make the watcher forget lost lines, or their loss" with scenarios {
  (second_run, is_witnessed) = each(("", false), (start_follower, false), (start_leader, true))
  with_files([("b.log", "1 @start role=follower\n")], () => {
    process = start_command(two_leaders_in_folder)
    wait(100ms)
    change_unseen(() => {
      if second_run.is_empty() { io.remove("logs/b.log") } else { overwrite("b", second_run) }
    })

    append("a", start_leader)
    wait(5s)
    result = stopped(process)
    if is_witnessed {
      expect result.stdout.ends_with("b:2  entered  {start_leader}{unsure("b")}")
    } else {
      expect result.exit_code == 3 and result.stdout == partly_checked
    }
  })
}
