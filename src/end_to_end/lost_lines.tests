// Lines that may be gone before they're read: no all clear, and a witness that says it's unsure.
import io
import server/scenarios { CommandResult, start_command, wait, write_file }
import ../main { with_logs }
import ./helpers/commands {
  outcome, stop_if_running, two_leaders_of_three, watch_pair, with_watcher,
}
import ./helpers/files {
  Rotation, append, change_files, change_unseen, copy_and_restart, overwrite, rotate_by_copying,
}
import ./helpers/samples {
  led_at, log_a, log_b, log_c, partly_checked, set_leader, start_follower, unsure, witness,
}

test "a log that's replaced is mentioned, and its earlier lines still count" with scenarios {
  with_logs("@start role=leader\n", "@start\n", "@start\n", () => {
    process = watch_pair()
    wait(100ms)
    change_files(() => io.remove("logs/a.log"))
    append("a", "@start\n@send m1\n")
    wait(100ms)
    append("b", "@set role=leader\n")
    expect outcome(process) == CommandResult {
      exit_code: 1,
      stdout: """
        Witness: a and b could have been in the forbidden states together.
          a:1  entered  @start role=leader
          b:2  entered  @set role=leader

        """,
      stderr: """
        both-led: a's log was replaced; going on from the top of the new one
        both-led: unchecked from a:4: the log was replaced, so earlier lines may be missing

        """,
    }
  })
}

test "a leader whose lines were overwritten or compressed unread doesn't get the all clear"
    with scenarios {
  is_replaced = "the log was replaced, so earlier lines may be missing"
  is_packed = "a.log.1.gz seems to be part of the log, but can't be read as one"
  (seen, packs, reason) = each(
    ("1 @start\n", false, is_replaced),
    ("1 @start\n", true, is_replaced),
    ("", true, is_packed),
  )
  with_logs(seen, "@start role=leader\n", "", () => {
    process = watch_pair()
    wait(100ms)
    change_unseen(() => {
      append("a", "2 @start role=leader\n")
      if packs { io.open_to_write("logs/a.log.1.gz").add("packed") }
      overwrite("a", "3 @start\n")
    })

    process.signal(:int)
    result = outcome(process)
    expect result.exit_code == 3 and result.stdout == partly_checked
    expect result.stderr.contains(reason)
  })
}

test "a leader that overwrites its log from the top is found" with scenarios {
  // The old lines that are left mustn't be read again, or m1 would seem to be reused.
  b = start_follower + "hello\n".repeat(1000) + each("", "@send m1\n")
  with_watcher(
    b,
    () => change_unseen(
      () => io.open_to_write("logs/b.log").write_at(0, start_follower + set_leader)
    ),
    result => {
      expect result.exit_code == 1
      expect result.stdout == led_at(b.count("\n") + 1) + unsure("b")
    },
  )
}

test "a leader that's lost to two quick copies doesn't get the all clear" with scenarios {
  restart = each("", start_follower)
  with_watcher(
    "{start_follower}hello\n",
    () => change_unseen(() => {
      append("b", set_leader)
      for _ in 0..2 { copy_and_restart("b", restart) }
    }),
    result => {
      stderr = "both-led: unchecked from b:3: a file was rotated away before it was read, so lines may be missing\n"
      expect result == CommandResult { exit_code: 3, stdout: partly_checked, stderr }
    },
  )
}

test "an older file that arrives after its turn takes away the all clear" with scenarios {
  with_logs("@start\n", "@start role=leader\n", "", () => {
    process = watch_pair()
    wait(100ms)
    write_file("logs/a.log.1", "@start role=leader\n")
    process.signal(:int)
    reason = "a.log.1 appeared or changed after its turn, so earlier lines may be missing"
    stderr = "both-led: unchecked from a:2: {reason}\n"
    expect outcome(process) == CommandResult { exit_code: 3, stdout: partly_checked, stderr }
  })
}

test "a witness from after an overwritten receipt says that it's unsure" with scenarios {
  a = "@start role=leader\n@set role=follower\n@send m1\n"
  with_logs(a, "@start role=follower\n", "", () => {
    process = watch_pair()
    wait(100ms)
    change_unseen(() => {
      append("b", "@recv m1 from a\n")
      overwrite("b", "@start role=leader\n")
    })

    result = outcome(process)
    expect result.exit_code == 1
    expect result.stdout == """
      Witness: a and b could have been in the forbidden states together.
        a:1  entered  @start role=leader
        b:2  entered  @start role=leader
      Unsure: lines may be missing from b's log, so this witness may be false.

      """
  })
}

test "a witness is unsure of a log that only carried a message, even when it's shown early"
    with scenarios {
  with_logs(log_a, log_b, "booting\n", () => {
    process = start_command(two_leaders_of_three)
    wait(100ms)
    change_unseen(() => overwrite("c", log_c("m1")))
    wait(5s)
    shown = witness.replace("c:3", "c:4") + unsure("c")
    expect process.stderr().ends_with(shown) and process.stdout() == ""
    process.signal(:int)
    expect outcome(process).stdout == shown
  })
}

test "a witness that's shown early has its states, before its doubts" with scenarios {
  with_logs(log_a, log_b, "booting\n", () => {
    process = start_command("--forbid 'role=leader & role=leader term>1' logs a b c")
    wait(100ms)
    change_unseen(() => overwrite("c", log_c("m1")))
    wait(5s)
    states = "State: a had role=leader\nState: b had role=leader term=2\n"
    shown = witness.replace("c:3", "c:4") + states + unsure("c")
    expect process.stderr().ends_with(shown) and process.stdout() == ""
    process.signal(:int)
    expect outcome(process).stdout == shown
  })
}

test "a line that's begun before a loss and ended after it is in doubt" with scenarios {
  with_logs("@start\n@set role=lea", "", "", () => {
    process = start_command("--forbid role=leader logs a")
    wait(100ms)
    change_unseen(() => overwrite("a", "der\n"))
    expect outcome(process).stdout.ends_with("a:2  entered  @set role=leader\n{unsure("a")}")
  })
}

test "a copy is no reason for doubt, unless its original is never truncated" with scenarios {
  is_truncated = each(true, false)
  log = "@start role=leader\n"
  with_logs(log, "", "", () => {
    process = watch_pair()
    wait(100ms)
    write_file("logs/a.log.1", log[..each(3, log.size)])
    append("b", log)
    wait(1s)
    if is_truncated {
      write_file("logs/a.log.1", log)
      change_files(() => overwrite("a", ""))
    }

    doubt = if is_truncated { "" } else { unsure("a") }
    expect outcome(process).stdout.ends_with("b:1  entered  {log}{doubt}")
  })
}

type Turns = List<Turn> where 1 <= it.size <= 4

data Turn { rotation: Rotation, is_seen_first: Bool, is_idle_after: Bool }

test "a leader never gets the all clear, however its log is rotated" (turns: Turns, pick: u8)
    with scenarios {
  with_logs("", "@start role=leader\n", "", () => {
    process = watch_pair()
    wait(100ms)

    // Destroyed lines leave no trace unless the watcher has seen some of their file, and the new
    // file begins differently.
    var done = 0
    while done < turns.size {
      first = done
      is_seen = turns[first].is_seen_first or turns[first].rotation.fate is :destroyed
      if is_seen { append("a", "{first} seen @start\n") }
      wait(5s)
      if process.exit_code() is not none { break }
      done += 1
      while done < turns.size
          and not turns[done].is_seen_first
          and turns[done].rotation.fate != :destroyed {
        done += 1
      }

      change_unseen(() => {
        for number in first..done {
          role = if number == pick % turns.size { "leader" } else { "follower" }
          append("a", "{number} @start role={role}\n")
          turns[number].rotation.apply("a", number)
          if not turns[number].is_idle_after { overwrite("a", "{number} @start\n") }
        }
      })
    }

    result = stop_if_running(process)
    expect result.exit_code == 1 or result.exit_code == 3 and result.stdout == partly_checked
    if turns.all(
      turn => turn.rotation.fate is :numbered
        and turn.rotation.is_copied == turns[0].rotation.is_copied
    ) {
      expect result.exit_code == 1
    }
  })
}

type Rotations = List<Rotation> where it.size <= 3

// What may stop the watcher from reading any more of a log.
type Ending = running | bad_line | late_write

// A node logs a line, and another after each rotation. The rest happens once those are read.
data Story {
  rotations: Rotations,
  leads_at: u8,
  ending: Ending,
  gets_older_file: Bool,
  is_copied_last: Bool,
}

// Has the node lead in one of its lines. Returns true if lines may be missing before that one.
fn Story.play(self, node: Str) -> Bool {
  var rotations: List<Rotation> = copy @rotations
  if @ending is :late_write {
    rotations.push(Rotation { fate: :numbered, is_copied: false })
  }

  leads_at = @leads_at % (rotations.size + 1)
  lines = List.filled_by(rotations.size + 1, number => {
    "{number} @start role={if number == leads_at { "leader" } else { "follower" }}\n"
  })

  append(node, lines[0])
  wait(1s)
  for number, rotation in rotations {
    change_unseen(() => {
      rotation.apply(node, number)
      io.remove("logs/trash")
      overwrite(node, lines[number + 1])
    })
  }

  change_unseen(() => {
    match @ending {
      :running => {}
      :bad_line => append(node, "@oops\n")
      :late_write => io.open_to_write("logs/{node}.log.1").add("@recv m1 from c\n")
    }
  })

  oldest = rotations.count(rotation => rotation.fate is :numbered) + 1
  if @gets_older_file { write_file("logs/{node}.log.{oldest}", "old @start\n") }
  if @is_copied_last { change_unseen(() => rotate_by_copying(node)) }

  // Nothing says which part of the log is in a copy that can't be read.
  @gets_older_file
    or rotations.any(rotation => rotation.is_copied and rotation.fate is :dated | :compressed)
    or rotations[..leads_at].any(rotation => rotation.fate is not :numbered)
    or @ending is :late_write and leads_at == rotations.size
}

test "a witness is unsure of just the logs that may have lost lines before its moment" (
  a: Story,
  b: Story,
) with scenarios {
  // d never logs, so with it the witness is shown early.
  is_early = each(false, true)
  with_logs("", "", "", () => {
    nodes = if is_early { "d c b a" } else { "c b a" }
    process = start_command("--forbid role=leader&role=leader&role=leader logs {nodes}")
    doubts = [("a", a), ("b", b)].map(((node, story)) => {
      if story.play(node) { unsure(node) } else { "" }
    })

    append("c", "@start role=leader\n")
    last_row = if is_early { "before its first event" } else { "c:1  entered  @start role=leader" }
    ending = "{last_row}\n{doubts.join("")}"
    if is_early {
      wait(5s)
      expect process.stderr().ends_with(ending)
      process.signal(:int)
    }

    result = outcome(process)
    expect result.exit_code == 1 and result.stdout.ends_with(ending)
  })
}
