// Logs that are rotated while the watcher follows them, with no line lost.
import io
import sim
import server/scenarios { CommandResult, start_command, wait, write_file }
import ../main { with_files, with_logs }
import ./helpers/commands {
  check, check_pair, expect_led_at, outcome, stop_if_running, watch_pair, with_watcher,
}
import ./helpers/files {
  append, change_files, change_unseen, copy_and_restart, copy_log, overwrite, rotate_by_copying,
  rotate_by_renaming, shift_rotated, step,
}
import ./helpers/samples { all_clear, led_at, set_leader, start_follower, start_leader, unsure }

test "a leader is found in a copy that's made over one which lacked a line" with scenarios {
  with_watcher(
    start_follower,
    () => {
      step(() => {
        copy_log("b")
        append("b", "hello\n")
      })

      step(() => overwrite("b", ""))
      change_unseen(() => {
        append("b", set_leader)
        copy_and_restart("b")
      })
    },
    result => expect_led_at(3, result),
  )
}

test "a node that writes throughout its rotations is followed" with scenarios {
  with_watcher(
    start_follower,
    () => {
      for _ in 0..5 {
        step(() => append("b", "hello\n".repeat(1000)))
        change_files(() => copy_log("b"))
        step(() => append("b", "hello\n"))
        change_files(() => overwrite("b", "hello\n"))
      }

      append("b", set_leader)
    },
    result => expect_led_at(5012, result),
  )
}

test "a copy that begins with all of the one before it isn't taken for a late write"
    with scenarios {
  with_watcher(
    start_follower,
    () => {
      step(() => copy_and_restart("b"))
      step(() => append("b", "{start_follower}hello\n"))
      step(() => copy_and_restart("b"))
      append("b", set_leader)
    },
    result => expect_led_at(4, result),
  )
}

test "a copy over an empty file isn't taken for a late write" with scenarios {
  with_files([("a.log", start_leader), ("b.log.1", ""), ("b.log", start_follower)], () => {
    process = watch_pair()
    wait(each(1s, 4s))
    step(() => copy_and_restart("b"))
    append("b", set_leader)
    expect_led_at(2, outcome(process))
  })
}

test "a log that's saved at a restart is read once, though the new one begins the same"
    with scenarios {
  with_watcher(
    start_follower,
    () => {
      change_unseen(() => copy_and_restart("b", start_follower))
      step(() => append("b", "@send m1\n"))
      step(() => {
        shift_rotated("b")
        copy_and_restart("b")
      })

      append("b", set_leader)
    },
    result => {
      expect_led_at(4, result)
      expect check_pair() == result
    },
  )
}

test "a leader is found in a log that's saved at a restart" with scenarios {
  with_watcher(
    start_follower,
    () => {
      change_unseen(() => {
        append("b", set_leader)
        copy_and_restart("b", start_follower + each("", "hello again, and again\n"))
      })

      if each(false, true) { change_files(() => copy_and_restart("b")) }
    },
    result => expect_led_at(2, result),
  )
}

test "a restart that the files can't tell from a slow rotation has no line read twice"
    with scenarios {
  with_watcher(
    start_follower,
    () => {
      change_unseen(() => copy_and_restart("b", "{start_follower}@send m1\n"))
      step(() => {
        shift_rotated("b")
        copy_and_restart("b")
      })

      append("b", set_leader)
    },
    result => {
      expect result.exit_code == 1 and result.stdout == led_at(3) + unsure("b")
    },
  )
}

test "a node that's quiet through its rotations is still followed" with scenarios {
  leads = each(true, false)
  with_watcher(
    start_follower,
    () => {
      for _ in 0..each(2, 5) {
        step(() => {
          io.rename("logs/b.log", "logs/b.log.1")
          overwrite("b", "")
        })
      }

      if leads { append("b", set_leader) }
    },
    result => {
      if leads {
        expect_led_at(2, result)
      } else {
        expect result == CommandResult { stdout: all_clear }
      }
    },
  )
}

test "a rotation that copies the older files too is followed" with scenarios {
  with_watcher(
    start_follower,
    () => {
      step(() => copy_and_restart("b"))
      for number in 1..=3 {
        change_unseen(() => {
          append("b", "@send m{number}\n")
          io.copy_file("logs/b.log.1", "logs/b.log.2")
          copy_and_restart("b")
        })
      }

      append("b", set_leader)
    },
    result => expect_led_at(5, result),
  )
}

test "a log that's copied and then removed is followed" with scenarios {
  // Unless the copy is seen beside the log, it could be a later file with the same lines.
  is_seen = each(true, false)
  with_watcher(
    "{start_follower}@send m1\n",
    () => {
      if is_seen { step(() => copy_log("b")) }
      change_unseen(() => {
        if not is_seen { copy_log("b") }
        io.remove("logs/b.log")
      })

      append("b", set_leader)
    },
    result => {
      expect result.exit_code == 1
      expect result.stdout == led_at(3) + if is_seen { "" } else { unsure("b") }
    },
  )
}

test "a leader is found if the watcher starts between a copy and its truncation" with scenarios {
  with_files(
    [("a.log", start_leader), ("b.log.1", start_follower), ("b.log", start_follower + set_leader)],
    () => {
      process = watch_pair()
      wait(1s)
      step(() => overwrite("b", ""))
      expect_led_at(2, stop_if_running(process, :term))
    },
  )
}

fn write_through_rotation(is_copied: Bool) {
  append("a", "@send m3\n")
  change_files(() => if is_copied { rotate_by_copying("a") } else { rotate_by_renaming("a") })
  append("a", "@set role=leader\n")
}

test "each line is read once, whichever file operation a rotation comes before" with scenarios {
  is_copied = each(false, true)
  operation = each(1..=150)

  // A line that's skipped changes the witness's number, and one that's repeated reuses an id.
  with_logs("@send m2\n", "", "", () => {
    write_file("logs/a.log.2", "@start\n")
    write_file("logs/a.log.1", "@send m1\n")
    (process, interruption) = sim.pause_at_file_operation(
      operation,
      1m,
      () => {
        process = start_command("--forbid role=leader logs a")
        wait(100ms)
        process
      },
      _ => write_through_rotation(is_copied),
    )

    if operation == 1 { expect interruption is not none }
    if operation == 150 { expect interruption is none }  // So no operation was left out.
    if interruption is none { write_through_rotation(is_copied) }
    stdout = "Witness: a was in the forbidden state.\n  a:5  entered  @set role=leader\n"
    expect outcome(process) == CommandResult { exit_code: 1, stdout }
  })
}

test "a rotation that loses nothing leaves no doubt, whichever file operation it comes before"
    with scenarios {
  is_copied = each(false, true)
  operation = each(1..=200)

  // This line differs from the one after the rotation, or a truncation would leave no trace.
  with_logs("1 @set role=leader\n", "", "", () => {
    write_file("logs/a.log.2", "@start\n")
    write_file("logs/a.log.1", "@send m1\n")
    (result, interruption) = sim.pause_at_file_operation(
      operation,
      1m,
      () => check("--forbid role=leader logs a"),
      _ => write_through_rotation(is_copied),
    )

    if operation == 1 { expect interruption is not none }
    if operation == 200 { expect interruption is none }  // So no operation was left out.
    stdout = "Witness: a was in the forbidden state.\n  a:3  entered  1 @set role=leader\n"
    expect result.exit_code == 1 and result.stdout == stdout
  })
}

type Saving = restarted | rotated | shifted_by_copying

test "a saved log is read once, whichever file operation its truncation comes before"
    with scenarios {
  saving = each(Saving.all)
  operation = each(1..=90)
  with_watcher(
    start_follower,
    () => {
      step(() => copy_and_restart("b", "hello\n"))
      change_files(() => {
        if saving is :shifted_by_copying { io.copy_file("logs/b.log.1", "logs/b.log.2") }
        copy_log("b")
      })

      (_, interruption) = sim.pause_at_file_operation(
        operation,
        1m,
        () => wait(2s),
        _ => {
          change_files(() => overwrite("b", if saving is :restarted { "hello\n" } else { "" }))
        },
      )

      expect interruption is not none
      step(() => append("b", "@send m1\n"))
      step(() => copy_and_restart("b"))
      append("b", set_leader)
    },
    result => expect_led_at(if saving is :restarted { 5 } else { 4 }, result),
  )
}
