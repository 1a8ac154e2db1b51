// These tests run the real main on a simulated machine.
import io
import random
import tasks
import server/scenarios { CommandResult, start_command, wait, write_file }
import ./end_to_end/helpers/commands {
  check, outcome, stop_if_running, stopped, two_leaders_of_three, watch_pair, with_watcher,
}
import ./end_to_end/helpers/files {
  Rotation, append, change_files, change_unseen, copy_and_restart, overwrite, rotate_by_copying,
  rotate_by_renaming,
}
import ./end_to_end/helpers/samples {
  led_at, log_a, log_b, log_c, partly_checked, set_leader, start_follower, unsure, witness,
}
import ./model

// Runs a scene in which the folder logs has these files, and no others.
pub fn with_files(files: [(Str, Str)], scene: fn()) {
  scenarios.run(main, autostart: false, () => {
    change_files(() => io.make_folders("logs"))
    for (name, text) in files { write_file("logs/{name}", text) }
    scene()
  })
}

// The same, for the logs of a, b and c.
pub fn with_logs(a: Str, b: Str, c: Str, scene: fn()) {
  with_files([("a.log", a), ("b.log", b), ("c.log", c)], scene)
}

test "a log that's replaced is mentioned, and its earlier lines still count" with scenarios {
  with_logs("@start role=leader\n", "@start\n", "@start\n", () => {
    process = watch_pair()
    wait(100ms)
    change_files(() => io.remove("logs/a.log"))
    append("a", "@start\n@send m1\n")
    wait(100ms)
    append("b", "@set role=leader\n")
    expect outcome(process) == CommandResult {
      exit_code: 1,
      stdout: """
        Witness: a and b could have been in the forbidden states together.
          a:1  entered  @start role=leader
          b:2  entered  @set role=leader

        """,
      stderr: """
        both-led: a's log was replaced; going on from the top of the new one
        both-led: unchecked from a:4: the log was replaced, so earlier lines may be missing

        """,
    }
  })
}

test "a leader whose lines were overwritten or compressed unread doesn't get the all clear"
    with scenarios {
  is_replaced = "the log was replaced, so earlier lines may be missing"
  is_packed = "a.log.1.gz seems to be part of the log, but can't be read as one"
  (seen, packs, reason) = each(
    ("1 @start\n", false, is_replaced),
    ("1 @start\n", true, is_replaced),
    ("", true, is_packed),
  )
  with_logs(seen, "@start role=leader\n", "", () => {
    process = watch_pair()
    wait(100ms)
    change_unseen(() => {
      append("a", "2 @start role=leader\n")
      if packs { io.open_to_write("logs/a.log.1.gz").add("packed") }
      overwrite("a", "3 @start\n")
    })

    process.signal(:int)
    result = outcome(process)
    expect result.exit_code == 3 and result.stdout == partly_checked
    expect result.stderr.contains(reason)
  })
}

test "a leader that overwrites its log from the top is found" with scenarios {
  // The old lines that are left mustn't be read again, or m1 would seem to be reused.
  b = start_follower + "hello\n".repeat(1000) + each("", "@send m1\n")
  with_watcher(
    b,
    () => change_unseen(
      () => io.open_to_write("logs/b.log").write_at(0, start_follower + set_leader)
    ),
    result => {
      expect result.exit_code == 1
      expect result.stdout == led_at(b.count("\n") + 1) + unsure("b")
    },
  )
}

test "a leader that's lost to two quick copies doesn't get the all clear" with scenarios {
  restart = each("", start_follower)
  with_watcher(
    "{start_follower}hello\n",
    () => change_unseen(() => {
      append("b", set_leader)
      for _ in 0..2 { copy_and_restart("b", restart) }
    }),
    result => {
      stderr = "both-led: unchecked from b:3: a file was rotated away before it was read, so lines may be missing\n"
      expect result == CommandResult { exit_code: 3, stdout: partly_checked, stderr }
    },
  )
}

test "an older file that arrives after its turn takes away the all clear" with scenarios {
  with_logs("@start\n", "@start role=leader\n", "", () => {
    process = watch_pair()
    wait(100ms)
    write_file("logs/a.log.1", "@start role=leader\n")
    process.signal(:int)
    reason = "a.log.1 appeared or changed after its turn, so earlier lines may be missing"
    stderr = "both-led: unchecked from a:2: {reason}\n"
    expect outcome(process) == CommandResult { exit_code: 3, stdout: partly_checked, stderr }
  })
}

test "a witness from after an overwritten receipt says that it's unsure" with scenarios {
  a = "@start role=leader\n@set role=follower\n@send m1\n"
  with_logs(a, "@start role=follower\n", "", () => {
    process = watch_pair()
    wait(100ms)
    change_unseen(() => {
      append("b", "@recv m1 from a\n")
      overwrite("b", "@start role=leader\n")
    })

    result = outcome(process)
    expect result.exit_code == 1
    expect result.stdout == """
      Witness: a and b could have been in the forbidden states together.
        a:1  entered  @start role=leader
        b:2  entered  @start role=leader
      Unsure: lines may be missing from b's log, so this witness may be false.

      """
  })
}

test "a witness is unsure of a log that only carried a message, even when it's shown early"
    with scenarios {
  with_logs(log_a, log_b, "booting\n", () => {
    process = start_command(two_leaders_of_three)
    wait(100ms)
    change_unseen(() => overwrite("c", log_c("m1")))
    wait(5s)
    shown = witness.replace("c:3", "c:4") + unsure("c")
    expect process.stderr().ends_with(shown) and process.stdout() == ""
    process.signal(:int)
    expect outcome(process).stdout == shown
  })
}

test "a witness that's shown early has its states, before its doubts" with scenarios {
  with_logs(log_a, log_b, "booting\n", () => {
    process = start_command("--forbid 'role=leader & role=leader term>1' logs a b c")
    wait(100ms)
    change_unseen(() => overwrite("c", log_c("m1")))
    wait(5s)
    states = "State: a had role=leader\nState: b had role=leader term=2\n"
    shown = witness.replace("c:3", "c:4") + states + unsure("c")
    expect process.stderr().ends_with(shown) and process.stdout() == ""
    process.signal(:int)
    expect outcome(process).stdout == shown
  })
}

test "a line that's begun before a loss and ended after it is in doubt" with scenarios {
  with_logs("@start\n@set role=lea", "", "", () => {
    process = start_command("--forbid role=leader logs a")
    wait(100ms)
    change_unseen(() => overwrite("a", "der\n"))
    expect outcome(process).stdout.ends_with("a:2  entered  @set role=leader\n{unsure("a")}")
  })
}

data Turn { rotation: Rotation, is_seen_first: Bool, is_idle_after: Bool }

type Turns = List<Turn> where 1 <= it.size <= 4

test "a leader never gets the all clear, however its log is rotated" (turns: Turns, pick: u8)
    with scenarios {
  with_logs("", "@start role=leader\n", "", () => {
    process = watch_pair()
    wait(100ms)

    // Destroyed lines leave no trace unless the watcher has seen some of their file, and the new
    // file begins differently.
    var done = 0
    while done < turns.size {
      first = done
      is_seen = turns[first].is_seen_first or turns[first].rotation.fate is :destroyed
      if is_seen { append("a", "{first} seen @start\n") }
      wait(5s)
      if process.exit_code() is not none { break }
      done += 1
      while done < turns.size
          and not turns[done].is_seen_first
          and turns[done].rotation.fate != :destroyed {
        done += 1
      }

      change_unseen(() => {
        for number in first..done {
          role = if number == pick % turns.size { "leader" } else { "follower" }
          append("a", "{number} @start role={role}\n")
          turns[number].rotation.apply("a", number)
          if not turns[number].is_idle_after { overwrite("a", "{number} @start\n") }
        }
      })
    }

    result = stop_if_running(process)
    expect result.exit_code == 1 or result.exit_code == 3 and result.stdout == partly_checked
    if turns.all(
      turn => turn.rotation.fate is :numbered
        and turn.rotation.is_copied == turns[0].rotation.is_copied
    ) {
      expect result.exit_code == 1
    }
  })
}

type Rotations = List<Rotation> where it.size <= 3

// What may stop the watcher from reading any more of a log.
type Ending = running | bad_line | late_write

// A node logs a line, and another after each rotation. The rest happens once those are read.
data Story {
  rotations: Rotations,
  leads_at: u8,
  ending: Ending,
  gets_older_file: Bool,
  is_copied_last: Bool,
}

// Has the node lead in one of its lines. Returns true if lines may be missing before that one.
fn Story.play(self, node: Str) -> Bool {
  var rotations: List<Rotation> = copy @rotations
  if @ending is :late_write {
    rotations.push(Rotation { fate: :numbered, is_copied: false })
  }

  leads_at = @leads_at % (rotations.size + 1)
  lines = List.filled_by(rotations.size + 1, number => {
    "{number} @start role={if number == leads_at { "leader" } else { "follower" }}\n"
  })

  append(node, lines[0])
  wait(1s)
  for number, rotation in rotations {
    change_unseen(() => {
      rotation.apply(node, number)
      io.remove("logs/trash")
      overwrite(node, lines[number + 1])
    })
  }

  change_unseen(() => {
    match @ending {
      :running => {}
      :bad_line => append(node, "@oops\n")
      :late_write => io.open_to_write("logs/{node}.log.1").add("@recv m1 from c\n")
    }
  })

  oldest = rotations.count(rotation => rotation.fate is :numbered) + 1
  if @gets_older_file { write_file("logs/{node}.log.{oldest}", "old @start\n") }
  if @is_copied_last { change_unseen(() => rotate_by_copying(node)) }

  // Nothing says which part of the log is in a copy that can't be read.
  @gets_older_file
    or rotations.any(rotation => rotation.is_copied and rotation.fate is :dated | :compressed)
    or rotations[..leads_at].any(rotation => rotation.fate is not :numbered)
    or @ending is :late_write and leads_at == rotations.size
}

test "a witness is unsure of just the logs that may have lost lines before its moment" (
  a: Story,
  b: Story,
) with scenarios {
  // d never logs, so with it the witness is shown early.
  is_early = each(false, true)
  with_logs("", "", "", () => {
    nodes = if is_early { "d c b a" } else { "c b a" }
    process = start_command("--forbid role=leader&role=leader&role=leader logs {nodes}")
    doubts = [("a", a), ("b", b)].map(((node, story)) => {
      if story.play(node) { unsure(node) } else { "" }
    })

    append("c", "@start role=leader\n")
    last_row = if is_early { "before its first event" } else { "c:1  entered  @start role=leader" }
    ending = "{last_row}\n{doubts.join("")}"
    if is_early {
      wait(5s)
      expect process.stderr().ends_with(ending)
      process.signal(:int)
    }

    result = outcome(process)
    expect result.exit_code == 1 and result.stdout.ends_with(ending)
  })
}

test "a copy is no reason for doubt, unless its original is never truncated" with scenarios {
  is_truncated = each(true, false)
  log = "@start role=leader\n"
  with_logs(log, "", "", () => {
    process = watch_pair()
    wait(100ms)
    write_file("logs/a.log.1", log[..each(3, log.size)])
    append("b", log)
    wait(1s)
    if is_truncated {
      write_file("logs/a.log.1", log)
      change_files(() => overwrite("a", ""))
    }

    doubt = if is_truncated { "" } else { unsure("a") }
    expect outcome(process).stdout.ends_with("b:1  entered  {log}{doubt}")
  })
}

// A generated run, with its command line but for the folder, and the model's verdict on it.
data Run { options: Text, nodes: Text, logs: List<Text>, expected: CommandResult }

fn options_for(forbidden: model.Rule) -> Text {
  "--forbid '{forbidden.text}'" + forbidden.same.map(key => " --same {key}").join("")
}

fn random_run(edit rng: random.Rng, node_count: Size, forbidden: model.Rule) -> Run {
  events = model.random_logs(edit rng, node_count, forbidden.values)
  first = model.first_witness(forbidden, events)
  var written = List<model.Written>(), nodes = copy model.names[..node_count]
  for log in events { written.push(model.write_out(edit rng, log)) }
  rng.shuffle(edit nodes)
  warnings =
    model.unset_text(forbidden, events) + model.non_numbers_text(forbidden, events, written)

  Run {
    options: options_for(forbidden),
    nodes: nodes.join(" "),
    logs: written.map(log => log.text),
    expected: CommandResult {
      exit_code: if first is none { 0 } else { 1 },
      stdout: model.verdict_text(first, written),
      stderr: if first is none { warnings } else { "" },
    },
  }
}

fn each_kind_of_rule(edit rng: random.Rng, node_count: Size) -> model.Rule {
  if each(false, true) {
    model.comparing_rule(edit rng, node_count)
  } else {
    model.random_rule(edit rng, node_count)
  }
}

fn Run.check_finished(self) -> CommandResult {
  for node, log in @logs { write_file("whole/{model.names[node]}.log", log) }
  result = check("{@options} whole {@nodes}")
  expect check("{@options} whole") == result
  result
}

test "every line that's printed is the model's, for any rule and cluster" (seed: Int)
    with scenarios {
  var rng = random.new(seed)
  node_count = Size(each(1..=5))
  var forbidden = each_kind_of_rule(edit rng, node_count)
  if each(false, true) { forbidden = model.misspelt(edit rng, forbidden) }
  drawn = random_run(edit rng, node_count, forbidden)
  with_logs("", "", "", () => { expect drawn.check_finished() == drawn.expected })
}

fn Run.write_slowly(self, node: Size, seed: Int) {
  var pace = random.new(seed +% node), rest = @logs[node][..]
  while not rest.is_empty() {
    size = min(1 + pace.below(60), rest.size)
    append(model.names[node], rest[..size])
    rest = rest[size..]
    if pace.below(4) == 0 { change_files(() => rotate_by_renaming(model.names[node])) }
    _ = tasks.sleep(1ms * pace.below(300))
  }
}

test "nodes that write and rotate at their own pace give the finished logs' witness" (seed: Int)
    with scenarios {
  var rng = random.new(seed)
  is_drawn = each(false, true)
  node_count = if is_drawn { Size(1 + rng.below(5)) } else { 3 }
  forbidden = if is_drawn { each_kind_of_rule(edit rng, node_count) } else { model.two_leaders }
  drawn = random_run(edit rng, node_count, forbidden)
  with_logs("", "", "", () => {
    process = start_command("{drawn.options} logs {drawn.nodes}")
    wait(10ms)
    _ = tasks.map(List.filled_by(node_count, node => node), node => drawn.write_slowly(node, seed))
    live = stop_if_running(process)
    expect live.stdout == drawn.expected.stdout and live.exit_code == drawn.expected.exit_code
    expect drawn.check_finished() == drawn.expected
  })
}

test "nodes that aren't named give the finished logs' witness, however late each begins" (seed: Int)
    with scenarios {
  var rng = random.new(seed)
  node_count = Size(each(1..=5))
  forbidden = each_kind_of_rule(edit rng, node_count)
  drawn = random_run(edit rng, node_count, forbidden)
  delays = drawn.logs.map(_ => [0s, 0s, 500ms, 10s, 20s][rng.below(5)])
  with_files([], () => {
    process = start_command("{drawn.options} logs")
    wait(10ms)
    _ = tasks.map(List.filled_by(node_count, node => node), node => {
      _ = tasks.sleep(delays[node])
      drawn.write_slowly(node, seed)
    })

    // A run that has ended by itself lacks the rows of the nodes that began after that.
    wait(5s)
    has_ended = process.exit_code() is not none
    live = if has_ended { outcome(process) } else { stopped(process) }
    expect live.exit_code == drawn.expected.exit_code
    if has_ended {
      expect forbidden.text.split('&').all(part => part.has(':'))
      expect without_idle_nodes(live.stdout) == without_idle_nodes(drawn.expected.stdout)
    } else {
      expect live.stdout == drawn.expected.stdout
    }
  })
}

fn without_idle_nodes(stdout: Str) -> List<Text> {
  stdout.lines().filter(line => not line.ends_with("before its first event")).map(line => "{line}")
}

type Damage = bad_line | no_line_end | lost_sending | skipped_number | compressed_file

test "a damaged log never gets the all clear, and counts only up to the damage" (seed: Int)
    with scenarios {
  damage = each(Damage.all)
  var rng = random.new(seed)
  node_count = Size(1 + rng.below(5))
  forbidden = each_kind_of_rule(edit rng, node_count)
  var events = model.random_logs(edit rng, node_count, forbidden.values)
  var written = List<model.Written>()
  for log in events { written.push(model.write_out(edit rng, log)) }
  node = Size(rng.below(node_count))
  kept = if damage is :compressed_file { 0 } else { Size(rng.below(events[node].size)) }
  lines = written[node].text.lines()
  at = written[node].events[kept].0 - 1
  before = lines[..at].map(line => "{line}\n").join("")
  after = lines[at..].map(line => "{line}\n").join("")
  with_files([], () => {
    for index, log in written { write_file("logs/{model.names[index]}.log", log.text) }
    path = "logs/{model.names[node]}.log"
    match damage {
      :bad_line => write_file(path, "{before}@sned m\n{after}")
      :no_line_end => write_file(path, "{before}{lines[at]}")
      :lost_sending => write_file(path, "{before}@recv lost from a\n{after}")
      :skipped_number => {
        write_file("{path}.2", before)
        write_file(path, after)
      }
      :compressed_file => write_file("{path}.1.gz", "packed")
    }

    events[node].truncate(kept)
    first = model.first_witness(forbidden, events)
    result = check("{options_for(forbidden)} logs {model.names[..node_count].join(" ")}")
    expect check("{options_for(forbidden)} logs") == result
    if first is none {
      expect result.exit_code == 3 and result.stdout == partly_checked
      expect result.stderr.contains("unchecked from {model.names[node]}:")
    } else {
      expect result.exit_code == 1 and result.stdout == model.verdict_text(first, written)
    }
  })
}

test "with a bad line in one log, the witness comes once the others have gone past it" (seed: Int)
    with scenarios {
  var rng = random.new(seed)
  node_count = Size(each(2..=4))
  forbidden = each_kind_of_rule(edit rng, node_count)
  var events = model.random_logs(edit rng, node_count, forbidden.values)
  var written = List<model.Written>()
  damaged = Size(rng.below(node_count))
  events[damaged].truncate(rng.below(events[damaged].size + 1))
  for log in events { written.push(model.write_out(edit rng, log)) }
  first = model.first_witness(forbidden, events)
  idling = "@set idle=yes\n".repeat(events.sum(log => log.size))
  logs = List.filled_by(node_count, node => {
    written[node].text + if node == damaged { "@oops\n" } else { idling }
  })

  splits = written.map(log => rng.below(log.text.size + 1))
  with_logs("", "", "", () => {
    process = start_command("{options_for(forbidden)} logs {model.names[..node_count].join(" ")}")
    for node, log in logs {
      append(model.names[node], if node == damaged { log } else { log[..splits[node]] })
    }

    wait(100ms)
    for node, log in logs {
      if node != damaged { append(model.names[node], log[splits[node]..]) }
    }

    if first is none {
      wait(5s)
      expect process.exit_code() is none
    } else {
      expect outcome(process).stdout == model.verdict_text(first, written)
    }
  })
}
