// Generated runs and rules, whose results are compared with those of src/model.tests.
import random
import tasks
import server/scenarios { CommandResult, start_command, wait, write_file }
import ../main { with_files, with_logs }
import ../model
import ./helpers/commands { check, outcome, stop_if_running, stopped }
import ./helpers/files { append, change_files, rotate_by_renaming }
import ./helpers/samples { partly_checked }

// A generated run, with its command line but for the folder, and the model's verdict on it.
data Run { options: Text, nodes: Text, logs: List<Text>, expected: CommandResult }

fn options_for(forbidden: model.Rule) -> Text {
  "--forbid '{forbidden.text}'" + forbidden.same.map(key => " --same {key}").join("")
}

fn random_run(edit rng: random.Rng, node_count: Size, forbidden: model.Rule) -> Run {
  events = model.random_logs(edit rng, node_count, forbidden.values)
  first = model.first_witness(forbidden, events)
  var written = List<model.Written>(), nodes = copy model.names[..node_count]
  for log in events { written.push(model.write_out(edit rng, log)) }
  rng.shuffle(edit nodes)
  warnings =
    model.unset_text(forbidden, events) + model.non_numbers_text(forbidden, events, written)

  Run {
    options: options_for(forbidden),
    nodes: nodes.join(" "),
    logs: written.map(log => log.text),
    expected: CommandResult {
      exit_code: if first is none { 0 } else { 1 },
      stdout: model.verdict_text(first, written),
      stderr: if first is none { warnings } else { "" },
    },
  }
}

fn each_kind_of_rule(edit rng: random.Rng, node_count: Size) -> model.Rule {
  if each(false, true) {
    model.comparing_rule(edit rng, node_count)
  } else {
    model.random_rule(edit rng, node_count)
  }
}

fn Run.check_finished(self) -> CommandResult {
  for node, log in @logs { write_file("whole/{model.names[node]}.log", log) }
  result = check("{@options} whole {@nodes}")
  expect check("{@options} whole") == result
  result
}

test "every line that's printed is the model's, for any rule and cluster" (seed: Int)
    with scenarios {
  var rng = random.new(seed)
  node_count = Size(each(1..=5))
  var forbidden = each_kind_of_rule(edit rng, node_count)
  if each(false, true) { forbidden = model.misspelt(edit rng, forbidden) }
  drawn = random_run(edit rng, node_count, forbidden)
  with_logs("", "", "", () => { expect drawn.check_finished() == drawn.expected })
}

fn Run.write_slowly(self, node: Size, seed: Int) {
  var pace = random.new(seed +% node), rest = @logs[node][..]
  while not rest.is_empty() {
    size = min(1 + pace.below(60), rest.size)
    append(model.names[node], rest[..size])
    rest = rest[size..]
    if pace.below(4) == 0 { change_files(() => rotate_by_renaming(model.names[node])) }
    _ = tasks.sleep(1ms * pace.below(300))
  }
}

test "nodes that write and rotate at their own pace give the finished logs' witness" (seed: Int)
    with scenarios {
  var rng = random.new(seed)
  is_drawn = each(false, true)
  node_count = if is_drawn { Size(1 + rng.below(5)) } else { 3 }
  forbidden = if is_drawn { each_kind_of_rule(edit rng, node_count) } else { model.two_leaders }
  drawn = random_run(edit rng, node_count, forbidden)
  with_logs("", "", "", () => {
    process = start_command("{drawn.options} logs {drawn.nodes}")
    wait(10ms)
    _ = tasks.map(List.filled_by(node_count, node => node), node => drawn.write_slowly(node, seed))
    live = stop_if_running(process)
    expect live.stdout == drawn.expected.stdout and live.exit_code == drawn.expected.exit_code
    expect drawn.check_finished() == drawn.expected
  })
}

test "nodes that aren't named give the finished logs' witness, however late each begins" (seed: Int)
    with scenarios {
  var rng = random.new(seed)
  node_count = Size(each(1..=5))
  forbidden = each_kind_of_rule(edit rng, node_count)
  drawn = random_run(edit rng, node_count, forbidden)
  delays = drawn.logs.map(_ => [0s, 0s, 500ms, 10s, 20s][rng.below(5)])
  with_files([], () => {
    process = start_command("{drawn.options} logs")
    wait(10ms)
    _ = tasks.map(List.filled_by(node_count, node => node), node => {
      _ = tasks.sleep(delays[node])
      drawn.write_slowly(node, seed)
    })

    // A run that has ended by itself lacks the rows of the nodes that began after that.
    wait(5s)
    has_ended = process.exit_code() is not none
    live = if has_ended { outcome(process) } else { stopped(process) }
    expect live.exit_code == drawn.expected.exit_code
    if has_ended {
      expect forbidden.text.split('&').all(part => part.has(':'))
      expect without_idle_nodes(live.stdout) == without_idle_nodes(drawn.expected.stdout)
    } else {
      expect live.stdout == drawn.expected.stdout
    }
  })
}

fn without_idle_nodes(stdout: Str) -> List<Text> {
  stdout.lines().filter(line => not line.ends_with("before its first event")).map(line => "{line}")
}

type Damage = bad_line | no_line_end | lost_sending | skipped_number | compressed_file

test "a damaged log never gets the all clear, and counts only up to the damage" (seed: Int)
    with scenarios {
  damage = each(Damage.all)
  var rng = random.new(seed)
  node_count = Size(1 + rng.below(5))
  forbidden = each_kind_of_rule(edit rng, node_count)
  var events = model.random_logs(edit rng, node_count, forbidden.values)
  var written = List<model.Written>()
  for log in events { written.push(model.write_out(edit rng, log)) }
  node = Size(rng.below(node_count))
  kept = if damage is :compressed_file { 0 } else { Size(rng.below(events[node].size)) }
  lines = written[node].text.lines()
  at = written[node].events[kept].0 - 1
  before = lines[..at].map(line => "{line}\n").join("")
  after = lines[at..].map(line => "{line}\n").join("")
  with_files([], () => {
    for index, log in written { write_file("logs/{model.names[index]}.log", log.text) }
    path = "logs/{model.names[node]}.log"
    match damage {
      :bad_line => write_file(path, "{before}@sned m\n{after}")
      :no_line_end => write_file(path, "{before}{lines[at]}")
      :lost_sending => write_file(path, "{before}@recv lost from a\n{after}")
      :skipped_number => {
        write_file("{path}.2", before)
        write_file(path, after)
      }
      :compressed_file => write_file("{path}.1.gz", "packed")
    }

    events[node].truncate(kept)
    first = model.first_witness(forbidden, events)
    result = check("{options_for(forbidden)} logs {model.names[..node_count].join(" ")}")
    expect check("{options_for(forbidden)} logs") == result
    if first is none {
      expect result.exit_code == 3 and result.stdout == partly_checked
      expect result.stderr.contains("unchecked from {model.names[node]}:")
    } else {
      expect result.exit_code == 1 and result.stdout == model.verdict_text(first, written)
    }
  })
}

test "with a bad line in one log, the witness comes once the others have gone past it" (seed: Int)
    with scenarios {
  var rng = random.new(seed)
  node_count = Size(each(2..=4))
  forbidden = each_kind_of_rule(edit rng, node_count)
  var events = model.random_logs(edit rng, node_count, forbidden.values)
  var written = List<model.Written>()
  damaged = Size(rng.below(node_count))
  events[damaged].truncate(rng.below(events[damaged].size + 1))
  for log in events { written.push(model.write_out(edit rng, log)) }
  first = model.first_witness(forbidden, events)
  idling = "@set idle=yes\n".repeat(events.sum(log => log.size))
  logs = List.filled_by(node_count, node => {
    written[node].text + if node == damaged { "@oops\n" } else { idling }
  })

  splits = written.map(log => rng.below(log.text.size + 1))
  with_logs("", "", "", () => {
    process = start_command("{options_for(forbidden)} logs {model.names[..node_count].join(" ")}")
    for node, log in logs {
      append(model.names[node], if node == damaged { log } else { log[..splits[node]] })
    }

    wait(100ms)
    for node, log in logs {
      if node != damaged { append(model.names[node], log[splits[node]..]) }
    }

    if first is none {
      wait(5s)
      expect process.exit_code() is none
    } else {
      expect outcome(process).stdout == model.verdict_text(first, written)
    }
  })
}
