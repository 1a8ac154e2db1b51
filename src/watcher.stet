// Reads the nodes' logs, and gives the verdict.
import io
import printf
import tasks
import ./cluster { Cluster }
import ./follower { Break, Follower, Progress }
import ./report
import ./rule { Rule }

const settling_time = 10ms

pub table Verdict | exit_code: u8 {
  clear           | 0
  witnessed       | 1
  partly_checked  | 3
}

pub fn check(folder: Path, names: [Text], rule: Rule) -> Verdict {
  var cluster = Cluster.new(rule, names)
  for node, name in names {
    var log = Follower.new(folder, name)
    loop {
      progress = read_more(edit cluster, node, edit log)
      if progress is :caught_up { break }
      if progress is :unsettled { _ = tasks.sleep(settling_time) }
    }
  }

  finding = cluster.find()
  unchecked = cluster.take_problems() + cluster.loose_ends()
  for problem in unchecked {
    warn("unchecked from {report.describe_problem(cluster, problem)}")
  }

  if finding is some(first) {
    io.write_stdout(report.describe_witness(cluster, first.witness))
    return :witnessed
  }

  if unchecked.is_empty() {
    io.write_stdout("No witness.\n")
    return :clear
  }

  io.write_stdout("No witness in the part of the logs that could be checked.\n")
  :partly_checked
}

fn read_more(edit cluster: Cluster, node: Size, edit log: Follower) -> Progress {
  if cluster.is_abandoned(node) { return :caught_up }
  progress = log.poll() catch e {
    cluster.abandon(node, match e {
      Break(reason) => reason.message
      io.Error(error) => "{error}"
    })

    return :caught_up
  }

  if progress is :read(bytes) { cluster.feed(node, bytes) }
  if progress is :replaced {
    warn("{cluster.detector.names[node]}'s log was replaced; going on from the top of the new one")
  }

  progress
}

pub fn warn(message: Str) {
  io.print_error("both-led: {printf.replace_control_chars(message)}")
}
