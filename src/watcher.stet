// Reads the nodes' logs, and gives the verdict.
import io
import printf
import ./cluster { Cluster }
import ./report
import ./rule { Rule }

pub table Verdict | exit_code: u8 {
  clear           | 0
  witnessed       | 1
  partly_checked  | 3
}

pub fn check(folder: Path, names: [Text], rule: Rule) -> Verdict {
  var cluster = Cluster.new(rule, names)
  for node, name in names {
    io.open("{folder}/{name}.log").read_with(bytes => cluster.feed(node, bytes)) catch e {
      cluster.abandon(node, "{e}")
    }
  }

  finding = cluster.find()
  unchecked = cluster.take_problems() + cluster.loose_ends()
  for problem in unchecked {
    warn("unchecked from {report.describe_problem(cluster, problem)}")
  }

  if finding is some(first) {
    io.write_stdout(report.describe_witness(cluster, first.witness))
    return :witnessed
  }

  if unchecked.is_empty() {
    io.write_stdout("No witness.\n")
    return :clear
  }

  io.write_stdout("No witness in the part of the logs that could be checked.\n")
  :partly_checked
}

pub fn warn(message: Str) {
  io.print_error("both-led: {printf.replace_control_chars(message)}")
}
