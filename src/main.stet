// both-led --forbid RULE [--same KEY]... [--once] FOLDER NODE...
import cli
import sockets
import ./rule { Rule }
import ./watcher { Verdict, Watcher }

// Follows FOLDER/NODE.log for each node, and prints the first consistent moment at which the
// forbidden combination holds.
data Options {
  forbid: Text,      // a part for each node, as in 'role=leader & role=leader'
  same: List<Text>,  // a key whose value those nodes also have to share, such as term
  once: Bool,        // check the logs as they are now, and don't wait for more
  folder: cli.File,
  nodes: Names,
}

Options is cli.Cli {
  forbid as "--forbid RULE"
  same as "--same KEY"
  folder as "FOLDER"
  nodes as "NODE"
}

type Names = List<Text> where it.size > 0

const program = "both-led"
const failure_code = 2

// A name has to fit in a file's name, in a receipt and in a rule.
const not_in_names = ascii_set("/:&= \t\r\n")

fn main() -> u8 {
  // Apart from --help, only the all clear exits with 0.
  claim if result == 0 { Watcher.conclude returned :clear or cli.report called }

  options = cli.read<Options>(program, reject_repeats: true) catch e { return cli.report(e) }

  // Sorted, so that the order of the operands can't change which witness is first.
  names = options.nodes.sorted()
  for index, name in names {
    if name.is_empty() or name.find_in(not_in_names) is not none {
      return refuse("\"{name}\" can't be a node's name")
    }

    if index > 0 and names[index - 1] == name { return refuse("{name} is listed twice") }
  }

  forbidden = rule.parse(options.forbid, options.same, names) catch e { return refuse("{e}") }
  verdict = run(options, names, forbidden) catch e { return refuse("{e}") }
  verdict.exit_code
}

fn run(options: Options, names: [Text], forbidden: Rule) -> Verdict {
  var logs = Watcher.new(options.folder.path(), names, forbidden)
  if options.once { return logs.conclude() }

  // Signals stay caught until the verdict is out, because `timeout` sends its signal twice.
  sockets.receive_signals([:int, :term], signals => {
    logs.follow(signals)
    logs.conclude()
  })
}

fn refuse(message: Str) -> u8 {
  watcher.warn(message)
  failure_code
}
