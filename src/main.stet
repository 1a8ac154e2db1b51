// both-led --forbid RULE [--same KEY]... [--once] FOLDER [NODE]...
import cli
import sockets
import ./report
import ./roster { Wording }
import ./watcher { Verdict, Watcher }

// Follows FOLDER/NODE.log for each node, and prints the first consistent moment at which the
// forbidden combination holds. With no NODE, the nodes are all those that have a log in FOLDER.
data Options {
  forbid: Text,      // a part for each node, as in 'role=leader & role=leader'
  same: List<Text>,  // a key whose value those nodes also have to share, such as term
  once: Bool,        // check the logs as they are now, and don't wait for more
  folder: cli.File,
  nodes: List<Text>,
}

Options is cli.Cli {
  forbid as "--forbid RULE"
  same as "--same KEY"
  folder as "FOLDER"
  nodes as "NODE"
}

const program = "both-led"
const failure_code = 2

fn main() -> u8 {
  // Apart from --help, only the all clear exits with 0.
  claim if result == 0 { Watcher.conclude returned :clear or cli.report called }

  options = cli.read<Options>(program, reject_repeats: true) catch e { return cli.report(e) }
  verdict = run(options) catch e { return refuse("{e}") }
  verdict.exit_code
}

fn run(options: Options) -> Verdict {
  var logs = watcher_for(options)
  if options.once { return logs.conclude() }

  // Signals stay caught until the verdict is out, because `timeout` sends its signal twice.
  sockets.receive_signals([:int, :term], signals => {
    logs.follow(signals)
    logs.close_roster()
    logs.conclude()
  })
}

fn watcher_for(options: Options) -> Watcher {
  folder = options.folder.path()
  wording = Wording { forbid: options.forbid, same: options.same }
  names = if not options.nodes.is_empty() {
    roster.named(options.nodes)
  } else if options.once {
    roster.in_folder(folder)
  } else {
    return Watcher.of_whole_folder(folder, wording)
  }

  Watcher.new(folder, names, wording.rule_for(names))
}

fn refuse(message: Str) -> u8 {
  report.warn(message)
  failure_code
}
