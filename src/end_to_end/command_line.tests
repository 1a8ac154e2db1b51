// The help, and mistakes in the options.
import server/scenarios { CommandResult, run_command }
import ../main { with_files, with_logs }
import ./helpers/commands { check, two_leaders, two_leaders_of_three }
import ./helpers/samples { elected_with_prefix }

test "the help shows that the names are optional" with scenarios {
  with_files([], () => {
    expect run_command("--help").stdout.contains("FOLDER [NODE...]")
  })
}

test "a mistake on the command line exits with 2" with scenarios {
  with_logs("", "", "", () => {
    for (arguments, message) in [
      ("--forbid x=1 logs a a", "a is listed twice"),
      ("--forbid x=1 logs logs/a.log", "\"logs/a.log\" can't be a node's name"),
      ("--forbid x=1&x=1 logs a", "--forbid: each part needs a node of its own"),
      ("--forbid x=1 nowhere a", "\"nowhere\": no such file or folder"),
      (
        "--forbid x=1&last<=commit logs a b",
        "--forbid: expected a whole number or first.KEY on the right of last<=commit",
      ),
      ("--forbid x=first. logs a", "--forbid: expected a key at the end of x=first."),
      ("--forbid d:x=1 logs a", "--forbid: d isn't one of the nodes"),
    ] {
      expect check(arguments) == CommandResult { exit_code: 2, stderr: "both-led: {message}\n" }
    }

    expect check("--forbid x=1").exit_code == 2
  })
}

test "a second rule is refused, and doesn't silence the first" with scenarios {
  with_logs(elected_with_prefix, elected_with_prefix, "", () => {
    result = check("{two_leaders} --forbid role=king logs a b")
    expect result.exit_code == 2 and result.stdout == ""
    expect result.stderr.contains("--forbid was given twice")
  })
}

test "a slip in --same doesn't give two leaders the all clear" with scenarios {
  key = each("term zone", "term,zone", "term=1", "")
  log = "@start role=leader term=1 zone=1\n"
  with_logs(log, log, "@start\n", () => {
    stderr = "both-led: --same: expected one key, but found \"{key}\"\n"
    expect check("--same '{key}' {two_leaders_of_three}") == CommandResult { exit_code: 2, stderr }
  })
}
