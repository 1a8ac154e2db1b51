// Which logs make nodes when none is named, and logs that turn out to be one file.
import file_details
import sim
import system
import server/scenarios { CommandResult, start_command, wait, write_file }
import ../main { with_files, with_logs }
import ./helpers/commands {
  check, check_pair, outcome, two_leaders_in_folder, two_leaders_of_three,
}
import ./helpers/files { change_files, rotate_by_renaming }
import ./helpers/samples {
  all_clear, elected_after_m1, partly_checked, start_follower, start_leader,
}

test "with no node named, one that nobody hears from isn't forgotten" with scenarios {
  a = "@start role=follower term=1\n@set role=leader\n@send m1 heartbeat\n"
  b = "@start role=follower term=1\n@recv m1 from a\n"
  with_logs(a, b, "@start role=follower term=1\n@set role=leader\n", () => {
    expect check("--same term {two_leaders_in_folder}") == CommandResult {
      exit_code: 1,
      stdout: """
        Witness: a and c could have been in the forbidden states together.
          a:2  entered  @set role=leader
          b    before its first event
          c:2  entered  @set role=leader
        State: a had role=leader term=1
        State: c had role=leader term=1

        """,
    }

    expect check("--same term {two_leaders_in_folder} a b") == CommandResult { stdout: all_clear }
  })
}

test "other files, hidden ones and subfolders make no node" with scenarios {
  a = "@start role=leader\n@set role=follower\n@send m1\n"
  with_files([("a.log", a), ("b.log", elected_after_m1)], () => {
    for name in ["c.log.old", ".d.log", "e.txt", "old/f.log", "g.log/g.log", "10:00.log.1/h.log"] {
      write_file("logs/{name}", start_leader)
    }

    expect check(two_leaders_in_folder) == CommandResult { stdout: all_clear }
  })
}

test "a copy of a log is another node, and a subfolder with a log's name is none" with scenarios {
  with_files(
    [("a.log", start_leader), ("b.log", start_leader), ("old.log/c.log", start_leader)],
    () => {
      expect check(two_leaders_in_folder) == CommandResult {
        exit_code: 1,
        stdout: """
          Witness: a and b could have been in the forbidden states together.
            a:1  entered  @start role=leader
            b:1  entered  @start role=leader

          """,
      }
    },
  )
}

test "a rotated file alone makes a node, and a name may have a dot" with scenarios {
  with_files([("node.1.log.1", start_follower), ("c.log.1", "{start_leader}@send m1\n")], () => {
    write_file("logs/node.1.log", "@recv m1 from c\n@set role=leader\n")
    expect check("--forbid 'c: role=leader & role=leader' logs") == CommandResult {
      exit_code: 1,
      stdout: """
        Witness: c and node.1 could have been in the forbidden states together.
          c:1       entered  @start role=leader
          c:2       reached  @send m1
          node.1:3  entered  @set role=leader

        """,
    }
  })
}

test "a node is found whichever file operation its log's rotation comes before" with scenarios {
  operation = each(1..=20)
  with_files([("a.log", start_leader), ("b.log", start_follower), ("c.log", start_leader)], () => {
    (result, interruption) = sim.pause_at_file_operation(
      operation,
      1m,
      () => check(two_leaders_in_folder),
      _ => change_files(() => rotate_by_renaming("c")),
    )

    expect interruption is not none and result.exit_code == 1
    expect result.stdout == check(two_leaders_of_three).stdout
  })
}

test "a node that's found but can't be checked takes away the all clear" with scenarios {
  (name, text, problem) = each(
    (
      "c.log.1.gz",
      "packed\n",
      "c:1: c.log.1.gz seems to be part of the log, but can't be read as one",
    ),
    ("harness.log", "started 2 nodes\n", "harness:2: there are no events"),
  )
  with_files([("a.log", start_leader), ("b.log", start_follower), (name, text)], () => {
    stderr = "both-led: unchecked from {problem}\n"
    expect check(two_leaders_in_folder)
      == CommandResult { exit_code: 3, stdout: partly_checked, stderr }
  })
}

test "a log whose name no node may have is refused, unless the nodes are named" with scenarios {
  with_files(
    [("a.log", start_leader), ("b.log", start_follower), ("host:80.log", start_leader)],
    () => {
      stderr = "both-led: \"host:80\" can't be a node's name\n"
      expect check(two_leaders_in_folder) == CommandResult { exit_code: 2, stderr }
      expect check_pair() == CommandResult { stdout: all_clear }
    },
  )
}

test "a folder with no log in it is refused" with scenarios {
  with_files([("a.txt", start_leader), ("old/a.log", start_leader)], () => {
    stderr = "both-led: the folder has no log in it\n"
    expect check("--forbid role=leader logs") == CommandResult { exit_code: 2, stderr }
  })
}

test "a leader and a link to its log aren't two leaders" with scenarios {
  with_files([("a.log", start_leader), ("b.log", start_follower)], () => {
    change_files(() => file_details.make_symlink("a.log", "logs/latest.log"))
    stderr = "both-led: a and latest can't both be nodes, since a.log and latest.log are one file\n"
    expect check("{two_leaders_in_folder} {each("", "latest b a")}")
      == CommandResult { exit_code: 2, stderr }
    expect check_pair() == CommandResult { stdout: all_clear }
  })
}

type Occasion = before_once | before_start | while_following | as_it_stops

test "two nodes that share a file get no verdict, whichever file it is and whenever it's linked"
    with scenarios {
  target = each("a.log", "a.log.1")
  link = each("z.log", "z.log.1")
  is_hard = each(false, true)
  nodes = each("", "z b a")
  occasion = each(Occasion.all)
  with_files(
    [("a.log.1", start_leader), ("a.log", "@send m1\n{start_leader}"), ("b.log", start_follower)],
    () => {
      arguments = "{two_leaders_in_folder} {nodes}"
      is_early = occasion is :before_once | :before_start
      if is_early { make_link(target, link, is_hard) }
      process =
        start_command(if occasion is :before_once { "--once {arguments}" } else { arguments })
      if not is_early {
        wait(100ms)
        make_link(target, link, is_hard)
        if occasion is :as_it_stops { process.signal(:int) }
      }

      stderr = "both-led: a and z can't both be nodes, since {target} and {link} are one file\n"
      expect outcome(process) == CommandResult { exit_code: 2, stderr }
    },
  )
}

fn make_link(target: Text, name: Text, is_hard: Bool) {
  change_files(() => if is_hard {
    file_details.make_hard_link("logs/{target}", "logs/{name}")
  } else {
    file_details.make_symlink(system.any_path(target), "logs/{name}")
  })
}
