// What the all clear comes with: the keys and values that no log sets, and the numbers that aren't.
import server/scenarios { CommandResult }
import ../main { with_logs }
import ./helpers/commands { check, check_pair, two_leaders }
import ./helpers/samples { all_clear, elected_in_term_1, in_quotes, partly_checked }

fn cleared_without(settings: [Str]) -> CommandResult {
  stderr = settings.map(setting => "both-led: no log sets {setting}\n").join("")
  CommandResult { stdout: all_clear, stderr }
}

test "the all clear names a misspelt key or value" with scenarios {
  with_logs(elected_in_term_1, elected_in_term_1, "", () => {
    expect check("{two_leaders} --same trem logs a b") == cleared_without(["trem"])
    expect check("--forbid role=Leader&role=Leader logs a b") == cleared_without(["role=Leader"])
  })
}

test "the all clear names a value that single quotes have spoiled" with scenarios {
  log = "'@start role=follower'\n'@set role=leader'\n"
  with_logs(log, log, "", () => { expect check_pair() == cleared_without(["role=leader"]) })
}

test "what no log sets is named once, in the order of the command line" with scenarios {
  with_logs(elected_in_term_1, "@start\n@send m1 sent=1\nsaid=1\n", "", () => {
    forbidden = "b: term=7 sent=1 role!=king said!=1 & role=leader sent=2 role= term=7"
    expect check("--same zone --same said --same term --forbid '{forbidden}' logs a b")
      == cleared_without(["term=7", "sent", "said", "role=", "zone"])
  })
}

test "a key that quotes a restart doesn't get the all clear in silence" with scenarios {
  key = `"@start"`
  with_logs(elected_in_term_1, "@start\n@set {key}=1\n", "", () => {
    expect check("--same '{key}' --forbid role=leader logs a") == cleared_without([key])
    expect check("--same '{key}' --forbid role=leader logs a b")
      == CommandResult { exit_code: 3, stdout: partly_checked, stderr: in_quotes("b:2") }
  })
}

test "what no log sets isn't named without the all clear" with scenarios {
  with_logs(elected_in_term_1, "@start\n@oops\n", "", () => {
    stderr = "both-led: unchecked from b:2: expected @start, @set, @send or @recv\n"
    expect check("--forbid error=yes logs a b")
      == CommandResult { exit_code: 3, stdout: partly_checked, stderr }
  })
}

test "the all clear ends with the first place where each number isn't one" with scenarios {
  // b's lines are checked before a's, which wait for its message.
  a = "@start x=1 y=1\n@recv m1 from b\nsaved\n@set x=1, x=1\n@set x=none\n"
  b = "@start x=none y=+1 role=none\n@send m1\n"
  with_logs(a, b, "@oops\n", () => {
    forbidden = "--forbid 'a: y>5 role!=1 x>5 z>5 & x<0 y<0'"
    expect check("{forbidden} logs b a") == CommandResult {
      stdout: all_clear,
      stderr: """
        both-led: no log sets z
        both-led: y isn't a whole number at b:1
        both-led: x isn't a whole number at a:4

        """,
    }

    stderr = "both-led: unchecked from c:1: expected @start, @set, @send or @recv\n"
    expect check("{forbidden} logs a b c")
      == CommandResult { exit_code: 3, stdout: partly_checked, stderr }
    expect check("--forbid x>0 logs a b") is CommandResult { exit_code: 1, stderr: "", .. }
  })
}

test "the all clear covers both sides of a condition, left first" with scenarios {
  with_logs("@start x=one y=two z=three\n", "@start\n", "", () => {
    expect check("--forbid 'q!=first.p x=first.y & x!=first.o' logs a b")
      == cleared_without(["q", "p", "o"])
    expect check("--forbid 'z=first.z & y<first.x' logs a b").stderr == """
      both-led: y isn't a whole number at a:1
      both-led: x isn't a whole number at a:1

      """
  })
}
