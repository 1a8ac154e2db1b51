// Rules that compare numbers or use `first.` or --same, and the states that their witnesses show.
import server/scenarios { CommandResult }
import ../main { with_logs }
import ./helpers/commands { check, two_leaders }
import ./helpers/samples { all_clear }

test "a rule compares numbers of any length, and its witness shows the values" with scenarios {
  a = """
    @start term=none leader=<nil> a->b=up lag=-2 stamp=99999999999999999999
    @set term=9
    @set term=010 stamp=99999999999999999998
    @set stamp=100000000000000000000
    @set term=11

    """
  with_logs(a, "", "", () => {
    forbidden = "term>=10 leader=<nil> a->b=up lag<-1 stamp>99999999999999999998"
    expect check("--forbid '{forbidden}' logs a") == CommandResult {
      exit_code: 1,
      stdout: """
        Witness: a was in the forbidden state.
          a:4  entered  @set stamp=100000000000000000000
        State: a had a->b=up lag=-2 leader=<nil> stamp=100000000000000000000 term=010

        """,
    }
  })
}

test "a witness under --same shows the keys that the rule reads, and no others" with scenarios {
  a = "@start role=candidate term=7 voted=a\n@set role=leader\n@set role=follower term=8\n"
  with_logs(a, "@start role=candidate term=7 voted=b\n@set role=leader\n", "", () => {
    expect check("{two_leaders} --same term logs a b") == CommandResult {
      exit_code: 1,
      stdout: """
        Witness: a and b could have been in the forbidden states together.
          a:2  entered  @set role=leader
          b:2  entered  @set role=leader
        State: a had role=leader term=7
        State: b had role=leader term=7

        """,
    }
  })
}

test "a state is sorted by key, comes from events alone, and can't control the terminal"
    with scenarios {
  a = "@start x=1 x=2 x-y=\u{1b}[2J\n@send m1 x=3\nx=4 @set max=5 z=\n"
  with_logs(a, "", "", () => {
    expect check("--forbid 'z= x-y!=1 x>0 x<9' --same x logs a").stdout.lines().last()
      == "State: a had x=2 x-y=\u{fffd}[2J z="
  })
}

const lost_commit = "commit>0 & role=leader term>=first.term last<first.commit"

test "a leader whose log is shorter than another node's commit is found" with scenarios {
  a = """
    @start role=follower term=1 commit=0 last=1
    @set role=candidate term=2
    @send m1 ask
    @recv m1 from c
    @set role=leader
    @set last=2

    """
  b = """
    @start role=leader term=1 commit=0 last=1
    @set commit=1
    @set last=2
    @send m1 append
    @recv m2 from c
    @set commit=2

    """
  c = """
    @start role=follower term=1 commit=0 last=1
    @recv m1 from b
    @set last=2
    @send m2 ack
    @recv m1 from a
    @set term=2
    @send m1 vote

    """
  with_logs(a, b, c, () => {
    expect check("--forbid '{lost_commit}' logs a b c") == CommandResult {
      exit_code: 1,
      stdout: """
        Witness: a and b could have been in the forbidden states together.
          a:5  entered  @set role=leader
          b:6  entered  @set commit=2
          c:7  reached  @send m1 vote
        State: b had commit=2 term=1
        State: a had last=1 role=leader term=2

        """,
    }
  })
}

test "a leader that has all that's committed gets the all clear" with scenarios {
  a = """
    @start role=leader term=1 commit=0 last=0
    @set last=1
    @send m1 append
    @recv m1 from b
    @set commit=1
    @set last=2
    @send m2 append

    """
  b = """
    @start role=follower term=1 commit=0 last=0
    @recv m1 from a
    @set last=1
    @send m1 ack
    @recv m2 from a
    @set last=2 commit=1

    """
  with_logs(a, b, "", () => {
    expect check("--forbid '{lost_commit}' logs a b") == CommandResult { stdout: all_clear }
  })
}

test "the all clear names a commit that a comma has spoiled" with scenarios {
  a = "@start role=leader term=2 commit=0 last=1\n"
  b = """
    @start role=follower term=1 commit=0 last=3
    saved to disk
    @set commit=3, last=3
    @set commit=none

    """
  with_logs(a, b, "", () => {
    stderr = "both-led: commit isn't a whole number at b:3\n"
    expect check("--forbid '{lost_commit}' logs a b") == CommandResult { stdout: all_clear, stderr }
  })
}

test "two decisions for one slot are found" with scenarios {
  a = """
    @start slot=1 decided=none
    @set decided=x
    @send m1
    @set slot=2 decided=y
    @send m2

    """
  b = """
    @start slot=1 decided=none
    @recv m1 from a
    @set decided=x
    @recv m2 from a
    @set slot=2 decided=y
    @set decided=z

    """
  c = "@start slot=1\n"
  with_logs(a, b, c, () => {
    forbidden = "decided!=none & decided!=none decided!=first.decided"
    expect check("--forbid '{forbidden}' --same slot logs a b c") == CommandResult {
      exit_code: 1,
      stdout: """
        Witness: a and b could have been in the forbidden states together.
          a:4  entered  @set slot=2 decided=y
          a:5  reached  @send m2
          b:6  entered  @set decided=z
          c    before its first event
        State: a had decided=y slot=2
        State: b had decided=z slot=2

        """,
    }
  })
}

test "the later node by name may play the first of two equal parts" with scenarios {
  a = "@start applied=3 commit=3\n"
  b = "@start applied=2 commit=2\n@set applied=4\n"
  with_logs(a, b, "", () => {
    expect check("--forbid 'applied>first.commit & applied>first.commit' logs a b")
      == CommandResult {
        exit_code: 1,
        stdout: """
          Witness: a and b could have been in the forbidden states together.
            a:1  entered  @start applied=3 commit=3
            b:2  entered  @set applied=4
          State: b had applied=4 commit=2
          State: a had applied=3

          """,
      }
  })
}

test "a value that was changed before a message isn't compared with one from after it"
    with scenarios {
  a = "@start x=5\n@send early\n@set x=1\n@send late\n"
  (message, exit_code) = each(("early", 1), ("late", 0))
  with_logs(a, "@start y=9\n@recv {message} from a\n@set y=3\n", "", () => {
    forbidden = each("x>0 & y<first.x", "y>0 & x>first.y")
    expect check("--forbid '{forbidden}' logs a b").exit_code == exit_code
  })
}
