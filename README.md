# Could Both Have Led
Follows the logs of a small cluster, and says whether forbidden states, such as two leaders, could have coexisted. It goes by the order of messages, and never by timestamps.

    both-led --forbid RULE [--same KEY]... [--once] FOLDER [NODE...]

The nodes' names are optional. Without them, every log in the folder is read.

    $ stet build
    $ tmp/main --once --forbid 'role=leader & role=leader' example
    Witness: a and b could have been in the forbidden states together.
      a:2  entered  10:00:01 @set role=leader term=1
      a:3  reached  10:00:02 @send m1 heartbeat
      b:4  entered  10:00:08 @set role=leader term=2
      c:3  reached  10:00:06 @send m1 vote for b

By the clocks, a stepped down five seconds before b took over. But no message carried that news to b, so nothing but luck kept them apart. `entered` is the line that put a node in its forbidden state, and `reached` is how far each log had got at that moment.

Raft allows two leaders, so long as their terms differ:

    $ tmp/main --once --forbid 'role=leader & role=leader' --same term example a b c
    No witness.

Without `--once`, that follows example/a.log, b.log and c.log, which needn't exist yet, until it has the first witness or gets Ctrl-C or SIGTERM.

| Exit code | Meaning |
|-|-|
| 0 | No witness |
| 1 | A witness |
| 2 | No verdict: a wrong command line or folder, too few logs for the rule, two nodes with one file, or a message id that was reused |
| 3 | No witness, but part of a log couldn't be checked. Standard error says where and why |

## Which nodes are watched
If you name any nodes, just those are watched. Otherwise the nodes are all those that have a log in the folder, and standard output and the exit code are what naming them all would give.

A name counts if the folder holds NAME.log, or a numbered, dated or compressed file of that log. So c.log.1 or c.log.1.gz alone makes c a node, node.1.log makes node.1 one, and c.log.old makes none. Subfolders, and files whose names begin with `.`, are passed over.

Name your nodes if the folder has other logs. A harness.log with no events leaves the logs partly checked, a name like host:80.log is refused, and a copy of a's log, such as a.1.log, is taken for another node. With `--once`, a folder with no log is refused too.

With or without names, the run is refused if two watched nodes' logs are one file, as when latest.log is a link to a.log. Standard error names both.

Without `--once`, a log that appears later joins the others, and the folder may start out empty. Such a log could always give an earlier witness, so **with no names, the watcher doesn't end by itself at a witness.** It shows the witness on standard error after a second, and standard output gets it when you stop the watcher. The exception is a rule whose parts all name their nodes. If you stop it before the rule's nodes have logs, there's no verdict.

## What a node logs
An event begins at `@start`, `@set`, `@send` or `@recv`, followed by white space or the line's end. Whatever stands right before the `@` makes no difference, so a logger's prefix may touch it, as in `INFO:root:@set role=leader`. Lines with no event are ignored. Flush after each line.

| Event | Meaning |
|-|-|
| `@start [KEY=VALUE…]` | The node started or restarted, and forgot its state. This has to be its first event |
| `@set KEY=VALUE…` | It changed these keys, all at once |
| `@send ID [anything]` | It's about to send a message. Log a broadcast once |
| `@recv ID from NODE [anything]` | It got one. Messages may be lost, reordered or duplicated |

A node must never log two sendings with one id, even after a restart or for a retry. If an id is reused after the watcher has printed its witness and ended, that doesn't take the witness back, though a new run on those logs gives no verdict.

The first event on a line is the one that counts, and the rest of the line belongs to it. But a line's last `@start` outranks what's before it, so keep that word out of other text.

If `@set`, `@send` or `@recv`, followed by white space or the line's end, comes anywhere after the event that counts, the line has two events. Threads that print at once leave such lines, as in `@send m1 hi@set role=leader`. That's a bad line: the log is checked no further, and standard error says where.

Any other word that starts with `@` and a letter is a misspelt event, and makes a bad line as well. Any other `@` inside a word, as in `ann@set.example`, is plain text. So **a misspelt event that touches its prefix, as in `INFO:root:@sned m1`, is plain text too,** and gets no warning.

An event inside double quotes, as in `msg="@set role=leader"` or in JSON, makes a bad line too, and standard error says where. It's inside them if an odd number of `"` come before its `@` on the line, and another comes after it. A `"` counts even after a backslash, so one that's escaped earlier on the line can hide the quoting. `msg="@start"` is an event in quotes too: after an odd number of `"`, a `@start` may be followed at once by a `"`. That goes for no other event's name, so `msg="@set"` is plain text.

**Other wrappings aren't recognized.** With single quotes, brackets or color codes, what closes them is read as part of the event: `'@set role=leader'` sets the role to `leader'`. The only warning is the all clear's `no log sets role=leader`, if no other line does. So have the logger end the line with the event.

## Rules
A rule has parts joined by `&`, and each part describes a different node. A part lists conditions, `KEY=VALUE` or `KEY!=VALUE`, and may name its node, as in `a: role=leader & role=candidate voted!=a`. With `--same KEY`, the nodes also have to agree on that key. Repeat it for each key.

`<`, `<=`, `>` and `>=` compare whole numbers, as in `term>=3`. That's an optional `-` and then digits, of any length. If either value is anything else, the condition isn't met. `=` and `!=` compare text, so `07` doesn't equal `7`. A condition is split at its `=`, so `leader=<nil>` and `a->b=up` compare text, or else at its first `<` or `>`.

With any of the six signs, the right side may be `first.KEY`. That's the key's value, at the same moment, on the node that plays the rule's first part. If either key isn't set, the condition isn't met, even with `!=`.

| Rule | What it forbids |
|-|-|
| `commit>0 & role=leader term>=first.term last<first.commit` | A leader whose log is shorter than what's committed |
| `decided!=none & decided!=none decided!=first.decided` | Two different decisions |
| `applied>first.commit` | A node that has applied more than it has committed |

If a rule compares numbers, or uses `first.` or `--same`, its witness shows the values that the rule read, with a line for each part in the rule's order:

    $ tmp/main --once --forbid 'role=leader & role=leader term<first.term' example a b c
    Witness: a and b could have been in the forbidden states together.
      a:2  entered  10:00:01 @set role=leader term=1
      a:3  reached  10:00:02 @send m1 heartbeat
      b:4  entered  10:00:08 @set role=leader term=2
      c:3  reached  10:00:06 @send m1 vote for b
    State: b had role=leader term=2
    State: a had role=leader term=1

A key or a value that no log sets never matches. That's right for a rule like `error=yes`, but it may be a slip, so with the all clear standard error names each one:

    $ tmp/main --once --forbid 'role=Leader & role=Leader' --same trem example a b c
    both-led: no log sets role=Leader
    both-led: no log sets trem
    No witness.

A value is only named if its key is set somewhere, and only one that's spelled out after a plain `=` is looked for. Keys are looked for on both sides.

A value like `commit=3,` meets no comparison of numbers, and so could hide a bug. So the all clear then names each key that's compared as a number and that some event sets to anything else, with the first such line of the first such log. The exit code is still 0, since `commit=none` may be meant.

    both-led: commit isn't a whole number at b:1

## The first witness
The first witness is the one with the fewest events behind it. Standard output gets it as soon as no log could still give an earlier one. A quiet log, such as a dead node's, can leave that open, and so can one that has yet to appear if you named no nodes. Then the earliest so far is shown on standard error after a second, and standard output gets the answer when you stop the watcher.

## Restarts and rotation
A node's log is NODE.log, after any NODE.log.2, NODE.log.1 and so on. Rotation may rename the file, or copy and truncate it, and may write over the oldest one. Lines are numbered across all of a node's files, so a witness doesn't depend on where they were split.

If a number is skipped, as with a.log.3 and a.log.1 but no a.log.2, the log is checked up to the hole and no further. If the watcher starts beside a compressed or dated file, such as a.log.1.gz or a.log.20270108, that log isn't checked at all: unpack the file, or give it its number. Either way there's no all clear, and standard error names the file.

Have nodes append, and rotate to plain numbered files. The watcher also follows a log that's overwritten, removed, compressed or dated as it runs. But lines may then be gone before it reads them, so there's no all clear, and standard error says why. If a log is written over without being truncated, only the changed lines in its first 64 KB are read, and then whatever is added to its end.

If a lost line was a receipt, a witness from later in that log may be false. So the log's lines are in doubt from the loss on, and a witness whose moment includes one ends with this line, once for each such log. That goes for one that's shown early too, and the exit code is still 1.

    Unsure: lines may be missing from b's log, so this witness may be false.

If a compressed file, a dated copy or an older numbered file turns up, or an old file is changed, the watcher can't tell where the loss was, and all of that log's lines are in doubt.

**Where the files can't settle what happened, the answer is exit code 3 or an `Unsure:` line,** even if nothing was lost. That's so if a log is rotated twice while the watcher is paused and the first file is gone, or if it's copied and then never truncated. It's also so if, between two looks, a log is copied, restarted with all the same lines and then given more, since that looks like a copy that was never truncated.

Some losses leave no sign in the files, and so can give a false all clear or a false witness. The watcher can't tell:
- that a file was overwritten before it had read any of it, or with the very lines that it had read
- that a log went through more rotations than the files show, if the oldest new file begins with all that it had read of the log
- that a log's oldest files were removed before it started, if what's left begins with `@start`
- that a node wrote between a copy and its truncation, unless it looked in between

Unread lines in a compressed or dated copy aren't fetched, and count as lost. Names such as a.log.old and a.1.log aren't part of a's log, and nor are the files beside a link's target. If one is really a's older file, it's passed over in silence, or with no names taken for another node's, and the verdict may be wrong.

## Known gaps
Besides the limits above, these are known and unfixed. REVIEWS.md has inputs for most of them.

These can give a wrong verdict with no warning:
- **Half a line followed by a restart's banner** is read as one line. So `@set role=leader` with no newline, and then `booting`, sets the role to `leaderbooting` and hides a leader. If the banner has spaces, the line may be a bad one. Have `@start` be the first thing that a node prints.
- A whole event that lacks only its newline is dropped at a restart, so `@recv m1 from a@start` loses the receipt.
- `@start` in a message's text, as in `@send m1 cmd=@start`, is a restart, and the event before it is dropped. But one that has a prefix, and is followed at once by another thread's text, is missed.
- Zero bytes in the middle of a log are dropped, though a power cut may have left them in place of lines.
- Numbers that rise with time, so that a.log.2 is newer than a.log.1, have the files read backward.

These have lines read twice, so that a node may be blamed for reusing an id (exit code 2):
- A backup called NODE.log.1 that's there before the log is read, and whose original isn't truncated within three seconds.
- A log that's fetched again whole, as by rsync, or whose copy is only given its number after the truncation.
- A `touch` of a log that's the same as its untruncated copy, or of a rotated file along with an empty log.

These can keep a witness from you:
- A restart doesn't mend a bad line, so `  @property` in a Python traceback ends the checking of that log (exit code 3).
- So does a line in the old file after a rotator has put one of its own in the new file, as newsyslog does.
- If a node has a receipt whose sending is never logged, the watcher may not end by itself at a witness that's certain. It's shown on standard error, and printed when you stop the watcher.
- A signal that comes just as the watcher exits can replace its exit code.

These only affect what's shown:
- If a rotated file repeats all of the one before it, and the watcher missed the rotation or started just before it, the repeated lines may be skipped. Later lines' numbers are then too low.
- With no names, a run that ends by itself has no `before its first event` row for a node whose log appears after that.
- Control characters in a node's name reach standard output as they are.

These are slow:
- With `--same`, the time can grow with the square of the logs if the rule has three parts and one node is cut off (two minutes for 400,000 events), or two parts and a `first.` condition (two minutes for 160,000).
- A rule with a part for every node, as in a check for deadlock, takes time and memory that double with each node: 12 seconds and 1 GB for 24.
- If a node doesn't append, as with `node > b.log`, each copy of its log begins with as many zeros as it has written. A hundred copies of 1 MB take most of a minute.

## What's proved
The proofs go by the lines that the watcher read. Reading the files is only tested, so **a line that's lost unnoticed can still give a false witness or a false all clear.** Nor do the proofs rule out a crash, a very long run, or running out of memory.

A line is never taken for plain text if it has `@start`, `@set`, `@send` or `@recv` followed by white space or the line's end: it gives an event or is refused. A line is always refused if a `@set`, `@send` or `@recv` like that follows another event, and no `@start` comes after it. A line whose last `@start` is in quotes, as in `msg="@start"`, is always refused. The rest of parsing is only tested.

The rules below are about the events and the rule once they've been parsed. They hold for any number of nodes, parts and `--same` keys, and for all six signs, with or without `first.`. src/meaning.stet defines a witness from the events alone, and shares no code with the search.
- **A witness is real.** At its moment, the nodes that it names are all different, meet their parts' conditions and agree on the `--same` keys. That includes working out each node's state through its restarts.
- **A comparison uses the values that the nodes hold at that one moment,** and whole numbers are compared by value, however long they are.
- **A witness never has a receipt without its sending.** Each receipt is tied to the one sending of that id by that sender.
- **If the events that the search has been given allow a witness, it finds the first.** That holds whatever order they came in and however often it looked. The search always ends, and no two witnesses tie for first.
- **Once the search calls a witness certain, no later event of the same nodes changes it.** That the watcher waits for this before it ends by itself is only tested.
- **The step that adds a late node keeps all that was read of the other logs,** and a log that was given up stays so. That the watcher then goes on from its place in each log is only tested.
- **The all clear is given exactly when there's no witness and the watcher knows of nothing left unchecked.** That means each watched log was read until it seemed to have no more, has an event, doesn't end in half a line and wasn't given up, and the search got every event that was read, once and in order. Only then does the watcher print `No witness.` Apart from `--help`, nothing else exits with 0.
- **The all clear reports everything that no log sets:** each such key of the rule or of `--same`, and each such value that the rule wants of the other keys.
- **The all clear reports each key that's compared as a number but set to something else,** with the first such event of the first such log.

No other verdict makes those last two reports. Their wording, order and line numbers are only tested, and so is that they name nothing twice and nothing else.

## What's only tested
- Finding the nodes: which files count as logs, that no two nodes share one, and that with no names the answer is the one that naming them all would give, however late each log appears. One step is proved: a file's name gives just the nodes whose logs it counts as part of, or none if it begins with `.`.
- Following files: that no byte is skipped or repeated, that a hole or a replaced log is noticed, which lines are then in doubt, that a log is given up only for good reason, and that it has really been read to its end. This is tested on a simulated disk, with a rotation before each file operation in turn, with generated mixes of six kinds of rotation, restarts and pauses, and with lines overwritten anywhere. It's also tested beside real processes that restart and rotate.
- Cutting the bytes into lines, parsing events and rules, refusing other events in quotes, and that timestamps and other prefixes have no effect.
- That a receipt is held back no longer than until its sending is read, and that the watcher ends at a witness once it's certain, and no sooner. That includes working out which logs can't go on after a bad line.
- The text of a witness: the names, the `entered` and `reached` lines, their numbers, the `State:` lines and their values, and the `Unsure:` lines.

For those, generated runs of one to five nodes, with rules of up to four parts and three `--same` keys, go through the whole program. Some are written and rotated while it follows them, some have nodes that begin late, and some have a damaged log. The finished logs are checked both with names and without. The exit code and all of standard output are compared with a model that tries every moment and every choice of nodes. So is standard error, for logs that are finished and whole.

A million events from five nodes take under a second and about 200 MB, since every event stays in memory. With `--same` and nodes that never hear from each other, they take about four seconds and 300 MB. With the first two rules in the table above they take about a second and 300 MB, or three seconds and 600 MB if one node is dead or cut off throughout. If nodes don't hear from each other, and one keeps meeting each of a part's `first.` conditions but never all at once, the time can grow with the square of the logs. Each node that joins late has the search go over the events so far again, which for a million takes under a second and about 100 MB more. The time grows with the number of ways to choose the rule's nodes: with thirty nodes and two parts, they took half a minute. It also grows with the square of a log's rotated files: a thousand took three seconds.
