# Could Both Have Led
This program, both-led, is a watcher that checks a small cluster for states that must never coexist, such as two nodes both leading. It's meant for students of distributed systems. Each node logs its changes of state and its messages, and you say which combination is forbidden. The watcher reads the logs, while the cluster runs or afterward, and shows the lines at which that combination could have held.

It goes by the order of messages, and never by timestamps. So it also finds the bugs that only lucky timing hid.

## Checking a cluster
### 1. Have each node log its events
A node named a appends to the file a.log, and all the logs go in one folder. The node writes a line for each of these events, and flushes after it.

| Event | Meaning |
|-|-|
| `@start [KEY=VALUE…]` | The node started or restarted, and forgot its state. This has to be its first event. |
| `@set KEY=VALUE…` | It changed these keys, all at once. |
| `@send ID [anything]` | It's about to send a message. Log a broadcast once. |
| `@recv ID from NODE [anything]` | It got a message. Messages may be lost, reordered or duplicated. |

A node must never log two sendings with one id, even after a restart or for a retry. An event may follow a prefix such as a timestamp, and lines with no event are ignored. The folder example has the logs of three nodes:

    $ tail example/*.log
    ==> example/a.log <==
    10:00:00 @start role=follower
    10:00:01 @set role=leader term=1
    10:00:02 @send m1 heartbeat
    10:00:03 @set role=follower

    ==> example/b.log <==
    10:00:00 @start role=follower
    10:00:07 election timer fired
    10:00:07 @recv m1 from c
    10:00:08 @set role=leader term=2

    ==> example/c.log <==
    10:00:00 @start role=follower
    10:00:05 @recv m1 from a
    10:00:06 @send m1 vote for b

### 2. Say what's forbidden
Run `stet build`, which writes the program to tmp/main. Its command line is:

    tmp/main --forbid RULE [--same KEY]... [--once] FOLDER [NODE...]

A *rule* has a part for each node that's involved, joined by `&`. If you name no nodes, every log in the folder is read. This command asks whether two nodes could both have led:

    $ tmp/main --once --forbid 'role=leader & role=leader' example
    Witness: a and b could have been in the forbidden states together.
      a:2  entered  10:00:01 @set role=leader term=1
      a:3  reached  10:00:02 @send m1 heartbeat
      b:4  entered  10:00:08 @set role=leader term=2
      c:3  reached  10:00:06 @send m1 vote for b

`--once` checks the logs as they are now. Without it, the watcher follows them as they grow, and they needn't exist yet. Stop it with Ctrl-C or SIGTERM to get its answer. If you named the nodes, it also ends by itself once it's sure of the earliest witness.

### 3. Read the answer
A *moment* is a place in each log, chosen so that no message has been received without having been sent. The cluster could have been at all those places at once. A *witness* is a moment at which the forbidden combination holds.

Each row of a witness gives a node and a line number. `entered` marks the line that put the node in its forbidden state. `reached` marks how far its log had got at that moment, if that's another line.

By the clocks, a stepped down five seconds before b took over. But b had only heard, through c, of a's heartbeat. No message told it that a had stepped down, so nothing but luck kept them apart.

Raft allows two leaders so long as their terms differ, and `--same term` forbids only those that share one:

    $ tmp/main --once --forbid 'role=leader & role=leader' --same term example a b c
    No witness.

That answer is the *all clear*. It means that every log was checked to its end, and no moment is forbidden. The exit code gives the verdict too.

| Exit code | Meaning |
|-|-|
| 0 | The logs have the all clear. |
| 1 | There's a witness. |
| 2 | There's no verdict, because of a wrong command line or folder, too few logs for the rule, two nodes with one file, or a reused message id. |
| 3 | There's no witness, but part of a log couldn't be checked. Standard error says where and why. |

## What's proved, and what's only tested
The search is proved, for any number of nodes and any rule. These statements are about the events and the rule once they've been parsed:
- **A witness is real.** At its moment, the nodes that it names are all different, meet their parts' conditions and agree on the `--same` keys. That includes working out each node's state through its restarts.
- **A witness never has a receipt without its sending.** Each receipt is tied to the one sending of that id by that sender.
- **If the events that the search has been given allow a witness, it finds the first,** which is the one with the fewest events behind it. That holds whatever order they came in and however often it looked. The search always ends, and no two witnesses tie for first.
- **The all clear is given exactly when there's no witness and the watcher knows of nothing left unchecked.** Apart from `--help`, nothing else exits with 0.

The rest is only tested, apart from the few steps in [More on the proofs and tests](#more-on-the-proofs-and-tests). That means finding the nodes, following their files, parsing the lines and the rule, deciding when to end, and wording the witness. So **a line that's lost or misread unnoticed can still give a false witness or a false all clear,** and [Limits and known gaps](#limits-and-known-gaps) lists the known ways. Nor do the proofs rule out a crash, a very long run, or running out of memory.

## Rules
Each part of a rule describes a different node. It lists conditions, `KEY=VALUE` or `KEY!=VALUE`, and may name its node, as in `a: role=leader & role=candidate voted!=a`. With `--same KEY`, the nodes also have to agree on that key. Repeat it for each key. A key that isn't set meets no condition, not even `!=`, and can't be agreed on.

A node keeps its state until its next `@start`, since no log records a crash. So the plain rule about two leaders fires after a leader is killed and replaced, and with `--same term` it doesn't.

`<`, `<=`, `>` and `>=` compare whole numbers, as in `term>=3`. A whole number is an optional `-` and then any number of digits. If either value is anything else, the condition isn't met. `=`, `!=` and `--same` compare text, so `07` doesn't equal `7`. A condition is split at its `=`, so `leader=<nil>` and `a->b=up` compare text, or else at its first `<` or `>`.

With any of the six signs, the right side may be `first.KEY`. That's the key's value, at the same moment, on the node that plays the rule's first part.

| Rule | What it forbids |
|-|-|
| `commit>0 & role=leader term>=first.term last<first.commit` | A leader whose log is shorter than what's committed |
| `decided!=none & decided!=none decided!=first.decided` | Two different decisions |
| `applied>first.commit` | A node that has applied more than it has committed |

If a rule compares numbers, or uses `first.` or `--same`, its witness shows the values that the rule read, with a line for each part in the rule's order:

    $ tmp/main --once --forbid 'role=leader & role=leader term<first.term' example a b c
    Witness: a and b could have been in the forbidden states together.
      a:2  entered  10:00:01 @set role=leader term=1
      a:3  reached  10:00:02 @send m1 heartbeat
      b:4  entered  10:00:08 @set role=leader term=2
      c:3  reached  10:00:06 @send m1 vote for b
    State: b had role=leader term=2
    State: a had role=leader term=1

A key or a value that no log sets never matches. That's right for a rule like `error=yes`, but it may be a slip, so with the all clear standard error names each one:

    $ tmp/main --once --forbid 'role=Leader & role=Leader' --same trem example a b c
    both-led: no log sets role=Leader
    both-led: no log sets trem
    No witness.

Keys are looked for on both sides of a condition. A value is only named if it's spelled out after a plain `=`, and its key is set somewhere.

A value like `commit=3,` meets no comparison of numbers, and so could hide a bug. So the all clear also names each key that's compared as a number and that some event sets to anything else, as in `commit isn't a whole number at b:1`. That's the first such line of the first such log. The exit code is still 0, since `commit=none` may be meant.

## Events and bad lines
An event begins at `@start`, `@set`, `@send` or `@recv`, followed by white space or the line's end. A logger's prefix may touch it, as in `INFO:root:@set role=leader`. The first event on a line is the one that counts, and the rest of the line belongs to it. But a line's last `@start` outranks what's before it, since a killed node may leave half a line.

A log is checked up to its first *bad line* and no further, and standard error says where that is. These make a bad line:
- An event is malformed, or names a sender that isn't one of the nodes, or is the log's first and isn't `@start`.
- An event is misspelt, which means any other word that starts with `@` and a letter. Any other `@` inside a word, as in `ann@set.example`, is plain text.
- A `@set`, `@send` or `@recv` event comes anywhere after the one that counts. Threads that print at once leave such lines, as in `@send m1 hi@set role=leader`.
- The event is inside double quotes, as in `msg="@set role=leader"` or in JSON. That's so if an odd number of `"` come before its `@` on the line, and another comes after it. There a `"` also ends a `@start`, so `msg="@start"` is a bad line, while `msg="@set"` is plain text.

## Which nodes are watched
If you name any nodes, just those are watched. Otherwise the nodes are all those that have a log in the folder, and standard output and the exit code are what naming them all would give.

A name counts if the folder holds NAME.log, or a numbered, dated or compressed file of that log. So c.log.1 or c.log.1.gz alone makes c a node, node.1.log makes node.1 one, and c.log.old makes none. Subfolders, and files whose names begin with `.`, are passed over.

Name your nodes if the folder has other logs. A harness.log with no events leaves the logs partly checked, a name like host:80.log is refused, and a copy of a's log, such as a.1.log, is taken for another node. With `--once`, a folder with no log is refused too.

With or without names, the run is refused if two watched nodes' logs are one file, as when latest.log is a link to a.log. Standard error names both.

## When a run ends
Without `--once`, standard output gets the first witness as soon as no log could still give an earlier one. A quiet log, such as a dead node's, can leave that open. The earliest witness so far is then shown on standard error after a second, and standard output gets the answer when you stop the watcher.

With no names, the folder may start out empty, and a log that appears later joins the others. Such a log could always give an earlier witness, so **with no names, the watcher doesn't end by itself at a witness.** The exception is a rule whose parts all name their nodes. If you stop it before the rule's nodes have logs, there's no verdict.

## Restarts and rotation
Have nodes append, and rotate their logs to plain numbered files. A node's log is NODE.log, after any NODE.log.2, NODE.log.1 and so on. Rotation may rename the file, or copy and truncate it, and may write over the oldest one. Lines are numbered across all of a node's files, so a witness doesn't depend on where they were split.

If a number is skipped, as with a.log.3 and a.log.1 but no a.log.2, the log is checked up to the hole and no further. If the watcher starts beside a compressed or dated file, such as a.log.1.gz or a.log.20270108, that log isn't checked at all: unpack the file, or give it its number. Either way there's no all clear, and standard error names the file.

The watcher also follows a log that's overwritten, removed, compressed or dated as it runs. But lines may then be gone before it reads them, so there's no all clear, and standard error says why.

If a lost line was a receipt, a witness from later in that log may be false. So the log's lines are *in doubt* from the loss on, and a witness whose moment includes one ends with this line, once for each such log. That goes for one that's shown early too, and the exit code is still 1.

    Unsure: lines may be missing from b's log, so this witness may be false.

If a compressed file, a dated copy or an older numbered file turns up, or an old file is changed, nothing says where the loss was, and all of that log's lines are in doubt.

## Limits and known gaps
### These can give a wrong verdict with no warning
Some lines are misread:
- **An event in single quotes, brackets or color codes** takes what closes them as part of its last value, so `'@set role=leader'` sets the role to `leader'`. The only warning is the all clear's `no log sets role=leader`, if no other line does. Have the logger end the line with the event.
- A `"` counts even after a backslash, so an escaped one earlier on the line can hide that an event is in double quotes.
- **A misspelt event that touches its prefix,** as in `INFO:root:@sned m1`, is plain text.
- **Half a line followed by a restart's banner** is read as one line. So `@set role=leader` with no newline, and then `booting`, sets the role to `leaderbooting` and hides a leader. If the banner has spaces, the line may be a bad one. Have `@start` be the first thing that a node prints.
- A whole event that lacks only its newline is dropped at a restart, so `@recv m1 from a@start` loses the receipt.
- `@start` in a message's text, as in `@send m1 cmd=@start`, is a restart, and the event before it is dropped. Keep that word out of other text.
- A `@start` that touches both its prefix and another thread's text, as in `INFO:root:@startINFO:root:hello`, is missed.
- Zero bytes in the middle of a log are dropped, though a power cut may have left them in place of lines.

Some files are misread:
- Numbers that rise with time, so that a.log.2 is newer than a.log.1, have the files read backward.
- Names such as a.log.old and a.1.log aren't part of a's log, and nor are the files beside a link's target. If one is really a's older file, it's passed over, or with no names may be taken for another node's.

Some losses leave no sign in the files. The watcher can't tell:
- that a file was overwritten before it had read any of it, or with the very lines that it had read
- that a log went through more rotations than the files show, if the oldest new file begins with all that it had read of the log
- that a log's oldest files were removed before it started, if what's left begins with `@start`
- that a node wrote between a copy and its truncation, unless it looked in between

### These give exit code 3 or an `Unsure:` line
- Where the files can't settle what happened, that's the answer even if nothing was lost. It's so if a log is rotated twice while the watcher is paused and the first file is gone, or if it's copied and then never truncated. It's also so if, between two looks, a log is copied, restarted with all the same lines and then given more, since that looks like a copy that was never truncated.
- Unread lines in a compressed or dated copy aren't fetched, and count as lost.
- If a log is written over without being truncated, only the changed lines in its first 64 KB are read, and then whatever is added to its end.
- A restart doesn't mend a bad line, so `  @property` in a Python traceback ends the checking of that log, and a later witness is missed.
- The checking also ends if a rotator puts a line of its own in the new file, as newsyslog does, and the node then writes to the old one.

### These have lines read twice
The node may then be blamed for reusing an id, with exit code 2.
- A backup called NODE.log.1 is there before the log is read, and its original isn't truncated within three seconds.
- A log is replaced by a whole new copy of itself, as rsync does, or its copy is only given its number after the truncation.
- `touch` is run on a log that's the same as its untruncated copy, or on both a rotated file and an empty log.

### These affect how a run ends
- If a node has a receipt whose sending is never logged, the watcher may not end by itself at a witness that's certain. The witness is shown on standard error, and printed when you stop the watcher.
- If an id is reused after the watcher has printed its witness and ended, that doesn't take the witness back, though a new run on those logs gives no verdict.
- A signal that comes just as the watcher exits can replace its exit code.

### These only affect what's shown
- If a rotated file repeats all of the one before it, and the watcher missed the rotation or started just before it, the repeated lines may be skipped. Later lines' numbers are then too low.
- A witness has a `before its first event` row for each node that had logged nothing at its moment. With no names, a run that ends by itself has no such row for a node whose log appears after that.
- Control characters in a node's name reach standard output as they are.

## Speed and memory
Every event stays in memory. Unless it says otherwise, each row is for a million events from five nodes.

| Case | Time | Memory |
|-|-|-|
| A plain rule | under a second | 200 MB |
| `--same`, with nodes that never hear from each other | 4 seconds | 300 MB |
| Either of the first two rules in the table under [Rules](#rules) | 1 second | 300 MB |
| The same, with one node dead or cut off throughout | 3 seconds | 600 MB |
| Each node that joins late, since the search starts again | under a second more | 100 MB more |

These cases are slow:
- With `--same`, the time can grow with the square of the logs if the rule has three parts and one node is cut off (two minutes for 400,000 events), or two parts and a `first.` condition (two minutes for 160,000).
- It can also grow that way if nodes don't hear from each other, and one keeps meeting each of a part's `first.` conditions but never all at once.
- It grows with the number of ways to choose the rule's nodes. With thirty nodes and two parts, a million events took half a minute.
- A rule with a part for every node, as in a check for deadlock, takes time and memory that double with each node: 12 seconds and 1 GB for 24.
- The time grows with the square of a log's rotated files, and a thousand took three seconds.
- If a node doesn't append, as with `node > b.log`, each copy of its log begins with as many zeros as it has written. A hundred copies of 1 MB take most of a minute.

## More on the proofs and tests
src/meaning.stet defines a witness from the events alone, and shares no code with the search. These are proved too:
- A comparison uses the values that the nodes hold at the witness's one moment, and whole numbers are compared by value, however long they are.
- Once the search calls a witness certain, no later event of the same nodes changes it.
- `No witness.` is only printed if each watched log was read until it seemed to have no more, has an event, doesn't end in half a line and wasn't given up, and the search got every event that was read, once and in order.
- The all clear reports each key of the rule or of `--same` that no log sets, and each such value that the rule wants of the other keys. It reports each key that's compared as a number but set to something else, with the first such event of the first such log. No other verdict makes these reports.
- A line is never taken for plain text if it has `@start`, `@set`, `@send` or `@recv` followed by white space or the line's end. It's always refused if a `@set`, `@send` or `@recv` like that follows another event and no `@start` comes after it, or if its last `@start` is in quotes.
- A file's name gives just the nodes whose logs it counts as part of, or none if it begins with `.`.
- The step that adds a late node keeps all that was read of the other logs, and a log that was given up stays so.

These are only tested:
- **Finding the nodes:** which files count as logs, that no two nodes share one, and that with no names the answer is the one that naming them all would give. That includes going on from the same place in each log when another appears.
- **Following files:** that no byte is skipped or repeated, that a hole or a replaced log is noticed, which lines are then in doubt, that a log is given up only for good reason, and that it has really been read to its end.
- **The rest of parsing:** cutting the bytes into lines, reading events and rules, refusing other events in quotes, and that timestamps and other prefixes have no effect.
- **Waiting:** that a receipt is held back no longer than until its sending is read, and that the watcher ends at a witness once it's certain, and no sooner. That includes working out which logs can't go on after a bad line.
- **Wording:** a witness's names, rows, line numbers, `State:` lines and `Unsure:` lines. The same goes for the wording, order and line numbers of the all clear's reports, and that they name nothing twice and nothing else.

Generated runs of one to five nodes, with rules of up to four parts and three `--same` keys, go through the whole program. Some are written and rotated while it follows them, some have nodes that begin late, and some have a damaged log. The finished logs are checked both with names and without. The exit code and all of standard output are compared with a model that tries every moment and every choice of nodes. So is standard error, for logs that are finished and whole.

Following files is also tested on a simulated disk, with a rotation before each file operation in turn, with generated mixes of six kinds of rotation, restarts and pauses, and with lines overwritten anywhere. And it's tested beside real processes that restart and rotate.
