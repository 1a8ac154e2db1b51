# Reviews
## 2027-01-09, of commit 0f94b4a
Six bugs: four in following files, and two in speed.

**Tried on the built program.** 6,000 generated clusters were compared with a new brute-force model, with and without names, and 600 of them were also followed as they were written and rotated. They differed only by the missing row in the last question below. Also tried: odd file names, links, a pipe, a replaced folder, standard error sent into the folder, a paused watcher, quiet and empty logs under rotation, logs overwritten in several ways, rules with many parts, and 900,000 events (under a second).

### Bugs, worst first
In 1 to 4, a.log starts as `@start role=leader` and b.log as `@start role=follower`, unless it says otherwise. The watcher is `both-led --forbid 'role=leader & role=leader' . a b`. It has read both logs before the steps begin, and gets SIGTERM after them.

**1. Lines lost to two copy-and-truncate rotations go unnoticed if the second copy is empty.** Pause the watcher (Ctrl-Z or SIGSTOP), run this, and resume it:

    echo '@set role=leader' >> b.log
    cp b.log b.log.1; : > b.log
    cp b.log b.log.1; : > b.log

- Right: exit 3, since the log was rotated away faster than it was read (rule 7). That's the answer if b writes any plain line between the rotations. Rule 19 doesn't apply, as nothing was written between a copy and its truncation.
- Got: `No witness.`, exit 0, and nothing on standard error.
- It gives a false witness too. Let a.log go on with `@set role=follower` and `@send m1`, make the lost line `@recv m1 from a`, and append `@set role=leader` to b.log before resuming. The watcher names a:1 and b:2 and exits with 1, with no `Unsure:` line or other warning.

**2. A log that's overwritten from its top, without being truncated, gets the all clear.** A restarted node does this if it opens its log with `O_WRONLY|O_CREAT` alone. Let b.log also have 1,000 lines of `hello`, and then:

    python3 -c "open('b.log', 'r+').write('@start role=follower\n@set role=leader\n')"

- Right: the witness, or at least no all clear. README.md says that an overwritten log is followed and gets no all clear, and neither of its exceptions applies. With 100 lines of `hello`, the watcher does give the witness.
- Got: `No witness.`, exit 0, and nothing on standard error. `--once` on the same files gives the witness a:1 and b:2.

**3. A node that's quiet through a few rotations is given up, and its later witness is missed.** That's any dead node whose log is rotated on a timer. The watcher keeps up throughout:

    mv b.log b.log.1; : > b.log; sleep 1
    mv b.log b.log.1; : > b.log; sleep 1
    echo '@set role=leader' >> b.log

- Right: the witness a:1 and b:2, exit 1. Every earlier line was read, and the new one is on the disk (rules 3 and 6). NOTES.md takes an unknown numbered file for a rotation that outran the watcher, but this one is empty, and had been there for a second as b.log.
- Got: exit 3, with `unchecked from b:2: a file was rotated away before it was read`. The same happens with no names, with copying and truncating, and after three rotations if two old files are kept. Without the last line, the all clear is refused with `the log was replaced`.

**4. Copying over an empty b.log.1 makes the watcher give the log up.** Begin with an empty b.log.1 beside b.log, as an earlier rotation of an empty log leaves. Let the watcher run for four seconds, and then:

    cp b.log b.log.1; : > b.log; sleep 1
    echo '@set role=leader' >> b.log

- Right: the witness a:1 and b:2, exit 1, which `--once` gives on those files. It's one ordinary rotation that loses nothing (rules 3, 6 and 19).
- Got: exit 3, with `unchecked from b:2: a rotated file was written to after the next one`.

**5. With three parts, `--same` and one node cut off, the time grows with the square of the logs.** Run `--once --forbid 'held=yes & held=yes & held=yes' --same lock`. Each log begins with `@start held=no`. In round i, X is L1 and Y is L2, and they swap each round:

| Node | Its events in round i |
|-|-|
| a | `@set held=yes lock=X`, `@set held=no` |
| b | `@set held=yes lock=X`, `@set held=no`, `@send mi`, `@recv mi from c` |
| c | `@set held=yes lock=Y`, `@set held=no`, `@send mi`, `@recv mi from b` |

- Right: `No witness.` in seconds. README.md gives four seconds for a million events with `--same` and nodes that never hear from each other, and warns of such growth only for `first.` conditions.
- Got: that answer, after 5 s for 80,000 events, 20 s for 160,000 and 127 s for 400,000.

**6. A rule that all the nodes are in one state takes time and memory that double with each node.** Give each of n nodes a one-line log, `@start s=waiting`, but one `@start s=eating`. Run `--once`, and forbid `s=waiting & s=waiting & …` with n parts, as a check for deadlock would.

- Right: `No witness.` at once. README.md says that the time grows with the ways to choose the rule's nodes, and here there's one set to choose.
- Got: that answer, after 0.5 s for 20 nodes, 12 s and 1.1 GB for 24, and 45 s and 4.5 GB for 26.

### For the owner to decide
README.md or NOTES.md names each of these gaps. Each was tried, and could hurt a user.
- **Should `@start` in a message's text be a restart?** `@send m1 cmd=@start` wipes the node's state, which hid two leaders under `--same term` (exit 0). `@recv m1 from a cmd=@start` drops the receipt, which gave a false witness. Neither gets a warning.
- **Should a second event on a line be a bad line?** Two threads that print at once can leave `@send m1 hi@set role=leader`. That hid a second leader, with no warning.
- **Should wrapped and misspelt events be refused?** Color codes, single quotes, or double quotes after an escaped one each hid a second leader. There was no warning, since another log set `role=leader` plainly. `INFO:root:@rcv m1 from a` gave a false witness.
- **Should a whole receipt that lacks only its newline be dropped at a restart?** `@recv m1 from a@start role=leader` gave a witness that the receipt rules out.
- **Are the losses that can't be noticed acceptable?** A leader's line got the all clear when it was written between a copy and its truncation, when it was unread as a restart rewrote the log's first line, and when it was in b.log.old. Removing a b.log.1 that held a receipt, before the run, gave a false witness with no `Unsure:` line.
- **Should a link to a's log be another node?** With no names, latest.log gave `a and latest could have been in the forbidden states together`.
- **Should a log that's fetched again whole be read twice?** Replacing b.log with a longer copy, as rsync does, ended the run with exit 2 and blamed b for reusing an id.
- **With no names, should a run end as one with names does?** The ticket's own command shows its witness only on standard error until it's stopped (the first open question in NOTES.md). A rule that names all its nodes does end by itself, but then has no row for a node whose log comes later, so its output depends on timing, despite rule 20.
