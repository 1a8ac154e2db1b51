# Reviews
## 2027-01-09, of commit 0f94b4a
Six bugs: four in following files, and two in speed.

**Tried on the built program.** 6,000 generated clusters were compared with a new brute-force model, with and without names, and 600 of them were also followed as they were written and rotated. They differed only by the missing row in the last question below. Also tried: odd file names, links, a pipe, a replaced folder, standard error sent into the folder, a paused watcher, quiet and empty logs under rotation, logs overwritten in several ways, rules with many parts, and 900,000 events (under a second).

### Bugs, worst first
In 1 to 4, a.log starts as `@start role=leader` and b.log as `@start role=follower`, unless it says otherwise. The watcher is `both-led --forbid 'role=leader & role=leader' . a b`. It has read both logs before the steps begin, and gets SIGTERM after them.

**1. Lines lost to two copy-and-truncate rotations go unnoticed if the second copy is empty.** Pause the watcher (Ctrl-Z or SIGSTOP), run this, and resume it:

    echo '@set role=leader' >> b.log
    cp b.log b.log.1; : > b.log
    cp b.log b.log.1; : > b.log

- Right: exit 3, since the log was rotated away faster than it was read (rule 7). That's the answer if b writes any plain line between the rotations. Rule 19 doesn't apply, as nothing was written between a copy and its truncation.
- Got: `No witness.`, exit 0, and nothing on standard error.
- It gives a false witness too. Let a.log go on with `@set role=follower` and `@send m1`, make the lost line `@recv m1 from a`, and append `@set role=leader` to b.log before resuming. The watcher names a:1 and b:2 and exits with 1, with no `Unsure:` line or other warning.

**2. A log that's overwritten from its top, without being truncated, gets the all clear.** A restarted node does this if it opens its log with `O_WRONLY|O_CREAT` alone. Let b.log also have 1,000 lines of `hello`, and then:

    python3 -c "open('b.log', 'r+').write('@start role=follower\n@set role=leader\n')"

- Right: the witness, or at least no all clear. README.md says that an overwritten log is followed and gets no all clear, and neither of its exceptions applies. With 100 lines of `hello`, the watcher does give the witness.
- Got: `No witness.`, exit 0, and nothing on standard error. `--once` on the same files gives the witness a:1 and b:2.

**3. A node that's quiet through a few rotations is given up, and its later witness is missed.** That's any dead node whose log is rotated on a timer. The watcher keeps up throughout:

    mv b.log b.log.1; : > b.log; sleep 1
    mv b.log b.log.1; : > b.log; sleep 1
    echo '@set role=leader' >> b.log

- Right: the witness a:1 and b:2, exit 1. Every earlier line was read, and the new one is on the disk (rules 3 and 6). NOTES.md takes an unknown numbered file for a rotation that outran the watcher, but this one is empty, and had been there for a second as b.log.
- Got: exit 3, with `unchecked from b:2: a file was rotated away before it was read`. The same happens with no names, with copying and truncating, and after three rotations if two old files are kept. Without the last line, the all clear is refused with `the log was replaced`.

**4. Copying over an empty b.log.1 makes the watcher give the log up.** Begin with an empty b.log.1 beside b.log, as an earlier rotation of an empty log leaves. Let the watcher run for four seconds, and then:

    cp b.log b.log.1; : > b.log; sleep 1
    echo '@set role=leader' >> b.log

- Right: the witness a:1 and b:2, exit 1, which `--once` gives on those files. It's one ordinary rotation that loses nothing (rules 3, 6 and 19).
- Got: exit 3, with `unchecked from b:2: a rotated file was written to after the next one`.

**5. With three parts, `--same` and one node cut off, the time grows with the square of the logs.** Run `--once --forbid 'held=yes & held=yes & held=yes' --same lock`. Each log begins with `@start held=no`. In round i, X is L1 and Y is L2, and they swap each round:

| Node | Its events in round i |
|-|-|
| a | `@set held=yes lock=X`, `@set held=no` |
| b | `@set held=yes lock=X`, `@set held=no`, `@send mi`, `@recv mi from c` |
| c | `@set held=yes lock=Y`, `@set held=no`, `@send mi`, `@recv mi from b` |

- Right: `No witness.` in seconds. README.md gives four seconds for a million events with `--same` and nodes that never hear from each other, and warns of such growth only for `first.` conditions.
- Got: that answer, after 5 s for 80,000 events, 20 s for 160,000 and 127 s for 400,000.

**6. A rule that all the nodes are in one state takes time and memory that double with each node.** Give each of n nodes a one-line log, `@start s=waiting`, but one `@start s=eating`. Run `--once`, and forbid `s=waiting & s=waiting & …` with n parts, as a check for deadlock would.

- Right: `No witness.` at once. README.md says that the time grows with the ways to choose the rule's nodes, and here there's one set to choose.
- Got: that answer, after 0.5 s for 20 nodes, 12 s and 1.1 GB for 24, and 45 s and 4.5 GB for 26.

### For the owner to decide
README.md or NOTES.md names each of these gaps. Each was tried, and could hurt a user.
- **Should `@start` in a message's text be a restart?** `@send m1 cmd=@start` wipes the node's state, which hid two leaders under `--same term` (exit 0). `@recv m1 from a cmd=@start` drops the receipt, which gave a false witness. Neither gets a warning.
- **Should a second event on a line be a bad line?** Two threads that print at once can leave `@send m1 hi@set role=leader`. That hid a second leader, with no warning.
- **Should wrapped and misspelt events be refused?** Color codes, single quotes, or double quotes after an escaped one each hid a second leader. There was no warning, since another log set `role=leader` plainly. `INFO:root:@rcv m1 from a` gave a false witness.
- **Should a whole receipt that lacks only its newline be dropped at a restart?** `@recv m1 from a@start role=leader` gave a witness that the receipt rules out.
- **Are the losses that can't be noticed acceptable?** A leader's line got the all clear when it was written between a copy and its truncation, when it was unread as a restart rewrote the log's first line, and when it was in b.log.old. Removing a b.log.1 that held a receipt, before the run, gave a false witness with no `Unsure:` line.
- **Should a link to a's log be another node?** With no names, latest.log gave `a and latest could have been in the forbidden states together`.
- **Should a log that's fetched again whole be read twice?** Replacing b.log with a longer copy, as rsync does, ended the run with exit 2 and blamed b for reusing an id.
- **With no names, should a run end as one with names does?** The ticket's own command shows its witness only on standard error until it's stopped (the first open question in NOTES.md). A rule that names all its nodes does end by itself, but then has no row for a node whose log comes later, so its output depends on timing, despite rule 20.

## 2027-01-09, a second review, of commit 6aeb57e
Six more bugs: four in following logs that are copied and truncated, one in speed, and one in when the watcher ends. The code is as it was for the review above, so its six still stand.

**Tried on the built program.** 3,200 generated runs rotated a log by renaming, hard links, or a copy made in pieces, with half lines, writers that don't append, and a watcher that was paused or started in mid-rotation. The 1,600 that kept every old file were all right. In the others, a paused watcher was allowed to report a loss. Twelve of those went wrong: ten as in bug 1, one that blamed b for a reused id as in bug 2, and one in which the test's SIGTERM killed a watcher that had printed its witness and was exiting. Also tried: the same content twice, a node that writes throughout its rotations, absolute and `..` links, a folder that's relinked or made again, names that aren't UTF-8, a 100 MB line, 300 nodes, a dozen shapes of rule and traffic for speed, 200 signals among writes, memory over 100,000 writes, and a full disk for standard output.

### Bugs, worst first
1 to 4 have the same logs, watcher and SIGTERM as 1 to 4 above. A `sleep` lets the watcher catch up.

**1. Once the watcher has read a line that a copy lacks, it mishandles the next copy over that file.** Rule 19 allows for such a line, and any busy node writes one. Begin with:

    cp b.log b.log.1; echo hello >> b.log; sleep 1; : > b.log; sleep 1

Then pause the watcher, run this, and resume it:

    echo '@set role=leader' >> b.log
    cp b.log b.log.1; : > b.log

- Right: the witness, since the line is on the disk in b.log.1 (rules 3 and 6), or at least no all clear (rule 7). Without the `hello`, the watcher does give a witness.
- Got: `No witness.`, exit 0, and nothing on standard error.
- It gives a false witness too. Let a.log go on with `@set role=follower` and `@send m1`, make the line `@recv m1 from a`, and append `@set role=leader` to b.log before resuming. The watcher names a:1 and b:3 and exits with 1, with no `Unsure:` line or other warning.
- With no pause, it misses the witness. Let b append a plain line each millisecond, run `cp b.log b.log.1; truncate -s 0 b.log` once a second for five seconds, and then have b lead. Nine runs of ten gave exit 3, with `a rotated file was written to after the next one`, and the tenth gave an unsure witness. With `rm -f b.log.1` before each copy, all ten were right.

**2. A rotation is missed if the new b.log begins as the old one did, so lines are skipped or read twice.** That's a restart script that saves the log, for a node that logs no times. This needs no pause:

    cp b.log b.log.1; echo '@start role=follower' > b.log; sleep 1
    echo '@send m1' >> b.log; sleep 1
    mv b.log.1 b.log.2; cp b.log b.log.1; : > b.log; sleep 1
    echo '@set role=leader' >> b.log

- Right: the witness a:1 and b:4, exit 1, which `--once` gives on those files. Every line is on the disk, once (rule 6). README.md excuses a log that's overwritten with the very lines that were read, but this one was rotated, and its copy is beside it.
- Got: exit 2, with `b:4: m1 was sent before`, in 18 runs of 30, and with the watcher paused for the first line.
- It skips lines too. With the watcher paused, append `@set role=leader` to b.log and run the first line above. It then exits with 3, where `--once` gives the witness. If b goes on to write a plain line, and `cp b.log b.log.1; : > b.log` follows two seconds later, it gives `No witness.`, exit 0, and nothing on standard error.

**3. The earlier bug 1 doesn't need an empty copy.** Two quick restarts do it too. Let b.log also have a line `hello`. Pause the watcher, run this, and resume it:

    echo '@set role=leader' >> b.log
    cp b.log b.log.1; echo '@start role=follower' > b.log
    cp b.log b.log.1; echo '@start role=follower' > b.log

- Right: exit 3, since the log was rotated away faster than it was read (rule 7). Nothing was written between a copy and its truncation, and there was no b.log.1 when `hello` was read.
- Got: `No witness.`, exit 0, and nothing on standard error.

**4. The earlier bug 4 doesn't need an empty b.log.1.** The log is also given up if the new copy begins with all of the old one, as when a restarted node gets further than it did before:

    cp b.log b.log.1; : > b.log; sleep 1
    printf '@start role=follower\nhello\n' >> b.log; sleep 1
    cp b.log b.log.1; : > b.log; sleep 1
    echo '@set role=leader' >> b.log

- Right: the witness a:1 and b:4, exit 1. The watcher had read every earlier line, and the new one is on the disk (rules 3, 6 and 19).
- Got: exit 3, with `unchecked from b:4: a rotated file was written to after the next one`. Without `hello` and the last line, the all clear is refused with `the log was replaced`.

**5. With two parts, `--same` and a single `first.` condition, the time grows with the square of the logs.** Run `--once --forbid 'owner!=none & owner!=first.owner' --same shard`, to check that nodes agree on each shard's owner. Each log begins with `@start`. In round i, X is 0 or 1 by turns:

| Node | Its events in round i |
|-|-|
| a | `@set shard=sX owner=oX`, `@send mi` |
| b | `@recv mi from a`, `@set shard=sX owner=oX` |

- Right: `No witness.` in seconds. `owner=o0 & owner=o1` with `--same shard` takes 0.1 s on the largest of these logs. README.md warns of such growth only if a node meets each of a part's `first.` conditions but never all at once, which takes two of them.
- Got: that answer, after 7 s for 40,000 events, 30 s for 80,000 and 126 s for 160,000.

**6. One sending that isn't logged keeps the watcher from ending at a certain witness.** Run `--forbid 'role=leader & role=leader' . a b c` on these logs:

| Node | Its log |
|-|-|
| a | `@start role=leader` |
| b | `@start role=follower`, `@send h1` to `@send h1000`, `@set role=leader`, `@send z` |
| c | `@start role=follower`, `@recv m9 from b` |

- Right: the witness a:1 and b:1002 on standard output at once, and exit 1 (rule 11). c can't go on until b sends m9, which would come after b:1003, so no log could give an earlier witness. With `@recv z from b` in its place, the watcher does end at once.
- Got: `found a witness, but more lines from c could give an earlier one`, and nothing on standard output until it was stopped.

### For the owner to decide
Each of these was tried, and could hurt a user. README.md or NOTES.md names or implies all but the first and the last.
- **Should half a line be dropped if the restarted node prints something before its `@start`?** `@set role=leader` with no newline, followed by `booting`, hid a second leader with no warning (exit 0). `@set role=lea` followed by `node b is up` made a bad line, so a later witness was missed (exit 3).
- **Should zero bytes in the middle of a log count as a loss?** A power cut can leave them in place of lines. Zeros in place of a receipt gave a witness with no `Unsure:` line. And a log that's filled with zeros in advance is never read again once the watcher has passed them, so a later leader got the all clear.
- **Should numbers that rise with time be refused?** With a receipt in b.log.1 and the later `@start role=leader` in b.log.2, the files are read backward. That gave a witness that the receipt rules out, with no warning.
- **Should `cp b.log.1 b.log.2; cp b.log b.log.1; : > b.log` be followed?** It loses nothing, but the watcher gave the log up with `rotated away before it was read`, and missed a witness that `--once` finds.
- **Should a rotator's own line in the new file stop the reading?** newsyslog writes `logfile turned over` there. One more plain line in the old file then made the watcher give the log up, and miss a witness.
- **Should a copy that's never truncated be read twice?** `cp b.log b.log.1`, as a backup, made `--once` exit with 2 and blame b for reusing an id.
- **Should a restart mend a bad line?** `  @property` in a Python traceback ended the checking of that log, so a leader after the restart was missed (exit 3).
- **Should a node that doesn't append be this slow to check?** With `node > b.log`, each copy begins with as many zeros as the node has written. 100 copies of 1 MB each took 52 s, against 0.2 s if it appends, and 200 took over 200 s.
- **Should a node's name have its control characters replaced on standard output?** With no names, a file called `ESC[2Jx.log` sends that code to the terminal in the witness. Standard error escapes it.
