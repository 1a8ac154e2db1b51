# Notes
## Open questions
None.

## Rules that must always hold
1. A witness never includes a message's receipt without its sending.
2. A witness is real: at its moment, the nodes that it names are in the forbidden states, and every comparison uses the values that they hold then. That goes by the lines that were read, and rule 9 covers those that were lost.
3. If the logs allow a forbidden moment, the watcher finds the first, which has the fewest events behind it. A tie goes to the one that's least far into the logs, taken in order of their nodes' names.
4. The same logs give the same first witness, however their writes were interleaved or delayed. So standard output gets it once it's certain or the run ends, and no sooner. While a quiet log could still give an earlier one, the witness so far goes to standard error. With no NODE, so could a log that has yet to appear, unless every part of the rule names its node.
5. Wall clock times have no effect on the verdict. Nor has any other prefix with no `@` or `"` in it, whether or not it ends in a space, except that a misspelt event is plain text if the prefix touches it.
6. The watcher doesn't give the all clear for logs that it couldn't check to their ends. So a log never gets it if the event that counts on a line is in quotes, or has another after it.
7. The all clear always comes with word of each key and each wanted value that no log sets, and of each key that's compared as a number but set to something else.
8. A restart or a rotation doesn't make the watcher skip a line that's still in the log's live or numbered files, or read one twice, and one that's seen to lose nothing has no log given up. However the files change and however long the watcher is paused, a line that it didn't read rules out the all clear wherever the files show the loss. Where they can't settle what happened, exit code 3 or an `Unsure:` line will do. Otherwise copying and truncating is taken to lose nothing, and brings no doubt, even if the watcher read lines that the copy lacks.
9. A witness with no `Unsure:` line includes no line that follows a loss which the watcher noticed. Doubt never changes which witness is first.
10. With no NODE, standard output and the exit code are those that naming every node with a log in the folder would give. That includes a log that appears while the watcher follows.
11. If two watched nodes' logs are one file, there's no verdict, and standard error names both.

## Other rules
### The command line and rules
- A run checks one rule, so a second `--forbid` is refused. Each `--same` takes one key, which can't be empty or have white space, `=` or `,` in it.
- A whole number's digits are ASCII. `-0` is 0, and `+1` isn't one.
- A `!`, `<` or `>` just before a condition's `=` is part of its sign. With no `=`, `term>>3` and `1<term<5` are refused, and so is `a->b>3`, which has to be written `a->b>=4`.
- `first.` means the first part's node at the start of a right side, and nowhere else.
- A `:` after the sign of a part's first condition belongs to a condition, unless all that's before it is a node's name.

### Finding the nodes
- One file may make two nodes, as a.log.1.log makes a and a.log.1. Anything with a log's name but a subfolder makes one, even a pipe or a link that leads to no file, and then there's no all clear.
- A name that no node may have ends the run with no verdict as soon as its file is seen. A node whose files are removed stays a node.
- With no NODE and no `--once`, the watcher waits for a first log, for a node that the rule names, for enough nodes to play its parts, and for the log of a receipt's sender. It says so after a second. A rule that no further log could mend is refused at once, and so is one that names a node with a `<` or `>` before it has a log.
- While the folder can't be listed, the watcher goes on with the nodes that it has, and ends when none of their logs is left. If that's still so at the end, there's no all clear.
- Two nodes' logs are one file if they share any live or numbered file, by a hard or a symbolic link. That's looked for whenever a log goes on to another file, and before the verdict.

### Reading lines
- A line counts once its newline is written, and a receipt whose sending isn't logged holds up the rest of its log. A wait for either, or for a log's first event, is mentioned after a second, and leaves the logs partly checked if it's still open at the end.
- What's before a line's last `@start` is dropped even if it's an event in quotes. Zero bytes are dropped wherever they are.
- A log is given up at a bad line or a hole, or if it can't be read, is rotated away faster than it's read, or has a rotated file that grows after the node has written to the next one. Its earlier lines still count, and the other logs are still followed. A witness doesn't wait for such a log, or for one that's held up by it.
- The watcher ends when no log is left to read, unless one that has yet to appear could give a witness.
- With `--once`, or once the run is ending, a log is read for at most twice what was left of it, and 1 MiB more. One that's still growing then is partly checked.
- A reused id ends the run with no verdict as soon as it's reached.

### Witnesses and the all clear
- If several choices of nodes are forbidden at the first witness's moment, it names the one whose nodes come first by name, part by part.
- A node's `entered` line is the one since which it has met its conditions that have no `first.`, with no change to its `--same` keys or its own side of a `first.` condition. For the first part that includes every key after a `first.`. A change is one of text, so `7` to `07` counts.
- A `State:` line shows values as they were logged, with control characters replaced.
- Whether a quiet log could still give an earlier witness is judged without asking if a part's conditions contradict each other, as `x>first.y x<first.y` do. A log that has yet to appear is taken to be able to, if any part names no node.
- What no log sets is named once each, in the order of the rule's text, left side first, and then of the `--same` keys. Any `KEY=VALUE` of any node's `@start` or `@set` counts as set, even if the part names another node, or the same event goes on to give that key another value.
- A key that isn't a whole number is named once, in the order of the comparisons of numbers in the rule's text. The logs are taken in order of their names, and any `KEY=VALUE` counts, as for what no log sets.

### A log's files
- A skipped number is a hole once it has lasted three seconds, since a rotation leaves one free for a moment. The numbers may end at 1 or at 0, and NODE.log itself may be absent.
- When a log is first opened, these are parts of it that can't be read: NODE.log followed by `.`, `-` or `_` and then either a digit or a name with a compressor's ending, unless that's just a `.` and up to five digits; and a numbered link to nothing. That holds for a.log.1.gz beside a.log.1 too, since they may differ.
- If such a file is there when the run ends, there's no all clear, even if the watcher read it before it was compressed. The same goes for an older numbered file that appeared or changed after its turn, even if it's gone again once it has been noticed.
- A log may be a link, but only to a file in the same folder or below it. If two of a log's names lead to one file, it's checked no further, unless they're NODE.log and the newest number.

### Copying and truncating
- If NODE.log begins by repeating NODE.log.1 before any of it has been read, the watcher waits three seconds for a truncation before it takes them to be separate. If one comes, it reads up to 64 KB that the copy lacks, and any more count as lost. If some has been read, it reads on, and the truncation may come at any time. A run that's ending waits for it until the copy is three seconds old, and has no all clear without it.
- NODE.log is taken to have been truncated, though it begins as before, if its new copy has bytes that it lacks, or if the two are the same and its time has changed since. If it has grown as well, that looks like a rotation that's under way. Should no truncation of that copy follow, the copy counts as a file that appeared after its turn.
- A copy may lack lines that were read only if it was seen before the truncation, or its time is no later than theirs. Otherwise the log was rotated away faster than it was read. An empty copy has to be seen before any of the log is read, and only accounts for a truncation in the next three seconds. If the log was seen to be longer than both its copy and what was read of it, it counts as replaced.
- A rotation may copy the older files in place of renaming them, and may remove NODE.log once it's copied. If the copy wasn't seen before the removal, the log counts as replaced.
- A rotated file whose time changes, but not its bytes, isn't read again, unless NODE.log has changed too and it could be a new copy of that.

### Doubt
- A file that has changed, but still has the last line that was read in its place, was written over without being truncated. The changed lines that are read are in doubt. A change that's over 4 KB from both ends is only noticed when the file is left, a witness is shown or the run ends, and puts all of that file's lines in doubt.
- A line that's begun before a loss and ended after it is in doubt. If a rotated file grows after the next one was read, the doubt begins with that next one. A file that's renamed to a dated name once it's open puts only the lines after it in doubt.
- A compressed file or a dated copy puts all of its log in doubt even beside a replacement whose place is known.
- A log that stops at a hole, or is rotated away faster than it's read, isn't read on, so that puts no line in doubt. An unknown numbered file that's found once the file being read is gone or overwritten is taken to be such a rotation, unless the watcher saw each empty file that led up to it.
- Before a witness is shown, the files of each log in it are looked at again, even if that log was given up. If an older one looks like a copy, the witness waits up to three seconds for the truncation, and is unsure without it. A witness that was shown early isn't shown again for a loss that's noticed later.
