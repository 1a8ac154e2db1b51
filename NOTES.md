# Notes
## Open questions
- **Which witness is "first"?** SPEC.md doesn't say, and the order in which witnesses are found depends on timing. Here it's the consistent moment with the fewest events behind it. A tie goes to the one that's least far into the logs, taken in order of their nodes' names.
- **What if a log goes quiet?** A dead node looks just like one whose log is delayed, and a delayed log could still give an earlier witness. So "while the cluster runs" and "the same first witness" can't both be had then. Here the witness so far is shown on standard error, and standard output gets the first witness once it's certain, or when the watcher is stopped.

## Rules that must always hold
1. A witness never includes a message's receipt without its sending.
2. A witness is real: at its moment, the nodes that it names are in the forbidden states.
3. If the logs allow a forbidden moment, the watcher finds it.
4. The same logs give the same first witness, however their writes were interleaved or delayed.
5. Wall clock times have no effect on the verdict.
6. A restart or a rotation doesn't make the watcher skip a line that's still on the disk, or read one twice.
7. The watcher doesn't give the all clear for logs that it couldn't check to their ends.
