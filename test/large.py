#!/usr/bin/env python3
"""Checks a million events from five nodes, in which only the very last term has two leaders."""
import os
import subprocess

NODES = ["a", "b", "c", "d", "e"]
TERMS, HEARTBEATS = 10_000, 19

os.mkdir("logs")
logs = {node: open(f"logs/{node}.log", "w") for node in NODES}


def log(node, event):
    logs[node].write(f"2027-01-08T10:00:00.000Z {event}\n")


for node in NODES:
    log(node, "@start role=follower term=0")

# As in Raft, a leader only steps down when it hears of a later term. So every term has a moment
# with two leaders, which --same has to rule out.
for term in range(1, TERMS + 1):
    leader = NODES[term % len(NODES)]
    log(leader, f"@set role=leader term={term}")
    for beat in range(HEARTBEATS):
        log(leader, f"@send {term}.{beat}")
        for node in NODES:
            if node != leader:
                log(node, f"@recv {term}.{beat} from {leader}")
                if beat == 0:
                    log(node, f"@set role=follower term={term}")
log("b", "@set role=leader")
for file in logs.values():
    file.close()

rule = ["--forbid", "role=leader & role=leader", "--same", "term"]
result = subprocess.run(
    [os.environ["PROGRAM"], "--once", *rule, "logs", *NODES], capture_output=True, text=True
)
entered = [line.split("Z ")[1] for line in result.stdout.splitlines() if " entered " in line]
assert result.returncode == 1 and result.stderr == "", result
assert entered == [f"@set role=leader term={TERMS}", "@set role=leader"], result
