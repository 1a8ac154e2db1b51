#!/usr/bin/env python3
"""Checks a million events from five nodes, in which only the very last term has two leaders."""
import os
import subprocess

import raft_logs

NODES = ["a", "b", "c", "d", "e"]
TERMS, HEARTBEATS = 10_000, 19

raft_logs.write(NODES, TERMS, HEARTBEATS)

rule = ["--forbid", "role=leader & role=leader", "--same", "term"]
result = subprocess.run(
    [os.environ["PROGRAM"], "--once", *rule, "logs", *NODES], capture_output=True, text=True
)
entered = [line.split("Z ")[1] for line in result.stdout.splitlines() if " entered " in line]
assert result.returncode == 1 and result.stderr == "", result
assert entered == [f"@set role=leader term={TERMS}", "@set role=leader"], result
