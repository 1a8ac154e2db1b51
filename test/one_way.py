#!/usr/bin/env python3
"""Checks --same on long logs whose nodes don't all hear from each other."""
import itertools
import os
import subprocess

ROUNDS = 50_000

# A run takes about a second. If its time grew with the square of the logs, it would take minutes.
SECONDS = 20


def check(links):
    """Each round, each node holds a job. It's the last node's job only if that one passed it on."""
    os.makedirs("logs", exist_ok=True)
    job = None
    for last, node in zip(" ab", "abc"):
        job = job if last + node in links else node
        senders = [link[0] for link in links if link[1] == node]
        with open(f"logs/{node}.log", "w") as log:
            log.write("@start\n")
            for turn in range(1, ROUNDS):
                for sender in senders:
                    if sender < node or turn > 1:
                        log.write(f"@recv {turn if sender < node else turn - 1} from {sender}\n")
                log.write(f"@set holds=yes job={job}{turn}\n@set holds=no\n@send {turn}\n")

    rule = ["--forbid", "holds=yes & holds=yes", "--same", "job"]
    command = [os.environ["PROGRAM"], "--once", *rule, "logs", *"abc"]
    result = subprocess.run(command, capture_output=True, text=True, timeout=SECONDS)
    assert (result.returncode, result.stdout, result.stderr) == (0, "No witness.\n", ""), links


for count in range(4):
    for forward in itertools.combinations(["ab", "ac", "bc"], count):
        for back in [(), ("ca",)]:
            check(forward + back)
