#!/usr/bin/env python3
"""Checks rules with `first.` on a million events from five nodes, one of which may be cut off."""
import os
import subprocess
import time

NODES = "abcde"
EVENTS = 1_000_000

# A run takes a few seconds. If its time grew with the square of the logs, it would take minutes.
SECONDS = 40

LOST_COMMIT = ["--forbid", "commit>0 & role=leader term>=first.term last<first.commit"]
TWO_DECISIONS = ["--forbid", "decided!=none & decided!=none decided!=first.decided"]
BY_SLOT = [*TWO_DECISIONS, "--same", "slot"]
BY_FIRST_SLOT = ["--forbid", TWO_DECISIONS[1] + " slot=first.slot"]


def exchange(leader, nodes, number, change):
    """The leader sends to the others, and each of them makes the change and answers."""
    yield leader, f"@send {number}"
    for node in nodes.replace(leader, ""):
        yield node, f"@recv {number} from {leader}"
        yield node, f"@set {change}"
        yield node, f"@send {number}"
        yield leader, f"@recv {number} from {node}"


def raft(fate):
    """e leads the first term. If it's cut off, it goes on taking entries that it can't commit."""
    nodes = NODES if fate == "well" else NODES[:-1]
    for node in NODES:
        yield node, f"@start role={'leader' if node == 'e' else 'follower'} term=0 commit=0 last=0"
    for index in range(EVENTS // (4 * len(nodes) - 1)):
        term = 1 + index // 100
        leader = nodes[term % len(nodes)]
        state = f"term={term} last={index + 1} commit={index}"
        yield leader, f"@set role=leader {state}"
        yield from exchange(leader, nodes, index, f"role=follower {state}")
        yield leader, f"@set commit={index + 1}"
        if fate == "cut off":
            yield "e", f"@set last={index // 2}"


def decisions(fate, values=1000):
    """If e is cut off, it goes on deciding the first value, in slots of its own."""
    nodes = NODES if fate == "well" else NODES[:-1]
    for node in NODES:
        yield node, "@start slot=0 decided=v0"
    for slot in range(1, EVENTS // (5 * len(nodes) - 2)):
        leader = nodes[slot % len(nodes)]
        yield leader, f"@set slot={slot} decided=none"
        yield from exchange(leader, nodes, slot, f"slot={slot} decided=none")
        for node in nodes:
            yield node, f"@set decided=v{slot % values}"
        if fate == "cut off":
            yield "e", f"@set slot={slot}e decided={'v0' if slot % 2 else 'none'}"


def write(events, mode="w"):
    os.makedirs("logs", exist_ok=True)
    logs = {node: open(f"logs/{node}.log", mode) for node in NODES}
    for node, event in events:
        logs[node].write(f"2027-01-08T10:00:00.000Z {event}\n")
    for log in logs.values():
        log.close()


def check(rule, exit_code=0, ending="No witness.\n"):
    command = [os.environ["PROGRAM"], "--once", *rule, "logs", *NODES]
    started = time.monotonic()
    result = subprocess.run(command, capture_output=True, text=True, timeout=SECONDS)
    print(f"{time.monotonic() - started:.1f} s with e {fate}: {' '.join(rule)}")
    assert (result.returncode, result.stderr) == (exit_code, ""), result
    assert result.stdout.endswith(ending), result


for fate in ["well", "dead", "cut off"]:
    write(raft(fate))
    check(LOST_COMMIT)

    # If e has heard nothing, this one line makes a witness with every commit of the others.
    if fate != "well":
        write([("e", "@set term=9999 last=0")], "a")
        check(LOST_COMMIT, 1, "b had commit=1 term=1\nState: e had last=0 role=leader term=9999\n")

    write(decisions(fate))
    check(BY_SLOT)
    check(BY_FIRST_SLOT)
    write(decisions(fate, values=1))
    check(TWO_DECISIONS)
