#!/usr/bin/env python3
"""Names no node, and has one join after the watcher has read a million events from four others."""
import os
import signal
import subprocess
import time

NODES = ["b", "c", "d", "e"]
TERMS, HEARTBEATS = 10_000, 24
WATCH = [os.environ["PROGRAM"], "--forbid", "role=leader & role=leader", "--same", "term"]


def write_logs():
    logs = {node: ["@start role=follower term=0"] for node in NODES}
    for term in range(1, TERMS + 1):
        leader = NODES[term % len(NODES)]
        logs[leader].append(f"@set role=leader term={term}")
        for beat in range(HEARTBEATS):
            logs[leader].append(f"@send {term}.{beat}")
            for node in NODES:
                if node != leader:
                    logs[node].append(f"@recv {term}.{beat} from {leader}")
                    if beat == 0:
                        logs[node].append(f"@set role=follower term={term}")

    # b leads the last term, so this gives a witness at the very end.
    logs["c"].append("@set role=leader")
    for node, events in logs.items():
        with open(f"logs/{node}.log", "w") as file:
            file.writelines(f"2027-01-09T10:00:00.000Z {event}\n" for event in events)


def await_error(watcher, text):
    deadline = time.monotonic() + 120
    while text not in open("err").read():
        assert watcher.poll() is None and time.monotonic() < deadline, open("err").read()
        time.sleep(0.1)


def check_once(*nodes):
    result = subprocess.run(WATCH + ["--once", "logs", *nodes], capture_output=True, text=True)
    assert result.returncode == 1 and result.stderr == "", result
    return result.stdout


os.mkdir("logs")
write_logs()
assert check_once() == check_once(*NODES)

errors = open("err", "w")
watcher = subprocess.Popen(WATCH + ["logs"], stdout=subprocess.PIPE, stderr=errors, text=True)
try:
    await_error(watcher, "Witness: b and c ")
    with open("a.log", "w") as file:
        file.write("@start role=leader term=2\n")

    os.rename("a.log", "logs/a.log")
    expected = check_once("a", *NODES)
    await_error(watcher, expected)
    watcher.send_signal(signal.SIGINT)
    live, _ = watcher.communicate(timeout=120)
finally:
    watcher.kill()

assert expected.startswith("Witness: a and d "), expected
assert (watcher.returncode, live) == (1, expected), live
