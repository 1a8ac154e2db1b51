#!/usr/bin/env python3
"""Names no node, and has one join after the watcher has read a million events from four others."""
import os
import signal
import subprocess
import time

import raft_logs

NODES = ["b", "c", "d", "e"]
TERMS, HEARTBEATS = 10_000, 24
WATCH = [os.environ["PROGRAM"], "--forbid", "role=leader & role=leader", "--same", "term"]


def await_error(watcher, text):
    deadline = time.monotonic() + 120
    while text not in open("err").read():
        assert watcher.poll() is None and time.monotonic() < deadline, open("err").read()
        time.sleep(0.1)


def check_once(*nodes):
    result = subprocess.run(WATCH + ["--once", "logs", *nodes], capture_output=True, text=True)
    assert result.returncode == 1 and result.stderr == "", result
    return result.stdout


raft_logs.write(NODES, TERMS, HEARTBEATS)
assert check_once() == check_once(*NODES)

errors = open("err", "w")
watcher = subprocess.Popen(WATCH + ["logs"], stdout=subprocess.PIPE, stderr=errors, text=True)
try:
    await_error(watcher, "Witness: b and c ")
    with open("a.log", "w") as file:
        file.write("@start role=leader term=2\n")

    os.rename("a.log", "logs/a.log")
    expected = check_once("a", *NODES)
    await_error(watcher, expected)
    watcher.send_signal(signal.SIGINT)
    live, _ = watcher.communicate(timeout=120)
finally:
    watcher.kill()

assert expected.startswith("Witness: a and d "), expected
assert (watcher.returncode, live) == (1, expected), live
