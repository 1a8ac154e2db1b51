#!/usr/bin/env python3
"""Runs the built watcher beside three real processes, which pass the lead around a ring.

They have wrong clocks, restart in the middle of a line, and each rotate in a different way. In one
late round, b hands over before it resigns, and the watcher has to find exactly that.
"""
import multiprocessing
import os
import shutil
import signal
import subprocess
import time

NODES = ["a", "b", "c"]
ROUNDS, BAD_ROUND = 1500, 1400
WATCH = [os.environ["PROGRAM"], "--forbid", "role=leader & role=leader"]


class Log:
    """a renames its log, b copies and truncates it, and c does that without O_APPEND."""

    def __init__(self, node):
        self.node, self.path, self.rotations = node, f"logs/{node}.log", 0
        self.whole = open(f"whole/{node}.log", "wb", buffering=0)
        self.file = open(self.path, "wb" if node == "c" else "ab", buffering=0)

    def write(self, text):
        data = f"{time.time() - 60 * NODES.index(self.node):.3f} {text}".encode()
        self.whole.write(data)
        self.file.write(data)

    def rotate(self):
        for age in range(self.rotations, 0, -1):
            os.rename(f"{self.path}.{age}", f"{self.path}.{age + 1}")
        self.rotations += 1
        if self.node == "a":
            os.rename(self.path, f"{self.path}.1")
            self.file = open(self.path, "ab", buffering=0)
        else:
            shutil.copyfile(self.path, f"{self.path}.1")
            os.truncate(self.path, 0)


def run_node(index, inbox, outbox):
    log = Log(NODES[index])
    log.write("@start role=follower\n")
    for turn in range(ROUNDS):
        if turn > 0 or index > 0:
            log.write(f"@recv {inbox.get(timeout=60)} from {NODES[index - 1]}\n")
        log.write(f"@set role=leader round={turn}\n")
        steps = ["@set role=follower\n", f"@send token{turn}\n"]
        for step in reversed(steps) if (index, turn) == (1, BAD_ROUND) else steps:
            log.write(step)
        outbox.put(f"token{turn}")
        if turn % 37 == 0:
            log.rotate()
        if turn % 101 == 0:
            log.write("@set role=lea")
            log.write("@start role=follower\n")


def check_once(folder):
    return subprocess.run(WATCH + ["--once", folder] + NODES, capture_output=True, text=True)


def main():
    os.mkdir("logs")
    os.mkdir("whole")
    queues = [multiprocessing.Queue() for _ in NODES]
    nodes = [
        multiprocessing.Process(target=run_node, args=(i, queues[i - 1], queues[i]), daemon=True)
        for i in range(len(NODES))
    ]
    watcher = subprocess.Popen(WATCH + ["logs"] + NODES, stdout=subprocess.PIPE, text=True)
    try:
        for node in nodes:
            node.start()

        # The watcher keeps falling several rotations behind.
        while any(node.is_alive() for node in nodes):
            for sent in [signal.SIGSTOP, signal.SIGCONT]:
                time.sleep(0.08)
                watcher.send_signal(sent)
        live, _ = watcher.communicate(timeout=60)
    finally:
        watcher.kill()

    assert [node.exitcode for node in nodes] == [0, 0, 0]
    assert watcher.returncode == 1, live
    entries = [line.split() for line in live.splitlines() if " entered " in line]
    assert [(words[0][0], words[-1]) for words in entries] == [
        ("b", f"round={BAD_ROUND}"),
        ("c", f"round={BAD_ROUND}"),
    ], live
    for folder in ["whole", "logs"]:
        later = check_once(folder)
        assert (later.stdout, later.stderr) == (live, ""), (live, later)


if __name__ == "__main__":
    main()
