#!/usr/bin/env python3
"""Rotates and overwrites a log with real commands, beside the built watcher.

The follower goes by files' times and inodes, so this checks it against a real disk's.
"""
import concurrent.futures
import os
import signal
import subprocess
import tempfile

PRELUDE = """
set -e
lead() { echo '@set role=leader' >> b.log; }
rotate() { cp b.log b.log.1; : > b.log; }
restart() { cp b.log b.log.1; echo '@start role=follower' > b.log; }
rename() { mv b.log b.log.1; : > b.log; }
pause() { kill -STOP "$WATCHER"; }
resume() { kill -CONT "$WATCHER"; }

# Waits until the watcher has read some more, and has then had time to look at every file.
reads() { sed -n 's/^syscr: //p' "/proc/$WATCHER/io"; }
settle() {
  sleep 0.3
  before=$(reads)
  while [ "$(reads)" -lt $((before + 8)) ]; do sleep 0.1; done
}

settle
"""

BUSY = """
python3 -c '
import os, time
log = open("b.log", "ab", buffering=0)
deadline = time.monotonic() + 60
while not os.path.exists("stop") and time.monotonic() < deadline:
    log.write(b"hello\\n")
    time.sleep(0.001)
' &
for _ in 1 2 3 4 5; do settle; rotate; done
touch stop; wait; lead
"""

WITNESS = "@set role=leader\n"
UNSURE = "this witness may be false.\n"

# The steps, the exit code, and how standard output ends.
CASES = [
    ("cp b.log b.log.1; echo hello >> b.log; settle; : > b.log; settle; pause; lead; rotate; resume",
     1, f"b:3  entered  {WITNESS}"),
    (BUSY, 1, WITNESS),
    ("pause; lead; rotate; rotate; resume", 3, "could be checked.\n"),
    ("yes hello | head -1000 >> b.log; settle; printf '@start role=follower\\n@set role=leader\\n' 1<> b.log",
     1, UNSURE),
    ("restart; settle; echo '@send m1' >> b.log; settle; mv b.log.1 b.log.2; rotate; settle; lead",
     1, f"b:4  entered  {WITNESS}"),
    ("pause; restart; resume; settle; lead", 1, f"b:3  entered  {WITNESS}"),
    ("rename; settle; rename; settle; lead", 1, f"b:2  entered  {WITNESS}"),
    ("for _ in 1 2 3; do rename; settle; done", 0, "No witness.\n"),
    ("for _ in 1 2 3; do rotate; settle; done", 0, "No witness.\n"),
    ("touch b.log; settle", 0, "No witness.\n"),
]


def check(case):
    steps, exit_code, ending = case
    with tempfile.TemporaryDirectory(dir=".") as folder:
        for node, role in [("a", "leader"), ("b", "follower")]:
            with open(f"{folder}/{node}.log", "w") as log:
                log.write(f"@start role={role}\n")

        command = [os.environ["PROGRAM"], "--forbid", "role=leader & role=leader", folder, "a", "b"]
        watcher = subprocess.Popen(command, stdout=subprocess.PIPE, stderr=subprocess.PIPE, text=True)
        try:
            variables = {**os.environ, "WATCHER": str(watcher.pid)}
            subprocess.run(["sh", "-c", PRELUDE + steps], cwd=folder, env=variables, check=True, timeout=120)
            if exit_code != 1:
                watcher.send_signal(signal.SIGTERM)
            output, errors = watcher.communicate(timeout=60)
        finally:
            watcher.kill()

    assert watcher.returncode == exit_code and output.endswith(ending), (steps, output, errors)


with concurrent.futures.ThreadPoolExecutor(len(CASES)) as pool:
    list(pool.map(check, CASES))
