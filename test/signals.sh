#!/bin/sh
# Stops the built watcher with real signals, and gives it a pipe in place of a log.
set -eu

mkdir logs
echo '@start role=leader' > logs/a.log
printf '@start\n@set role=leader\n' > logs/b.log

# c never logs, so the witness stays uncertain until the signal.
for signal in INT TERM; do
  : > err
  timeout --preserve-status 60 "$PROGRAM" --forbid 'role=leader & role=leader' logs a b c > out 2> err &
  watcher=$!
  until grep -q 'found a witness' err; do
    kill -0 "$watcher"
    sleep 0.1
  done
  test ! -s out
  kill "-$signal" "$watcher"  # timeout passes it on twice: to its child, and to the group.
  code=0
  wait "$watcher" || code=$?
  test "$code" = 1
  grep -qF 'b:2  entered  @set role=leader' out
done

mkfifo logs/c.log
code=0
timeout 60 "$PROGRAM" --once --forbid 'role=king' logs a b c > out 2> err || code=$?
test "$code" = 3
grep -q 'unchecked from c:1' err
