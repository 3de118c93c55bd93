#!/bin/bash
# Runs the built server on a real disk that fails every sync and every truncation, as one does that
# turns read-only. strace makes those calls fail. The test runner sets PROGRAM and PORT.
set -e
source "$(dirname "$0")/helpers.sh"
if ! strace -o /dev/null true; then
  echo "strace is needed to break the disk" > "$SKIP_FILE"
  exit 0
fi

trap 'kill -9 $pid $tracer 2> /dev/null || true' EXIT

break_disk() {
  strace -q -f -o /dev/null -p "$pid" -e inject=fsync,fdatasync,ftruncate:error=EIO &
  tracer=$!
  while grep -q '^TracerPid:\s0$' /proc/"$pid"/task/*/status; do
    kill -0 "$tracer" || { echo "strace can't attach to the server" > "$SKIP_FILE"; exit 0; }
    sleep 0.1
  done
  sleep 0.2
}

mend_disk() {
  kill "$tracer"
  wait "$tracer" || true
}

quench_on_a_broken_disk() {
  start_server --speed 0 --data "$1"
  for request in 'FIELD 3' 'SKIP 6090'; do expect_reply "$request" 'OK *'; done
  break_disk
  expect_reply QUENCH 'ERR unconfirmed *'
  connect
}

expect_doubt() {
  for request in STATUS RECORD JOB 'PLAN 100' 'PLAN FIELD 0'; do
    expect_reply "$request" 'ERR in_doubt *'
  done
  expect_reply HELP 'OK STATUS, *'
}

# Polls are in doubt for as long as the disk is broken, and a restart ends that.
quench_on_a_broken_disk broken
expect_doubt
sleep 5
expect_doubt
kill_server
wait "$tracer" || true
start_server --speed 0 --data broken
expect_reply STATUS 'OK *'
kill_server

# So does a disk that works again, and a restart then agrees with the polls.
quench_on_a_broken_disk mended
mend_disk
sleep 5
expect_reply STATUS 'OK *'
status=$reply
expect_reply RECORD 'OK *'
record=$reply
kill_server
start_server --speed 0 --data mended
expect_reply STATUS "$status"
expect_reply RECORD "$record"
kill_server

# The clock's saves count too, though no command has failed.
start_server --speed 100 --data clock
for request in 'FIELD 3' 'SKIP 6090' 'FIELD 0'; do expect_reply "$request" 'OK *'; done
expect_reply 'SKIP 4800' 'OK *step=ramp *'
break_disk
sleep 5
expect_doubt
mend_disk
kill_server
