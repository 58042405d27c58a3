#!/bin/sh
# Runs $PROGRAM with a standard error that nobody reads, which the simulator can't do.
set -eu
. "$(dirname "$0")/helpers.sh"

# Starts a watcher in a new folder, with a named pipe for its standard error.
start_watcher() {
  mkdir -p "$1/bay"
  cd "$1"
  printf 'LIST 1\nA\nB\nEND 1\n' > bay/list.txt
  mkfifo pipe
  exec 3<> pipe
  timeout --foreground -k 10 60 "$PROGRAM" bay 2> pipe 3>&- &
  watcher=$!
  reader=
  trap 'kill $watcher $reader 2> /dev/null || true; wait' EXIT
  wait_for '1. FETCH A'
}

# dd fails once there's no room for another byte.
fill_pipe() { dd if=/dev/zero of=pipe bs=1 oflag=nonblock 2> /dev/null || true; }

read_pipe() {
  timeout 60 stdbuf -o0 tr -d '\0' <&3 > messages &
  reader=$!
}

# Not even root can save over a folder that has something in it, or remove it.
block_instructions() {
  mkdir -p folder/inside
  until mv -T folder bay/instructions.txt 2> /dev/null; do rm bay/instructions.txt; done
}

fail_a_refresh() {
  mkdir bay/kept/scans.log
  echo 'LOAD A' >> bay/scans.log
  wait_for "STOP: loadwatch isn't following this truck."
}

(
  start_watcher full_before_a_failure
  fill_pipe
  fail_a_refresh
  rmdir bay/kept/scans.log
  echo 'LOAD B' >> bay/scans.log
  wait_for DONE
  read_pipe
  wait_for 'up to date again' messages
  wait_for DONE
  diff - messages << 'END'
loadwatch: "bay/kept/scans.log": it's a folder; trying again
loadwatch: the instructions are up to date again
END
)

(
  start_watcher full_before_the_recovery
  fail_a_refresh
  timeout 10 head -n 1 <&3 | grep -qF 'trying again'
  fill_pipe
  rmdir bay/kept/scans.log
  wait_for '1. FETCH B'
  echo 'LOAD B' >> bay/scans.log
  wait_for DONE
)

# Withdrawing first isn't enough, since that can fail too.
(
  start_watcher cannot_withdraw
  fill_pipe
  block_instructions
  sleep 3
  rm -r bay/instructions.txt
  printf 'LOAD A\nLOAD B\n' >> bay/scans.log
  wait_for DONE
  read_pipe
  wait_for 'may be out of date' messages
)

(
  start_watcher cannot_withdraw_at_exit
  fill_pipe
  block_instructions
  echo damaged > bay/kept/list.txt
  expect_exit 1
)

(
  start_watcher last_message
  fill_pipe
  echo damaged > bay/kept/list.txt
  wait_for "STOP: loadwatch isn't following this truck."
  sleep 1
  rm bay/kept/list.txt
  "$PROGRAM" bay --once  # The folder is free while the message waits.
  read_pipe
  wait_for 'kept/list.txt is damaged' messages
  expect_exit 1
)

(
  start_watcher signal_while_full
  fill_pipe
  fail_a_refresh
  rmdir bay/kept/scans.log
  wait_for '1. FETCH B'
  kill "$watcher"
  expect_exit 143
  wait_for "STOP: loadwatch isn't following this truck."
)

(
  start_watcher reader_has_gone
  exec 3>&-
  fail_a_refresh
  rmdir bay/kept/scans.log
  echo 'LOAD B' >> bay/scans.log
  wait_for DONE
  echo damaged > bay/kept/list.txt
  expect_exit 1
)
