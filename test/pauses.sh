#!/bin/sh
# An attempt during which the runner was paused is thrown away, and made again.
set -eu
. "$(dirname "$0")/helpers.sh"

# Starts the runner, and pauses it once the game has written the file pids.
start_and_pause() {
  env --default-signal "$PROGRAM" plan --max-launches 1 > report 2> progress &
  runner=$!
  eventually test -s pids
  kill -STOP $runner
}

keeps_verdict() {
  one_launch "echo \$\$ >> \"\$1/pids\"; $1" 'timeout 2s' 'watch 2s'
  start_and_pause
  sleep 4
  kill -CONT $runner
  expect_exit "$2" wait $runner
  expect_text report "1  a=1  b=1  $3"
}

start keeps_verdict 'echo up; sleep 1; seq 50000; exit 3' 1 'exited with 3 after it was ready'
start keeps_verdict 'sleep 1; echo up' 0 passed

wait_for_cases
