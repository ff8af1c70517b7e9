#!/bin/sh
# Whichever way the runner ends, the game and its helpers end too.
set -eu
. "$(dirname "$0")/helpers.sh"

has_ended() { ! is_running "$1"; }

one_launch 'trap "" TERM; setsid sleep 100 & echo $$ $! > "$1/pids"; wait' 'timeout 1m'
for ending in INT:130 TERM:143 HUP:129 KILL:137; do
  signal=${ending%:*}
  rm -f pids
  start_runner --out "$signal"
  eventually test -s pids
  kill -s "$signal" "$runner"
  expect_exit "${ending#*:}" wait "$runner"
  for pid in $(cat pids); do eventually has_ended "$pid"; done
  if [ "$signal" != KILL ]; then
    expect_text report '0 cleared, 0 suspect, 1 untested.'
    expect_text "$signal/run-1/report.txt" 'Stopped early, by a signal.'
  fi
done
