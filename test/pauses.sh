#!/bin/sh
# An attempt during which the runner was paused is thrown away, and made again.
set -eu
. "$(dirname "$0")/helpers.sh"

# Starts the runner, and pauses it once the game has written the file pids.
start_and_pause() {
  start_runner --max-launches 1
  eventually test -s pids
  kill -STOP $runner
}

keeps_verdict() {
  one_launch "echo \$\$ >> \"\$1/pids\"; $1" 'timeout 2s' 'watch 2s'
  start_and_pause
  sleep 4
  kill -CONT $runner
  expect_exit "$2" wait $runner
  expect_text report "1  a=1  b=1  $3"
}

# The first attempt would last for minutes. The second only gets ready if nothing is left of it.
starts_afresh() {
  one_launch 'if [ -e "$1/pids" ]; then
      for pid in $(cat "$1/pids"); do [ ! -e /proc/$pid ] || exit 1; done
      [ -z "$(ls -A)" ] && echo up
    else
      trap "" TERM; touch save; setsid sleep 300 & echo $$ $! > "$1/pids"; wait
    fi' 'timeout 5m'
  start_and_pause
  kill -CONT $runner
  eventually test -s report
  expect_exit 0 wait $runner
  [ "$(echo launches/run-1/*/home/*)" = launches/run-1/1-paused-1/home/save ] ||
    fail "the attempts' files are mixed up"
}

# On resuming, the runner learns of the pause, the signal and the game's end all at once.
still_stops() {
  one_launch 'echo $$ >> "$1/pids"; until [ -e "$1/go" ]; do sleep 0.05; done; echo up'
  for run in 1 2 3 4 5; do
    rm -f pids go
    start_and_pause
    touch go
    eventually test ! -e "/proc/$(cat pids)"
    kill -s "$1" $runner
    kill -CONT $runner
    expect_exit "$2" wait $runner
    expect_text report '0 cleared, 0 suspect, 1 untested.'
    [ "$(ls -m launches/run-$run)" = '1, record, report.txt' ] || fail 'the launch was started again'
  done
}

# A full pipe holds the runner at the line that follows its first launch. It's paused there, and is
# then sent these signals.
pause_between_launches() {
  one_launch 'echo $$ >> "$1/pids"; echo up' 'option c 1 2' 'env C={c}'
  mkfifo progress
  exec 3<> progress
  dd if=/dev/zero of=progress bs=1 oflag=nonblock 2> /dev/null || :
  start_runner
  eventually test -s pids
  eventually has_closed_log
  kill -STOP $runner
  dd if=progress of=/dev/null iflag=nonblock 2> /dev/null || :
  for signal in "$@"; do kill -s "$signal" $runner; done
}

has_closed_log() { ! ls -l /proc/$runner/fd | grep -q output.log; }

goes_on_between_launches() {
  pause_between_launches CONT
  expect_exit 0 wait $runner
  [ "$(ls -m launches/run-1)" = '1, 2, record, report.txt' ] || fail 'a launch was started again'
}

stops_between_launches() {
  pause_between_launches TERM CONT
  expect_exit 143 wait $runner
  [ "$(wc -l < pids)" = 1 ] || fail 'another launch was started'
}

start keeps_verdict 'echo up; sleep 1; seq 50000; exit 3' 1 'exited with 3 after it was ready'
start keeps_verdict 'sleep 1; echo up' 0 passed
start starts_afresh
start still_stops INT 130
start still_stops TERM 143
start still_stops HUP 129
start goes_on_between_launches
start stops_between_launches

wait_for_cases
