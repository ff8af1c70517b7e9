#!/bin/sh
# A log keeps the start and the end of the output, and no more, however much a game prints.
set -eu
. "$(dirname "$0")/helpers.sh"

log=launches/run-1/1/output.log

expect_small() {
  bytes=$(du -sb "$1" | cut -f1)
  [ "$bytes" -lt 8100000 ] || fail "$1 has $bytes bytes"
}

prints_forever() {
  one_launch 'exec yes error' 'timeout 500ms'
  expect_exit 1 "$PROGRAM" plan
  for number in 1 2; do
    expect_text out "$number  a=1  b=1  not ready in time"
    expect_small launches/run-1/$number
  done
}

# Writes the file `printed`, with $1 bytes, the ready message, and $2 more bytes. The lines are
# numbered, so that a piece can't be out of place unnoticed.
write_output() {
  { seq 1 9999999 | head -c "$1"; printf up; seq 5000000 9999999 | head -c "$2"; } > printed
}

expect_log() {
  extra=$(($(wc -c < printed) - 8000000))
  if [ $extra -le 0 ]; then
    cat printed
  else
    head -c 4000000 printed
    printf '\n[bytes left out: %d]\n' $extra
    tail -c 4000000 printed
  fi | cmp - "$1"
}

# The game prints, and then ends by the command $3, which should get the verdict $4.
ends() {
  write_output "$1" "$2"
  expect_verdict "cat \"\$1/printed\"; $3" "$4" 'watch 1m'
  expect_log $log
}

# Starts a game that runs any command $2, prints, and keeps running. Only its first attempt does.
start_flood() {
  write_output "$1" 0
  one_launch "${2-}"'
    [ ! -e "$1/done" ] || exec echo up
    sleep 100 & cat "$1/printed"; : > "$1/done"; wait' 'watch 1m'
  start_runner
  eventually test -e done
}

has_start() { [ "$(head -c 4000000 $log | cksum)" = "$(head -c 4000000 printed | cksum)" ]; }

is_interrupted() {
  start_flood "$1"
  eventually has_start
  cp -R launches meanwhile
  kill -s "$2" $runner
  expect_exit "$3" wait $runner
  expect_small meanwhile
  expect_log $log
}

says_last_words() {
  start_flood "$1" 'trap "printf bye; exit" TERM'
  kill -INT $runner
  expect_exit 130 wait $runner
  printf bye >> printed
  expect_log $log
}

is_interrupted_twice() {
  start_flood 9000000 'trap "" TERM'
  sleep 1  # The runner has to have read it all.
  kill -INT $runner
  sleep 1
  kill -INT $runner || :  # On a slow machine, the runner may be done by now.
  expect_exit 130 wait $runner
  expect_log $log
}

is_paused() {
  start_flood 9000000
  kill -STOP $runner
  kill -CONT $runner
  expect_exit 0 wait $runner
  expect_log launches/run-1/1-paused-1/output.log
}

# Writing to a pipe, the C library would hold grep's line back.
is_not_buffered() { expect_verdict '{ echo up; sleep 100; } | grep up' passed 'watch 0s'; }

is_ready_after_zeros() {
  expect_verdict 'head -c 5000000 /dev/zero; printf up' passed 'watch 1m'
  [ "$(wc -c < $log)" = 5000002 ] || fail 'output was lost'
}

start prints_forever
start is_not_buffered
start is_ready_after_zeros
wait_for_cases

# The output ends on each side of both limits.
for size in 3999999 4000000 4000001 7999999 8000000 8000001; do
  start ends 0 $((size - 2)) 'exit 0' passed
done
wait_for_cases

# The message is cut in two at either end of the gap, or is inside it, or comes last.
start ends 3999999 9000000 'exit 0' passed
start ends 9000000 3999999 'exit 3' 'exited with 3 after it was ready'
start ends 5000000 5000001 'exit 0' passed
start ends 30000000 0 'kill -SEGV $$' 'killed by SIGSEGV after it was ready'
wait_for_cases

start is_interrupted 100 INT 130
start is_interrupted 6000000 HUP 129
start is_interrupted 20000000 TERM 143
start says_last_words 100
start says_last_words 9000000
start is_interrupted_twice
start is_paused
wait_for_cases
