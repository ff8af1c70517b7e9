#!/bin/sh
# A log keeps the start and the end of the output, and no more, however much a game prints.
set -eu
. "$(dirname "$0")/helpers.sh"

log=launches/run-1/1/output.log

expect_small() {
  bytes=$(du -sb "$1" | cut -f1)
  [ "$bytes" -lt 8100000 ] || fail "$1 has $bytes bytes"
}

prints_forever() {
  one_launch 'exec yes error' 'timeout 500ms'
  expect_exit 1 "$PROGRAM" plan
  for number in 1 2; do
    expect_text out "$number  a=1  b=1  not ready in time"
    expect_small launches/run-1/$number
  done
}

start prints_forever

wait_for_cases
