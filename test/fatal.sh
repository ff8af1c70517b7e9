#!/bin/sh
# A fatal text counts wherever and whenever a game prints it, and only if it does.
set -eu
. "$(dirname "$0")/helpers.sh"

filler() { echo "yes loading | head -c $1"; }

# The text follows $1 bytes, and comes before $2 more.
in_flood() {
  expect_verdict "echo up; $(filler "$1"); printf FATAL; $(filler "$2")" 'logged FATAL' 'watch 1m'
}

# Neither the line that marks the gap, nor what's on each side of it, was printed as it's logged.
only_in_cut_log() {
  expect_verdict "echo up; $(filler 9000000)" passed 'watch 1m' 'fatal "left out"' "fatal \$'\\n['"
  expect_text launches/run-1/1/output.log 'left out'
}

has_many_texts() {
  expect_verdict "echo up; $(filler 10000000); echo 'error 1000: error 999:'" \
    "logged 'error 999:'" 'watch 1m' "$(seq -f 'fatal "error %g:"' 1000)"
}

start expect_verdict 'echo FATAL; echo up; exec sleep 100' 'logged FATAL'
start expect_verdict 'echo up; printf FAT; sleep 0.1; printf AL >&2' 'logged FATAL' 'watch 1m'
start expect_verdict '(echo FATAL) & wait; echo up' 'logged FATAL'
start expect_verdict 'trap "printf FATAL; exit" TERM; echo up; sleep 100 & wait' 'logged FATAL'
start expect_verdict 'echo up; echo E' "logged \$'p\\x0aE'" "fatal \$'p\\nE'" 'watch 1m'
start expect_verdict 'printf "\377致命的\377up"' "logged '致命的'" 'fatal 致命的'
wait_for_cases

# The text is cut in two at either end of the log's gap, or is inside it, or comes last.
start in_flood 3999995 9000000
start in_flood 9000000 3999998
start in_flood 5000000 5000000
start in_flood 30000000 0
start only_in_cut_log
start has_many_texts
wait_for_cases
