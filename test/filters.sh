#!/bin/sh
# When a game ends by itself, its helpers get up to a second to finish, and what they print counts.
set -eu
. "$(dirname "$0")/helpers.sh"

# Runs a bash game with the body $1, which should get the verdict $2. Other arguments are plan lines.
judge() {
  body=$1 verdict=$2
  shift 2
  one_launch "$body" 'fatal FATAL' "$@"
  sed -i '1s/sh$/bash/' game
  if [ "$verdict" = passed ]; then exit_code=0; else exit_code=1; fi
  expect_exit $exit_code "$PROGRAM" plan --max-launches 1
  expect_text out "a=1  b=1  $verdict"
}

stamp='exec > >(while read -r line; do sleep 0.05; echo "$(date +%T) $line"; done) 2>&1'
start judge "$stamp; echo up; sleep 0.2; echo FATAL" 'logged FATAL' 'watch 3s'
start judge 'exec > >(tee game.log) 2>&1; echo up' passed
start judge 'exec > >(tee game.log) 2>&1; (sleep 6; echo FATAL) & echo up' passed 'watch 3s'
wait_for_cases
