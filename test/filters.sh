#!/bin/sh
# When a game ends by itself, its helpers get up to a second to finish, and what they print counts.
set -eu
. "$(dirname "$0")/helpers.sh"

stamp='exec > >(while read -r line; do sleep 0.05; echo "$(date +%T) $line"; done) 2>&1'
start expect_verdict "$stamp; echo up; sleep 0.2; echo FATAL" 'logged FATAL' 'watch 3s'
start expect_verdict 'exec > >(tee game.log) 2>&1; echo up' passed
start expect_verdict 'exec > >(tee game.log) 2>&1; (sleep 6; echo FATAL) & echo up' passed 'watch 3s'
wait_for_cases

# Starts a helper by the command $1, which runs $2 once the game is gone. The game waits until the
# helper is under way, so that it has the time to leave the session.
helper() {
  echo "$1 bash -c ': > begun; while [ -e /proc/\$0/cwd ]; do sleep 0.02; done; $2' \$\$ &
    until [ -e begun ]; do sleep 0.02; done"
}

logs_last_words() {
  expect_verdict "$(helper "$1" 'sleep 0.3; echo up FATAL'); $2" "$3" 'watch 1m'
  expect_text launches/run-1/1/output.log 'up FATAL'
}

# The helper is in the game's process group, in one of its own, or in another session.
for way in 'env --default-signal' 'set -m;' setsid; do
  start logs_last_words "$way" 'exit 0' 'logged FATAL'
  start logs_last_words "$way" 'exit 3' 'exited with 3 after it was ready'
  start logs_last_words "$way" 'kill -SEGV $$' 'killed by SIGSEGV after it was ready'
done
wait_for_cases

# The second isn't cut short by the watch or the time limit, and doesn't lengthen the limit.
is_ready_too_late() {
  expect_verdict '(sleep 3.1; echo up) & sleep 2.5' 'exited with 0 before it was ready' 'timeout 3s'
  expect_text launches/run-1/1/output.log up
}

start is_ready_too_late
start expect_verdict "$(helper '' 'echo up; sleep 0.3; echo FATAL')" 'logged FATAL' 'watch 0s'
start expect_verdict "$(helper '' 'sleep 0.5; echo FATAL'); echo up" 'logged FATAL' 'watch 400ms'

# Nor is it any longer, even for a helper that ignores SIGTERM or never stops printing.
for watch in 500ms 1m; do
  start expect_verdict "$(helper '' 'trap "" TERM; sleep 2; echo FATAL'); echo up" passed "watch $watch"
done
start expect_verdict "$(helper '' 'while :; do echo loading; sleep 0.01; done'); echo up" passed

# A second for each of these launches would be 30 in all.
waits_no_longer() {
  one_launch 'sleep 0.05 & echo up' "option c $(seq -s ' ' 30)" 'env C={c}' 'watch 1m'
  expect_exit 0 timeout 20 "$PROGRAM" plan
}

# A helper that has left the session still ends with the launch, which ends by the command $1.
leaves_no_helper() {
  expect_verdict "setsid sh -c 'echo \$\$ > \"\$0\"; exec sleep 100' \"\$1/helper\" &
    until [ -s \"\$1/helper\" ]; do sleep 0.05; done; echo up; $1" passed 'watch 200ms'
  ! is_running "$(cat helper)" || fail 'the helper is still running'
}

# A game that a script starts with & is only a helper, so it gets that second and no watch.
is_not_watched() {
  expect_verdict '{ sleep 20; touch "$1/watched"; exit 3; } & echo up' passed 'watch 1m'
  [ ! -e watched ] || fail 'the game was watched'
}

start waits_no_longer
start leaves_no_helper 'exit 0'
start leaves_no_helper 'sleep 100'
start is_not_watched
wait_for_cases

# Sparing the helpers doesn't cost the game its terminal, its process group or any signal.
start expect_verdict 'echo up; echo FATAL > /dev/tty' 'logged FATAL' 'watch 1m'
start expect_verdict 'stty -echo < /dev/tty && kill -0 -- -$$ && echo up' passed
start expect_verdict 'echo up; kill -HUP $$' 'killed by SIGHUP after it was ready' 'watch 1m'
start expect_verdict 'trap "" USR1 TERM; kill -USR1 0; kill 0; echo up' passed
wait_for_cases
