#!/bin/sh
# A run that's stopped in any way can be carried on, and ends as an unbroken one does.
set -eu
. "$(dirname "$0")/helpers.sh"

# The game crashes with a=2 b=2. It hangs if the file `hang` has the number of its launch.
write_game() {
  one_launch 'echo "attempt $$"
    if [ "$HOME" -ef "$1/my runs/run-1/$(cat "$1/hang")/home" ]; then
      rm "$1/hang"; touch save; echo $$ > "$1/pid"; exec sleep 100
    fi
    [ "$2$3" != 22 ] && echo up'
  sed -i 's/^option . 1$/& 2/' plan
  printf '%s\n' 'option c 1 2' 'env C={c}' >> plan
  expect_exit 1 "$PROGRAM" plan --out unbroken
}

# Starts the runner with the other arguments, and waits until launch $1 hangs.
hang_at() {
  rm -f pid
  echo "$1" > hang
  shift
  start_runner "$@"
  eventually test -s pid
}

run='my runs/run-1'

# Each resumption comes straight after the stop, so nothing may still hold the run.
survives() {
  write_game
  hang_at 3 --out 'my runs'
  for attempt in 1 2 3; do
    echo "attempt $(cat pid)" > expected-$attempt
    kill -s "$1" $runner
    expect_exit "$2" wait $runner
    [ $attempt = 3 ] || hang_at 3 --resume "$run/"
  done

  expect_exit 1 "$PROGRAM" plan --resume "$run"
  diff unbroken/run-1/report.txt out
  diff out "$run/report.txt"
  for attempt in 1 2 3; do
    [ -e "$run/3-stopped-$attempt/home/save" ] || fail "attempt $attempt lost its files"
    [ "$1" = KILL ] || diff expected-$attempt "$run/3-stopped-$attempt/output.log"
  done
  [ -z "$(ls -A "$run/3/home")" ] || fail "the folder wasn't fresh"
}

keeps_others_out() {
  write_game
  hang_at 5 --out 'my runs'
  kill -STOP $runner
  snapshot "$run" > before
  expect_exit 2 "$PROGRAM" plan --resume "$run"
  expect_text err 'another runner is working on it'
  expect_exit 2 "$PROGRAM" plan --recheck "$run"
  expect_text err 'another runner is working on it'
  snapshot "$run" | diff before -
  kill -CONT $runner
  expect_exit 1 wait $runner
  diff unbroken/run-1/report.txt report
}

# The plan's folder is the same, and so is the run's, whichever way they're named.
goes_by_any_path() {
  odd_name=$(printf "it's caf\351")
  mkdir "$odd_name"
  cd "$odd_name"
  write_game
  "$PROGRAM" plan --out 'my runs' --max-launches 1 > out 2> err || :
  ln -s "$run" latest
  cat plan | "$PROGRAM" /dev/stdin --resume latest --max-launches 1 > out 2> err || :
  expect_text out '2 launches'
  cd "$run"
  expect_exit 1 "$PROGRAM" ../../plan --resume .
  diff ../../unbroken/run-1/report.txt out
}

# The earlier run is outside the current folder, and can only be read.
is_rechecked() {
  write_game
  run=$PWD/unbroken/run-1
  chmod -R a-w "$run"
  snapshot "$run" > before
  sed -i 's/!= 22/!= 0/' game
  mkdir elsewhere
  (
    cd elsewhere
    expect_exit 0 "$PROGRAM" ../plan --recheck "$run"
    expect_text launches/run-1/report.txt '  a=2 b=2  passed in launch 1'
  )
  snapshot "$run" | diff before -
  chmod -R u+w "$run"
}

start survives INT 130
start survives TERM 143
start survives KILL 137
start keeps_others_out
start goes_by_any_path
start is_rechecked

wait_for_cases
