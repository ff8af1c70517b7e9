#!/bin/sh
# A plan runs however it's handed over.
set -eu
. "$(dirname "$0")/helpers.sh"

printf '%s\n' 'option a x' 'option b y' 'run sh {here}/game.sh {a} {b} {here}' 'ready up' > game.plan
echo 'echo up' > game.sh
cat game.plan | expect_exit 0 "$PROGRAM" /dev/stdin
expect_text out '1  a=x  b=y  passed'
echo 'echo up; exit 3' > game.sh
cat game.plan | expect_exit 1 "$PROGRAM" /dev/stdin
expect_text out '2  a=x  b=y  exited with 3 after it was ready'

odd_name=$(printf "it's caf\351")
mkdir "$odd_name"
cd "$odd_name"

# Each of two folders has a game, which prints its own path and then {here}.
top=$(pwd -P)
one_launch 'echo "up $0 $1"'
mkdir plans
cp game plans
mv plan plans
ln -s plans/plan link
ln -s /dev/stdin plans/input
mkfifo plans/pipe

# The bash command $2 hands the plan to "$@", and the plan's folder should be $1.
expect_folder() {
  echo "$2"
  rm -rf launches
  expect_exit 0 bash -c "$2" - "$PROGRAM" --dry-run
  expect_exit 0 bash -c "$2" - "$PROGRAM"
  echo "up $1/game $1" | diff - launches/run-1/1/output.log
}

expect_folder "$top/plans" '"$@" plans/plan'
expect_folder "$top/plans" '"$@" link'
expect_folder "$top/plans" '"$@" /dev/stdin < plans/plan'
expect_folder "$top/plans" 'cat plans/plan > plans/pipe & "$@" plans/pipe'
expect_folder "$top" 'cat plans/plan | "$@" /dev/stdin'
expect_folder "$top" 'cat plans/plan | "$@" /proc/self/fd/0'
expect_folder "$top" 'cat plans/plan | "$@" plans/input'
expect_folder "$top" '"$@" <(cat plans/plan)'

# Some shells pass a here-document in a pipe, and others like this, in a file that has no name.
expect_folder "$top" 'cp plans/plan plans/text; exec < plans/text; rm plans/text; "$@" /dev/stdin'
