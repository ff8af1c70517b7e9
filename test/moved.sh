#!/bin/sh
# A runner whose folder is taken away stops, and leaves whatever is in its place alone.
set -eu
. "$(dirname "$0")/helpers.sh"

# The command $1 takes the folder away during the first launch, and a second run takes its name.
# The first runner is sent the signal $2, and should exit with $3.
loses_folder() {
  one_launch 'echo up; until [ -e "$1/go" ]; do sleep 0.05; done' \
    'watch 30s' 'option c 1 2' 'env C={c}'
  sed 's|./game|false|' plan > other
  start_runner
  eventually test -s launches/run-1/1/output.log
  eval "$1"
  "$PROGRAM" other > out 2> err || :
  snapshot launches/ > before

  if [ "$2" = none ]; then touch go; else kill -s "$2" $runner; fi
  expect_exit "$3" wait $runner
  snapshot launches/ | diff before -
  [ "$2" != none ] || expect_text report '1 launch: 1 passed, 0 failed.'
  [ "$(tail -1 report)" = "Stopped early: the run's folder was moved or removed" ] ||
    fail "the report is: $(cat report progress)"
}

for loss in 'mv launches old' 'rm -r launches' 'mv launches/run-1 launches/kept' \
  'mv launches old; cp -al old launches' 'mv launches old; ln -s old launches'; do
  start loses_folder "$loss" none 2
  start loses_folder "$loss" CONT 2
  start loses_folder "$loss" INT 130
done

wait_for_cases
