#!/bin/sh
# A plan runs however it's handed over.
set -eu
. "$(dirname "$0")/helpers.sh"

printf '%s\n' 'option a x' 'option b y' 'run sh {here}/game.sh {a} {b} {here}' 'ready up' > game.plan
echo 'echo up' > game.sh
cat game.plan | expect_exit 0 "$PROGRAM" /dev/stdin
expect_text out '1  a=x  b=y  passed'
echo 'echo up; exit 3' > game.sh
cat game.plan | expect_exit 1 "$PROGRAM" /dev/stdin
expect_text out '2  a=x  b=y  exited with 3 after it was ready'
