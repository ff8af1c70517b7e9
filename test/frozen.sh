#!/bin/sh
# A ready game fails if it's suspended when its watch ends, and only then.
set -eu
. "$(dirname "$0")/helpers.sh"

frozen='frozen after it was ready'

is_blamed_and_resumed() {
  printf '%s\n' 'option gpu gl vk' 'option aa off taa' 'run bash {here}/game {gpu} {aa}' \
    'ready up' 'fatal FATAL' > plan
  cat > game <<'END'
echo up
if [ "$1 $2" = "gl taa" ]; then echo FATAL; kill -STOP $$; fi
if [ "$1 $2" = "vk taa" ]; then (sleep 0.3; kill -CONT $$) & kill -STOP $$; exec sleep 5; fi
END
  cat > expected <<END
Launches:
  1  gpu=vk  aa=off  passed
  2  gpu=gl  aa=taa  $frozen
  3  gpu=gl  aa=off  passed
  4  gpu=vk  aa=taa  passed
  5  gpu=gl  aa=taa  $frozen

Cleared:
  gpu=gl aa=off
  gpu=vk aa=off
  gpu=vk aa=taa

Suspect:
  gpu=gl aa=taa

Most likely responsible:
  gpu=gl aa=taa
    failed 2 times, last in launch 5: $frozen

5 launches: 3 passed, 2 failed.
4 allowed pairs: 3 cleared, 1 suspect, 0 untested.
END
  expect_exit 1 "$PROGRAM" plan
  diff expected out
  echo 'echo up' > game
  expect_exit 1 "$PROGRAM" plan --resume launches/run-1
  diff expected out
}

start is_blamed_and_resumed
start expect_verdict 'echo up; kill -STOP $$' "$frozen"
wait_for_cases
