#!/bin/sh
# A ready game fails if it's suspended when its watch ends, and only then.
set -eu
. "$(dirname "$0")/helpers.sh"

frozen='frozen after it was ready'

is_blamed_and_resumed() {
  printf '%s\n' 'option gpu gl vk' 'option aa off taa' 'run bash {here}/game {gpu} {aa}' \
    'ready up' 'fatal FATAL' > plan
  cat > game <<'END'
echo up
if [ "$1 $2" = "gl taa" ]; then echo FATAL; kill -STOP $$; fi
if [ "$1 $2" = "vk taa" ]; then (sleep 0.3; kill -CONT $$) & kill -STOP $$; exec sleep 5; fi
END
  cat > expected <<END
Launches:
  1  gpu=vk  aa=off  passed
  2  gpu=gl  aa=taa  $frozen
  3  gpu=gl  aa=off  passed
  4  gpu=vk  aa=taa  passed
  5  gpu=gl  aa=taa  $frozen

Cleared:
  gpu=gl aa=off
  gpu=vk aa=off
  gpu=vk aa=taa

Suspect:
  gpu=gl aa=taa

Most likely responsible:
  gpu=gl aa=taa
    failed 2 times, last in launch 5: $frozen

5 launches: 3 passed, 2 failed.
4 allowed pairs: 3 cleared, 1 suspect, 0 untested.
END
  expect_exit 1 "$PROGRAM" plan
  diff expected out
  echo 'echo up' > game
  expect_exit 1 "$PROGRAM" plan --resume launches/run-1
  diff expected out
}

start is_blamed_and_resumed
start expect_verdict 'echo up; kill -STOP $$' "$frozen"
wait_for_cases

# Whoever suspends it, by whichever signal, and however it then takes being stopped.
for freeze in 'kill -STOP $$' 'kill -TSTP $$' 'kill -STOP 0' '(sleep 0.2; kill -STOP $$) & wait'; do
  for on_term in - '""' '"exit 0"' '"echo FATAL; exit 3"' '"kill -SEGV $$"'; do
    start expect_verdict "trap $on_term TERM; echo up; $freeze; sleep 9 & wait" "$frozen"
  done
done
wait_for_cases

# Its name is next to its state in /proc, and a helper can get it ready.
named() { echo "printf '$1' > /proc/\$\$/comm"; }
until_suspended='until grep -q "^State:.T" /proc/$$/status; do sleep 0.02; done'
start expect_verdict "$(named 'x) S ('); echo up; kill -STOP \$\$" "$frozen"
start expect_verdict "($until_suspended; echo up) & kill -STOP \$\$" "$frozen" 'watch 0s'

# None of these is suspended at that moment.
start expect_verdict "$(named 'x) T ('); echo up; sleep 9 & wait" passed
start expect_verdict 'sleep 9 & kill -STOP $!; echo up; exec sleep 9' passed
start expect_verdict 'trap "kill -STOP $$" TERM; echo up; sleep 9 & wait' passed
thawed="($until_suspended; kill -CONT \$\$) & echo up; kill -STOP \$\$"
start expect_verdict "$thawed; exec sleep 9" passed
start expect_verdict "$thawed; echo FATAL; exec sleep 9" 'logged FATAL'
start expect_verdict "$thawed; exit 3" 'exited with 3 after it was ready'
wait_for_cases
