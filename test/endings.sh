#!/bin/sh
# A game that ends during the watch is judged by how it ended, however long it takes to be gone.
# One that hangs is stopped, and then only a fault counts.
set -eu
. "$(dirname "$0")/helpers.sh"

ends_at_once() { expect_verdict "echo up; $1" "$2"; }

# Freeing a real game's gigabytes delays the news of its end. This has the same effect without the
# memory, by pausing the process that would bring the news until the watch is over.
ends_slowly() {
  (eventually test -s parent; sleep 2; kill -CONT "$(cat parent)") &
  expect_verdict "sleep 0.2; echo \$PPID > \"\$1/parent\"; kill -STOP \$PPID; echo up; $1" "$2"
}

ends_when_stopped() {
  expect_verdict "trap 'trap - TERM; $1' TERM; echo up; sleep 100 & wait" "$2"
}

# A script that waits for the game, and passes on its exit code as a shell does.
ends_under_script() {
  expect_verdict "trap : TERM; sh -c 'trap \"\$0\" TERM; echo up; sleep 100 & wait' '$1'; exit" "$2"
}

# Each launch ends badly when it's stopped, but only one pair's ending is a fault.
blames_only_the_fault() {
  cat > plan <<'END'
option gpu gl vk
option aa off taa
run sh {here}/game.sh {gpu} {aa} {here}
ready up
watch 300ms
END
  cat > game.sh <<'END'
if [ "$1 $2" = "gl taa" ]; then trap 'kill -ABRT $$' TERM; else trap 'exit 3' TERM; fi
sleep 5 &
echo up
wait
END
  cat > expected <<'END'
Launches:
  1  gpu=vk  aa=off  passed
  2  gpu=gl  aa=taa  killed by SIGABRT after it was ready
  3  gpu=gl  aa=off  passed
  4  gpu=vk  aa=taa  passed
  5  gpu=gl  aa=taa  killed by SIGABRT after it was ready

Cleared:
  gpu=gl aa=off
  gpu=vk aa=off
  gpu=vk aa=taa

Suspect:
  gpu=gl aa=taa

Most likely responsible:
  gpu=gl aa=taa
    failed 2 times, last in launch 5: killed by SIGABRT after it was ready

5 launches: 3 passed, 2 failed.
4 allowed pairs: 3 cleared, 1 suspect, 0 untested.
END
  expect_exit 1 "$PROGRAM" plan
  diff expected out
}

never_gets_ready() {
  one_launch "$1" 'timeout 300ms'
  expect_exit 1 timeout 30 "$PROGRAM" plan
  expect_text out 'not ready in time'
}

start blames_only_the_fault
for hang in 'trap "" TERM; sleep 100' 'while :; do echo loading; done' 'kill -STOP $$'; do
  start never_gets_ready "$hang"
done

# It makes no difference how long the watch is.
start expect_verdict 'echo up; kill -SEGV $$' 'killed by SIGSEGV after it was ready' 'watch 1m'
start expect_verdict 'trap "kill -ABRT $$" TERM; echo up; sleep 100 & wait' \
  'killed by SIGABRT after it was ready' 'watch 0s'
wait_for_cases

for way in ends_at_once ends_slowly; do
  start $way 'exit 0' passed
  for code in 1 3 139 143; do
    start $way "exit $code" "exited with $code after it was ready"
  done
  for signal in SEGV ABRT KILL PIPE; do
    start $way "kill -$signal \$\$" "killed by SIG$signal after it was ready"
  done
done

for ending in 'exit 0' 'exit 1' 'exit 143' 'kill -TERM $$' 'kill -KILL $$'; do
  start ends_when_stopped "$ending" passed
done

for ending in 'exit 0' 'exit 11' 'exit 255' 'kill -KILL $$'; do
  start ends_under_script "$ending" passed
done

for fault in ILL:132 TRAP:133 ABRT:134 BUS:135 FPE:136 SEGV:139 SYS:159; do
  signal=${fault%:*}
  start ends_when_stopped "kill -$signal \$\$" "killed by SIG$signal after it was ready"
  start ends_under_script "kill -$signal \$\$" "exited with ${fault#*:} after it was ready"
done

wait_for_cases
