#!/bin/sh
# A game that ends during the watch is judged by how it ended, however long it takes to be gone.
set -eu
. "$(dirname "$0")/helpers.sh"

# Freeing a real game's gigabytes delays the news of its end. This has the same effect without the
# memory, by pausing the process that would bring the news until the watch is over.
one_launch 'sleep 0.2; echo $PPID > "$1/parent"; kill -STOP $PPID; echo up; exit 3'
(eventually test -s parent; sleep 2; kill -CONT "$(cat parent)") &
expect_exit 1 "$PROGRAM" plan --max-launches 1
expect_text out 'exited with 3 after it was ready'
