#!/bin/sh
# A link on the command line is followed, or else is refused as a link.
set -eu
. "$(dirname "$0")/helpers.sh"

mkdir -p work/launches
cd work
one_launch '[ "$C" = 1 ] && echo up' 'option c 1 2' 'env C={c}'
expect_exit 1 "$PROGRAM" plan --out ../far
ln -s ../../far/run-1 launches/latest
expect_exit 2 "$PROGRAM" plan --resume launches/latest
expect_text err "pairlaunch: launches/latest: it's a link that can't be followed from there, so give its real path"
expect_exit 1 "$PROGRAM" plan --resume "$(realpath launches/latest)"
