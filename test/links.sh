#!/bin/sh
# A link on the command line is followed, or else is refused, and usually as a link.
set -eu
. "$(dirname "$0")/helpers.sh"

mkdir -p work/launches
cd work
one_launch '[ "$C" = 1 ] && echo up' 'option c 1 2' 'env C={c}'
expect_exit 1 "$PROGRAM" plan --out ../far
ln -s ../../far/run-1 launches/latest
expect_exit 2 "$PROGRAM" plan --resume launches/latest
expect_text err "pairlaunch: launches/latest: it's a link that can't be followed from there, so give its real path"
expect_exit 1 "$PROGRAM" plan --resume "$(realpath launches/latest)"

expect_exit 1 "$PROGRAM" plan --out near
expect_exit 1 "$PROGRAM" plan --out launches/inside

# The arguments after $1 go through the link $1. Every run here that isn't refused exits with 1.
misleading=0
follows_or_names() {
  link=$1
  shift
  "$PROGRAM" "$@" > out 2> err || [ $? = 1 ] ||
    tail -1 err | grep -q "^pairlaunch: $link: it's a link.* give its real path$" ||
    { echo "$*: $(tail -1 err)"; misleading=$((misleading + 1)); }
}

for place in ../far near launches/inside; do
  cp plan game "$place"
  for folder in launches .; do
    ln -sfn "$(realpath "$place")" "$folder/runs"
    ln -sfn "$(realpath "$place/run-1")" "$folder/latest"
    ln -sfn "$(realpath "$place/plan")" "$folder/linked"
    for option in --resume --recheck "--out $folder --recheck"; do
      follows_or_names "$folder/latest" plan $option "$folder/latest"
      follows_or_names "$folder/latest" plan $option "$folder/latest/"
      follows_or_names "$folder/runs" plan $option "$folder/runs/run-1"
    done
    follows_or_names "$folder/linked" "$folder/linked" --out "$folder"
    follows_or_names "$folder/runs" "$folder/runs/plan" --out "$folder"
    follows_or_names "$folder/runs" plan --out "$folder/runs"
    follows_or_names "$folder/runs" plan --out "$folder/runs/new/newer"
  done
done
[ $misleading = 0 ] || fail "$misleading refusals were misleading"

# A link that's the path's first name isn't recognized as the reason.
ln -s ../far/plan p
expect_exit 2 "$PROGRAM" p --out .
expect_text err 'pairlaunch: p: access is denied'
expect_exit 2 "$PROGRAM" ./p --out .
expect_text err "pairlaunch: ./p: it's a link that can't be followed from there"

# Not even root may read this file, so here the link isn't the reason.
if [ -e /proc/sys/vm/drop_caches ] && ! cat /proc/sys/vm/drop_caches > out 2> err; then
  ln -s /proc/sys/vm/drop_caches unreadable
  expect_exit 2 "$PROGRAM" unreadable
  expect_text err 'pairlaunch: unreadable: access is denied'
fi
