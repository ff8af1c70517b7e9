#!/bin/sh
# Runs the demo that README.md shows, and checks that both of its bugs are found.
set -eu
here=$(dirname "$0")
. "$here/helpers.sh"

expect_exit 1 "$PROGRAM" "$here/../demo/game.plan"
cat > expected <<'END'
Suspect:
  language=ja subtitles=large
  shadows=ultra save=cloud

END
sed -n '/^Suspect:/,/^$/p' out | diff expected -
expect_text out '52 allowed pairs: 50 cleared, 2 suspect, 0 untested.'

# README.md shows the whole plan, and the end of its report.
sed -n 's/^    //p' "$here/../README.md" > shown
sed -n '/^Most likely/,$p' out | cat "$here/../demo/game.plan" - | grep . > wanted
if grep -vxFf shown wanted; then fail "README.md doesn't show those lines"; fi

# This looks at what the game itself was given.
if grep -hE '^Loading.*(\(ja, .* off subtitles|ultra shadows.* none saves)' launches/run-1/*/output.log; then
  fail 'a forbidden pair was launched'
fi
