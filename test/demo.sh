#!/bin/sh
# Runs the demo that README.md shows, and checks that both of its bugs are found.
set -eu
here=$(dirname "$0")
. "$here/helpers.sh"

expect_exit 1 "$PROGRAM" "$here/../demo/game.plan"
cat > expected <<'END'
Suspect:
  language=ja subtitles=large
  shadows=ultra save=cloud

END
sed -n '/^Suspect:/,/^$/p' out | diff expected -
expect_text out '52 allowed pairs: 50 cleared, 2 suspect, 0 untested.'

# This looks at what the game itself was given.
if grep -hE '^Loading.*(\(ja, .* off subtitles|ultra shadows.* none saves)' launches/run-1/*/output.log; then
  fail 'a forbidden pair was launched'
fi
