#!/bin/sh
# A game starts in a fresh folder with the plan's words and variables, or else ends the run.
set -eu
. "$(dirname "$0")/helpers.sh"

echo 'Each launch starts in an empty folder, which is also its home.'
cat > game <<'END'
#!/bin/sh
[ -z "$(ls -A)" ] && [ "$HOME" = "$(pwd -P)" ] && [ "$SAVE" = "$HOME/$2" ] || exit 1
mkdir -p "$XDG_DATA_HOME" && touch "$XDG_DATA_HOME/progress" "$SAVE"
echo "up in $1" >&2
END
chmod +x game
cat > plan <<'END'
run ./game {language} {save}
env SAVE={folder}/{save}
ready up
option language en
option save local 'in cloud' none
END
expect_exit 0 env XDG_DATA_HOME="$PWD/shared" "$PROGRAM" plan
expect_text out '3 allowed pairs: 3 cleared'
[ ! -e shared ] || fail "the game reached the user's own data"
[ "$(cat launches/run-1/2/output.log)" = 'up in en' ] || fail 'the output was changed'

echo 'The game gets a plain brace, a value with a space, its folder and a variable.'
cat > plan <<'END'
option save "in cloud"
option language en ja
run sh {here}/game.sh '{{"save":"{save}"}' {folder}
env GAME_LANG={language}
ready up
END
cat > game.sh <<'END'
[ "$1" = '{"save":"in cloud"}' ] && [ "$2" = "$HOME" ] && [ "$2" -ef . ] && [ -z "$(ls -A)" ] || exit 1
case $GAME_LANG in en | ja) echo up ;; esac
END
cat > expected <<'END'
Launches:
  1  save='in cloud'  language=ja  passed

Cleared:
  save='in cloud' language=ja

Untested:
  save='in cloud' language=en  not reached

1 launch: 1 passed, 0 failed.
2 allowed pairs: 1 cleared, 0 suspect, 1 untested.
Stopped early, at the limit on launches.
END
expect_exit 3 "$PROGRAM" plan --max-launches 1
diff expected out

echo 'A program that is missing is no crash.'
one_launch 'echo up'
rm game
expect_exit 2 "$PROGRAM" plan
expect_text out "launch 1 couldn't start"

echo 'Its report has no launch, and says why.'
cat > plan <<'END'
option a x
option b y
run ./missing {a} {b}
ready up
END
cat > expected <<'END'
Untested:
  a=x b=y  not reached

0 launches: 0 passed, 0 failed.
1 allowed pair: 0 cleared, 0 suspect, 1 untested.
Stopped early: launch 1 couldn't start: no such file or folder
END
expect_exit 2 "$PROGRAM" plan
diff expected out
