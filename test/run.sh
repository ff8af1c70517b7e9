#!/bin/sh
# Launches real processes, for what the fake ones can't show.
set -eu
. "$(dirname "$0")/helpers.sh"

echo 'Each launch starts in an empty folder, which is also its home.'
cat > game <<'END'
#!/bin/sh
[ -z "$(ls -A)" ] && [ "$HOME" = "$(pwd -P)" ] && [ "$SAVE" = "$HOME/$2" ] || exit 1
mkdir -p "$XDG_DATA_HOME" && touch "$XDG_DATA_HOME/progress" "$SAVE"
echo "up in $1" >&2
END
chmod +x game
cat > plan <<'END'
run ./game {language} {save}
env SAVE={folder}/{save}
ready up
option language en
option save local 'in cloud' none
END
expect_exit 0 env XDG_DATA_HOME="$PWD/shared" "$PROGRAM" plan
expect_text out '3 allowed pairs: 3 cleared'
[ ! -e shared ] || fail "the game reached the user's own data"
[ "$(cat launches/run-1/2/output.log)" = 'up in en' ] || fail 'the output was changed'

echo 'The saved command repeats a launch.'
expect_exit 0 sh launches/run-1/1/command.sh

echo "It also sets the variables whose names a shell can't export."
printf '%s\n' 'run printenv save-mode 3D' 'env save-mode={a}' 'env 3D={b}' 'ready cloud' \
  "option a 'in cloud'" 'option b on' > plan
expect_exit 0 "$PROGRAM" plan --out names
expect_exit 0 sh names/run-1/1/command.sh
diff names/run-1/1/output.log out

echo "It does so even if the program's path has an equals sign."
mkdir build=debug
ln -s "$(command -v printenv)" build=debug/printenv
sed 's|^run |run ./build=debug/|' plan > equals.plan
expect_exit 0 "$PROGRAM" equals.plan --out equals
expect_exit 0 sh equals/run-1/1/command.sh

echo "A message is seen even if the program's C library would buffer it in a pipe."
one_launch '{ echo up; sleep 100; } | grep up' 'watch 0s'
expect_exit 0 "$PROGRAM" plan

echo 'A message is seen after a flood of output, just before the exit.'
one_launch 'head -c 5000000 /dev/zero; printf up' 'watch 1m'
expect_exit 0 "$PROGRAM" plan --out flood
[ "$(wc -c < flood/run-1/1/output.log)" = 5000002 ] || fail 'output was lost'

echo 'A crash counts after the ready message, and even as the launch is being stopped.'
one_launch 'echo up; kill -SEGV $$' 'watch 1m'
expect_exit 1 "$PROGRAM" plan
expect_text out 'killed by SIGSEGV after it was ready'
one_launch 'trap "kill -ABRT $$" TERM; echo up; sleep 100 & wait' 'watch 0s'
expect_exit 1 "$PROGRAM" plan
expect_text out 'killed by SIGABRT after it was ready'

echo 'A launch that hangs is stopped, even if it ignores SIGTERM or never stops printing.'
for hang in 'trap "" TERM; sleep 100' 'while :; do echo loading; done' 'kill -STOP $$'; do
  one_launch "$hang" 'timeout 300ms'
  expect_exit 1 timeout 30 "$PROGRAM" plan
  expect_text out 'not ready in time'
done

echo 'A helper that has left the session still ends with the launch.'
for ending in 'exit 0' 'sleep 100'; do
  rm -f helper
  one_launch "setsid sh -c 'echo \$\$ > \"\$0\"; exec sleep 100' \"\$1/helper\" &
    until [ -s \"\$1/helper\" ]; do sleep 0.05; done; echo up; $ending" 'watch 200ms'
  expect_exit 0 "$PROGRAM" plan
  ! is_running "$(cat helper)" || fail 'the helper is still running'
done

echo 'A script that starts the game with & and exits ends the launch a second later, with no watch.'
one_launch '{ sleep 20; touch "$1/watched"; exit 3; } & echo up' 'watch 1m'
expect_exit 0 "$PROGRAM" plan
[ ! -e watched ] || fail 'the game was watched'

echo 'A program that is missing is no crash.'
rm game
expect_exit 2 "$PROGRAM" plan
expect_text out "launch 1 couldn't start"

echo 'Its report has no launch, and says why.'
cat > plan <<'END'
option a x
option b y
run ./missing {a} {b}
ready up
END
cat > expected <<'END'
Untested:
  a=x b=y  not reached

0 launches: 0 passed, 0 failed.
1 allowed pair: 0 cleared, 0 suspect, 1 untested.
Stopped early: launch 1 couldn't start: no such file or folder
END
expect_exit 2 "$PROGRAM" plan
diff expected out

echo 'The game gets a plain brace, a value with a space, its folder and a variable.'
cat > plan <<'END'
option save "in cloud"
option language en ja
run sh {here}/game.sh '{{"save":"{save}"}' {folder}
env GAME_LANG={language}
ready up
END
cat > game.sh <<'END'
[ "$1" = '{"save":"in cloud"}' ] && [ "$2" = "$HOME" ] && [ "$2" -ef . ] && [ -z "$(ls -A)" ] || exit 1
case $GAME_LANG in en | ja) echo up ;; esac
END
cat > expected <<'END'
Launches:
  1  save='in cloud'  language=ja  passed

Cleared:
  save='in cloud' language=ja

Untested:
  save='in cloud' language=en  not reached

1 launch: 1 passed, 0 failed.
2 allowed pairs: 1 cleared, 0 suspect, 1 untested.
Stopped early, at the limit on launches.
END
expect_exit 3 "$PROGRAM" plan --max-launches 1
diff expected out
