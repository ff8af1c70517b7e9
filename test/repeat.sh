#!/bin/sh
# A launch's command.sh gives the program what the launch gave it.
set -eu
. "$(dirname "$0")/helpers.sh"

odd_value="\"it's \\\$HOME \\\"*\\\" \\\\ \`id\` \"\$'\\n日本語'"

# The program is env, which runs printenv. Its output shows an argument and the variable $2.
check_words() (
  echo "In the folder $1, with the variable $2"
  cd "$(mktemp -d case-XXXXXX)"
  mkdir "$1"
  cd "$1"
  ln -s "$(command -v env)" env
  printf '%s\n' "run ./env -- ARGUMENT={a} $(command -v printenv) -- ARGUMENT $2" "env $2={b}" \
    'ready up' "option a up$odd_value" "option b '' $odd_value" > plan
  expect_exit 0 "$PROGRAM" plan
  for launch in launches/run-1/1 launches/run-1/2; do
    expect_exit 0 sh $launch/command.sh
    diff $launch/output.log out
  done
)

for folder in plain 'build=debug' "it's \$a b" "$(printf 'caf\351')"; do
  for name in SAVE save-mode 3D -i PATH HOME IFS OPTIND UID; do
    check_words "$folder" $name
  done
done

echo "It sets several variables whose names a shell can't export."
printf '%s\n' 'run printenv save-mode 3D' 'env save-mode={a}' 'env 3D={b}' 'ready cloud' \
  "option a 'in cloud'" 'option b on' > plan
expect_exit 0 "$PROGRAM" plan --out names
expect_exit 0 sh names/run-1/1/command.sh
diff names/run-1/1/output.log out

echo "It does so even if the program's path has an equals sign."
mkdir build=debug
ln -s "$(command -v printenv)" build=debug/printenv
sed 's|^run |run ./build=debug/|' plan > equals.plan
expect_exit 0 "$PROGRAM" equals.plan --out equals
expect_exit 0 sh equals/run-1/1/command.sh

echo 'A crash on the first start is repeated.'
one_launch '[ -e settings ] || { touch settings; exit 3; }; echo up'
expect_exit 1 "$PROGRAM" plan --out first
expect_exit 3 sh first/run-1/1/command.sh

echo "By every way to its folder, each repeat finds an empty one, and spares the launch's files."
cat > game <<'END'
#!/bin/sh
set -e
for folder in . "$HOME" "${1#--in=}" "${BOTH%:*}" "${BOTH#*:}" "${XDG_CACHE_HOME%/*}" \
  "${XDG_CONFIG_HOME%/*}" "${XDG_DATA_HOME%/*/*}" "${XDG_STATE_HOME%/*/*}"; do
  [ "$folder" -ef . ] && [ -z "$(ls -A "$folder")" ] || exit 1
done
[ "$HOME" = "$(pwd -P)" ] && [ "$SAVE" = "$HOME/$2" ] || exit 1
echo $$ > save
echo up
END
printf '%s\n' 'run ./game --in={folder} {a} {b}' 'env BOTH={folder}:{folder}' 'ready up' \
  'env SAVE={folder}/{a}' "option a 'in cloud'" 'option b 1' > plan
expect_exit 0 "$PROGRAM" plan --out "it's fresh"
launch="it's fresh/run-1/1"
cp -R "$launch/home" before
for _ in 1 2; do expect_exit 0 sh "$launch/command.sh"; done
diff -r before "$launch/home"
