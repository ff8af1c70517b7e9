#!/bin/sh
# A plan far larger than a small game's: 40 options with 5 values each, and 39 forbidden pairs.
set -eu
. "$(dirname "$0")/helpers.sh"

cat > game <<'END'
#!/bin/sh
echo "$*" >> "$LAUNCHED"
case " $* " in
  *' o1=1 '*' o7=2 '* | *' o3=0 '*' o30=4 '* | *' o20=3 '*) exit 1 ;;
esac
echo up
END
chmod +x game

{
  printf 'run ./game'
  for i in $(seq 40); do printf ' o%s={o%s}' "$i" "$i"; done
  printf '\nready up\nenv LAUNCHED={here}/launched\n'
  for i in $(seq 40); do echo "option o$i 0 1 2 3 4"; done
  for i in $(seq 39); do echo "forbid o$i=0 o$((i + 1))=4"; done
} > plan

expect_exit 1 "$PROGRAM" plan
! grep -E '=0 o[0-9]+=4' launched || fail 'a forbidden pair was launched'
[ "$(wc -l < launched)" -le 200 ] || fail "it took $(wc -l < launched) launches"

# The suspects are the two bad pairs, and the 39 * 5 pairs of the bad value.
expect_text out '19,461 allowed pairs: 19,264 cleared, 197 suspect, 0 untested.'
[ "$(grep -c '^  o[0-9]*=. o[0-9]*=.$' out)" = $((19461 + 2)) ] || fail 'pairs are missing'
printf '  %s\n' 'o1=1 o7=2' 'o20=3' 'o3=0 o30=4' > expected
sed -n '/^Most likely/,/^$/p' out | grep '^  o' | LC_ALL=C sort | diff expected -

# The same run in three parts, and then a recheck of it.
mv out unbroken
expect_exit 1 "$PROGRAM" plan --max-launches 30
expect_exit 1 "$PROGRAM" plan --resume launches/run-2 --max-launches 40
expect_exit 1 "$PROGRAM" plan --resume launches/run-2
diff unbroken out
expect_exit 1 "$PROGRAM" plan --recheck launches/run-2 --max-launches 3
[ "$(grep -c '  failed in launch [123]$' out)" = 3 ] || fail "a culprit wasn't rechecked"
