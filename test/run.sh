#!/bin/sh
# Runs the built program, $PROGRAM, at sizes that are too slow for the other tests.
set -eu
. "$(dirname "$0")/helpers.sh"

shapes=$(dirname "$0")/../shapes

# These list the pads in reading order, each as its number or an o.
printed_pads() { grep -oE '[0-9]+|o' "$1"; }
drawn_pads() { grep '#pad' "$1" | sed -E 's|.*>([0-9]+)</text>.*|\1|; s|^<.*|o|'; }

# Runs a command that makes a puzzle of $1 pads, and checks what it prints and draws.
check_puzzle() {
  pads=$1
  shift
  "$PROGRAM" "$@" --seed 1 --puzzle puzzle.svg --key key.svg > puzzle.txt 2> summary
  "$PROGRAM" solve puzzle.txt > answer.txt

  seq 1 "$pads" > all_numbers
  grep -o '[0-9][0-9]*' answer.txt | sort -n | diff all_numbers - || fail "$*: a faulty answer"
  [ "$(grep -c '#pad' puzzle.svg)" = "$pads" ] || fail "$*: the picture has the wrong pads"
  [ "$(grep -c '^<path.*marker-end' key.svg)" = $((pads - 1)) ] || fail "$*: the key lacks jumps"
  [ "$(drawn_pads puzzle.svg)" = "$(printed_pads puzzle.txt)" ] || fail "$*: another puzzle is drawn"
  [ "$(drawn_pads key.svg)" = "$(printed_pads answer.txt)" ] || fail "$*: the key isn't the answer"
}

check_puzzle 10 make --level easy
check_puzzle 36 make --level expert
grep -q '^<path.*dasharray' key.svg || fail "an expert key has no crossing"
check_puzzle 200 make --level hard --pads 200

# A route that's built backward tends to get stuck in two rows.
check_puzzle 36 make --level expert --height 2

for shape in "$shapes"/*.txt; do
  check_puzzle "$(($(tr -cd '#' < "$shape" | wc -c)))" fit "$shape"
  tr -s '0-9o' '#' < puzzle.txt | tr -d ' ' | diff "$shape" - || fail "$shape wasn't kept"
done

# This is too thick to search in full, and the program has to admit that.
yes '###############' | head -n 15 > square.txt
check_puzzle 225 fit square.txt
grep -q 'may not be needed' summary || fail "no warning that some numbers are doubtful"

# A simulated machine can't redirect standard input from a file.
echo '1 o' > input.txt
"$PROGRAM" solve - --key key.svg < input.txt > answer.txt
[ "$(cat answer.txt)" = '1 2' ] || fail "a redirected puzzle wasn't solved"
for option in --puzzle --key; do
  code=0
  "$PROGRAM" solve - "$option" input.txt < input.txt 2> message || code=$?
  [ "$code" = 2 ] && [ "$(cat input.txt)" = '1 o' ] || fail "$option overwrote the input"
done
