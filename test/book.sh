#!/bin/sh
# Makes books with the built program, $PROGRAM, at sizes that are too slow for the other tests.
set -eu
. "$(dirname "$0")/helpers.sh"

# Expects `book` to exit with $1, print nothing and save nothing.
expect_refusal() {
  expected=$1
  shift
  code=0
  "$PROGRAM" book --out refused "$@" > printed 2> message || code=$?
  [ "$code" = "$expected" ] || fail "expected $expected, but got $code: $(cat message)"
  [ ! -s printed ] && [ ! -e refused ] || fail "a refused book left something behind"
}

# Each level has the puzzles that make prints.
"$PROGRAM" book --out levels --expert 1 --hard 1 --medium 1 --easy 1 --seed 1 > listing 2> summary
for level in easy medium hard expert; do
  "$PROGRAM" make --level $level --seed 1 2> summary
done > made
grep -v -e '^Puzzle' -e '^$' listing | diff made - || fail "these aren't make's puzzles"

# Easy seeds 1 to 100 give 88 different puzzles. An empty folder will do.
mkdir easy
"$PROGRAM" book --out easy --easy 200 --seed 1 > listing 2> summary
[ "$(awk '/^Puzzle/ && $NF <= 100' listing | wc -l)" -eq 88 ] || fail "expected 88 puzzles"
[ "$(cat summary)" = 'seed 1: 200 puzzles, 84 pages' ] || fail "a wrong summary: $(cat summary)"
[ "$(ls easy | wc -l)" -eq 85 ] && [ -f easy/page-084.svg ] || fail "the wrong files were saved"

# With the puzzles of seeds 1 to 200 as files, 199 skips in a row are allowed, and 200 aren't.
mkdir own
awk '/^Puzzle/ { close(file); file = "own/" $NF; if ($NF > 200) exit; next } { print > file }' listing
"$PROGRAM" book --out skips --easy 1 --seed 2 own/* > listing 2> summary
[ "$(head -n 1 listing)" = 'Puzzle 1: 10 pads, easy, seed 201' ] || fail "$(head -n 1 listing)"
expect_refusal 3 --easy 1 --seed 1 own/*
grep -q 'found 0 easy puzzles, and then 200 seeds in a row, from 1,' message ||
  fail "an unclear message: $(cat message)"

# Where solve gives up, so does book.
trapped_puzzle > trapped.txt
expect_refusal 3 trapped.txt
grep -q trapped.txt message || fail "the file isn't named: $(cat message)"

# A title can be as long as the system allows, and a puzzle can come from standard input.
title=$(yes Q | head -n 100000 | tr -d '\n')
echo '1 o' | "$PROGRAM" book --out titled --title "$title" - > listing 2> summary
[ "$(grep '^<text' titled/page-002.svg | tr -cd Q)" = "$title" ] || fail "the title isn't whole"
