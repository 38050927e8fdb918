#!/bin/sh
# Checks what the built program, $PROGRAM, says when a search reaches its limit.
set -eu
. "$(dirname "$0")/helpers.sh"

# The search can't finish, so solve mustn't claim to know the answer.
trapped_puzzle > trapped.txt
code=0
"$PROGRAM" solve trapped.txt 2> message || code=$?
[ "$code" = 3 ] && grep -q 'gave up' message || fail "expected solve to give up, but got $code"

# Nor may fit say that the same shape has no route.
{
  echo 'S#########'
  yes '########' | head -n 7
  yes '........#.#' | head -n 2
  yes '.........#.#' | head -n 2
} > traps.txt
for level in easy medium hard expert; do
  code=0
  "$PROGRAM" fit traps.txt --level $level --seed 1 2> message || code=$?
  [ "$code" = 3 ] && grep -q 'gave up' message || fail "expected fit to give up, but got $code"

  # It suggests an easier level whenever there is one.
  [ "$(grep -c 'easier --level' message)" = "$(echo $level | grep -cv easy)" ] ||
    fail "unhelpful advice at $level: $(cat message)"
done

# This has too many orders to list, and none is hard enough. An easier level is the way out.
for indent in '' ... ...... ......... ............ ...............; do
  printf '%s\n' "$indent###" "$indent###" "$indent####"
done | sed '1s/#/S/' > chain.txt
code=0
"$PROGRAM" fit chain.txt --seed 1 2> message || code=$?
[ "$code" = 3 ] && grep -q 'easier --level' message || fail "unhelpful advice: $(cat message)"
"$PROGRAM" fit chain.txt --level easy --seed 1 > puzzle.txt 2> summary
"$PROGRAM" solve puzzle.txt > answer.txt
