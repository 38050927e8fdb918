#!/bin/sh
# Checks that the built program, $PROGRAM, finds a puzzle at each level with either side limited.
set -eu
. "$(dirname "$0")/helpers.sh"

for level in easy medium hard expert; do
  for limit in 2 3 80; do
    for side in --width --height; do
      command="make --level $level $side $limit --seed $limit"
      "$PROGRAM" $command > puzzle.txt 2> message || fail "$command: $(cat message)"
      "$PROGRAM" solve puzzle.txt > answer.txt
    done
  done
done
