#!/bin/sh
# Checks that the built program, $PROGRAM, refuses a pond in pieces at once, however large it is.
set -eu
. "$(dirname "$0")/helpers.sh"

# Prints a full rectangle of $1 columns and $2 rows, with two pads beyond its bottom right corner.
pond_in_pieces() {
  awk -v width="$1" -v height="$2" 'BEGIN {
    for (y = 0; y <= height; y++) {
      for (x = 0; x < width; x++) printf "%s ", (y == height ? "." : x + y == 0 ? "1" : "o")
      print (y == height ? "o o" : ". .")
    }
  }'
}

# Each has a million pads, and takes about a second. Comparing every two would take half an hour.
for sides in '1000 1000' '1000000 1' '1 1000000'; do
  pond_in_pieces $sides > pieces.txt
  for command in solve 'book --out refused'; do
    code=0
    timeout 30 "$PROGRAM" $command pieces.txt --effort 1000 2> message || code=$?
    [ "$code" = 1 ] && grep -q 'no order works' message ||
      fail "$command, on sides of $sides: expected 1, but got $code: $(cat message)"
  done
done
