#!/bin/sh
# Prints books to PDF, and counts the sheets. It needs Chromium, so the gate doesn't run it. Run it
# with PROGRAM=tmp/main.
set -eu

work=$(mktemp -d)
trap 'rm -r "$work"' EXIT

# Prints a book on paper $1, whose size in points matches $2.
check_printing() {
  "$PROGRAM" book --out "$work/$1" --paper "$1" --easy 100 --hard 4 --seed 1 > /dev/null
  chromium --headless --no-sandbox --print-to-pdf="$work/$1.pdf" "file://$work/$1/book.html" 2> /dev/null
  pages=$(ls "$work/$1" | grep -c '^page')
  [ "$(grep -ac '/MediaBox' "$work/$1.pdf")" -eq "$pages" ]
  [ "$(grep -ac "/MediaBox \[0 0 $2\]" "$work/$1.pdf")" -eq "$pages" ]
}

check_printing a4 '594\.9[0-9]* 841\.9[0-9]*'
check_printing letter '612 792'
