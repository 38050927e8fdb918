# What the scripts share. With no #! line, this isn't run as a test.

fail() {
  echo "$1"
  exit 1
}

# Prints a puzzle that solve gives up on. The frog can get to either small square, but not back, and
# the search can't try every way round the large one.
trapped_puzzle() {
  echo '1 o o o o o o o o o . .'
  yes 'o o o o o o o o . . . .' | head -n 7
  yes '. . . . . . . . o . o .' | head -n 2
  yes '. . . . . . . . . o . o' | head -n 2
}
