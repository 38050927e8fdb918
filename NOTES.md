# Notes

## Rules that must always hold
1. The answer starts on the marked pad, agrees with the revealed numbers, and visits every pad
   exactly once.
2. Each jump goes along a row or a column, never skips a pad that's still afloat, and never goes
   back the way that the frog just came.
3. No other order works. A puzzle that doesn't have exactly one order gets no picture, and no place
   in a book.
4. A number is revealed only if another order would work without it. If the search gave up before
   it could tell, standard error says so, and for a book it gives the puzzle's number.
5. Every level above easy has jumps across pads that have already sunk: at least 15% of them at
   medium, 20% at hard and 25% at expert. A drawing that can't reach its level is refused.
6. A puzzle that's fitted to a drawing has exactly the pads that were drawn.
7. A puzzle's picture gives away nothing but the start and the revealed numbers. Its key shows every
   number and every jump, and no arrow there hides another or runs over a pad.
8. `solve` and `book` never join two of the user's rows into one, or take a puzzle whose rows have
   different numbers of cells. They read every puzzle that `make` or `fit` prints.
9. When `make` says that no such puzzle exists, or `solve` or `book` that no order works, that's
   true. `solve` and `book` never give up on a pond in pieces.
10. No puzzle in a book repeats another or the example. A seed is only skipped if `make` gives up on
    it, or its puzzle repeats an earlier one, one of the user's files or the example.
11. Each puzzle is on a book's pages once and whole, and its own key is on the page that it names.
    No puzzle page gives away an answer, apart from the example's own, so no puzzle of two or more
    pads has all its numbers showing there.
12. Nothing on a page is cut off, overlaps or comes within 12 mm of an edge. No pad is under 7 mm
    across in a puzzle, or 5 mm in a key or the example.
13. A book that's refused or given up prints nothing and saves nothing. If a page can't be saved,
    `book` exits with 2, and removes those that it had saved.
14. The example's numbers and arrows are a route that keeps the rules, and page 1 shows the same one
    as standard output.

## Other rules
### Making a puzzle
- The frog's first jump may go in any direction. The start isn't counted as a revealed number.
- "A few" numbers has no fixed cap, and a thick drawing isn't refused for needing many.
- Of the puzzles tried, the one with the fewest revealed numbers wins, and then the one with the most
  forks. At the easy level, having few jumps across sunken pads comes before forks.
- A generous `--width` or `--height` never narrows the other side.
- `make` closes up empty rows and columns, except where those limits leave too little room to build
  backward. There it scatters the pads close together, and fits a route to them.
- Before it builds anything, `make` looks for too many pads for the pond, then too few pads, then a
  single row or column, and then a full pond that's too easy. It reports the first that it finds,
  and gives up on any other request that fails.

### Reading a file
- Water around a drawing or a puzzle is dropped, and water inside it is kept.
- `solve` names the first uneven row, counting all lines from 1, ahead of any other mistake. But with
  a word that isn't a cell on or above that line, the first such word or repeated number is reported.
  A carriage return or form feed between two cells counts as such a word.

### Pictures
- Where many jumps across sunken pads pass one spot, the key's pads are drawn further apart than the
  puzzle's, to give each arrow its own lane.
- A picture replaces an existing file, unless that's the input or the other picture. An input can't
  be protected if it comes through a pipe, or as standard input that's partly read or open for writing.

### Books
- `book` checks its options, then the folder, then that each file in turn solves and leaves
  something to solve, then that none repeats another or the example, and then that each fits a page.
  It reports the first fault, before it makes any puzzle.
- A book's own files keep all their numbers, needed or not.
- A page's puzzles or keys stand in rows, in reading order, and are never turned. They share one
  size of pad, the largest that fits, up to 20 mm in puzzles and 10 mm in keys. A page takes fewer
  only if no way of splitting them into rows fits, so page 1 has none if the first puzzle doesn't
  fit below the rules and any example.
- A book's puzzles have a narrower rim of water than a sheet's, so that more fit.
- The keys on a page share one legend, at its foot, and the example's is at the foot of page 1.
- The example is centered, with no puzzle beside it. Its pads are about 7 mm across in every book.
- A long title wraps, which leaves less room for puzzles, and past four lines it shrinks. Any run of
  spaces, tabs or line breaks in it is one space. Its lines move apart for up to 30 accents on one
  letter, but not for invisible characters. A heading shrinks or wraps to fit above its puzzle.
- A title's first letter is the first character that Unicode calls a letter. Digits, accents and
  direction marks don't count, in any script.
