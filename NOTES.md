# Notes

## Rules that must always hold
1. The answer starts on the marked pad, agrees with the revealed numbers, and visits every pad
   exactly once.
2. Each jump goes along a row or a column, never skips a pad that's still afloat, and never goes
   back the way that the frog just came.
3. No other order works.
4. A number is revealed only if another order would work without it. If the search gave up before
   it could tell, the program says so.
5. Every level above easy is "harder", and has jumps across pads that have already sunk: at least 15%
   of them at medium, 20% at hard and 25% at expert.
6. A puzzle that's fitted to my drawing has exactly the pads that I drew.
7. The puzzle's picture gives away nothing but the start and the revealed numbers, and the key shows
   every number and every jump.
8. `solve` and `book` never join two of my rows into one, or take a puzzle whose rows have different
   numbers of cells. They read every puzzle that `make` or `fit` prints.
9. When `make` says that no such puzzle exists, or `solve` or `book` that no order works, that's
   true. `solve` and `book` never give up on a pond in pieces.
10. No puzzle in a book repeats another: their pads and starts never match after any turning or
    mirroring, once empty rows and columns are closed up. A seed is only skipped if `make` gives up
    on it, or its puzzle repeats an earlier one or one of my files. The example, if there is one,
    counts as the earliest.
11. Each puzzle is on a book's pages once, whole, with exactly one order, and its own key is on the
    page that it names. No puzzle page gives away an answer, apart from the example's own. No
    puzzle of two or more pads has all its numbers showing there.
12. Nothing on a page is cut off, overlaps or comes within 12 mm of an edge. No pad is under 7 mm
    across in a puzzle, or 5 mm in a key or the example.
13. A book that's refused or given up prints nothing and saves nothing.
14. The example's numbers and arrows are a route that keeps the rules, and page 1 shows the same one
    as standard output.
15. Without `--example`, nothing about the example affects a book's output or files.

## Other rules
- The frog's first jump may go in any direction. The start isn't counted as a revealed number.
- "A few" numbers has no fixed cap, and a thick drawing isn't refused for needing many. A full square
  needs about 4 of 36, or 20 of 100.
- Of the puzzles tried, the one with the fewest revealed numbers wins, and then the one with the most
  forks. At the easy level, having few jumps across sunken pads comes before forks.
- `--width` and `--height` are upper limits, and a generous one never narrows the other side.
- `make` closes up empty rows and columns, except where those limits leave too little room to build
  backward. There it scatters the pads close together, and fits a route to them.
- Before it builds anything, `make` looks for too many pads for the pond, then too few pads, then a
  single row or column, and then a full pond that's too easy. It reports the first that it finds.
  Every other search that fails gives up with 3, even if no effort could help.
- Water around a drawing or a puzzle is dropped, and water inside it is kept.
- `solve` names the first uneven row, counting all lines from 1, ahead of any other mistake. But with
  a word that isn't a cell on or above that line, the first such word or repeated number is reported.
  A carriage return or form feed between two cells counts as such a word.
- A drawing that can't reach its level is refused, and never passed off as that level.
- No arrow in the key hides another or runs over a pad. Where many crossings pass one spot, the key's
  pads are drawn further apart than the puzzle's, to give each its own lane.
- A picture replaces an existing file, unless that's the input or the other picture. An input can't
  be protected if it comes through a pipe, or as standard input that's partly read or open for writing.
- No picture is saved for a puzzle that doesn't have exactly one order.
- `book` checks its options, then the folder, then that each file in turn solves and leaves
  something to solve, then that none repeats another or the example, and then that each fits a page.
  It reports the first fault, before it makes any puzzle.
- A book's own files keep all their numbers, needed or not, as with `solve`. One of them may be `-`.
- A page's puzzles or keys stand in rows, in reading order, and are never turned. They share one
  size of pad, the largest that fits, up to 20 mm in puzzles and 10 mm in keys. A page takes fewer
  only if no way of splitting them into rows fits.
- A book's puzzles have a narrower rim of water than a sheet's, so that more fit. Its keys share one
  legend, at the foot of their page.
- If the first puzzle fits a page, but not below the rules and any example, page 1 has just those.
- The example is centered, with no puzzle beside it. Its pads are about 7 mm across in every book,
  and its legend is at the foot of page 1.
- A long title wraps, which leaves less room for puzzles, and past four lines it shrinks. Any run of
  spaces, tabs or line breaks in it is one space. Its lines move apart for up to 30 accents on one
  letter, but not for invisible characters. No emoji needs more height than 🐸, or is split across
  lines. A heading shrinks or wraps to fit above its puzzle.
- A title's first letter is the first character that Unicode calls a letter. Digits, accents and
  direction marks don't count, in any script.
- If a puzzle in a book may not need all its numbers, standard error says so, and gives its number.
- If a page can't be saved, `book` exits with 2, and removes those that it had saved.
