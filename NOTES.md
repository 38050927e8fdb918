# Notes

## Open questions about the spec
- **How many numbers are "a few"?** A thick drawing has so many orders that it can need a quarter of
  its numbers. We look for the route that needs the fewest, and don't refuse the drawing.
- **Which puzzles are "harder", and how many jumps across sunk pads do they need?** We take it to be
  every level above easy, and ask for a share of the jumps that grows with the level.

## Rules that must always hold
1. The answer starts on the marked pad, agrees with the revealed numbers, and visits every pad
   exactly once.
2. Each jump goes along a row or a column, never skips a pad that's still afloat, and never goes
   back the way that the frog just came.
3. No other order works.
4. A number is revealed only if another order would work without it. If the search gave up before
   it could tell, the program says so.
5. A puzzle that's harder than easy has jumps across pads that have already sunk.
6. A puzzle that's fitted to my drawing has exactly the pads that I drew.
7. The puzzle's picture gives away nothing but the start and the revealed numbers, and the key shows
   every number and every jump.
