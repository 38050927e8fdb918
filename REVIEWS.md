# Reviews

## 2027-01-09, at 5ce3959
I found two small bugs, both on unusual text, and none in the puzzles, the layout or `--example`.

### What I tried
- 600 random requests to `make` and 800 small drawings for `fit`, against a separate solver: one
  order, needed numbers, the level's crossings, the size, `fit`'s refusals, and reading back by `solve`.
- 120 random books, on both papers, with and without `--example` and files of my own. I read their
  pages back for each puzzle, key, arrow, answer page, pad size, margin and overlap, and compared the
  seeds taken with a separate model. I looked at pages in Chromium, and printed two books to PDF.
- Large and thin ponds, 600 pads, a row of 60,000, the largest pond for each paper, the largest seed,
  and easy seeds until they ran out. Titles in many scripts, and of up to 120,000 letters.
- Links, pipes, the same file twice, a full output, two books at once in one folder, and Ctrl-C.

### Bugs
1. **A puzzle whose lines end in a lone carriage return is answered as a different pond.** Old Mac
   text files have such lines.
   - Input: `printf '1 o\ro o\r' | frog solve -`
   - Right: two orders and exit code 1, as with `\n` or `\r\n`, or else a refusal with 2, as `fit`
     gives for such lines. A setter relies on `solve` to catch a puzzle with two orders.
   - Seen: `1 2 3 4` on one row, exit code 0, and no warning. `book` takes the same file, and prints
     it as the row `1 o o o`. The uneven `1 o o\r. o\r` is answered too, against rule 8 of NOTES.md.
     README.md's sample puzzle, saved this way, gets "no order works".
2. **A right-to-left title comes out in the wrong order, if it has a Latin word or ends in `!`.**
   - Input: `frog book --out b --easy 1 --title 'חידות Frog לילדים!'`, viewed in Chromium.
   - Right: the first word at the right, and the `!` at the far left. The title "may be any text",
     says the ticket for books.
   - Seen: the first word is at the left, and the last at the right, so a Hebrew reader meets the
     three words backward, after the `!`. An Arabic title's closing `!` is at the wrong end too.

### For the owner to decide
README.md or NOTES.md already names the first four.
- `cat p.txt | frog solve - --key p.txt` replaces the puzzle with its key, and exits with 0. So does
  `frog solve - --key p.txt <> p.txt`. You accepted the pipe earlier.
- If every row lacks a `.`, `solve` judges a different pond. `1 o .`, `. . o`, `. o o` has one order,
  but typed as `1 o`, `. o`, `o o` it's said to have several. You accepted this too.
- `make --level expert --pads 6` gives up with 3, and suggests a higher `--effort`. I tried every
  shape of 6 pads, and none has such a puzzle. README.md warns only of the 3 by 3 pond.
- In a viewer that ignores `textLength`, a title can enter the 12 mm margin. With that attribute
  removed, `Лягушка никогда не возвращается: шестьдесят задач для школы` came 7 mm from A4's edges.
- Ctrl-C while a book is being saved leaves its first pages, with no book.html. The same command is
  then refused until the folder is emptied.
