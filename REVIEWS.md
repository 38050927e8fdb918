# Reviews

## 2027-01-09, at 5ce3959
I found two small bugs, both on unusual text, and none in the puzzles, the layout or `--example`.

### What I tried
- 600 random requests to `make` and 800 small drawings for `fit`, against a separate solver: one
  order, needed numbers, the level's crossings, the size, `fit`'s refusals, and reading back by `solve`.
- 120 random books, on both papers, with and without `--example` and files of my own. I read their
  pages back for each puzzle, key, arrow, answer page, pad size, margin and overlap, and compared the
  seeds taken with a separate model. I looked at pages in Chromium, and printed two books to PDF.
- Large and thin ponds, 600 pads, a row of 60,000, the largest pond for each paper, the largest seed,
  and easy seeds until they ran out. Titles in many scripts, and of up to 120,000 letters.
- Links, pipes, the same file twice, a full output, two books at once in one folder, and Ctrl-C.

### Bugs
1. **A puzzle whose lines end in a lone carriage return is answered as a different pond.** Old Mac
   text files have such lines.
   - Input: `printf '1 o\ro o\r' | frog solve -`
   - Right: two orders and exit code 1, as with `\n` or `\r\n`, or else a refusal with 2, as `fit`
     gives for such lines. A setter relies on `solve` to catch a puzzle with two orders.
   - Seen: `1 2 3 4` on one row, exit code 0, and no warning. `book` takes the same file, and prints
     it as the row `1 o o o`. The uneven `1 o o\r. o\r` is answered too, against rule 8 of NOTES.md.
     README.md's sample puzzle, saved this way, gets "no order works".
2. **A right-to-left title comes out in the wrong order, if it has a Latin word or ends in `!`.**
   - Input: `frog book --out b --easy 1 --title 'חידות Frog לילדים!'`, viewed in Chromium.
   - Right: the first word at the right, and the `!` at the far left. The title "may be any text",
     says the ticket for books.
   - Seen: the first word is at the left, and the last at the right, so a Hebrew reader meets the
     three words backward, after the `!`. An Arabic title's closing `!` is at the wrong end too.

### For the owner to decide
README.md or NOTES.md already names the first four.
- `cat p.txt | frog solve - --key p.txt` replaces the puzzle with its key, and exits with 0. So does
  `frog solve - --key p.txt <> p.txt`. You accepted the pipe earlier.
- If every row lacks a `.`, `solve` judges a different pond. `1 o .`, `. . o`, `. o o` has one order,
  but typed as `1 o`, `. o`, `o o` it's said to have several. You accepted this too.
- `make --level expert --pads 6` gives up with 3, and suggests a higher `--effort`. I tried every
  shape of 6 pads, and none has such a puzzle. README.md warns only of the 3 by 3 pond.
- In a viewer that ignores `textLength`, a title can enter the 12 mm margin. With that attribute
  removed, `Лягушка никогда не возвращается: шестьдесят задач для школы` came 7 mm from A4's edges.
- Ctrl-C while a book is being saved leaves its first pages, with no book.html. The same command is
  then refused until the folder is emptied.

## 2027-01-09, at 882a40b
A second look at the same code, where the review above didn't go. I found one more small bug, again
in a title, and no wrong puzzle or lost data. Both bugs above are still open.

### What I tried
- Whether `make` gives up, panics or stalls: 1,200 usual puzzles above easy, each level at 1 to 30
  pads and at six sizes up to 150, and 288 requests with `--height` 1 to 4 or a fixed pond. Only
  expert with 6 pads gave up. I didn't check the orders against a separate solver again.
- `fit` on 46 shapes that someone might draw, such as discs, rings, frames and words, at three levels
  and three seeds. It gave up once in those 414 runs.
- 20 large or thin requests to `make` and `fit`, of up to 2,000 pads, with each puzzle then given to
  `solve`. 48 puzzles made within 16 by 21, each of which fitted an A4 book, key and all.
- `solve` on 400 expert puzzles, most with one cell mistyped, and on full squares, ponds in pieces
  and numbers that can't both be right.
- A book of 1,050 pages, printed to PDF in Chromium. Titles with markup, control characters,
  invisible characters, emoji and bytes that aren't UTF-8.
- Short and repeated options, closed streams, `/dev/stdout` and `/dev/fd` as files, hard and dangling
  links, `..` in `--out`, file names that aren't UTF-8, and each command piped into another.

### Bugs
1. **Some emoji in a title take room from every page, so a puzzle that fits is refused.** It's minor.
   - Input: `(echo 1; yes o | head -19) > tall.txt`, and then
     `frog book --out b --paper letter --title 'Family Puzzles 👨‍👩‍👧‍👦' tall.txt`. The emoji is the family of
     four: U+1F468, U+1F469, U+1F467 and U+1F466, with U+200D between them.
   - Right: a book, as with 🐸 in its place. README.md says that letter holds 20 rows under a one-line
     title. NOTES.md only moves a title's lines apart for accents, and this one has none.
   - Seen: exit code 2, and "the puzzle doesn't fit on a page with pads 7 mm across".
   - Scotland's flag does the same to 21 rows on A4. It leaves 12 mm more blank paper around the
     title than the United Kingdom's does. With it, a title of two lines also shrinks from 5 mm to
     3.9 mm, though NOTES.md says that it only shrinks past four.

### For the owner to decide
- `solve` can take minutes on a pond in pieces, which `fit` refuses at once. Take a full 6 by 6
  square with the 1 at its top left, and a 2 by 2 square that touches only its bottom right corner.
  `solve` gives up with 3 and advises more effort, gives up again after 54 s at `--effort 10`, and
  says "no order works" after 141 s at 40. With a 7 by 7 square, it gives up after 208 s at 40.
- `book` takes an answer as a puzzle, with no warning. After `frog solve p.txt > answer.txt`,
  `frog book --out b answer.txt` puts every number on a puzzle page. Your files are meant to keep
  their numbers, but rule 11 says that no puzzle page gives away an answer, and `*.txt` would pick
  up such a file.
- `book` only finds that it can't create its folder once it has made every puzzle. With `--out`
  naming a dangling link, `--expert 20` worked for 16 s, and then exited with 2.
- Past 999 pages, the files don't sort in order: page-1000.svg comes before page-101.svg. That takes
  a book such as `--easy 900 --per-page 1`, and matters only if you print `*.svg` and not book.html.
- README.md says that a number may be kept in doubt "above some 60 pads". It can happen at 45, as
  with `fit --level expert --seed 3` on a 9 by 9 plus sign whose arms are 3 wide. The program says so.
