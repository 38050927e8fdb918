// The command `book`.
part of main

fn Book.count(self, level: Level) -> Size {
  match level {
    :easy => @easy
    :medium => @medium
    :hard => @hard
    :expert => @expert
  }
}

fn Failure.in_file(self, name: Str) -> Failure {
  match self {
    :no_puzzle(message) => :no_puzzle("{name}: {message}")
    :bad_input(message) => :bad_input("{name}: {message}")
    :gave_up(message) => :gave_up("{name}: {message}")
  }
}

fn add_own_puzzles(edit puzzles: Collection, files: [cli.FileOrDash], options: Options) {
  require puzzles.entries.is_empty()  // So each entry has the position of its file.

  var entries = List<Entry>()
  for file in files {
    text = read_input(file, options)
    solved = solving.solve_text(text, options.effort) catch reason {
      fail failure_for(reason).in_file(file.text())
    }

    if solved.puzzle.shows_its_answer() {
      fail Failure.no_puzzle("{file.text()}: every pad has its number, so nothing is left to solve")
    }

    entries.push(Entry { solved, source: :file(file.text()) })
  }

  for at, entry in entries {
    puzzles.add(entry) catch repeat {
      original: Text = match repeat {
        :of_entry(earlier) => files[earlier].text()
        :of_example => "the example, which would give its answer away"
      }

      fail Failure.no_puzzle("{files[at].text()} repeats {original}")
    }
  }
}

fn add_new_puzzles(edit puzzles: Collection, wishes: Book, seed: u64, effort: Int) {
  for level in Level.all {
    earlier = puzzles.entries.size
    puzzles.add_level(level, wishes.count(level), seed, effort) catch OutOfSeeds { first_skipped } {
      found =
        (puzzles.entries.size - earlier).with_noun("{level.name} puzzle", "{level.name} puzzles")
      fail Failure.gave_up(
        "found {found}, and then {collection.most_skips} seeds in a row, from {first_skipped}, gave no new one. Try fewer puzzles or another --seed"
      )
    }
  }
}

fn compose_pages(puzzles: Collection, wishes: Book) -> Pages {
  entries = puzzles.in_book_order()
  frame = Frame(wishes.paper, wishes.title?.text() else wording.program_name)
  Pages(entries, frame, wishes.per_page, puzzles.example) catch TooLarge { at, kind } {
    name = if entries[at].source is :file(file) { file } else { entries[at].heading(at + 1) }
    fail Failure.bad_input(
      "{name}: the {kind.name} doesn't fit on a page with pads {kind.smallest_pad_mm} mm across"
    )
  }
}

fn refuse_unless_empty(folder: cli.File) {
  names = io.list_names(folder.path()) catch io.Error { reason: :missing, .. } { return }
  if not names.is_empty() { fail Failure.bad_input("{folder} isn't empty") }
}

// Replaces no file, even if another program is filling the folder. If it can't save the whole book,
// it removes its part, which would get the folder refused next time.
fn save_book(folder: Path, book_pages: Pages) {
  io.make_folders(folder)
  var begun = List<Text>()
  {
    for number in 1..=book_pages.count() {
      begun.push(pages.file_name(number))
      io.save_new("{folder}/{pages.file_name(number)}", book_pages.svg(number))
    }

    begun.push("book.html")
    io.save_new("{folder}/book.html", book_pages.html())
  } catch failure {
    // A save can fail after its file has appeared, but a name that was taken is someone else's.
    if failure.reason is :exists | :busy { _ = begun.pop() }

    // The first failure is the one to report.
    for name in begun {
      io.remove("{folder}/{name}") catch _ {}
    }

    fail failure
  }
}

fn print_puzzles(book_pages: Pages) {
  io.with_stdout(add => {
    if book_pages.shown_example() is some(solved) {
      add("{example.heading(solved)}\n{notation.order_text(solved.puzzle.pond, solved.order)}\n")
    }

    for at, entry in book_pages.entries {
      if at > 0 { add("\n") }
      add("{entry.heading(at + 1)}\n{notation.puzzle_text(entry.solved.puzzle)}")
    }
  })

  for at, entry in book_pages.entries {
    if entry.source is :made(_, _, doubtful) and doubtful > 0 {
      io.print_error("Puzzle {at + 1}: {doubt(doubtful)}")
    }
  }
}

fn book(files: [cli.FileOrDash], wishes: Book, options: Options) {
  // A book that's refused or given up prints nothing and saves nothing.
  claim if fails Failure(_) { save_book never called and print_puzzles never called }
  claim never uses files except [read_input, io.list_names, save_book]

  // What's printed, example and all, is the book that was saved.
  claim before print_puzzles(printed) { save_book(_, printed) returned _ }

  // Page 1 has an example only if it's asked for, and that answers none of the book's puzzles.
  claim before save_book(_, saved) {
    (saved.shown_example() is not none) == wishes.example and not saved.gives_away_a_puzzle()
  }

  if options.puzzle is not none or options.key is not none {
    fail Failure.bad_input("book saves its own pages, and takes no --puzzle or --key")
  }

  if files.is_empty() and Level.all.all(level => wishes.count(level) == 0) {
    fail Failure.bad_input(
      "a book needs puzzles. Give --easy, --medium, --hard, --expert or a file"
    )
  }

  refuse_unless_empty(wishes.out)
  var puzzles = Collection(if wishes.example { example.solved() } else { none })
  add_own_puzzles(edit puzzles, files, options)

  // Making puzzles can take minutes, so a file that's too large is refused first.
  _ = compose_pages(puzzles, wishes)

  seed = wishes.seed else fresh_seed()
  add_new_puzzles(edit puzzles, wishes, seed, options.effort)
  book_pages = compose_pages(puzzles, wishes)

  // The folder may have been filled in the meantime.
  refuse_unless_empty(wishes.out)
  save_book(wishes.out.path(), book_pages)
  print_puzzles(book_pages)
  counts = [
    book_pages.entries.size.with_noun("puzzle", "puzzles"),
    book_pages.count().with_noun("page", "pages"),
  ]
  io.print_error("seed {seed}: {counts.join(", ")}")
}
