// The command `book`.
part of main

fn Book.count(self, level: Level) -> Size {
  match level {
    :easy => @easy
    :medium => @medium
    :hard => @hard
    :expert => @expert
  }
}

fn Failure.in_file(self, name: Str) -> Failure {
  match self {
    :no_puzzle(message) => :no_puzzle("{name}: {message}")
    :bad_input(message) => :bad_input("{name}: {message}")
    :gave_up(message) => :gave_up("{name}: {message}")
  }
}

// Fails as `solve` does, but prints nothing.
fn solve_quietly(text: Str, effort: Int) -> Solved {
  var budget = Budget(effort * jumps_to_solve)
  match verdict.judge(parse(text), edit budget) {
    :one(solved) => solved
    :several(_, _) => fail Failure.no_puzzle("more than one order works")
    :impossible => fail Failure.no_puzzle(no_order)
    :undecided => fail Failure.gave_up(too_many_orders)
  }
}

fn read_own_puzzles(files: [cli.FileOrDash], options: Options) -> Collection {
  var entries = List<Entry>()
  for file in files {
    text = read_input(file, options)
    solved = solve_quietly(text, options.effort) catch failure { fail failure.in_file(file.text()) }
    entries.push(Entry { solved, source: :file(file.text()) })
  }

  var own = Collection()
  for at, entry in entries {
    own.add(entry) catch Repeat { earlier } {
      fail Failure.no_puzzle("{files[at].text()} repeats {files[earlier].text()}")
    }
  }

  own
}

fn add_new_puzzles(edit puzzles: Collection, wishes: Book, seed: u64, effort: Int) {
  for level in Level.all {
    puzzles.add_level(level, wishes.count(level), seed, effort) catch OutOfSeeds { first_skipped } {
      fail Failure.gave_up(
        "{collection.most_skips} seeds in a row, from {first_skipped}, gave no new {level.name} puzzle. Try fewer puzzles or another --seed"
      )
    }
  }
}

fn print_puzzles(entries: [Entry]) {
  io.with_stdout(add => {
    for at, entry in entries {
      if at > 0 { add("\n") }
      add("{entry.heading(at + 1)}\n{notation.puzzle_text(entry.solved.puzzle)}")
    }
  })

  for at, entry in entries {
    if entry.source is :made(_, _, doubtful) and doubtful > 0 {
      io.print_error("Puzzle {at + 1}: {doubt(doubtful)}")
    }
  }
}

fn book(files: [cli.FileOrDash], wishes: Book, options: Options) {
  if options.puzzle is not none or options.key is not none {
    fail Failure.bad_input("book saves its own pages, and takes no --puzzle or --key")
  }

  if files.is_empty() and Level.all.all(level => wishes.count(level) == 0) {
    fail Failure.bad_input(
      "a book needs puzzles. Give --easy, --medium, --hard, --expert or a file"
    )
  }

  var puzzles = read_own_puzzles(files, options)
  seed = wishes.seed else fresh_seed()
  add_new_puzzles(edit puzzles, wishes, seed, options.effort)
  entries = puzzles.in_book_order()
  print_puzzles(entries)
  io.print_error("seed {seed}: {entries.size.with_noun("puzzle", "puzzles")}")
}
