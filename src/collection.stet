// Gathers a book's puzzles, so that none repeats another.
import ./builder { Plan }
import ./clues { Trimmed }
import ./level { Level }
import ./likeness { Catalog, repeats }
import ./puzzle { Puzzle }
import ./verdict { Solved }
import ./wording

pub const most_skips = 200

// `doubtful` counts the revealed numbers that may not be needed.
pub type Source = file(name: Text) | made(level: Level, seed: u64, doubtful: Size)

// Each puzzle in a book is one of these.
pub data Entry { solved: Solved, source: Source } where not solved.puzzle.shows_its_answer()

pub fn Entry.heading(self, number: Int) -> Text {
  description = match @source {
    :file(_) => wording.pad_count(@solved)
    :made(level, seed, _) => wording.caption(@solved, level, seed)
  }

  "Puzzle {number}: {description}"
}

// What a new puzzle repeats.
pub type Repeat = of_example | of_entry(at: Size)

// Whether there's an example, and showing it solved would give this puzzle's answer away.
pub spec fn gives_away(example: Solved?, puzzle: Puzzle) -> Bool {
  example is some(shown) and repeats(puzzle, shown.puzzle)
}

// `most_skips` seeds in a row were skipped, beginning with this one.
pub data OutOfSeeds { first_skipped: u64 }

// The entries are in the order that they were added. The example isn't one of them, but comes
// before them in the catalog.
pub type Collection {
  pub readonly example: Solved?,
  pub readonly entries: List<Entry> = [],
  catalog: Catalog,
}
  claim @catalog.puzzles
    == (if @example is some(shown) { [shown.puzzle] } else { [] })
      + @entries.map(entry => entry.solved.puzzle)
  claim every later in 0..@entries.size {
    every earlier in 0..later {
      not repeats(@entries[later].solved.puzzle, @entries[earlier].solved.puzzle)
    }
  }

  claim every entry in @entries { not gives_away(@example, entry.solved.puzzle) }

pub fn Collection.new(take example: Solved? = none) -> Collection {
  var catalog = Catalog()
  if example is some(shown) { catalog.add(shown.puzzle) }
  Collection { example, catalog }
}

pub fn Collection.add(edit self, take entry: Entry) {
  claim @entries == if succeeds { old @entries + [old entry] } else { old @entries }
  claim if fails Repeat(:of_example) { gives_away(@example, (old entry).solved.puzzle) }
  claim if fails Repeat(:of_entry(at)) {
    at < @entries.size and repeats((old entry).solved.puzzle, @entries[at].solved.puzzle)
  }

  if @catalog.find_repeat(entry.solved.puzzle) is some(position) {
    first_entry = if @example is none { 0 } else { 1 }
    if position < first_entry { fail Repeat.of_example }
    fail Repeat.of_entry(position - first_entry)
  }

  @catalog.add(entry.solved.puzzle)
  @entries.push(entry)
}

// Returns what `make` prints when it's given no size.
fn usual_puzzle(level: Level, seed: u64, effort: Int) -> Trimmed? {
  builder.make(Plan(level), seed, effort)
}

// Whether each of `count` seeds in a row gives no puzzle, or one that repeats the example or an
// entry.
spec fn Collection.may_skip(self, level: Level, first: u64, count: Int, effort: Int) -> Bool {
  every step in 0..count {
    if usual_puzzle(level, first +% u64.wrap(step), effort) is some(made) {
      gives_away(@example, made.solved.puzzle)
        or any entry in @entries { repeats(made.solved.puzzle, entry.solved.puzzle) }
    }
  }
}

// Adds the puzzle of the first seed from `first` onward that gives a new one, and returns that
// seed.
fn Collection.add_next(edit self, level: Level, first: u64, effort: Int) -> u64 {
  claim if succeeds {
    result -% first < 200
      and (old self).may_skip(level, first, Int(result -% first), effort)
      and usual_puzzle(level, result, effort) is some(made)
      and @entries
        == old @entries
          + [Entry { solved: made.solved, source: :made(level, result, made.doubtful.size) }]
  }

  claim if fails { @may_skip(level, first, 200, effort) }

  for skips in 0..most_skips {
    invariant @entries == old @entries and @may_skip(level, first, skips, effort)

    seed = first +% u64(skips)
    made = usual_puzzle(level, seed, effort) else continue

    // allow(slow-guard): one look at each pad is little beside making the puzzle
    @add(Entry { solved: made.solved, source: :made(level, seed, made.doubtful.size) }) catch _ {
      continue
    }

    return seed
  }

  fail OutOfSeeds { first_skipped: first }
}

pub fn Collection.add_level(edit self, level: Level, count: Size, first_seed: u64, effort: Int) {
  claim if succeeds { @entries.size == (old @entries).size + count }

  claim before Collection.add_next(_, tried_level, _, tried_effort) {
    tried_level == level and tried_effort == effort
  }

  // It begins with the first seed, and goes on from each seed that it took to the next.
  claim before Collection.add_next(_, _, first, _) {
    if Collection.add_next.calls.size == 0 {
      first == first_seed
    } else {
      last Collection.add_next returned taken and first == taken +% 1
    }
  }

  var seed = first_seed
  for _ in 0..count { seed = @add_next(level, seed, effort) +% 1 }
}

// The user's files are added first, so that no other puzzle repeats them, but are numbered last.
pub fn Collection.in_book_order(self) -> List<Entry> {
  claim is_permutation(result, @entries)

  @entries.sorted_by(entry => entry.source is :file(_))
}
