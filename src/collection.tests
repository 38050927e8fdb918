import ./example
import ./model
import ./samples

fn own(name: Str, text: Str) -> Entry {
  Entry { solved: samples.solved_text(text), source: :file(name) }
}

fn headings(collection: Collection) -> List<Text> {
  entries = collection.in_book_order()
  List.filled_by(entries.size, at => entries[at].heading(at + 1))
}

test "a seed is skipped if its puzzle repeats an earlier one" {
  var collection = Collection()
  collection.add_level(:easy, 3, 245, 1)
  expect headings(collection) == [
    "Puzzle 1: 10 pads, easy, seed 245",
    "Puzzle 2: 10 pads, easy, seed 247",
    "Puzzle 3: 10 pads, easy, seed 248",
  ]

  skipped = usual_puzzle(:easy, 246, 1) else panic("no puzzle")
  expect model.repeats(skipped.solved.puzzle, collection.entries[0].solved.puzzle)
}

test "a seed is skipped if its puzzle repeats one of the user's, which are numbered last" {
  var collection = Collection()
  collection.add(own("mine.txt", ". 1 . o o\no o . o .\n. 5 . . o\n. o . o ."))
  collection.add(own("lone.txt", "1"))
  collection.add_level(:easy, 1, 4, 1)
  expect headings(collection)
    == ["Puzzle 1: 10 pads, easy, seed 5", "Puzzle 2: 10 pads", "Puzzle 3: 1 pad"]
}

test "a seed is skipped if its puzzle repeats the example, which isn't an entry" {
  (shown, second_seed) = each((none, 40), (some(example.solved()), 41))
  var collection = Collection(shown)
  collection.add_level(:medium, 2, 39, 1)
  expect headings(collection)
    == ["Puzzle 1: 16 pads, medium, seed 39", "Puzzle 2: 16 pads, medium, seed {second_seed}"]
}

test "a level goes on from the largest seed to seed 0" {
  var collection = Collection()
  collection.add_level(:easy, 2, u64.max_value(), 1)
  expect headings(collection)
    == ["Puzzle 1: 10 pads, easy, seed 18446744073709551615", "Puzzle 2: 10 pads, easy, seed 0"]
}

test "a repeat isn't added, and the entry that it repeats is named, with or without an example" {
  var collection = Collection(each(none, some(example.solved())))
  collection.add(own("a", "1 o"))
  collection.add(own("b", "1 o o\n. . o"))
  expect collection.add(own("c", "o o\n. .\n. o\n. 1")) fails Repeat.of_entry(1)
  expect collection.add(own("d", "o\n1")) fails Repeat.of_entry(0)
  expect collection.entries.size == 2
}

test "a repeat of the example isn't added" {
  var collection = Collection(samples.solved_text("1 o o\n. . o"))
  expect collection.add(own("c", "o o\n. .\n. o\n. 1")) fails Repeat.of_example
  expect collection.entries.is_empty()
}

test "a level runs out of seeds if make keeps giving up, as it does with no effort" {
  var collection = Collection()
  expect collection.add_level(:hard, 1, 7, 0) fails OutOfSeeds { first_skipped: 7 }
}
