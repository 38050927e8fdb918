// The command `make`.
part of main

spec fn is_as_asked(solved: Solved, options: Make) -> Bool {
  cells = solved.puzzle.pond.cells
  contest.suits(solved, options.level)
    and cells.size == (if options.pads is some(pads) { Int(pads) } else { options.level.pads })
    and (if options.width is some(width) {
      every cell in cells { 0 <= cell.x < width }
    })
    and (if options.height is some(height) {
      every cell in cells { 0 <= cell.y < height }
    })
}

fn make(options: Make, effort: Int) -> Sheet {
  claim if succeeds { is_as_asked(result.solved, options) }

  // When it says that no such puzzle exists, that's true.
  claim if fails Failure(:no_puzzle(_)) {
    every solved: Solved { not is_as_asked(solved, options) }
  }

  // It doesn't advise more effort where there are too few pads or lines for a crossing.
  claim if fails Failure(:gave_up(_)) and options.level is not :easy {
    (if options.pads is some(pads) { pads >= 5 }) and options.width != 1 and options.height != 1
  }

  plan = Plan(options.level, options.pads, options.width, options.height)
  Plan { level, pads, width, height } = plan
  room = "a pond of {width} by {height}"
  if pads.ceil_div(width) > height { fail Failure.bad_input("{pads} pads don't fit in {room}") }

  request = Request { level, pads, width: options.width, height: options.height }
  if obstacle.find(request) is some(found) {
    reason = match found {
      :too_few_pads => "it takes {obstacle.fewest_pads_to_cross} pads for the frog to cross a sunken one. Try --level easy"
      :single_line =>
        "in a single row or column, the frog can't cross a sunken pad. Try --level easy"
      :full_pond => "{pads} pads fill {room}, and no route there crosses sunken pads often enough. Try an easier --level"
    }

    fail Failure.no_puzzle("no such {level.name} puzzle exists: {reason}")
  }

  seed = options.seed else fresh_seed()
  made = builder.make(plan, seed, effort) else fail Failure.gave_up(
    "found no {level.name} route of {pads.with_noun("pad", "pads")} in {room}. {advice(level, "size")}"
  )

  present(made, level, seed)
}
