// The command `fit`.
part of main

fn fit(text: Str, options: Fit, effort: Int) -> Sheet {
  claim if succeeds {
    contest.suits(result.solved, options.level)
      and fitter.has_shape(result.solved, drawing.parse_shape(text))
  }

  shape = drawing.parse_shape(text) catch drawing.Mistake(mistake) {
    fail Failure.bad_input(mistake.message())
  }

  level = options.level
  seed = options.seed else fresh_seed()
  match fitter.fit(shape, level, seed, effort) {
    :fitted(made) => present(made, level, seed)
    :in_pieces => fail Failure.no_puzzle("the drawing is in pieces that share no row or column")
    :no_route if shape.start is not none =>
      fail Failure.no_puzzle("no route from S visits every pad")
    :no_route => fail Failure.no_puzzle("no route visits every pad of this drawing")
    :too_few_crossings => fail Failure.no_puzzle(
      "no route of this drawing crosses sunken pads often enough to be {level.name}. Try an easier --level"
    )
    :gave_up => fail Failure.gave_up(
      "found no {level.name} route for this drawing. {advice(level, "drawing")}"
    )
  }
}
