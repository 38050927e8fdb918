// The command `solve`.
part of main

// `book` reports its files in the same words.
fn failure_for(reason: Unsolved) -> Failure {
  claim (result is :gave_up(_)) == (reason is :too_many_orders)

  match reason {
    :unreadable(mistake) => :bad_input(mistake.message())
    :several_orders(_, _, _) => :no_puzzle("more than one order works")
    :no_order => :no_puzzle("no order works")
    :too_many_orders => :gave_up("there are too many orders to search. Try a higher --effort")
  }
}

// However it's worded, no other reason can be taken for this one.
claim every reason: Unsolved {
  if failure_for(reason) == failure_for(:no_order) { reason is :no_order }
}

// `solve` has words of its own for several orders, since it prints two of them.
spec fn reports(failure: Failure, reason: Unsolved) -> Bool {
  if reason is :several_orders(_, _, _) {
    failure is :no_puzzle(_) and failure != failure_for(:no_order)
  } else {
    failure == failure_for(reason)
  }
}

fn solve(text: Str, effort: Int) -> Sheet {
  // Rows that are uneven or run together get no answer, either printed or drawn.
  claim before io.write_stdout(_) { notation.has_sound_rows(text) }
  claim if succeeds { notation.has_sound_rows(text) }

  // It reports the reason that it was given, so the claims about that reason reach the user.
  claim if fails Failure(failure) {
    any solving.solve_text(given, _) failed reason { given == text and reports(failure, reason) }
  }

  solved = solving.solve_text(text, effort) catch reason {
    :several_orders(pond, first, second) = reason else fail failure_for(reason)
    io.write_stdout([first, second].map(order => notation.order_text(pond, order)).join("\n"))
    fail Failure.no_puzzle("more than one order works, and these are two of them")
  }

  io.write_stdout(notation.order_text(solved.puzzle.pond, solved.order))
  Sheet { solved, caption: wording.pad_count(solved) }
}
