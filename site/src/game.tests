import ./samples { small_answer, small_givens, small_remarks, small_views }

fn small_game() -> Game {
  Game(Puzzle.of(small_views, small_remarks, small_givens, small_answer) else panic("it's sound"))
}

test "a given blind can't be changed" {
  var game = small_game()
  game.mark(Blind { message: :well, window: 0 }, each(Mark.lowered, Mark.unknown))
  expect game.board == small_givens
}

test "a wrong blind is pointed out before any lead is given" {
  var game = small_game()
  expect game.hint() is some(:lead(_))
  game.mark(Blind { message: :doctor, window: 2 }, :lowered)
  expect game.hint() == :mistake(Blind { message: :doctor, window: 2 })
}

test "whichever pair is open, the hint is about the same wrong blind" {
  var game = small_game()
  game.mark(Blind { message: :tea, window: 0 }, :lowered)
  game.mark(Blind { message: :doctor, window: 2 }, :lowered)
  for pair in code.pairs {
    expect game.hint(open_pair: pair) == :mistake(Blind { message: :tea, window: 0 })
  }
}

test "whatever the player has marked, the hints lead to the answer" (
  moves: List<(Blind, Mark)>,
  open_pair: Pair?,
) {
  var game = small_game()
  for (blind, mark) in moves { game.mark(blind, mark) }
  while game.hint(open_pair: open_pair) is some(hint) {
    expect not game.is_solved()
    game.mark(hint.blind(), hint.mark())
  }

  expect game.is_solved()
}

test "a note changes no blind, and can't be made or cleared once the puzzle is solved" {
  var game = small_game()
  place = Place { pair: code.pairs[0], window: 0 }
  game.note(place, :differing)
  expect game.board == small_givens and not game.is_untouched()

  for blind in game.board.blinds() {
    game.mark(blind, board.mark_for(small_answer.is_raised(blind)))
  }

  game.note(place, each(Note.blank, Note.matching))
  expect game.is_solved() and game.notes.at(place) == :differing

  game.start_over()
  expect game == small_game()
}
