import ./code { Blind, Message, Pair }
import ./generator
import ./notes { Notes, Place }
import ./samples { board_of, says }
import ./board

test "a picked remark is set beside every difference in view, and every window left to compare" {
  worked = Workings(board_of(["^^^^^^^", "v^vv.v.", ".......", ".......", "......."]), Notes())
  expect standing(says(4, "ABFG", :well, :tea, 2), worked, :juniper)
    == "Ms. Rossi sees two differences in A, B, F and G. Your table has 2, at A and F, with G still to compare."
  expect standing(says(1, "CDE", :well, :cat, 0), worked, :juniper)
    == "Miss Vane sees no difference in C, D and E. Your table has none, with C, D and E still to compare."
}

const widest = Address { street: :juniper, number: 1 }

test "the guide counts the blinds to go in every window" {
  var game = Game(generator.generate(widest))
  game.mark(Blind { message: :tea, window: 6 }, :raised)

  // There are 35 blinds, of which 10 are given.
  expect progress(game, :juniper).starts_with("24 blinds to go.")
}

test "the guide counts each remark that one wrong blind breaks, whoever made it" {
  var solved = Game(generator.generate(widest)), counts = Set<Int>()
  for blind in solved.board.blinds() {
    solved.mark(blind, board.mark_for(solved.puzzle.answer.is_raised(blind)))
  }

  expect trouble(solved) is none

  for blind in solved.board.blinds().filter(blind => not solved.is_given(blind)) {
    var game = copy solved
    game.mark(blind, board.mark_for(not solved.puzzle.answer.is_raised(blind)))
    if not game.board.twins().is_empty() { continue }

    // Turning one blind over changes the count of just those remarks that take it in.
    broken = solved.puzzle.remarks.count(
      remark => remark.pair.has(blind.message) and windows.has(remark.view, blind.window)
    )
    expect trouble(game)
      == "Your table disagrees with {broken} remark{if broken == 1 { "" } else { "s" }}."
    counts.add(broken)
  }

  expect counts.has(1) and counts.has(3)
}

test "a clash comes ahead of two same rows and of broken remarks" {
  var game = Game(generator.generate(address.first))
  for blind in game.board.blinds() { game.mark(blind, :lowered) }
  expect trouble(game)?.contains("have the same blinds") == true
  for window in [3, 1, 2] {
    game.note(Place { pair: Pair { first: :tea, second: :cat }, window }, :differing)
  }

  expect trouble(game) == "Your notes clash at B, C and D."
}
