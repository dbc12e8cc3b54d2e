// A puzzle, which can only be built if it has exactly one answer.
import ./board { Board }
import ./code { Code }
import ./remarks { Remark }
import ./solver { is_solution }
import ./windows { Windows }

// `views` has the windows that each neighbor sees, and `givens` the blinds that are known at first.
pub type Puzzle {
  pub readonly views: List<Windows>,
  pub readonly remarks: List<Remark>,
  pub readonly givens: Board,
  pub readonly answer: Code,
}
  // Each neighbor sees some of the house's windows, and not all of them.
  claim every view in @views {
    view != 0 and view != @givens.house() and windows.is_within(view, @givens.house())
  }
  // A hint names a neighbor for each remark that it uses, so a repeat would name someone twice.
  claim remarks.has_no_repeats(@remarks)
  claim every remark in @remarks { @views.get(remark.speaker) == remark.view }
  claim is_solution(@answer, @givens, @remarks)
  claim every code: Code {
    if is_solution(code, @givens, @remarks) { code == @answer }
  }
  // A player who has made no mistake always has another step to take, until the table is full.
  claim every board: Board {
    if solver.is_dead_end(board, @givens, @remarks) { board.is_full() }
  }

// Returns none unless the answer keeps the rules, and the solver can reach it from the givens.
pub fn Puzzle.of(views: [Windows], said: [Remark], givens: Board, answer: Code) -> Puzzle? {
  claim if result is some(made) {
    made.views == views and made.remarks == said and made.givens == givens and made.answer == answer
  }

  house = givens.house()
  if not views.all(view => view != 0 and view != house and windows.is_within(view, house)) {
    return none
  }

  if not remarks.has_no_repeats(said) { return none }
  if not said.all(remark => views.get(remark.speaker) == remark.view) { return none }
  if not is_solution(answer, givens, said) { return none }
  reached = solver.solve(givens, said)
  if not reached.is_full() { return none }

  prove every code: Code {
    if reached.fits(code) { code == answer }
  } by {
    if reached.fits(code) { board.full_board_fits_once(reached, code, answer) }
  }

  Puzzle { views, remarks: said, givens, answer }
}
