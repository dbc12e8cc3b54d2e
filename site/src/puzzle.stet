// A puzzle, which can only be built if it has exactly one answer.
import ./board { Board }
import ./code { Code }
import ./remarks { Remark }
import ./solver { is_solution }
import ./windows { Windows }

// `views` has the windows that each neighbor sees, and `givens` the blinds that are known at first.
pub type Puzzle {
  pub readonly views: List<Windows>,
  pub readonly remarks: List<Remark>,
  pub readonly givens: Board,
  pub readonly answer: Code,
}
  claim every remark in @remarks { @views.get(remark.speaker) == remark.view }
  claim is_solution(@answer, @givens, @remarks)
  claim every code: Code {
    if is_solution(code, @givens, @remarks) { code == @answer }
  }
  // A player who has made no mistake always has another step to take, until the table is full.
  claim every board: Board {
    if solver.is_dead_end(board, @givens, @remarks) { board.is_full() }
  }

// Returns none unless the answer keeps the rules, and the solver can reach it from the givens.
pub fn Puzzle.of(views: [Windows], remarks: [Remark], givens: Board, answer: Code) -> Puzzle? {
  if not remarks.all(remark => views.get(remark.speaker) == remark.view) { return none }
  if not is_solution(answer, givens, remarks) { return none }
  reached = solver.solve(givens, remarks)
  if not reached.is_full() { return none }

  prove every code: Code {
    if reached.fits(code) { code == answer }
  } by {
    if reached.fits(code) { board.full_board_fits_once(reached, code, answer) }
  }

  prove every other: Board {
    if other.covers(reached) { other.is_full() }
  } by {
    if other.covers(reached) { board.covering_a_full_board(other, reached) }
  }

  Puzzle { views, remarks, givens, answer }
}
