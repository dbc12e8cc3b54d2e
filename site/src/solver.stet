// Works out blinds as a person would, by comparing two messages at a time. It never guesses.
import ./board { Board, Mark }
import ./code { Blind, Code, Message, Pair }
import ./remarks { Remark }
import ./windows { Window, Windows }

// A blind that's forced, and the two messages that were compared to find it.
pub data Step { pair: Pair, blind: Blind, is_raised: Bool }

pub fn Step.mark(self) -> Mark { board.mark_for(@is_raised) }

// Whether a code keeps all the rules of a puzzle.
pub fn is_solution(code: Code, board: Board, remarks: [Remark]) -> Bool {
  // The other claims lean on this function, so this one keeps it to the rules and to no others.
  claim result
    == (board.fits(code)
      and (every a: Message {
        every b: Message { a == b or code.raised(a) != code.raised(b) }
      })
      and every remark in remarks { remark.is_true_of(code) })

  board.fits(code) and code.is_unambiguous() and remarks.all(remark => remark.is_true_of(code))
}

// Whether a pair could differ at just these windows, going by the table and by what's said of it.
pub fn could_differ_at(board: Board, remarks: [Remark], pair: Pair, differences: Windows) -> Bool {
  differences != 0
    and windows.is_within(differences, board.house())
    and (differences & board.compared(pair)) == board.differences(pair)
    and remarks.all(remark => remark.pair != pair or remark.allows(differences))
}

// No solution is ruled out by looking at only two of its messages.
pub proof fn solutions_are_possible(code: Code, start: Board, remarks: [Remark], pair: Pair) {
  claim if is_solution(code, start, remarks) { suits(code, start, remarks, pair) }
  claim if suits(code, start, remarks, pair) {
    could_differ_at(start, remarks, pair, code.differences(pair))
  }

  if start.fits(code) { board.shows_true_differences(start, code, pair) }
}

// Lists the sets of windows at which a pair could differ.
pub fn possibilities(board: Board, remarks: [Remark], pair: Pair) -> List<Windows> {
  claim every set: Windows {
    result.has(set) == could_differ_at(board, remarks, pair, set)
  }

  (house, compared, seen) = (board.house(), board.compared(pair), board.differences(pair))
  relevant = remarks.filter(remark => remark.pair == pair)
  var found = List<Windows>()
  for number in 1..=Int(house) {
    invariant every set: Windows {
      found.has(set) == (set < number and could_differ_at(board, remarks, pair, set))
    }

    set = u8(number)
    prove windows.is_within(set, house)
    if (set & compared) == seen and relevant.all(remark => remark.allows(set)) { found.push(set) }
  }

  found
}

// Returns the windows that are filled in for one of the two messages and not for the other.
fn half_known(board: Board, pair: Pair) -> Windows {
  board.known_in(pair.first) ^ board.known_in(pair.second)
}

// Whether comparing a pair forces a blind at this window.
pub spec fn forces(board: Board, remarks: [Remark], pair: Pair, window: Window) -> Bool {
  windows.has(half_known(board, pair), window)
    and (must_be(board, remarks, pair, window, true)
      or must_be(board, remarks, pair, window, false))
}

spec fn must_be(
  board: Board,
  remarks: [Remark],
  pair: Pair,
  window: Window,
  differs: Bool,
) -> Bool {
  every set: Windows {
    if could_differ_at(board, remarks, pair, set) { windows.has(set, window) == differs }
  }
}

// Whether a code keeps the rules, for someone who looks at only these two of its messages.
pub spec fn suits(code: Code, board: Board, remarks: [Remark], pair: Pair) -> Bool {
  board.fits(code)
    and code.raised(pair.first) != code.raised(pair.second)
    and every remark in remarks { remark.pair != pair or remark.is_true_of(code) }
}

// Whether a step fills in a new blind in the only way that suits its pair. This says what can be
// worked out from two messages without saying how, so that it can judge the solver.
pub spec fn follows(step: Step, board: Board, remarks: [Remark]) -> Bool {
  step.blind.window < board.width
    and board.mark(step.blind) == :unknown
    and step.pair.has(step.blind.message)
    and every code: Code {
      if suits(code, board, remarks, step.pair) { code.is_raised(step.blind) == step.is_raised }
    }
}

// A step is sound if it fills in a new blind, and does so as every solution has it.
pub spec fn is_sound(step: Step, board: Board, remarks: [Remark]) -> Bool {
  follows(step, board, remarks)
    and forces(board, remarks, step.pair, step.blind.window)
    and every code: Code {
      if is_solution(code, board, remarks) { code.is_raised(step.blind) == step.is_raised }
    }
}

// Returns the leftmost blind that's forced by comparing a pair.
pub fn compare(board: Board, remarks: [Remark], pair: Pair) -> Step? {
  claim if result is some(step) { is_sound(step, board, remarks) and step.pair == pair }
  claim (result is none) == is_stuck_on(pair, board, remarks)

  candidates = half_known(board, pair)
  if candidates == 0 { return none }
  sets = possibilities(board, remarks, pair)
  for window in 0..windows.max_windows {
    invariant every earlier: Window {
      earlier >= window or not forces(board, remarks, pair, earlier)
    }

    if not windows.has(candidates, window) { continue }
    if sets.all(set => not windows.has(set, window)) {
      return copy_across(board, remarks, pair, window, false)
    }

    if sets.all(set => windows.has(set, window)) {
      return copy_across(board, remarks, pair, window, true)
    }
  }

  none
}

// Fills in the unknown blind at a window from the known one.
fn copy_across(board: Board, remarks: [Remark], pair: Pair, window: Window, differs: Bool) -> Step {
  proved require windows.has(half_known(board, pair), window)
  proved require must_be(board, remarks, pair, window, differs)
  claim is_sound(result, board, remarks) and result.pair == pair

  prove every code: Code {
    if suits(code, board, remarks, pair) { windows.has(code.differences(pair), window) == differs }
  } by {
    solutions_are_possible(code, board, remarks, pair)
  }

  first = Blind { message: pair.first, window }
  second = Blind { message: pair.second, window }
  (known, blind) = if board.mark(first) == :unknown { (second, first) } else { (first, second) }
  Step { pair, blind, is_raised: (board.mark(known) == :raised) != differs }
}

pub fn next_step(board: Board, remarks: [Remark]) -> Step? {
  claim if result is some(step) { is_sound(step, board, remarks) }
  claim (result is none) == is_stuck(board, remarks)

  for pair in code.pairs {
    if compare(board, remarks, pair) is some(step) { return step }
  }

  none
}

pub spec fn is_stuck(board: Board, remarks: [Remark]) -> Bool {
  every pair: Pair { is_stuck_on(pair, board, remarks) }
}

pub spec fn is_stuck_on(pair: Pair, board: Board, remarks: [Remark]) -> Bool {
  every window: Window { not forces(board, remarks, pair, window) }
}

// Where the solver is stuck on a pair, nothing about it follows from the remarks or from any part
// of them.
pub proof fn nothing_follows_from_less(
  board: Board,
  remarks: [Remark],
  part: [Remark],
  answer: Code,
) {
  require is_solution(answer, board, remarks)
  require every remark in part { remarks.has(remark) }
  claim every step: Step {
    if is_stuck_on(step.pair, board, remarks) { not follows(step, board, part) }
  }

  prove every step: Step {
    if is_stuck_on(step.pair, board, remarks) { not follows(step, board, part) }
  } by {
    if is_stuck_on(step.pair, board, remarks) {
      stuck_means_nothing_follows(board, remarks, answer, step)
    }

    prove every code: Code {
      if suits(code, board, remarks, step.pair) { suits(code, board, part, step.pair) }
    }
  }
}

// The solver misses nothing that can be worked out from two messages, unless no code suits them.
proof fn stuck_means_nothing_follows(start: Board, remarks: [Remark], code: Code, step: Step) {
  require is_stuck_on(step.pair, start, remarks) and suits(code, start, remarks, step.pair)
  claim not follows(step, start, remarks)

  spec (pair, window) = (step.pair, step.blind.window)
  if not follows(step, start, remarks) { return }
  if windows.has(half_known(start, pair), window) {
    // The pair can differ there or not, and one of those gives the blind the other way.
    spec other = Blind { message: pair.other(step.blind.message), window }
    spec differs = (start.mark(other) == :raised) != step.is_raised
    prove every set: Windows {
      if could_differ_at(start, remarks, pair, set) { windows.has(set, window) == differs }
    } by {
      possibilities_are_real(start, remarks, pair, set, 0)
      spec finished = start.finished(pair, set, 0)
      prove finished.is_raised(step.blind) == step.is_raised
      prove finished.is_raised(other) == (start.mark(other) == :raised)
    }

    prove forces(start, remarks, pair, window)
  } else {
    // Neither message has that blind yet, so both can be turned over together.
    solutions_are_possible(code, start, remarks, pair)
    possibilities_are_real(start, remarks, pair, code.differences(pair), 0)
    possibilities_are_real(start, remarks, pair, code.differences(pair), windows.all)
    prove start.finished(pair, code.differences(pair), 0).is_raised(step.blind)
      != start.finished(pair, code.differences(pair), windows.all).is_raised(step.blind)
  }
}

// Each way that a pair could differ is how it does in some code that suits it.
pub proof fn possibilities_are_real(
  start: Board,
  remarks: [Remark],
  pair: Pair,
  set: Windows,
  free: Windows,
) {
  require could_differ_at(start, remarks, pair, set)
  claim suits(start.finished(pair, set, free), start, remarks, pair)
  claim start.finished(pair, set, free).differences(pair) == set

  board.can_be_finished(start, pair, set, free)
}

// Whether a player has filled in more than `start`, with no mistake, and can't get any further.
pub spec fn is_dead_end(board: Board, start: Board, remarks: [Remark]) -> Bool {
  board.covers(start)
    and is_stuck(board, remarks)
    and any code: Code { is_solution(code, start, remarks) and board.fits(code) }
}

// Fills in all that can be worked out.
pub fn solve(start: Board, remarks: [Remark]) -> Board {
  claim every code: Code {
    if is_solution(code, start, remarks) { result.fits(code) }
  }

  // The order of the steps doesn't matter, since nobody can get stuck short of where this ends.
  claim every other: Board {
    if is_dead_end(other, start, remarks) { other.covers(result) }
  }

  var reached = start
  loop {
    invariant every code: Code {
      if is_solution(code, start, remarks) { reached.fits(code) }
    }

    invariant every other: Board {
      if is_dead_end(other, start, remarks) { other.covers(reached) }
    }

    step = next_step(reached, remarks) else return reached
    prove every other: Board {
      if is_dead_end(other, start, remarks) { other.mark(step.blind) != :unknown }
    } by {
      if is_dead_end(other, start, remarks) { step_stays_open(reached, other, remarks, step) }
    }

    reached.set(step.blind, step.mark())
  }
}

// Knowing more never takes a step away, so a table that's stuck has that blind already.
proof fn step_stays_open(less: Board, more: Board, remarks: [Remark], step: Step) {
  require is_sound(step, less, remarks) and more.covers(less) and is_stuck(more, remarks)
  require any code: Code { less.fits(code) and more.fits(code) }
  claim more.mark(step.blind) != :unknown

  board.covers_each_row(more, less)
  prove every code: Code {
    if less.fits(code) and more.fits(code) { more.narrows(less, step.pair) }
  } by {
    if less.fits(code) and more.fits(code) {
      board.knowing_more_narrows(more, less, code, step.pair)
    }
  }

  prove every set: Windows {
    if could_differ_at(more, remarks, step.pair, set) {
      could_differ_at(less, remarks, step.pair, set)
    }
  }

  prove not forces(more, remarks, step.pair, step.blind.window)
}
