// A puzzle, together with the table that the player is filling in, and their notes.
import ./board { Board, Mark }
import ./code { Blind, Code, Pair }
import ./hints { Lead }
import ./notes { Note, Notes, Place }
import ./puzzle { Puzzle }
import ./solver
import ./windows { Window }
import ./workings { Workings }

pub type Game { pub readonly puzzle: Puzzle, pub readonly board: Board, pub readonly notes: Notes }
  // The blinds that were known at the start never change.
  claim @board.width == @puzzle.givens.width
  claim every blind: Blind {
    @puzzle.givens.mark(blind) == :unknown or @board.mark(blind) == @puzzle.givens.mark(blind)
  }

pub fn Game.new(puzzle: Puzzle, notes: Notes = Notes()) -> Game {
  Game { puzzle, board: puzzle.givens, notes }
}

pub fn Game.workings(self) -> Workings { Workings(@board, @notes) }

pub fn Game.is_given(self, blind: Blind) -> Bool { @puzzle.givens.mark(blind) != :unknown }

pub fn Game.is_untouched(self) -> Bool { @board == @puzzle.givens and @notes.is_empty() }

pub fn Game.start_over(edit self) {
  claim @puzzle == old @puzzle
  claim every blind: Blind { @is_given(blind) or @board.mark(blind) == :unknown }
  claim every place: Place { @notes.at(place) == :blank }

  @board = @puzzle.givens
  @notes = Notes()
}

pub fn Game.mark(edit self, blind: Blind, mark: Mark) {
  claim @puzzle == old @puzzle and @notes == old @notes
  claim if blind.window < @board.width and not @is_given(blind) { @board.mark(blind) == mark }
  claim every other: Blind {
    other == blind or @board.mark(other) == (old @board).mark(other)
  }

  if not @is_given(blind) { @board.set(blind, mark) }
}

pub fn Game.note(edit self, place: Place, note: Note) {
  spec is_taken = place.window < (old @board).width and not (old self).is_solved()
  claim @puzzle == old @puzzle and @board == old @board
  claim every other: Place {
    @notes.at(other) == if other == place and is_taken { note } else { (old @notes).at(other) }
  }

  if place.window < @board.width and not @is_solved() { @notes.set(place, note) }
}

pub fn Game.fill_in(edit self) {
  spec before = (old self).workings()
  claim @puzzle == old @puzzle and @notes == old @notes

  // Just the empty blinds change, and those only if they're forced.
  claim every blind: Blind {
    if blind.window < @board.width and before.board.mark(blind) == :unknown {
      @board.mark(blind) == before.forced(blind)
    } else {
      @board.mark(blind) == before.board.mark(blind)
    }
  }

  // Right notes and right blinds never give a wrong blind.
  claim if (every blind: Blind { not (old self).is_wrong(blind) })
      and (every window: Window { @notes.hold_at(window, @puzzle.answer) }) {
    every blind: Blind { not @is_wrong(blind) }
  }

  worked = @workings()
  blinds = worked.to_fill()
  for index, blind in blinds {
    invariant @board.width == worked.board.width
    invariant every other: Blind {
      @board.mark(other)
        == if blinds[..index].has(other) { worked.forced(other) } else { worked.board.mark(other) }
    }

    @board.set(blind, worked.forced(blind))
  }
}

pub fn Game.is_solved(self) -> Bool {
  // A full table wins exactly when it keeps the rules, so no fair answer is ever turned down.
  claim every code: Code {
    if @board.is_full() and @board.fits(code) {
      result == solver.is_solution(code, @puzzle.givens, @puzzle.remarks)
    }
  }

  claim if result { @board.is_full() }

  prove every code: Code {
    if @board.is_full() and @board.fits(code) and @board.fits(@puzzle.answer) {
      code == @puzzle.answer
    }
  } by {
    if @board.is_full() and @board.fits(code) and @board.fits(@puzzle.answer) {
      board.full_board_fits_once(@board, code, @puzzle.answer)
    }
  }

  @board.is_full() and @board.fits(@puzzle.answer)
}

// Reasoning from a wrong blind would lead the player further astray, so that's pointed out first.
pub type Hint = mistake(Blind) | lead(Lead)

// A hint about a wrong blind isn't about any pair.
pub fn Hint.pair(self) -> Pair? {
  match self {
    :mistake(_) => none
    :lead(lead) => lead.step.pair
  }
}

// Carrying out a hint gives this blind the hint's mark.
pub fn Hint.blind(self) -> Blind {
  match self {
    :mistake(blind) => blind
    :lead(lead) => lead.step.blind
  }
}

pub fn Hint.mark(self) -> Mark {
  match self {
    :mistake(_) => :unknown
    :lead(lead) => lead.step.mark()
  }
}

pub fn Game.hint(self, open_pair: Pair? = none) -> Hint? {
  claim (result is none) == @is_solved()
  claim if result is some(:mistake(blind)) { @is_wrong(blind) }
  claim if result is some(:lead(lead)) {
    @board.mark(lead.step.blind) == :unknown
      and lead.step.is_raised == @puzzle.answer.is_raised(lead.step.blind)
      and (lead.step.pair == open_pair or hints.find_lead(@board, @puzzle.remarks) == lead)
  }

  // Nobody is led on from a wrong blind.
  claim if result is some(:lead(_)) {
    every blind: Blind { not @is_wrong(blind) }
  }

  // The neighbors whom the player is told to ask are enough, and fewer would get nowhere.
  claim if result is some(:lead(lead)) {
    hints.are_fewest_for(lead.step, lead.evidence(@puzzle.remarks), @board, @puzzle.remarks)
  }

  // The open pair is passed over only if it forces nothing, or another needs fewer neighbors.
  claim if result is some(:lead(lead)) and open_pair is some(pair) {
    (lead.step.pair == pair) == hints.has_lead(pair, @board, @puzzle.remarks)
  }

  if @board.disagreement(@puzzle.answer) is some(blind) { return :mistake(blind) }
  prove Board(@board.width).fits(@puzzle.answer)
  prove @board.fits(@puzzle.answer) and @board.covers(@puzzle.givens)
  prove if solver.is_stuck(@board, @puzzle.remarks) {
    solver.is_dead_end(@board, @puzzle.givens, @puzzle.remarks)
  }

  usual = try hints.find_lead(@board, @puzzle.remarks)
  lead = open_pair.map(pair => usual.favoring(pair, @board, @puzzle.remarks)) else usual
  prove solver.is_solution(@puzzle.answer, @board, hints.said_by(lead.group, @puzzle.remarks))
  proof hints.evidence_is_fewest(lead, @board, @puzzle.remarks, @puzzle.answer)
  if open_pair is some(pair) {
    proof hints.favoring_misses_nothing(usual, pair, @board, @puzzle.remarks, @puzzle.answer)
  }

  :lead(lead)
}

// A hint that isn't about the open pair is the one that's given with none open.
pub proof fn is_otherwise_as_usual(game: Game, pair: Pair) {
  claim game.hint(open_pair: pair)?.pair() == pair or game.hint(open_pair: pair) == game.hint()
}

// Notes make no difference to a hint.
pub proof fn hints_ignore_notes(game: Game, other: Game, open_pair: Pair?) {
  require game.puzzle == other.puzzle and game.board == other.board
  claim game.hint(open_pair: open_pair) == other.hint(open_pair: open_pair)
}

spec fn Game.is_wrong(self, blind: Blind) -> Bool {
  @board.mark(blind) == board.mark_for(not @puzzle.answer.is_raised(blind))
}
