// What follows from the notes and the filled blinds. It's told of no remarks and no answer, so it
// can give nothing away.
import ./board { Board, Mark }
import ./code { Blind, Code, Message, Pair }
import ./notes { Note, Notes, Place }
import ./remarks { Remark }
import ./windows { Window, Windows }

// Whether no way of filling a window's empty blinds keeps all its notes.
pub spec fn clash_at(window: Window, board: Board, notes: Notes) -> Bool {
  every code: Code { not (board.fits(code) and notes.hold_at(window, code)) }
}

// Whether a code finishes the table in keeping with the notes, apart from those that clash.
pub spec fn finishes(code: Code, board: Board, notes: Notes) -> Bool {
  board.fits(code) and every window: Window {
    clash_at(window, board, notes) or notes.hold_at(window, code)
  }
}

// A way to set the five blinds at one window, with a bit for each message. There are so few that
// they can all be tried, which follows a chain of notes however long it is.
type Column = Int where 0 <= it < 32

fn raises(column: Column, message: Message) -> Bool { ((column >> Int(message)) & 1) == 1 }

fn splits(column: Column, pair: Pair) -> Bool {
  raises(column, pair.first) != raises(column, pair.second)
}

fn fits_blinds(column: Column, window: Window, board: Board) -> Bool {
  Message.all.all(message => board.allows(Blind { message, window }, raises(column, message)))
}

fn keeps_notes(column: Column, window: Window, noted: Notes) -> Bool {
  code.pairs.all(
    pair => noted.at(Place { pair, window }) != notes.note_for(not splits(column, pair))
  )
}

const all_columns: List<Column> = List.filled_by(32, column => column)

// `columns` has the ways that are left for each window.
pub type Workings {
  pub readonly board: Board,
  pub readonly notes: Notes,
  pub readonly clashes: Windows,
  columns: List<List<Column>>,
}
  claim every window: Window {
    windows.has(@clashes, window) == clash_at(window, @board, @notes)
  }

pub fn Workings.new(board: Board, notes: Notes) -> Workings {
  claim result.board == board and result.notes == notes

  var clashes: Windows = 0, columns = List<List<Column>>()
  for window in 0..windows.max_windows {
    fitting = all_columns.filter(column => fits_blinds(column, window, board))
    keeping = fitting.filter(column => keeps_notes(column, window, notes))
    if keeping.is_empty() { clashes |= windows.only(window) }
    columns.push(if keeping.is_empty() { fitting } else { keeping })
  }

  Workings { board, notes, clashes, columns }
}

pub spec fn Workings.admits(self, code: Code) -> Bool { finishes(code, @board, @notes) }

// Says whether two messages have to match at a window, or have to differ. It's blank if neither.
pub fn Workings.settled(self, place: Place) -> Note {
  claim (result == :matching) == every code: Code {
    if @admits(code) { place.truth_in(code) == :matching }
  }

  claim (result == :differing) == every code: Code {
    if @admits(code) { place.truth_in(code) == :differing }
  }

  left = @columns[place.window]
  if left.all(column => splits(column, place.pair)) { return :differing }
  if left.any(column => splits(column, place.pair)) { :blank } else { :matching }
}

// Says how a blind has to be. It's unknown if it could still be either way.
pub fn Workings.forced(self, blind: Blind) -> Mark {
  claim (result == :raised) == every code: Code {
    if @admits(code) { code.is_raised(blind) }
  }

  claim (result == :lowered) == every code: Code {
    if @admits(code) { not code.is_raised(blind) }
  }

  left = @columns[blind.window]
  if left.all(column => raises(column, blind.message)) { return :raised }
  if left.any(column => raises(column, blind.message)) { :unknown } else { :lowered }
}

// Lists the empty blinds that are forced.
pub fn Workings.to_fill(self) -> List<Blind> {
  claim every blind: Blind {
    result.has(blind)
      == (blind.window < @board.width
        and @board.mark(blind) == :unknown
        and @forced(blind) != :unknown)
  }

  @board.blinds().filter(blind => @board.mark(blind) == :unknown and @forced(blind) != :unknown)
}

// Returns the windows at which a pair is settled in this way, or isn't settled if it's blank.
pub fn Workings.windows_where(self, pair: Pair, outcome: Note) -> Windows {
  claim every window: Window {
    windows.has(result, window) == (@settled(Place { pair, window }) == outcome)
  }

  var found: Windows = 0
  for window in 0..windows.max_windows {
    if @settled(Place { pair, window }) == outcome { found |= windows.only(window) }
  }

  found
}

pub type Verdict = open | kept | broken

// Says how a remark stands. It's open for just as long as a blind that it counts could still change
// that.
pub fn Workings.judge(self, remark: Remark) -> Verdict {
  claim (result == :kept) == every code: Code {
    if @admits(code) { remark.is_true_of(code) }
  }

  claim (result == :broken) == every code: Code {
    if @admits(code) { not remark.is_true_of(code) }
  }

  // Nobody who has filled in the whole table is left without a tick or a cross.
  claim if @board.is_full() { result != :open }

  found = windows.count(@windows_where(remark.pair, :differing) & remark.view)
  left = windows.count(@windows_where(remark.pair, :blank) & remark.view)
  if found > remark.count or found + left < remark.count { return :broken }
  if left == 0 { :kept } else { :open }
}

// So with no notes, a remark is judged by every way to finish the table.
pub proof fn no_notes_rule_nothing_out(worked: Workings, code: Code) {
  require worked.notes.is_empty()
  claim worked.admits(code) == worked.board.fits(code)
  claim worked.clashes == 0
}
