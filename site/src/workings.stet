// What follows from the notes and the filled blinds. It's never told the answer, so it can give
// nothing away. It judges remarks, and works nothing out from them.
import ./board { Board, Mark, can_be_finished }
import ./code { Blind, Code, Pair }
import ./column {
  Column, column_of, columns_decide, fits_blinds, fitting_columns, keeps_notes, raises, splits,
  with_column,
}
import ./notes { Note, Notes, Place }
import ./remarks { Count, Remark }
import ./windows { Window, Windows }

// Whether no way of filling a window's empty blinds keeps all its notes.
pub spec fn clash_at(window: Window, board: Board, notes: Notes) -> Bool {
  every code: Code { not (board.fits(code) and notes.hold_at(window, code)) }
}

// Whether a code finishes the table in keeping with the notes, apart from those that clash.
pub spec fn finishes(code: Code, board: Board, notes: Notes) -> Bool {
  board.fits(code) and every window: Window {
    clash_at(window, board, notes) or notes.hold_at(window, code)
  }
}

spec fn is_left(column: Column, window: Window, board: Board, notes: Notes) -> Bool {
  fits_blinds(column, window, board)
    and (clash_at(window, board, notes) or keeps_notes(column, window, notes))
}

proof fn clash_shows_in_columns(window: Window, board: Board, notes: Notes) {
  claim any column: Column { fits_blinds(column, window, board) }
  claim clash_at(window, board, notes) == every column: Column {
    not (fits_blinds(column, window, board) and keeps_notes(column, window, notes))
  }

  spec pair = Pair { first: :well, second: :tea }
  spec start = board.finished(pair, board.differences(pair), 0)
  can_be_finished(board, pair, board.differences(pair), 0)
  columns_decide(start, board, notes)
  prove every column: Column {
    if fits_blinds(column, window, board) and keeps_notes(column, window, notes) {
      not clash_at(window, board, notes)
    }
  } by {
    spec code = with_column(start, window, column)
    columns_decide(code, board, notes)
  }

  prove every code: Code {
    if board.fits(code) and notes.hold_at(window, code) {
      any column: Column {
        fits_blinds(column, window, board) and keeps_notes(column, window, notes)
      }
    }
  } by {
    columns_decide(code, board, notes)
  }
}

// `columns` has the ways that are left for each window.
pub type Workings {
  pub readonly board: Board,
  pub readonly notes: Notes,
  pub readonly clashes: Windows,
  columns: List<List<Column>>,
}
  claim every window: Window {
    windows.has(@clashes, window) == clash_at(window, @board, @notes)
  }
  claim @columns.size == windows.max_windows
  claim every window: Window { lists_what_is_left(@columns[window], window, @board, @notes) }

spec fn lists_what_is_left(left: [Column], window: Window, board: Board, notes: Notes) -> Bool {
  not left.is_empty()
    and every column: Column { left.has(column) == is_left(column, window, board, notes) }
}

pub fn Workings.new(board: Board, notes: Notes) -> Workings {
  claim result.board == board and result.notes == notes

  var clashes: Windows = 0, columns = List<List<Column>>()
  for window in 0..windows.max_windows {
    invariant every done: Window {
      windows.has(clashes, done) == (done < window and clash_at(done, board, notes))
    }

    (left, is_clashing) = columns_left(window, board, notes)
    if is_clashing { clashes |= windows.only(window) }
    columns.push(left)
  }

  Workings { board, notes, clashes, columns }
}

// Also says whether the window's notes clash.
fn columns_left(window: Window, board: Board, notes: Notes) -> (List<Column>, Bool) {
  claim result.1 == clash_at(window, board, notes)
  claim lists_what_is_left(result.0, window, board, notes)

  proof clash_shows_in_columns(window, board, notes)
  fitting = fitting_columns(window, board)
  keeping = fitting.filter(column => keeps_notes(column, window, notes))
  if keeping.is_empty() { (fitting, true) } else { (keeping, false) }
}

pub spec fn Workings.admits(self, code: Code) -> Bool { finishes(code, @board, @notes) }

proof fn admits_by_columns(worked: Workings, code: Code) {
  claim worked.admits(code)
    == every window: Window { worked.columns[window].has(column_of(code, window)) }

  columns_decide(code, worked.board, worked.notes)
}

// Returns a column that's left, and that has a pair differ or not as asked if any does.
spec fn Workings.pick(self, window: Window, pair: Pair, differs: Bool) -> Column {
  claim @columns[window].has(result)
  claim if @columns[window].any(column => splits(column, pair) == differs) {
    splits(result, pair) == differs
  }

  @columns[window].first_where(column => splits(column, pair) == differs) else @columns[window][0]
}

// Picks the columns of this many windows, so that a pair differs as nearly as it can at just these.
spec fn Workings.finished(self, pair: Pair, differences: Windows, how_many: Int) -> Code {
  require 0 <= how_many <= windows.max_windows
  claim every window: Window {
    window >= how_many
      or column_of(result, window) == @pick(window, pair, windows.has(differences, window))
  }

  if how_many == 0 { return code.all_lowered }
  last = how_many - 1
  with_column(
    @finished(pair, differences, last),
    last,
    @pick(last, pair, windows.has(differences, last)),
  )
}

// The columns that are left at a window are just those of the ways to finish the table.
proof fn columns_are_exact(worked: Workings, window: Window) {
  claim every code: Code {
    if worked.admits(code) { worked.columns[window].has(column_of(code, window)) }
  }

  claim every column in worked.columns[window] {
    any code: Code { worked.admits(code) and column_of(code, window) == column }
  }

  prove every code: Code {
    if worked.admits(code) { worked.columns[window].has(column_of(code, window)) }
  } by {
    admits_by_columns(worked, code)
  }

  spec start = worked.finished(Pair { first: :well, second: :tea }, 0, windows.max_windows)
  prove every column in worked.columns[window] {
    any code: Code { worked.admits(code) and column_of(code, window) == column }
  } by {
    spec code = with_column(start, window, column)
    admits_by_columns(worked, code)
  }
}

// Says whether two messages have to match at a window, or have to differ. It's blank if neither.
pub fn Workings.settled(self, place: Place) -> Note {
  claim (result == :matching) == every code: Code {
    if @admits(code) { place.truth_in(code) == :matching }
  }

  claim (result == :differing) == every code: Code {
    if @admits(code) { place.truth_in(code) == :differing }
  }

  proof columns_are_exact(self, place.window)
  left = @columns[place.window]
  if left.all(column => splits(column, place.pair)) { return :differing }
  if left.any(column => splits(column, place.pair)) { :blank } else { :matching }
}

// Says how a blind has to be. It's unknown if it could still be either way.
pub fn Workings.forced(self, blind: Blind) -> Mark {
  claim (result == :raised) == every code: Code {
    if @admits(code) { code.is_raised(blind) }
  }

  claim (result == :lowered) == every code: Code {
    if @admits(code) { not code.is_raised(blind) }
  }

  proof columns_are_exact(self, blind.window)
  left = @columns[blind.window]
  if left.all(column => raises(column, blind.message)) { return :raised }
  if left.any(column => raises(column, blind.message)) { :unknown } else { :lowered }
}

// Lists the empty blinds that are forced.
pub fn Workings.to_fill(self) -> List<Blind> {
  claim every blind: Blind {
    result.has(blind)
      == (blind.window < @board.width
        and @board.mark(blind) == :unknown
        and @forced(blind) != :unknown)
  }

  @board.blinds().filter(blind => @board.mark(blind) == :unknown and @forced(blind) != :unknown)
}

// Returns the windows at which a pair is settled in this way, or isn't settled if it's blank.
pub fn Workings.windows_where(self, pair: Pair, outcome: Note) -> Windows {
  claim every window: Window {
    windows.has(result, window) == (@settled(Place { pair, window }) == outcome)
  }

  var found: Windows = 0
  for window in 0..windows.max_windows {
    if @settled(Place { pair, window }) == outcome { found |= windows.only(window) }
  }

  found
}

pub type Verdict = open | kept | broken

// Says how a remark stands. It's open for just as long as a blind that it counts could still change
// that.
pub fn Workings.judge(self, remark: Remark) -> Verdict {
  claim (result == :kept) == every code: Code {
    if @admits(code) { remark.is_true_of(code) }
  }

  claim (result == :broken) == every code: Code {
    if @admits(code) { not remark.is_true_of(code) }
  }

  // Nobody who has filled in the whole table is left without a tick or a cross.
  claim if @board.is_full() { result != :open }

  found = windows.count(@windows_where(remark.pair, :differing) & remark.view)
  left = windows.count(@windows_where(remark.pair, :blank) & remark.view)
  prove every code: Code {
    if @admits(code) {
      found <= windows.count(code.differences(remark.pair) & remark.view) <= found + left
    }
  } by {
    count_is_bounded(self, code, remark)
  }

  if @board.is_full() {
    proof full_board_leaves_nothing_open(self, remark.pair)
  }

  proof count_can_be(self, remark, 0)
  if left > 0 {
    proof count_can_be(self, remark, 1)
  }

  if left > 1 {
    proof count_can_be(self, remark, 2)
  }

  if found > remark.count or found + left < remark.count { return :broken }
  if left == 0 { :kept } else { :open }
}

proof fn full_board_leaves_nothing_open(worked: Workings, pair: Pair) {
  require worked.board.is_full()
  claim worked.windows_where(pair, :blank) == 0

  spec only = worked.finished(pair, 0, windows.max_windows)
  admits_by_columns(worked, only)
  prove every code: Code {
    if worked.admits(code) { code == only }
  } by {
    if worked.admits(code) { board.full_board_fits_once(worked.board, code, only) }
  }
}

proof fn count_is_bounded(worked: Workings, code: Code, remark: Remark) {
  spec found = windows.count(worked.windows_where(remark.pair, :differing) & remark.view)
  spec left = windows.count(worked.windows_where(remark.pair, :blank) & remark.view)
  claim if worked.admits(code) {
    found <= windows.count(code.differences(remark.pair) & remark.view) <= found + left
  }

  if worked.admits(code) {
    spec differing = worked.windows_where(remark.pair, :differing)
    spec open = worked.windows_where(remark.pair, :blank)
    windows.is_within_by_window(differing, code.differences(remark.pair))
    windows.is_within_by_window(code.differences(remark.pair), differing | open)
  }
}

// The windows that are left to compare can supply any number of differences that there's room for.
proof fn count_can_be(worked: Workings, remark: Remark, more: Count) {
  spec differing = worked.windows_where(remark.pair, :differing)
  spec found = windows.count(differing & remark.view)
  spec open = worked.windows_where(remark.pair, :blank) & remark.view

  require more <= windows.count(open)

  claim any code: Code {
    worked.admits(code)
      and windows.count(code.differences(remark.pair) & remark.view) == found + more
  }

  spec added = windows.leftmost(open, more)

  // None of these windows differed already, so each adds one to the count.
  windows.counts_add_up(differing, added, remark.view)
  spec code = worked.finished(remark.pair, differing | added, windows.max_windows)
  admits_by_columns(worked, code)
  prove every window: Window {
    windows.has(code.differences(remark.pair), window) == windows.has(differing | added, window)
  }

  windows.is_within_by_window(code.differences(remark.pair), differing | added)

  // It holds the other way round too, so the two sets are the same.
  windows.is_within_by_window(differing | added, code.differences(remark.pair))
  prove code.differences(remark.pair) == (differing | added)
  prove worked.admits(code)
    and windows.count(code.differences(remark.pair) & remark.view) == found + more
}

// So with no notes, a remark is judged by every way to finish the table.
pub proof fn no_notes_rule_nothing_out(worked: Workings, code: Code) {
  require worked.notes.is_empty()
  claim worked.admits(code) == worked.board.fits(code)
  claim worked.clashes == 0

  prove every window: Window { not clash_at(window, worked.board, worked.notes) } by {
    clash_shows_in_columns(window, worked.board, worked.notes)
  }
}
