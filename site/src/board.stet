// A table of messages against windows that's only partly filled in.
import ./code { Blind, Code, Message, Pair, message_count }
import ./windows { Window, Windows }

pub type Mark = unknown | raised | lowered

// The number of windows that a house has.
pub type Width = Int where 1 <= it <= windows.max_windows

// A bit of `raised` only means something where `known` has that window too.
pub type Board { pub readonly width: Width, known: [Windows; message_count], raised: Code }

pub fn Board.new(width: Width) -> Board {
  claim every blind: Blind { result.mark(blind) == :unknown }

  Board { width, known: [0; message_count], raised: code.all_lowered }
}

pub fn Board.house(self) -> Windows { windows.first(@width) }

// Lists the blinds row by row.
pub fn Board.blinds(self) -> List<Blind> {
  claim every blind: Blind { result.has(blind) == (blind.window < @width) }

  var found = List<Blind>()
  for message in Message.all {
    for window in 0..@width { found.push(Blind { message, window }) }
  }

  found
}

pub fn Board.known_in(self, message: Message) -> Windows { @known[Int(message)] & @house() }

pub fn Board.mark(self, blind: Blind) -> Mark {
  if not windows.has(@known_in(blind.message), blind.window) { return :unknown }
  mark_for(@raised.is_raised(blind))
}

pub fn mark_for(is_raised: Bool) -> Mark {
  if is_raised { :raised } else { :lowered }
}

pub fn Board.set(edit self, blind: Blind, mark: Mark) {
  claim @width == old @width
  claim if blind.window < @width { @mark(blind) == mark }
  claim every other: Blind { other == blind or @mark(other) == (old self).mark(other) }
  claim every code: Code {
    if (old self).fits(code) and mark == mark_for(code.is_raised(blind)) { @fits(code) }
  }

  (row, bit) = (Int(blind.message), windows.only(blind.window) & @house())
  @known[row] &= ~bit
  @raised.rows[row] &= ~bit
  if mark != :unknown { @known[row] |= bit }
  if mark == :raised { @raised.rows[row] |= bit }
}

// Whether the code is for this house, and agrees with every blind that's filled in.
pub fn Board.fits(self, code: Code) -> Bool {
  claim result == every blind: Blind { @allows(blind, code.is_raised(blind)) }

  prove every message: Message {
    if not @row_fits(message, code.raised(message)) {
      any blind: Blind { not @allows(blind, code.is_raised(blind)) }
    }
  } by {
    spec row = code.raised(message)
    spec misfits = ((row ^ @raised.raised(message)) & @known_in(message)) | (row & ~@house())
    if misfits != 0 {
      spec blind = Blind { message, window: misfits.trailing_zeros() }
      prove not @allows(blind, code.is_raised(blind))
    }
  }

  Message.all.all(message => @row_fits(message, code.raised(message)))
}

// A window that the house doesn't have has no blind to raise.
pub fn Board.allows(self, blind: Blind, is_raised: Bool) -> Bool {
  if blind.window >= @width { return not is_raised }
  @mark(blind) == :unknown or @mark(blind) == mark_for(is_raised)
}

fn Board.row_fits(self, message: Message, row: Windows) -> Bool {
  disagreements = (row ^ @raised.raised(message)) & @known_in(message)
  disagreements == 0 and windows.is_within(row, @house())
}

// Returns the first blind that's filled in otherwise than the code has it.
pub fn Board.disagreement(self, code: Code) -> Blind? {
  claim if result is some(blind) { @mark(blind) == mark_for(not code.is_raised(blind)) }
  claim if result is none and Board(@width).fits(code) { @fits(code) }

  for message in Message.all {
    wrong = (code.raised(message) ^ @raised.raised(message)) & @known_in(message)
    if wrong != 0 { return Blind { message, window: wrong.trailing_zeros() } }
  }

  none
}

// Whether this table has something filled in wherever the other one does.
pub spec fn Board.covers(self, other: Board) -> Bool {
  @width == other.width
    and every blind: Blind { other.mark(blind) == :unknown or @mark(blind) != :unknown }
}

pub proof fn covers_each_row(more: Board, less: Board) {
  require more.covers(less)
  claim every message: Message {
    windows.is_within(less.known_in(message), more.known_in(message))
  }

  prove every message: Message {
    windows.is_within(less.known_in(message), more.known_in(message))
  } by {
    spec missed = less.known_in(message) & ~more.known_in(message)
    if missed != 0 {
      spec blind = Blind { message, window: missed.trailing_zeros() }
      prove less.mark(blind) != :unknown and more.mark(blind) == :unknown
    }
  }
}

pub fn Board.is_full(self) -> Bool {
  claim result == every blind: Blind { blind.window >= @width or @mark(blind) != :unknown }

  prove every message: Message {
    if @known_in(message) != @house() {
      any blind: Blind { blind.window < @width and @mark(blind) == :unknown }
    }
  } by {
    spec open = @house() & ~@known_in(message)
    if open != 0 {
      spec blind = Blind { message, window: open.trailing_zeros() }
      prove blind.window < @width and @mark(blind) == :unknown
    }
  }

  Message.all.all(message => @known_in(message) == @house())
}

// A full table leaves room for only one code.
pub proof fn full_board_fits_once(board: Board, one: Code, other: Code) {
  require board.is_full() and board.fits(one) and board.fits(other)
  claim one == other

  prove every message: Message { one.raised(message) == other.raised(message) }
}

// Returns the windows that are filled in for both messages.
pub fn Board.compared(self, pair: Pair) -> Windows {
  @known_in(pair.first) & @known_in(pair.second)
}

// Returns the windows at which the two messages are already known to differ.
pub fn Board.differences(self, pair: Pair) -> Windows {
  @raised.differences(pair) & @compared(pair)
}

// What the table shows of two messages holds in each code that fits it.
pub proof fn shows_true_differences(board: Board, code: Code, pair: Pair) {
  require board.fits(code)
  claim (code.differences(pair) & board.compared(pair)) == board.differences(pair)
  claim windows.is_within(code.differences(pair), board.house())

  prove board.row_fits(pair.first, code.raised(pair.first))
  prove board.row_fits(pair.second, code.raised(pair.second))
}

// Whether each way that a pair could differ in this table is also open in the other.
pub spec fn Board.narrows(self, other: Board, pair: Pair) -> Bool {
  every set: Windows {
    if (set & @compared(pair)) == @differences(pair) {
      (set & other.compared(pair)) == other.differences(pair)
    }
  }
}

pub proof fn knowing_more_narrows(more: Board, less: Board, code: Code, pair: Pair) {
  require more.covers(less) and more.fits(code) and less.fits(code)
  claim more.narrows(less, pair)

  covers_each_row(more, less)
  shows_true_differences(more, code, pair)
  shows_true_differences(less, code, pair)
  windows.overlap_is_within(
    less.known_in(pair.first),
    less.known_in(pair.second),
    more.known_in(pair.first),
    more.known_in(pair.second),
  )
}

// Finishes the table so that a pair differs at just these windows. Where that leaves a choice, the
// first message has the blinds in `free` raised.
pub spec fn Board.finished(self, pair: Pair, differences: Windows, free: Windows) -> Code {
  (first, second) = (@known_in(pair.first), @known_in(pair.second))
  row = (@raised.raised(pair.first) & first)
    | ((@raised.raised(pair.second) ^ differences) & second & ~first)
    | (free & @house() & ~first & ~second)

  var made = code.all_lowered
  for index in 0..message_count { made.rows[index] = @raised.rows[index] & @house() }
  made.rows[Int(pair.first)] = row
  made.rows[Int(pair.second)] = row ^ differences
  made
}

// A pair can differ in any way that the table hasn't already ruled out.
pub proof fn can_be_finished(board: Board, pair: Pair, differences: Windows, free: Windows) {
  require windows.is_within(differences, board.house())
  require (differences & board.compared(pair)) == board.differences(pair)
  claim board.fits(board.finished(pair, differences, free))
  claim board.finished(pair, differences, free).differences(pair) == differences
}

// Returns the pairs of messages that are filled in, and are the same, at every window of a view.
pub fn Board.lookalikes(self, view: Windows) -> List<Pair> {
  claim every pair: Pair { result.has(pair) == @looks_alike(pair, view) }

  prove every pair: Pair {
    @looks_alike(pair, view)
      == (windows.is_within(view, @compared(pair)) and (@differences(pair) & view) == 0)
  } by {
    spec unlike = view & (~@compared(pair) | @differences(pair))
    if unlike != 0 {
      prove not @is_alike_at(pair, unlike.trailing_zeros())
      prove windows.has(view, unlike.trailing_zeros())
    }
  }

  code.pairs.filter(
    pair => windows.is_within(view, @compared(pair)) and (@differences(pair) & view) == 0
  )
}

spec fn Board.looks_alike(self, pair: Pair, view: Windows) -> Bool {
  every window: Window {
    if windows.has(view, window) { @is_alike_at(pair, window) }
  }
}

spec fn Board.is_alike_at(self, pair: Pair, window: Window) -> Bool {
  mark = @mark(Blind { message: pair.first, window })
  mark != :unknown and mark == @mark(Blind { message: pair.second, window })
}

pub fn Board.twins(self) -> List<Pair> {
  claim every pair: Pair {
    result.has(pair) == @looks_alike(pair, windows.first(@width))
  }

  @lookalikes(@house())
}
