// The ways to set the five blinds at one window. There are so few that they can all be tried, which
// follows a chain of notes however long it is.
import ./board { Board }
import ./code { Blind, Code, Message, Pair, message_count }
import ./notes { Notes, Place }
import ./windows { Window }

// A column has one bit for each message.
pub type Column = Int where 0 <= it < column_count

const column_count = 1 << message_count

pub fn raises(column: Column, message: Message) -> Bool { ((column >> Int(message)) & 1) == 1 }

pub fn splits(column: Column, pair: Pair) -> Bool {
  raises(column, pair.first) != raises(column, pair.second)
}

pub fn fits_blinds(column: Column, window: Window, board: Board) -> Bool {
  claim result == every message: Message {
    board.allows(Blind { message, window }, raises(column, message))
  }

  Message.all.all(message => board.allows(Blind { message, window }, raises(column, message)))
}

pub fn fitting_columns(window: Window, board: Board) -> List<Column> {
  claim every column: Column { result.has(column) == fits_blinds(column, window, board) }

  var found = List<Column>()
  for column in 0..column_count {
    if fits_blinds(column, window, board) { found.push(column) }
  }

  found
}

pub fn keeps_notes(column: Column, window: Window, noted: Notes) -> Bool {
  claim result == every pair: Pair {
    noted.at(Place { pair, window }) != notes.note_for(not splits(column, pair))
  }

  code.pairs.all(
    pair => noted.at(Place { pair, window }) != notes.note_for(not splits(column, pair))
  )
}

pub spec fn column_of(code: Code, window: Window) -> Column {
  claim every message: Message {
    raises(result, message) == code.is_raised(Blind { message, window })
  }

  claim every pair: Pair {
    splits(result, pair) == windows.has(code.differences(pair), window)
  }

  var column = 0
  for row in 0..message_count {
    if windows.has(code.rows[row], window) { column += 1 << row }
  }

  column
}

pub spec fn with_column(code: Code, window: Window, column: Column) -> Code {
  claim every other: Window {
    column_of(result, other) == if other == window { column } else { column_of(code, other) }
  }

  var made = code
  for row in 0..message_count {
    made.rows[row] &= ~windows.only(window)
    if ((column >> row) & 1) == 1 { made.rows[row] |= windows.only(window) }
  }

  made
}

// The blinds and the notes can both be checked a window at a time.
pub proof fn columns_decide(code: Code, board: Board, noted: Notes) {
  claim board.fits(code)
    == every window: Window { fits_blinds(column_of(code, window), window, board) }
  claim every window: Window {
    noted.hold_at(window, code) == keeps_notes(column_of(code, window), window, noted)
  }
}
