// Short ways for tests to write codes, boards and remarks.
import ./board { Board }
import ./code { Blind, Code, Message, Pair }
import ./notes { Notes, Place }
import ./remarks { Count, Remark, Speaker }
import ./windows { Windows }

// Each row names the windows whose blinds are raised.
pub fn code_of(rows: [Str]) -> Code {
  var made = code.all_lowered
  for index, row in rows { made.rows[index] = windows.named(row) }
  made
}

pub fn says(speaker: Speaker, view: Str, first: Message, second: Message, count: Count) -> Remark {
  Remark { speaker, view: windows.named(view), pair: Pair { first, second }, count }
}

// Each row has a character for each window: ^ is raised, v is lowered, and a dot is unknown.
pub fn board_of(rows: [Str]) -> Board {
  var made = Board(rows[0].size)
  for index, row in rows {
    for window, byte in row.bytes {
      if byte == '.' { continue }
      made.set(Blind { message: Message.all[index], window }, board.mark_for(byte == '^'))
    }
  }

  made
}

// One neighbor sees AB, and the other BC.
pub const small_views: List<Windows> = [0b011, 0b110]

pub const small_answer = code_of(["A", "AC", "B", "BC", "ABC"])

pub const small_givens = board_of(["^vv", "...", "...", "v..", "..."])

pub const small_remarks: List<Remark> = [
  says(0, "AB", :well, :tea, 0),
  says(0, "AB", :well, :shopping, 2),
  says(1, "BC", :well, :cat, 2),
  says(1, "BC", :cat, :doctor, 0),
]

// Each row has a character for each window: = is match, x is differ, and a dot is blank.
pub fn notes_of(rows: [(Message, Message, Str)]) -> Notes {
  var made = Notes()
  for (first, second, row) in rows {
    for window, byte in row.bytes {
      if byte == '.' { continue }
      made.set(Place { pair: Pair { first, second }, window }, notes.note_for(byte == 'x'))
    }
  }

  made
}
