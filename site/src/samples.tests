// Short ways for tests to write codes and remarks.
import ./code { Code, Message, Pair }
import ./remarks { Count, Remark, Speaker }
import ./windows

// Each row names the windows whose blinds are raised.
pub fn code_of(rows: [Str]) -> Code {
  var made = Code { rows: [0; 5] }
  for index, row in rows { made.rows[index] = windows.named(row) }
  made
}

pub fn says(speaker: Speaker, view: Str, first: Message, second: Message, count: Count) -> Remark {
  Remark { speaker, view: windows.named(view), pair: Pair { first, second }, count }
}
