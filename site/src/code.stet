// The five messages, and the blinds that are raised for each.
import ./windows { Window, Windows }

pub table Message | words: Str {
  well            | "All is well"
  tea             | "Come for tea"
  shopping        | "Out of milk"
  cat             | "Cat is out"
  doctor          | "Get a doctor"
}

pub const message_count = Message.all.size

// Two different messages, in the order of the table.
pub data Pair { first: Message, second: Message } where Int(first) < Int(second)

pub const pairs: List<Pair> = all_pairs()
pub const pair_count = message_count * (message_count - 1) / 2

// For each message, this says how many pairs come before those that begin with it.
const pairs_before: List<Int> =
  Message.all.map(message => pairs.count(pair => Int(pair.first) < Int(message)))

fn all_pairs() -> List<Pair> {
  var found = List<Pair>()
  for first in Message.all {
    for second in Message.all {
      if Int(first) < Int(second) { found.push(Pair { first, second }) }
    }
  }

  found
}

pub fn Pair.has(self, message: Message) -> Bool { message == @first or message == @second }

pub fn Pair.other(self, message: Message) -> Message {
  if message == @first { @second } else { @first }
}

// Returns the pair's position in `pairs`.
pub fn Pair.index(self) -> Int {
  claim pairs.get(result) == self

  pairs_before[Int(@first)] + Int(@second) - Int(@first) - 1
}

// One cell of the table of messages against windows.
pub data Blind { message: Message, window: Window }

// Any way to fill in the table, whether or not it keeps the rules.
pub data Code { rows: [Windows; message_count] }

pub const all_lowered = Code { rows: [0; message_count] }

pub fn Code.raised(self, message: Message) -> Windows { @rows[Int(message)] }

pub fn Code.is_raised(self, blind: Blind) -> Bool {
  windows.has(@raised(blind.message), blind.window)
}

// Returns the windows at which two messages differ.
pub fn Code.differences(self, pair: Pair) -> Windows { @raised(pair.first) ^ @raised(pair.second) }

// No two messages may use the same full set of blinds.
pub fn Code.is_unambiguous(self) -> Bool {
  claim result == every a: Message {
    every b: Message { a == b or @raised(a) != @raised(b) }
  }

  pairs.all(pair => @differences(pair) != 0)
}
