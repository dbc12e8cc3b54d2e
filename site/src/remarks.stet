// What the neighbors say about the messages.
import ./code { Code, Pair, message_count }
import ./windows { Window, Windows }

pub const max_neighbors = 5

// Neighbors are numbered along the street.
pub type Speaker = Int where 0 <= it < max_neighbors

// Nobody keeps count of more than two blinds.
pub type Count = Int where 0 <= it <= 2

// The speaker, who sees the windows in `view`, says that a pair differs by `count` blinds.
pub data Remark { speaker: Speaker, view: Windows, pair: Pair, count: Count }

// Whether the speaker would say this of two messages that differ at just these windows.
pub fn Remark.allows(self, differences: Windows) -> Bool {
  windows.count(differences & @view) == @count
}

pub fn Remark.is_true_of(self, code: Code) -> Bool {
  claim result == (@count == noticed(@view, code.raised(@pair.first), code.raised(@pair.second)))

  @allows(code.differences(@pair))
}

// Goes along the house, and counts each window in view that has different blinds in two messages.
fn noticed(view: Windows, first: Windows, second: Windows) -> Int {
  var count = 0
  for window in 0..windows.max_windows {
    if windows.has(view, window) and windows.has(first, window) != windows.has(second, window) {
      count += 1
    }
  }

  count
}

// Nothing that happens at a window that the speaker can't see makes a remark true or false.
pub proof fn hidden_windows_never_count(remark: Remark, code: Code, other: Code) {
  require every row in 0..message_count {
    (code.rows[row] & remark.view) == (other.rows[row] & remark.view)
  }

  claim remark.is_true_of(code) == remark.is_true_of(other)
}

// Whether no neighbor speaks twice of the same two messages.
pub fn has_no_repeats(all: [Remark]) -> Bool {
  claim result == every later in 0..all.size {
    every earlier in 0..later {
      all[earlier].speaker != all[later].speaker or all[earlier].pair != all[later].pair
    }
  }

  for index, remark in all {
    if all[..index].any(other => other.speaker == remark.speaker and other.pair == remark.pair) {
      return false
    }
  }

  true
}

// Returns all that could truly be said by neighbors who have these views.
pub fn true_remarks(answer: Code, views: [Windows]) -> List<Remark> {
  require views.size <= max_neighbors
  claim every remark in result { remark.is_true_of(answer) }

  var found = List<Remark>()
  for speaker, view in views {
    for pair in code.pairs {
      count = Count.of(windows.count(answer.differences(pair) & view)) else continue
      found.push(Remark { speaker, view, pair, count })
    }
  }

  found
}
