// Puts windows and remarks into words.
import ./code { Pair }
import ./remarks { Count, Remark }
import ./streets { Street }
import ./windows { Windows }

// Joins words as in "A, B and C".
pub fn series(words: [Text]) -> Text {
  claim every word in words { result.contains(word) }

  last = words.last() else return ""
  if words.size == 1 { last } else { "{words[..words.size - 1].join(", ")} and {last}" }
}

pub fn letters(set: Windows) -> Text { series(windows.list(set).map(windows.letter)) }

pub fn both(pair: Pair) -> Text { "{pair.first.words} and {pair.second.words}" }

pub fn speaker_name(remark: Remark, street: Street) -> Text {
  street.neighbors()[remark.speaker].name
}

pub fn sighting(remark: Remark, street: Street) -> Text {
  claim result.contains(speaker_name(remark, street))

  differences = ["no difference", "one difference", "two differences"][remark.count]
  "{speaker_name(remark, street)} sees {differences} in {letters(remark.view)}."
}

pub table likeness(count: Count) -> Str {
  0    => "look the same"
  1    => "differ by one blind"
  else => "differ by two blinds"
}

pub table tally(count: Count) -> Str {
  0    => "same"
  1    => "1 differs"
  else => "2 differ"
}

expect letters(0b1) == "A" and letters(0b101) == "A and C" and letters(0b1110) == "B, C and D"
