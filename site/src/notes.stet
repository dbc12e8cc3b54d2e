// What the player has noted about where two messages match or differ.
import ./code { Code, Pair, pair_count }
import ./windows { Window, Windows, max_windows }

pub table Note | word: Str {
  blank        | "blank"
  matching     | "match"
  differing    | "differ"
}

pub fn note_for(differs: Bool) -> Note {
  if differs { :differing } else { :matching }
}

// Where a note can go.
pub data Place { pair: Pair, window: Window }

// Returns the note that would be true of a code.
pub fn Place.truth_in(self, code: Code) -> Note {
  note_for(windows.has(code.differences(@pair), @window))
}

// There's a row for each pair, in the order of `code.pairs`.
pub type Notes { rows: [[Note; max_windows]; pair_count] }

pub fn Notes.new() -> Notes {
  claim every place: Place { result.at(place) == :blank }

  Notes { rows: [[Note.blank; max_windows]; pair_count] }
}

pub fn Notes.at(self, place: Place) -> Note { @rows[place.pair.index()][place.window] }

pub fn Notes.set(edit self, place: Place, note: Note) {
  claim @at(place) == note
  claim every other: Place { other == place or @at(other) == (old self).at(other) }

  @rows[place.pair.index()][place.window] = note
}

pub fn Notes.is_empty(self) -> Bool { self == Notes() }

// Returns the windows at which a pair has a note.
pub fn Notes.windows_of(self, pair: Pair) -> Windows {
  claim every window: Window {
    windows.has(result, window) == (@at(Place { pair, window }) != :blank)
  }

  var found: Windows = 0
  for window in 0..max_windows {
    if @at(Place { pair, window }) != :blank { found |= windows.only(window) }
  }

  found
}

// Whether each note at this window is true of the code.
pub spec fn Notes.hold_at(self, window: Window, code: Code) -> Bool {
  every pair: Pair {
    @at(Place { pair, window }) == :blank
      or @at(Place { pair, window }) == Place { pair, window }.truth_in(code)
  }
}
