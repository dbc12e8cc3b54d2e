// Sets of windows, such as those that a neighbor sees, or those whose blinds are raised.

pub const max_windows = 8

// Windows are numbered from the left, as seen from the street.
pub type Window = Int where 0 <= it < max_windows

// A set has one bit for each window, so that the solver can try every set quickly.
pub type Windows = u8

pub const all = first(max_windows)

pub fn only(window: Window) -> Windows { u8(1) << window }

pub fn has(set: Windows, window: Window) -> Bool { (set & only(window)) != 0 }

pub fn is_within(part: Windows, whole: Windows) -> Bool { (part & ~whole) == 0 }

pub fn count(set: Windows) -> Int { set.count_ones() }

pub proof fn overlap_is_within(a: Windows, b: Windows, around_a: Windows, around_b: Windows) {
  claim if is_within(a, around_a) and is_within(b, around_b) {
    is_within(a & b, around_a & around_b)
  } by bits
}

pub proof fn is_within_by_window(part: Windows, whole: Windows) {
  require every window: Window { not has(part, window) or has(whole, window) }
  claim is_within(part, whole)
}

// Keeps this many windows of a set, from the left.
pub spec fn leftmost(set: Windows, how_many: Int) -> Windows {
  claim is_within(result, set)
  claim if 0 <= how_many <= count(set) { count(result) == how_many }

  if how_many <= 0 or set == 0 { return 0 }
  next = only(set.trailing_zeros())
  next | leftmost(set & ~next, how_many - 1)
}

pub proof fn counts_add_up(some_windows: Windows, others: Windows, view: Windows) {
  claim if (some_windows & others) == 0 and is_within(others, view) {
    count((some_windows | others) & view) == count(some_windows & view) + count(others)
  } by bits
}

// Returns every window of a house that has this many.
pub fn first(how_many: Int) -> Windows {
  require 0 <= how_many <= max_windows
  claim every window: Window { has(result, window) == (window < how_many) }

  u8((1 << how_many) - 1)
}

pub fn list(set: Windows) -> List<Window> {
  claim every window: Window { result.has(window) == has(set, window) }
  claim every index in 1..result.size { result[index - 1] < result[index] }

  var found = List<Window>()
  for window in 0..max_windows {
    if has(set, window) { found.push(window) }
  }

  found
}

pub fn letter(window: Window) -> Text { "{Char(u8('A' + window))}" }

// Reads a set that's written as letters, such as "ACD".
pub fn named(letters: Str) -> Windows {
  var set: Windows = 0
  for byte in letters.bytes { set |= only(Int(byte) - 'A') }
  set
}

expect list(named("ACH")) == [0, 2, 7]
expect list(first(3)).map(letter) == ["A", "B", "C"]
expect count(named("")) == 0 and count(first(8)) == 8
expect is_within(named("AC"), named("ABC")) and not is_within(named("AD"), named("ABC"))
