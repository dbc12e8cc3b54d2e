import ./samples { board_of, code_of, says, small_answer, small_givens, small_remarks, small_views }

test "a puzzle is accepted if its remarks lead to its answer" {
  expect Puzzle.of(small_views, small_remarks, small_givens, small_answer)?.answer == small_answer
}

test "a puzzle is refused if it leaves a blind open" {
  var fewer = small_remarks
  _ = fewer.remove(each(0..small_remarks.size))
  expect Puzzle.of(small_views, fewer, small_givens, small_answer) is none
}

test "a puzzle is refused if a remark is false, or is about windows that its speaker can't see" {
  wrong = each(says(0, "AB", :tea, :cat, 0), says(0, "BC", :tea, :cat, 1))
  expect Puzzle.of(small_views, small_remarks + [wrong], small_givens, small_answer) is none
}

test "a puzzle is refused if two messages use the same blinds" {
  givens = board_of(["^vv", "^v^", "v^v", "v^^", "^vv"])
  expect Puzzle.of(small_views, [], givens, code_of(["A", "AC", "B", "BC", "A"])) is none
}

test "a puzzle is refused if a neighbor says the same thing twice" {
  repeated = small_remarks + [small_remarks[each(0..small_remarks.size)]]
  expect Puzzle.of(small_views, repeated, small_givens, small_answer) is none
}

test "a puzzle is refused if someone sees no window, all of them, or one that isn't there" {
  (view, is_fair) = each(("AC", true), ("", false), ("ABC", false), ("CD", false))
  made = Puzzle.of(small_views + [windows.named(view)], small_remarks, small_givens, small_answer)
  expect (made is not none) == is_fair
}
