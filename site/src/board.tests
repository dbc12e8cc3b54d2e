import ./samples { board_of, code_of, says }

test "a remark is broken as soon as there are too many differences, or too few are left" {
  board = board_of(["^^.v", "v^.^", "....", "....", "...."])
  expect board.judge(says(0, "AB", :well, :tea, 1)) == :kept
  expect board.judge(says(0, "ABC", :well, :tea, 1)) == :open
  expect board.judge(says(0, "ABC", :well, :tea, 2)) == :open
  expect board.judge(says(0, "ACD", :well, :tea, 1)) == :broken
  expect board.judge(says(0, "BC", :well, :tea, 2)) == :broken
  expect board.judge(says(0, "AB", :well, :cat, 0)) == :open
}

test "a remark is judged once the windows that it counts are filled in, on the widest house too" {
  board = board_of(["^^vv^v^v", "^vvv^^^^", "^^vv^v^.", "........", "........"])
  expect board.judge(says(0, "AEFG", :well, :tea, 1)) == :kept
  expect board.judge(says(0, "BEH", :well, :tea, 1)) == :broken
  expect board.judge(says(0, "EFG", :well, :shopping, 0)) == :kept
  expect board.judge(says(0, "EFH", :well, :shopping, 0)) == :open
}

test "a window that the house doesn't have can't keep a remark open" {
  board = board_of(["^v", "v^", "^^", "vv", "^v"])
  expect board.judge(says(0, "BC", :well, :tea, 1)) == :kept
  expect board.judge(says(0, "BC", :well, :tea, 2)) == :broken
}

test "messages are only twins once both are filled in" {
  board = board_of(["^v^", "^v.", "^v^", "^v.", "vvv"])
  expect board.twins() == [Pair { first: :well, second: :shopping }]
}

test "a table is full when its last blind is filled in" {
  var board = board_of(["^v", "v^", "^^", "vv", "v."])
  expect not board.is_full()
  board.set(Blind { message: :doctor, window: 1 }, :raised)
  expect board.is_full() and board.fits(code_of(["A", "B", "AB", "", "B"]))
}

test "a code fits if it agrees with what's filled in, and has no other windows" {
  board = board_of(["^.", "..", "..", "..", ".v"])
  expect board.fits(code_of(["AB", "", "", "", "A"]))
  expect not board.fits(code_of(["B", "", "", "", "A"]))
  expect not board.fits(code_of(["AB", "", "", "", "B"]))
  expect not board.fits(code_of(["AB", "C", "", "", "A"]))
}

test "marking a window that the house doesn't have changes nothing" {
  var board = Board(7)
  board.set(Blind { message: :well, window: 7 }, :lowered)
  expect board == Board(7)
}
