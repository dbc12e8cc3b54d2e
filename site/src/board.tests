import ./samples { board_of, code_of }

test "messages are only twins once both are filled in" {
  board = board_of(["^v^", "^v.", "^v^", "^v.", "vvv"])
  expect board.twins() == [Pair { first: :well, second: :shopping }]
}

test "a table is full when its last blind is filled in" {
  var board = board_of(["^v", "v^", "^^", "vv", "v."])
  expect not board.is_full()
  board.set(Blind { message: :doctor, window: 1 }, :raised)
  expect board.is_full() and board.fits(code_of(["A", "B", "AB", "", "B"]))
}

test "a code fits if it agrees with what's filled in, and has no other windows" {
  board = board_of(["^.", "..", "..", "..", ".v"])
  expect board.fits(code_of(["AB", "", "", "", "A"]))
  expect not board.fits(code_of(["B", "", "", "", "A"]))
  expect not board.fits(code_of(["AB", "", "", "", "B"]))
  expect not board.fits(code_of(["AB", "C", "", "", "A"]))
}

test "marking a window that the house doesn't have changes nothing" {
  var board = Board(7)
  board.set(Blind { message: :well, window: 7 }, :lowered)
  expect board == Board(7)
}
