import random
import ./board { Mark }
import ./samples { board_of, code_of, says }

const well_and_tea = Pair { first: :well, second: :tea }

fn tea_step(window: Window, is_raised: Bool) -> Step {
  Step { pair: well_and_tea, blind: Blind { message: :tea, window }, is_raised }
}

test "messages that look the same have the same blinds in view, and only there" {
  start = board_of(["^v^", "...", "...", "...", "..."])
  expect solve(start, [says(0, "AB", :well, :tea, 0)]).mark(Blind { message: :tea, window: 1 })
    == :lowered
  expect solve(start, [says(0, "A", :well, :tea, 0)])
    == board_of(["^v^", "^..", "...", "...", "..."])
}

test "two overlapping views force a blind that neither does alone" {
  start = board_of(["^^^^", "....", "....", "....", "...."])
  narrow = says(0, "AB", :well, :tea, 1)
  wide = says(1, "ABC", :well, :tea, 2)
  expect next_step(start, [narrow]) is none and next_step(start, [wide]) is none
  expect next_step(start, [narrow, wide]) == tea_step(2, false)
}

test "two messages that match everywhere else have to differ at the last window" {
  expect next_step(board_of(["^v^", "^v.", "...", "...", "..."]), []) == tea_step(2, false)
  expect next_step(board_of(["^v^", "vv.", "...", "...", "..."]), []) is none
}

// This model reads one window at a time, and shares none of the solver's arithmetic on sets.
fn keeps_the_rules(rows: [List<Bool>], board: Board, remarks: [Remark]) -> Bool {
  is_filled_right = board.blinds().all(blind => {
    board.mark(blind)
      != (if rows[Int(blind.message)][blind.window] { Mark.lowered } else { Mark.raised })
  })

  is_filled_right and Set.of(rows).size == 5 and remarks.all(remark => {
    (first, second) = (rows[Int(remark.pair.first)], rows[Int(remark.pair.second)])
    windows.list(remark.view).count(window => first[window] != second[window]) == remark.count
  })
}

test "what's worked out holds in every table of three windows that keeps the rules" {
  var rng = random.new(each(0..6))
  answer = code_of(rng.sample(["", "A", "B", "C", "AB", "AC", "BC", "ABC"], 5))
  heard = rng.sample(remarks.true_remarks(answer, [0b011, 0b110, 0b111]), 7)
  var start = Board(3)
  for blind in rng.sample(start.blinds(), 5) {
    start.set(blind, board.mark_for(answer.is_raised(blind)))
  }

  reached = solve(start, heard)
  expect reached != start
  var solutions = 0
  for number in 0..1 << 15 {
    rows =
      List.filled_by(5, row => List.filled_by(3, window => (number >> (row * 3 + window)) % 2 == 1))
    if not keeps_the_rules(rows, start, heard) { continue }
    solutions += 1
    expect keeps_the_rules(rows, reached, heard)
  }

  expect solutions > 0
}
