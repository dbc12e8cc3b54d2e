import random { Rng }
import ./chains { Chains }
import ./code { Message }
import ./samples { board_of, notes_of, says }

fn place(first: Message, second: Message, window: Window) -> Place {
  Place { pair: Pair { first, second }, window }
}

test "a chain through all five messages settles its ends, and forces a blind once one is filled" {
  chain = notes_of([
    (:well, :cat, "xx"), (:tea, :cat, "=="), (:tea, :doctor, "xx"), (:shopping, :doctor, "xx"),
  ])
  worked = Workings(board_of([".^", "..", "..", "..", ".."]), chain)
  expect worked.clashes == 0 and worked.settled(place(:well, :shopping, 0)) == :differing
  expect Message.all.all(message => worked.forced(Blind { message, window: 0 }) == :unknown)
  expect Message.all.map(message => worked.forced(Blind { message, window: 1 }))
    == [:raised, :lowered, :lowered, :lowered, :raised]
}

test "two chains that each reach a filled blind settle a place between them" {
  worked = Workings(
    board_of(["^", ".", "v", ".", "."]),
    notes_of([(:well, :tea, "="), (:shopping, :cat, "x")]),
  )
  expect worked.settled(place(:tea, :cat, 0)) == :matching
  expect worked.settled(place(:tea, :doctor, 0)) == :blank
}

test "where notes clash, even one that has no part in it counts for nothing, but the blinds count" {
  worked = Workings(
    board_of(["^^", "vv", "..", "^^", ".."]),
    notes_of([(:well, :tea, "=x"), (:cat, :doctor, "==")]),
  )
  expect worked.clashes == windows.named("A")
  expect worked.forced(Blind { message: :doctor, window: 0 }) == :unknown
  expect worked.forced(Blind { message: :doctor, window: 1 }) == :raised
  expect worked.settled(place(:well, :tea, 0)) == :differing
}

test "a remark is broken as soon as there are too many differences, or too few are left" {
  worked = Workings(board_of(["^^.v", "v^.^", "....", "....", "...."]), Notes())
  expect worked.judge(says(0, "AB", :well, :tea, 1)) == :kept
  expect worked.judge(says(0, "ABC", :well, :tea, 1)) == :open
  expect worked.judge(says(0, "ABC", :well, :tea, 2)) == :open
  expect worked.judge(says(0, "ACD", :well, :tea, 1)) == :broken
  expect worked.judge(says(0, "BC", :well, :tea, 2)) == :broken
  expect worked.judge(says(0, "AB", :well, :cat, 0)) == :open
}

test "a remark is judged once the windows that it counts are filled in, on the widest house too" {
  worked = Workings(board_of(["^^vv^v^v", "^vvv^^^^", "^^vv^v^.", "........", "........"]), Notes())
  expect worked.judge(says(0, "AEFG", :well, :tea, 1)) == :kept
  expect worked.judge(says(0, "BEH", :well, :tea, 1)) == :broken
  expect worked.judge(says(0, "EFG", :well, :shopping, 0)) == :kept
  expect worked.judge(says(0, "EFH", :well, :shopping, 0)) == :open
}

test "a window that the house doesn't have can't keep a remark open" {
  worked = Workings(board_of(["^v", "v^", "^^", "vv", "^v"]), Notes())
  expect worked.judge(says(0, "BC", :well, :tea, 1)) == :kept
  expect worked.judge(says(0, "BC", :well, :tea, 2)) == :broken
}

test "a remark is judged by the notes too, apart from those that clash" {
  empty = board_of(["....", "....", "....", "....", "...."])
  worked =
    Workings(empty, notes_of([(:well, :tea, "x=x."), (:well, :cat, "..x."), (:tea, :cat, "==x.")]))
  expect worked.judge(says(0, "AB", :well, :cat, 1)) == :kept
  expect worked.judge(says(0, "AD", :well, :tea, 0)) == :broken
  expect worked.judge(says(0, "BD", :well, :tea, 2)) == :broken
  expect worked.judge(says(0, "BC", :well, :tea, 0)) == :open
}

// Some tables and notes are sparse and some are full, so that chains and clashes are both common.
fn scribbled(edit rng: Rng) -> Workings {
  var filled = Board(1 + rng.below(8)), noted = Notes()
  (blinds_in_ten, notes_in_ten) = (rng.below(8), rng.below(6))
  for blind in filled.blinds() {
    if rng.below(10) < blinds_in_ten { filled.set(blind, board.mark_for(rng.below(2) == 0)) }
  }

  for pair in code.pairs {
    for window in 0..filled.width {
      if rng.below(10) < notes_in_ten {
        noted.set(Place { pair, window }, notes.note_for(rng.below(2) == 0))
      }
    }
  }

  Workings(filled, noted)
}

fn chains_at(window: Window, worked: Workings) -> Chains {
  Chains(
    Message.all.map(message => worked.board.mark(Blind { message, window })),
    code.pairs.map(pair => worked.notes.at(Place { pair, window })),
  )
}

test "clashes, results and forced blinds are those that following the chains finds" {
  var rng = random.new(1), clashes = 0, forced = 0
  for _ in 0..400 {
    worked = scribbled(edit rng)
    expect windows.is_within(worked.clashes, worked.board.house())
    clashes += windows.count(worked.clashes)
    for window in 0..worked.board.width {
      model = chains_at(window, worked)
      expect windows.has(worked.clashes, window) == model.is_clashing
      for pair in code.pairs {
        expect worked.settled(Place { pair, window }) == model.between(pair)
      }

      for message in Message.all {
        blind = Blind { message, window }
        expect worked.forced(blind) == model.mark(message)
        if model.mark(message) != worked.board.mark(blind) { forced += 1 }
      }
    }
  }

  expect clashes > 100 and forced > 100
}
