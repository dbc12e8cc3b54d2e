import random
import ./address { Address }
import ./code { Blind, Message, Pair }
import ./game { Game }
import ./generator
import ./streets { Street }
import ./windows
import ./samples { board_of, says, small_answer, small_givens, small_remarks }

const first_row_known = board_of(["^^^^", "....", "....", "....", "...."])

const overlapping: List<Remark> = [
  says(0, "AB", :well, :tea, 1),
  says(1, "CD", :well, :cat, 1),
  says(2, "AD", :well, :tea, 1),
  says(4, "ABC", :well, :tea, 2),
]

test "a lead names the two neighbors whose views overlap, and leaves out the others" {
  lead = find_lead(first_row_known, overlapping) else panic("there's a lead")
  expect lead.evidence(overlapping) == [overlapping[0], overlapping[3]] and lead.size() == 2
  expect lead.step.blind == Blind { message: :tea, window: 2 } and not lead.step.is_raised
}

// With one difference in each of AB, BC and ACD, either B differs and so does D, or both A and C
// do, which is one too many for the third neighbor.
test "a lead names three neighbors if no two are enough" {
  all: List<Remark> = [
    says(0, "AB", :well, :tea, 1),
    says(1, "AB", :well, :cat, 1),
    says(2, "BC", :well, :tea, 1),
    says(4, "ACD", :well, :tea, 1),
  ]

  lead = find_lead(first_row_known, all) else panic("there's a lead")
  expect lead.evidence(all) == [all[0], all[2], all[3]] and lead.size() == 3
  expect lead.step.blind == Blind { message: :tea, window: 0 } and lead.step.is_raised
}

test "one neighbor is preferred to two, even for a later blind" {
  all = overlapping + [says(3, "D", :well, :doctor, 0)]
  lead = find_lead(first_row_known, all) else panic("there's a lead")
  expect lead.evidence(all) == [all[4]] and lead.step.blind.message == :doctor
}

test "a favored pair takes the lead only if it needs no more neighbors than another" {
  well_and_tea = Pair { first: :well, second: :tea }
  tied = overlapping + [says(3, "BCD", :well, :cat, 1)]
  usual = find_lead(first_row_known, tied) else panic("there's a lead")
  expect usual.evidence(tied) == [tied[1], tied[4]]
  favored = usual.favoring(well_and_tea, first_row_known, tied)
  expect favored.evidence(tied) == [tied[0], tied[3]] and favored.step.pair == well_and_tea

  all = overlapping + [says(3, "D", :well, :doctor, 0)]
  shorter = find_lead(first_row_known, all) else panic("there's a lead")
  expect shorter.size() == 1 and shorter.favoring(well_and_tea, first_row_known, all) == shorter
}

test "nobody is named if two messages only have to be different" {
  lead = find_lead(board_of(["^^^^", "....", "....", "....", "^^^."]), overlapping)
  expect lead?.size() == 0
}

test "there's no lead if nothing is forced" {
  expect find_lead(first_row_known, overlapping[..3]) is none
}

test "following the leads fills in each open blind of the answer" {
  leads = walk_through(small_givens, small_remarks)
  expect leads.size == 11
  expect leads.all(lead => small_answer.is_raised(lead.step.blind) == lead.step.is_raised)
}

// Lists each way to finish one row of the table.
fn ways_to_finish(board: Board, message: Message) -> List<List<Bool>> {
  var rows: List<List<Bool>> = [[]]
  for window in 0..board.width {
    choices: List<Bool> = match board.mark(Blind { message, window }) {
      :raised => [true]
      :lowered => [false]
      :unknown => [true, false]
    }

    rows = rows.flat_map(row => choices.map(choice => row + [choice]))
  }

  rows
}

// This model tries every way to finish two rows, and shares none of the solver's reasoning.
fn settles_a_blind(board: Board, heard: [Remark], pair: Pair) -> Bool {
  var ways = List<List<Bool>>()
  for first in ways_to_finish(board, pair.first) {
    for second in ways_to_finish(board, pair.second) {
      is_true = heard.all(remark => {
        remark.pair != pair
          or windows.list(remark.view).count(at => first[at] != second[at]) == remark.count
      })

      if is_true and first != second { ways.push(first + second) }
    }
  }

  blinds = board.blinds().filter(blind => pair.has(blind.message))
  for at, blind in blinds {
    if board.mark(blind) == :unknown and ways.all(way => way[at] == ways[0][at]) { return true }
  }

  false
}

test "a lead names just as few neighbors as a search of every group finds" {
  set_time_limit(120s)
  puzzle = generator.generate(Address { street: :linden, number: each(1, 12, 25) })
  var rng = random.new(7), reached = copy puzzle.givens
  while find_lead(reached, puzzle.remarks) is some(lead) {
    expect settles_a_blind(reached, lead.evidence(puzzle.remarks), lead.step.pair)
    for group in 0..16 {
      if group.count_ones() >= lead.size() { continue }
      heard = puzzle.remarks.filter(remark => (group & (1 << remark.speaker)) != 0)
      expect not code.pairs.any(pair => settles_a_blind(reached, heard, pair))
    }

    // The player mostly follows the lead, and now and then guesses some other blind right.
    blind = if rng.below(5) > 0 { lead.step.blind } else { rng.sample(reached.blinds(), 1)[0] }
    reached.set(blind, board.mark_for(puzzle.answer.is_raised(blind)))
  }

  expect reached.is_full()
}

// Returns how few neighbors can settle a blind of this pair, if any can.
fn fewest_for(board: Board, all: [Remark], pair: Pair) -> Int? {
  var choices: List<List<Remark>> = [[]]
  for remark in all.filter(remark => remark.pair == pair) {
    choices = choices + choices.map(heard => heard + [remark])
  }

  choices.filter(heard => settles_a_blind(board, heard, pair)).map(heard => heard.size).min()
}

test "a hint is about the open pair exactly when a search finds that none needs fewer neighbors" {
  set_time_limit(120s)
  var rng = random.new(8), swapped = 0, passed_over = 0
  for street in [Street.blossom, Street.linden, Street.maple] {
    var game = Game(generator.generate(Address { street, number: each(1, 12) }))
    while game.hint() is some(:lead(usual)) {
      all = game.puzzle.remarks
      needs = code.pairs.map(pair => fewest_for(game.board, all, pair))
      fewest = needs.filter_map(need => need).min() else panic("some pair settles a blind")
      var leads = List<Lead>()
      for index, pair in code.pairs {
        some(:lead(lead)) = game.hint(open_pair: pair) else panic("no blind is wrong")
        if needs[index] == fewest {
          expect lead.step.pair == pair and lead.evidence(all).size == fewest
          expect settles_a_blind(game.board, lead.evidence(all), pair)
          if lead != usual { swapped += 1 }
        } else {
          expect lead == usual
          if needs[index] is not none { passed_over += 1 }
        }

        leads.push(lead)
      }

      step = leads[rng.below(leads.size)].step
      game.mark(step.blind, step.mark())
    }

    expect game.is_solved()
  }

  expect swapped > 0 and passed_over > 0
}
