import codec
import random
import sha256
import ./address { Address }
import ./board { Mark }
import ./code { Blind }
import ./generator
import ./samples { board_of, says }

// Returns each lead that a hint could give, with any pair open or with none.
fn leads_on_offer(game: Game) -> Set<Lead> {
  var leads = Set<Lead>()
  for hint in [game.hint()] + code.pairs.map(pair => game.hint(open_pair: pair)) {
    some(:lead(lead)) = hint else panic("no blind is wrong")
    leads.add(lead)
  }

  leads
}

// Players who have skipped ahead reach tables that the hints alone never would.
test "every reason is short enough to read, in every puzzle" {
  set_time_limit(120s)
  street = Street.all[each(0..4)]
  var rng = random.new(1)
  for number in 1..=address.codes_per_street {
    var game = Game(generator.generate(Address { street, number }))
    for blind in rng.sample(game.board.blinds(), rng.below(6)) {
      game.mark(blind, board.mark_for(game.puzzle.answer.is_raised(blind)))
    }

    while game.hint() is some(:lead(lead)) {
      for offered in leads_on_offer(game) {
        reason = advise(:lead(offered), :why, game, street)
        expect reason.size < 330 and not reason.contains(" ,") and not reason.contains(" .")
      }

      game.mark(lead.step.blind, lead.step.mark())
    }

    expect game.is_solved()
  }
}

// This model writes a hint from the lead's group, its pair and its blind. It works out every other
// fact a window at a time, and calls nothing in advice, wording or solver.
data Told { who: Text, which: Text, why: Text }

fn spoken(words: [Text]) -> Text {
  var text = ""
  for index, word in words {
    if index > 0 {
      text.add(if index == words.size - 1 { " and " } else { ", " })
    }

    text.add(word)
  }

  text
}

fn lettered(numbers: [Int]) -> Text { spoken(numbers.map(at => "{Char("ABCDEFGH"[at])}")) }

fn sees(remark: Remark, at: Int) -> Bool { (remark.view >> at) % 2 == 1 }

// Lists the windows at which the two messages could differ, by trying every list of them.
fn arrangements(board: Board, heard: [Remark], pair: Pair) -> List<List<Int>> {
  all = List.filled_by(board.width, at => at)
  List.filled_by(1 << board.width, bits => all.filter(at => (bits >> at) % 2 == 1)).filter(way => {
    agrees_with_table = all.all(window => {
      first = board.mark(Blind { message: pair.first, window })
      second = board.mark(Blind { message: pair.second, window })
      first == :unknown or second == :unknown or (first != second) == way.has(window)
    })

    agrees_with_table
      and not way.is_empty()
      and heard.all(remark => way.count(at => sees(remark, at)) == remark.count)
  })
}

fn model_hint(lead: Lead, game: Game, street: Street) -> Told {
  (pair, blind) = (lead.step.pair, lead.step.blind)
  all = List.filled_by(street.width, at => at)
  var names = List<Text>(), heard = List<Remark>(), why = ""
  for speaker, neighbor in street.neighbors() {
    if (lead.group >> speaker) % 2 == 0 { continue }
    remark = game.puzzle.remarks.first_where(said => said.speaker == speaker and said.pair == pair)
      else panic("everyone in the group speaks of the pair")
    names.push(neighbor.name)
    heard.push(remark)
    count = ["no difference", "one difference", "two differences"][remark.count]
    why.add("{neighbor.name} sees {count} in {lettered(all.filter(at => sees(remark, at)))}. ")
  }

  shared = all.filter(at => heard.count(remark => sees(remark, at)) >= 2)
  who = match names.size {
    0 => "You needn't ask anyone. Remember that no two messages use the same blinds."
    1 => "Ask {names[0]}, whose view is enough to force a blind."
    else => "Ask {spoken(names)}. Their views overlap at {lettered(shared)}, and together they force a blind."
  }

  letter = lettered([blind.window])
  source = if names.is_empty() { "in your table" } else { "as seen by {spoken(names)}" }
  which = "Compare “{pair.first.words}” with “{pair.second.words}”, {source}. That settles window {letter} for “{blind.message.words}”."

  why.add(model_argument(arrangements(game.board, heard, pair), heard, blind.window))
  state = if game.puzzle.answer.is_raised(blind) { "raised" } else { "lowered" }
  Told { who, which, why: "{why} {state} for “{blind.message.words}”." }
}

// Each sentence is checked to be true before it's returned.
fn model_argument(possible: [List<Int>], heard: [Remark], window: Int) -> Text {
  letter = lettered([window])
  if not heard.any(remark => sees(remark, window)) {
    expect possible == [[window]]
    return "The two messages match everywhere but {letter}, and no two may be the same. So {letter} is"
  }

  in_view = possible.map(way => way.filter(at => heard.any(remark => sees(remark, at))))
  var ways = List<List<Int>>()
  for way in in_view.sorted_by(way => way.sum(at => 1 << at)) {
    if not ways.has(way) { ways.push(way) }
  }

  differs = ways.all(way => way.has(window))
  expect differs or not ways.any(way => way.has(window))
  conclusion = "window {letter} {if differs { "differs" } else { "matches" }}, and is"
  if ways.all(way => way.is_empty()) { return "So {conclusion}" }
  if ways.size > 3 {
    return "Given your table, there are {ways.size} ways to place them. In each case, {conclusion}"
  }

  turn = ["So", "Either way,", "In each case,"][ways.size - 1]
  "Given your table, that can only mean {ways.map(way => lettered(way)).join(", or ")}. {turn} {conclusion}"
}

test "every hint of every puzzle names the right neighbors, and gives a true reason" {
  set_time_limit(120s)
  var rng = random.new(2), sizes = Set<Int>(), reasons = List<Text>()
  for street in Street.all {
    for number in 1..=address.codes_per_street {
      start = Game(generator.generate(Address { street, number }))
      for head_start in [0, 3, 8] {
        var game = copy start
        for blind in rng.sample(game.board.blinds(), head_start) {
          game.mark(blind, board.mark_for(game.puzzle.answer.is_raised(blind)))
        }

        while game.hint() is some(:lead(lead)) {
          for offered in leads_on_offer(game) {
            told = model_hint(offered, game, street)
            expect advise(:lead(offered), :who, game, street) == told.who
            expect advise(:lead(offered), :which, game, street) == told.which
            expect advise(:lead(offered), :why, game, street) == told.why
            sizes.add(offered.size())
            reasons.push(told.why)
          }

          game.mark(lead.step.blind, lead.step.mark())
        }
      }
    }
  }

  // The rare kinds of hint were among them.
  expect [0, 1, 2, 3].all(size => sizes.has(size))
  for words in ["there are 4 ways", ". The two messages match", "Either way"] {
    expect reasons.any(text => text.contains(words))
  }
}

// Those hints never have more than four ways. Two differences can go among A to D in six.
test "a reason counts the ways, however many there are" {
  all: List<Remark> = [says(0, "ABCD", :well, :tea, 2), says(1, "ABCDE", :well, :tea, 2)]
  start = board_of(["^^^^^^", "......", "......", "......", "......"])
  lead = hints.find_lead(start, all) else panic("E has to match")
  expect what_follows(lead, all, start)
    == "Given your table, there are 6 ways to place them. In each case, window E matches, and is raised for “Come for tea”."
}

// No street has two such views that leave a window over, so the puzzles never say this.
test "neighbors whose views don't overlap aren't said to" {
  all: List<Remark> = [says(0, "A", :well, :tea, 0), says(2, "BC", :well, :tea, 0)]
  expect whom_to_ask(all, :blossom)
    == "Ask Mr. Okafor and Dr. Rao. Together, their views force a blind."
}

test "a wrong blind is described as the player has it, in whichever row and window" {
  start = Game(generator.generate(Address { street: :juniper, number: 1 }))
  for blind in start.board.blinds().filter(blind => not start.is_given(blind)) {
    var game = copy start
    (wrong, word) = if game.puzzle.answer.is_raised(blind) {
      (Mark.lowered, "lowered")
    } else {
      (Mark.raised, "raised")
    }

    game.mark(blind, wrong)
    hint = game.hint() else panic("it isn't solved")
    expect advise(hint, :who, game, :juniper)
      == "Before you ask anyone, check “{blind.message.words}”. You have a blind wrong there."
    expect advise(hint, :which, game, :juniper)
      == "Window {lettered([blind.window])} isn't {word} for “{blind.message.words}”."
  }
}

// The digest was taken before a hint paid any heed to the open pair.
test "with no pair open, the hints of every puzzle are the ones that they've always been" {
  set_time_limit(120s)
  var rng = random.new(3), said = ""
  for street in Street.all {
    for number in 1..=address.codes_per_street {
      var game = Game(generator.generate(Address { street, number }))
      for blind in rng.sample(game.board.blinds(), rng.below(6)) {
        game.mark(blind, board.mark_for(rng.below(2) == 0))
      }

      while game.hint() is some(hint) {
        for depth in Depth.all { said.add(advise(hint, depth, game, street)) }
        game.mark(hint.blind(), hint.mark())
      }
    }
  }

  expect codec.hex(sha256.sha256(said))[..16] == "7f2636441ed6ae40"
}
