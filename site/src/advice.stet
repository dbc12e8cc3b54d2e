// Puts a hint into words, a little more each time that the player asks.
import ./board { Board }
import ./code { Code, Pair }
import ./game { Game, Hint }
import ./hints { Lead }
import ./remarks { Remark }
import ./solver
import ./stages { Depth }
import ./streets { Street }
import ./windows { Window, Windows }
import ./wording { letters, series }

pub fn advise(
  hint: Hint,
  depth: Depth,
  game: Game,
  street: Street,
  open_pair: Pair? = none,
) -> Text {
  // At each depth, nobody whose remark is needed goes unnamed.
  claim if hint is :lead(lead) {
    every remark in lead.evidence(game.puzzle.remarks) {
      result.contains(wording.speaker_name(remark, street))
    }
  }

  claim if depth == :who {
    result.starts_with("Try another pair. ")
      == (hint.pair() is some(own) and open_pair is some(open) and open != own)
  }

  match hint {
    :mistake(blind) if depth == :who =>
      "Before you ask anyone, check “{blind.message.words}”. You have a blind wrong there."
    :mistake(blind) => "Window {windows.letter(blind.window)} isn't {game.board.mark(blind).name} for “{blind.message.words}”."
    :lead(lead) => {
      evidence = lead.evidence(game.puzzle.remarks)
      match depth {
        :who if open_pair is not none and open_pair != lead.step.pair =>
          "Try another pair. {whom_to_ask(evidence, street)}"
        :who => whom_to_ask(evidence, street)
        :which => which_blind(lead, evidence, street)
        :why => reason(lead, evidence, game.board, street)
      }
    }
  }
}

fn whom_to_ask(evidence: [Remark], street: Street) -> Text {
  claim every remark in evidence { result.contains(wording.speaker_name(remark, street)) }
  claim not result.starts_with("Try another pair. ")

  if evidence.is_empty() {
    return "You needn't ask anyone. Remember that no two messages use the same blinds."
  }

  names = series(evidence.map(remark => wording.speaker_name(remark, street)))
  if evidence.size == 1 { return "Ask {names}, whose view is enough to force a blind." }

  shared = overlap(evidence)
  if shared == 0 { return "Ask {names}. Together, their views force a blind." }
  "Ask {names}. Their views overlap at {letters(shared)}, and together they force a blind."
}

// Returns the windows that two or more of the speakers see.
fn overlap(evidence: [Remark]) -> Windows {
  claim every window: Window {
    windows.has(result, window) == (watchers(evidence, window) >= 2)
  }

  var shared: Windows = 0
  for index, remark in evidence { shared |= remark.view & seen_by_any(evidence[..index]) }
  shared
}

spec fn watchers(evidence: [Remark], window: Window) -> Int {
  evidence.count(remark => windows.has(remark.view, window))
}

fn seen_by_any(evidence: [Remark]) -> Windows {
  claim every window: Window {
    windows.has(result, window) == (watchers(evidence, window) >= 1)
  }

  var seen: Windows = 0
  for remark in evidence { seen |= remark.view }
  seen
}

fn which_blind(lead: Lead, evidence: [Remark], street: Street) -> Text {
  claim every remark in evidence { result.contains(wording.speaker_name(remark, street)) }

  (pair, blind) = (lead.step.pair, lead.step.blind)
  names = series(evidence.map(remark => wording.speaker_name(remark, street)))
  source = if evidence.is_empty() { "in your table" } else { "as seen by {names}" }
  "Compare “{pair.first.words}” with “{pair.second.words}”, {source}. That settles window {windows.letter(blind.window)} for “{blind.message.words}”."
}

fn reason(lead: Lead, evidence: [Remark], board: Board, street: Street) -> Text {
  claim every remark in evidence { result.contains(wording.speaker_name(remark, street)) }

  sightings = evidence.map(remark => wording.sighting(remark, street))
  (sightings + [what_follows(lead, evidence, board)]).join(" ")
}

fn what_follows(lead: Lead, evidence: [Remark], board: Board) -> Text {
  (pair, blind) = (lead.step.pair, lead.step.blind)
  letter = windows.letter(blind.window)
  outcome = "{if lead.step.is_raised { "raised" } else { "lowered" }} for “{blind.message.words}”."

  // A blind that none of them sees can only be forced by the rule against twins.
  if not windows.has(seen_by_any(evidence), blind.window) {
    return "The two messages match everywhere but {letter}, and no two may be the same. So {letter} is {outcome}"
  }

  ways = ways_to_differ(board, evidence, pair)
  relation = if windows.has(ways[0], blind.window) { "differs" } else { "matches" }
  "{where_they_differ(ways)} window {letter} {relation}, and is {outcome}"
}

// Lists each way that a pair could differ at the windows that the speakers see, once.
fn ways_to_differ(board: Board, evidence: [Remark], pair: Pair) -> List<Windows> {
  claim result.all_distinct(way => way)
  claim every way: Windows {
    result.has(way) == any code: Code {
      solver.suits(code, board, evidence, pair)
        and way == (code.differences(pair) & seen_by_any(evidence))
    }
  }

  seen = seen_by_any(evidence)
  sets = solver.possibilities(board, evidence, pair)
  var ways = List<Windows>()
  for set in sets {
    if not ways.has(set & seen) { ways.push(set & seen) }
  }

  prove every code: Code {
    if solver.suits(code, board, evidence, pair) { ways.has(code.differences(pair) & seen) }
  } by {
    solver.solutions_are_possible(code, board, evidence, pair)
  }

  prove every way in ways {
    any code: Code {
      solver.suits(code, board, evidence, pair) and way == (code.differences(pair) & seen)
    }
  } by {
    if sets.first_where(set => (set & seen) == way) is some(set) {
      solver.possibilities_are_real(board, evidence, pair, set, 0)
    }
  }

  ways
}

// Says where the differences could be, and leads into the conclusion.
fn where_they_differ(ways: [Windows]) -> Text {
  claim if ways.size > 3 { result.contains("there are {ways.size} ways") }
  claim if ways.size <= 3 and ways != [0] {
    every way in ways { result.contains(letters(way)) }
  }

  listed = ways.map(letters).join(", or ")
  match ways {
    [0] => "So"
    [_] => "Given your table, that can only mean {listed}. So"
    [_, _] => "Given your table, that can only mean {listed}. Either way,"
    [_, _, _] => "Given your table, that can only mean {listed}. In each case,"
    else => "Given your table, there are {ways.size} ways to place them. In each case,"
  }
}
