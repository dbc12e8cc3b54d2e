// Finds the fewest neighbors whose remarks force another blind.
import ./board { Board }
import ./code { Code, Pair }
import ./remarks { Remark, Speaker }
import ./solver { Step }

// A group has one bit for each neighbor.
pub type Group = Int where 0 <= it < 1 << remarks.max_neighbors

const everyone: Group = (1 << remarks.max_neighbors) - 1

pub fn is_in(group: Group, speaker: Speaker) -> Bool { ((group >> speaker) & 1) == 1 }

pub fn said_by(group: Group, all: [Remark]) -> List<Remark> {
  all.filter(remark => is_in(group, remark.speaker))
}

// What a group says about `step.pair` forces `step.blind`. The group is empty if it's enough to
// know that no two messages are the same.
pub data Lead { group: Group, step: Step }

pub fn Lead.size(self) -> Int { @group.count_ones() }

// Returns the remarks that the player has to put together. A hint names the speaker of each.
pub fn Lead.evidence(self, all: [Remark]) -> List<Remark> {
  claim every remark: Remark {
    result.has(remark)
      == (all.has(remark) and is_in(@group, remark.speaker) and remark.pair == @step.pair)
  }

  claim if remarks.has_no_repeats(all) { result.all_distinct(remark => remark.speaker) }

  said_by(@group, all).filter(remark => remark.pair == @step.pair)
}

pub fn find_lead(board: Board, all: [Remark]) -> Lead? {
  // The neighbors who are named are enough, whatever the others say.
  claim if result is some(lead) { solver.is_sound(lead.step, board, said_by(lead.group, all)) }

  // No smaller group gets the solver any further, at any blind.
  claim every group: Group {
    if result is none or group.count_ones() < (result?.size() else 0) {
      solver.is_stuck(board, said_by(group, all))
    }
  }

  claim if result is none { solver.is_stuck(board, all) }

  prove said_by(everyone, all) == all
  for size in 0..=remarks.max_neighbors {
    invariant every tried: Group {
      tried.count_ones() >= size or solver.is_stuck(board, said_by(tried, all))
    }

    for group in 0..1 << remarks.max_neighbors {
      invariant every tried: Group {
        tried.count_ones() != size or tried >= group or solver.is_stuck(board, said_by(tried, all))
      }

      if group.count_ones() != size { continue }
      if solver.next_step(board, said_by(group, all)) is some(step) { return Lead { group, step } }
    }
  }

  none
}

// Returns a lead about this pair, if there's one that needs no more neighbors. Otherwise it returns
// the lead as it is.
pub fn Lead.favoring(self, pair: Pair, board: Board, all: [Remark]) -> Lead {
  claim result.size() == @size()
  claim result == self
    or (result.step.pair == pair
      and solver.is_sound(result.step, board, said_by(result.group, all)))

  // The pair is passed over only if no group of this size gets anywhere with it.
  claim every group: Group {
    if result.step.pair != pair and group.count_ones() == @size() {
      solver.is_stuck_on(pair, board, said_by(group, all))
    }
  }

  for group in 0..1 << remarks.max_neighbors {
    if group.count_ones() != @size() { continue }
    if solver.compare(board, said_by(group, all), pair) is some(step) {
      return Lead { group, step }
    }
  }

  self
}

// Lists the leads that someone would get by asking for a hint at every turn.
pub fn walk_through(start: Board, all: [Remark]) -> List<Lead> {
  var reached = start, leads = List<Lead>()
  while find_lead(reached, all) is some(lead) {
    reached.set(lead.step.blind, lead.step.mark())
    leads.push(lead)
  }

  leads
}

// Counts the neighbors who made these remarks.
spec fn voices(heard: [Remark]) -> Int {
  var count = 0
  for speaker in 0..remarks.max_neighbors {
    if heard.any(remark => remark.speaker == speaker) { count += 1 }
  }

  count
}

// Whether a step follows from the quoted remarks, and no step at all follows from fewer neighbors.
// This doesn't depend on how a group is kept, or on how the solver reasons.
pub spec fn are_fewest_for(step: Step, quoted: [Remark], board: Board, all: [Remark]) -> Bool {
  (every remark in quoted { all.has(remark) and remark.pair == step.pair })
    and quoted.all_distinct(remark => remark.speaker)
    and solver.follows(step, board, quoted)
    and every heard: List<Remark> {
      if heard.all(remark => all.has(remark)) and voices(heard) < voices(quoted) {
        every other: Step { not solver.follows(other, board, heard) }
      }
    }
}

// The claims of `find_lead` and `favoring` are about a group. This carries them over to the remarks
// that are quoted.
pub proof fn evidence_is_fewest(lead: Lead, board: Board, all: [Remark], answer: Code) {
  require find_lead(board, all)?.size() == lead.size()
  require solver.is_sound(lead.step, board, said_by(lead.group, all))
  require remarks.has_no_repeats(all) and solver.is_solution(answer, board, all)
  claim are_fewest_for(lead.step, lead.evidence(all), board, all)

  spec quoted = lead.evidence(all)
  prove every code: Code {
    if solver.suits(code, board, quoted, lead.step.pair) {
      solver.suits(code, board, said_by(lead.group, all), lead.step.pair)
    }
  }

  group_has_its_voices(lead.group, quoted)
  prove every heard: List<Remark> {
    if heard.all(remark => all.has(remark)) and voices(heard) < voices(quoted) {
      every other: Step { not solver.follows(other, board, heard) }
    }
  } by {
    spec group = group_of(heard)
    prove solver.is_stuck(board, said_by(group, all))
    solver.nothing_follows_from_less(board, said_by(group, all), heard, answer)
  }
}

// Whether a hint could be about this pair, and still name as few neighbors as any hint could.
pub spec fn has_lead(pair: Pair, board: Board, all: [Remark]) -> Bool {
  any step: Step {
    any quoted: List<Remark> {
      step.pair == pair and are_fewest_for(step, quoted, board, all)
    }
  }
}

pub proof fn favoring_misses_nothing(
  usual: Lead,
  pair: Pair,
  board: Board,
  all: [Remark],
  answer: Code,
) {
  require find_lead(board, all) == usual
  require remarks.has_no_repeats(all) and solver.is_solution(answer, board, all)
  claim if has_lead(pair, board, all) { usual.favoring(pair, board, all).step.pair == pair }

  if usual.favoring(pair, board, all).step.pair == pair { return }
  evidence_is_fewest(usual, board, all, answer)
  group_has_its_voices(usual.group, usual.evidence(all))
  prove every step: Step {
    every quoted: List<Remark> {
      step.pair != pair or not are_fewest_for(step, quoted, board, all)
    }
  } by {
    if step.pair == pair and are_fewest_for(step, quoted, board, all) {
      prove voices(quoted) <= voices(usual.evidence(all))
      spec group = group_of(quoted)
      prove solver.is_stuck_on(pair, board, said_by(group, all))
      solver.nothing_follows_from_less(board, said_by(group, all), quoted, answer)
    }
  }
}

proof fn group_has_its_voices(group: Group, heard: [Remark]) {
  require every remark in heard { is_in(group, remark.speaker) }
  claim voices(heard) <= group.count_ones()

  prove group.count_ones()
    == (group & 1)
      + ((group >> 1) & 1)
      + ((group >> 2) & 1)
      + ((group >> 3) & 1)
      + ((group >> 4) & 1) by bits
}

spec fn group_of(heard: [Remark]) -> Group {
  claim result.count_ones() == voices(heard)
  claim every remark in heard { is_in(result, remark.speaker) }

  var group = 0
  for speaker in 0..remarks.max_neighbors {
    if heard.any(remark => remark.speaker == speaker) { group += 1 << speaker }
  }

  group
}
