// Finds the fewest neighbors whose remarks force another blind.
import ./board { Board }
import ./remarks { Remark, Speaker }
import ./solver { Step }

// A group has one bit for each neighbor.
pub type Group = Int where 0 <= it < 1 << remarks.max_neighbors

pub fn is_in(group: Group, speaker: Speaker) -> Bool { ((group >> speaker) & 1) == 1 }

pub fn said_by(group: Group, all: [Remark]) -> List<Remark> {
  all.filter(remark => is_in(group, remark.speaker))
}

// What a group says about `step.pair` forces `step.blind`. The group is empty if it's enough to
// know that no two messages are the same.
pub data Lead { group: Group, step: Step }

pub fn Lead.size(self) -> Int { @group.count_ones() }

// Returns the remarks that the player has to put together.
pub fn Lead.evidence(self, all: [Remark]) -> List<Remark> {
  said_by(@group, all).filter(remark => remark.pair == @step.pair)
}

pub fn find_lead(board: Board, all: [Remark]) -> Lead? {
  // The neighbors who are named are enough, whatever the others say.
  claim if result is some(lead) { solver.is_sound(lead.step, board, said_by(lead.group, all)) }

  // No smaller group gets the solver any further, at any blind.
  claim every group: Group {
    if result is none or group.count_ones() < (result?.size() else 0) {
      solver.is_stuck(board, said_by(group, all))
    }
  }

  claim if result is none { solver.is_stuck(board, all) }

  prove said_by(0b11111, all) == all
  for size in 0..=remarks.max_neighbors {
    for group in 0..1 << remarks.max_neighbors {
      if group.count_ones() != size { continue }
      if solver.next_step(board, said_by(group, all)) is some(step) { return Lead { group, step } }
    }
  }

  none
}

// Lists the leads that someone would get by asking for a hint at every turn.
pub fn walk_through(start: Board, all: [Remark]) -> List<Lead> {
  var reached = start, leads = List<Lead>()
  while find_lead(reached, all) is some(lead) {
    reached.set(lead.step.blind, board.mark_for(lead.step.is_raised))
    leads.push(lead)
  }

  leads
}
