// Helpers for the tests that play at random in two tabs, each beside a plain model of its own.
import random { Rng }
import test_tabs { BrowserTab, open_tab }

// `turn` says which tab is being played in. It changes about once in `turn_length` moves.
pub data TwoTabs { tabs: List<BrowserTab>, rng: Rng, turn_length: Int, turn: Int = 0 }

pub fn TwoTabs.new(address: Str, seed: Int, turn_length: Int) -> TwoTabs {
  TwoTabs { tabs: [open_tab(address), open_tab(address)], rng: random.new(seed), turn_length }
}

// Picks a move, and the tab to make it in. A move that's listed more often is likelier.
pub fn TwoTabs.next_move<Move: Copy>(edit self, moves: [Move]) -> (BrowserTab, Move) {
  if @rng.below(@turn_length) == 0 { @turn = 1 - @turn }
  (@tabs[@turn], moves[@rng.below(moves.size)])
}

// A plain model of one tab's Undo and Redo, as two stacks.
pub data Stacks<State> { before: List<State> = [], after: List<State> = [] }

pub fn Stacks.record(edit self, take was: State) {
  @before.push(was)
  @after.clear()
}

// These two press the button, unless the model says that it's off.
pub fn Stacks.undo(edit self, tab: BrowserTab, edit state: State) {
  earlier = @before.pop() else return
  tab.click("Undo")
  @after.push(replace(edit state, earlier))
}

pub fn Stacks.redo(edit self, tab: BrowserTab, edit state: State) {
  later = @after.pop() else return
  tab.click("Redo")
  @before.push(replace(edit state, later))
}

pub fn Stacks.expect_buttons(self, tab: BrowserTab) {
  expect tab.is_disabled("Undo") == @before.is_empty()
  expect tab.is_disabled("Redo") == @after.is_empty()
}
