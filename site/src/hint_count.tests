// A hint counts once for as long as its puzzle's table doesn't change.
import json
import random
import test_tabs { BrowserTab, css, open_tab, wait }
import ./address { Address }
import ./notebook { Notebook }
import ./pages { blind, fill_in, first_answer, guide_text, remark, shown_table }

with test_tabs

// Fills in the first puzzle's answer, and returns what the guide then says of the hints.
fn finish(tab: BrowserTab) -> Text {
  fill_in(tab, first_answer)
  words = guide_text(tab)
  rest = words.strip_prefix("You've worked out the whole code, ") else panic("it's solved")
  rest.cut('.').0
}

fn open_puzzle(tab: BrowserTab, number: Int) {
  tab.press("c")
  tab.click(css(".street:first-child .codes a:nth-child({number})"))
  expect tab.address() == "/?street=blossom&code={number}"
}

test "a hint that's asked for again after Escape, a reload or another puzzle counts once" {
  tab = open_tab("/")
  tab.click("Hint")
  tab.press("escape")
  tab.click("Hint")
  tab.reload()
  tab.click("Hint")
  open_puzzle(tab, 2)
  open_puzzle(tab, 1)
  tab.click("Hint")
  expect finish(tab) == "with 1 hint"
}

type Move = ask | put_away | press | press_given | look_around | tool(Text) | reload | other_puzzle

const moves: List<Move> = [
  :ask, :ask, :ask, :ask, :ask, :ask, :put_away, :put_away, :press, :press_given, :look_around,
  :tool("Undo"), :tool("Undo"), :tool("Redo"), :tool("Start over"), :reload, :other_puzzle,
]

fn puzzle_in(tab: BrowserTab) -> Int {
  if tab.address().ends_with("code=1") { 1 } else { 2 }
}

fn make_move(tab: BrowserTab, move: Move) {
  match move {
    :ask => tab.press("h")
    :put_away => tab.press("escape")
    :press => tab.click(blind(:cat, 'D'))
    :press_given => tab.click(css("tbody tr:first-child .blind[aria-disabled=true]"))
    :look_around => {
      tab.click(remark(1, 1))
      tab.press("p")
    }
    :tool(label) => if tab.is_enabled(label) { tab.click(label) }
    :reload => tab.reload()
    :other_puzzle => open_puzzle(tab, 3 - puzzle_in(tab))
  }
}

fn saved_hints(tab: BrowserTab, number: address.Number) -> Int {
  book = json.decode<Notebook>(tab.stored(:local, "window-blinds") else "\{}")
  book.entry(Address { street: :blossom, number }).hints
}

// The model goes only by what a player sees: whether the table changed, and whether they asked.
test "in two tabs and two puzzles, just the first hint since each change is counted" {
  set_time_limit(120s)
  tabs = [open_tab("/"), open_tab("/")]
  var rng = random.new(each(0..4))
  var counts = [0, 0], has_asked = [false, false]
  for _ in 0..70 {
    (tab, move) = (tabs[rng.below(2)], moves[rng.below(moves.size)])
    (puzzle, before) = (puzzle_in(tab) - 1, shown_table(tab))
    make_move(tab, move)
    wait(1s)

    if move != :other_puzzle and shown_table(tab) != before {
      has_asked[puzzle] = false
    } else if move == :ask and not has_asked[puzzle] {
      has_asked[puzzle] = true
      counts[puzzle] += 1
    }

    expect [saved_hints(tab, 1), saved_hints(tab, 2)] == counts
  }
}
