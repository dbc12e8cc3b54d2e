// A hint counts once for as long as its puzzle's table doesn't change.
import test_tabs { BrowserTab, css, open_tab, wait }
import ./address { Address }
import ./pages { blind, finish, guide_text, open_puzzle, remark, set_blinds, shown_table }
import ./random_play { TwoTabs }
import ./stored { miss_steps, open_with_entry, saved_hints }

with test_tabs

test "a hint is counted once however far it's followed, and the count outlasts starting over" {
  tab = open_tab("/")
  for _ in 0..4 { tab.click(css(".hint")) }
  tab.click("Start over")
  tab.click("Hint")
  tab.click("Which blind?")
  tab.reload()
  expect finish(tab) == "with 2 hints"
}

test "a hint that points out a wrong blind is counted too" {
  tab = open_tab("/")
  set_blinds(tab, ["....", "....", "^..."])
  for label in ["Hint", "Which blind?", "Clear it"] { tab.click(label) }
  expect finish(tab) == "with 1 hint"
}

test "a hint that's asked for again after Escape, a reload or another puzzle counts once" {
  tab = open_tab("/")
  tab.click("Hint")
  tab.press("escape")
  tab.click("Hint")
  tab.reload()
  tab.click("Hint")
  open_puzzle(tab, 2)
  open_puzzle(tab, 1)
  tab.click("Hint")
  expect finish(tab) == "with 1 hint"
}

test "a hint counts again after a change, even if the table has been brought back" {
  tab = open_tab("/")
  tab.click("Hint")
  tab.click(blind(:tea, 'A'))
  tab.click(each("Undo", "Start over"))
  tab.click("Hint")
  expect finish(tab) == "with 2 hints"
}

test "a given blind, a picked remark, a peek and a second tab don't make a hint count again" {
  tab = open_tab("/")
  tab.click("Hint")
  tab.click("Put the hint away")
  tab.click(blind(:well, 'A'))
  tab.press_in(blind(:well, 'B'), "backspace")
  tab.click(remark(1, 1))
  tab.click("Peek from Dr. Rao's doorstep")
  tab.click("Hint")
  other = open_tab("/?street=blossom&code=1")
  other.click("Hint")
  expect finish(each(tab, other)) == "with 1 hint"
}

test "a hint about a wrong blind counts once, and clearing the blind is a change" {
  tab = open_tab("/")
  tab.click(blind(:shopping, 'A'))
  tab.click("Hint")
  tab.press("escape")
  for label in ["Hint", "Which blind?", "Clear it", "Hint"] { tab.click(label) }
  expect guide_text(tab).starts_with("Ask Mr. Okafor")
  expect finish(tab) == "with 2 hints"
}

test "a save from before `is_hinted` keeps its table and its count, and its next hint counts" {
  (saved, expected) = each((2, "with 3 hints"), (65535, "with 65,536 hints"))
  entry = `{"rows":["^...","^v..","..v.","..v.","^v.^"],"hints":COUNT,"was_solved":false}`
  tab = open_with_entry(entry.replace("COUNT", "{saved}"))
  expect shown_table(tab)[1] == "^v.."
  tab.click("Hint")
  tab.press("escape")
  tab.click("Hint")
  expect finish(tab) == expected
}

test "a tab that missed a change and its undoing gives a new hint, which counts" {
  tab = open_tab("/")
  tab.click("Hint")
  miss_steps(tab, [blind(:tea, 'A'), "Undo"])
  tab.press("h")
  expect guide_text(tab).starts_with("Ask Mr. Okafor")
  expect finish(tab) == "with 2 hints"
}

test "starting over isn't a change if another tab has already done it" {
  tab = open_tab("/")
  tab.click(blind(:tea, 'A'))
  miss_steps(tab, ["Start over", "Hint"])
  tab.click("Start over")
  tab.click("Hint")
  expect finish(tab) == "with 1 hint"
}

test "when nothing can be saved, a hint can still be followed to its end, and counts once" {
  tab = open_tab("/")
  tab.set_storage_full(true)
  for label in ["Hint", "Put the hint away", "Hint", "Which blind?", "Why?", "Raise it"] {
    tab.click(label)
    wait(1s)
  }

  expect finish(tab) == "with 1 hint"
}

type Move = ask | put_away | press | press_given | look_around | tool(Text) | reload | other_puzzle

const moves: List<Move> = [
  :ask, :ask, :ask, :ask, :ask, :ask, :put_away, :put_away, :press, :press_given, :look_around,
  :tool("Undo"), :tool("Undo"), :tool("Redo"), :tool("Start over"), :reload, :other_puzzle,
]

fn puzzle_in(tab: BrowserTab) -> Int {
  if tab.address().ends_with("code=1") { 1 } else { 2 }
}

fn make_move(tab: BrowserTab, move: Move) {
  match move {
    :ask => tab.press("h")
    :put_away => tab.press("escape")
    :press => tab.click(blind(:cat, 'D'))
    :press_given => tab.click(css("tbody tr:first-child .blind[aria-disabled=true]"))
    :look_around => {
      tab.click(remark(1, 1))
      tab.press("p")
    }
    :tool(label) => if tab.is_enabled(label) { tab.click(label) }
    :reload => tab.reload()
    :other_puzzle => open_puzzle(tab, 3 - puzzle_in(tab))
  }
}

// The model goes only by what a player sees: whether the table changed, and whether they asked.
test "in two tabs and two puzzles, just the first hint since each change is counted" {
  set_time_limit(120s)
  var play = TwoTabs("/", each(0..4), 2)
  var counts = [0, 0], has_asked = [false, false]
  for _ in 0..70 {
    (tab, move) = play.next_move(moves)
    (puzzle, before) = (puzzle_in(tab) - 1, shown_table(tab))
    make_move(tab, move)
    wait(1s)

    if move != :other_puzzle and shown_table(tab) != before {
      has_asked[puzzle] = false
    } else if move == :ask and not has_asked[puzzle] {
      has_asked[puzzle] = true
      counts[puzzle] += 1
    }

    expect [1, 2].map(number => saved_hints(tab, Address { street: :blossom, number })) == counts
  }
}
