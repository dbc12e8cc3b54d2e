// Notes beside the hints, Undo, the saves and other tabs.
import test_tabs { BrowserTab, css, open_tab, wait }
import ./address
import ./pages {
  blind, compared_rows, fill_in_button, finish, first_givens, note, open_pair, open_puzzle,
  pair_button, place, shown_places, shown_table,
}
import ./random_play { Stacks, TwoTabs }
import ./stored { miss_steps, open_with_entry, open_with_save, saved_hints }

with test_tabs

test "changing only notes neither puts a hint away nor makes the next one count" {
  tab = open_tab("/")
  tab.click("Hint")
  tab.click("Which blind?")
  expect compared_rows(tab) == ["All is well", "Come for tea"]
  for (step, expected) in [
    (place('A'), "match"), ("Start over", ""), ("Undo", "match"), ("Redo", ""), ("Undo", "match"),
  ] {
    tab.click(step)
    expect shown_places(tab)[0] == expected and tab.is_visible("Why?")
  }

  tab.reload()
  open_pair(tab, :well, :tea)
  expect shown_places(tab)[0] == "match"
  tab.click("Hint")
  expect finish(tab) == "with 1 hint"
}

test "an old save opens with no notes, and each puzzle's notes are its own, in every tab" {
  tab = open_with_entry(
    `{"rows":["^...","^v..","..v.","..v.","^v.^"],"hints":2,"was_solved":false,"is_hinted":false}`
  )
  expect shown_table(tab)[1] == "^v.." and tab.count(css(".flag")) == 0

  open_puzzle(tab, 2)
  note(tab, :tea, :cat, "=...")
  tab.press("c")
  expect tab.is_visible("Blossom Close, No. 2, begun")
  tab.press("escape")

  other = open_tab("/?street=blossom&code=2")
  note(other, :tea, :cat, "...x")
  wait(1s)
  for one in [tab, other] {
    expect one.count(css(".is-noted, .is-clashing")) == 2
    expect shown_places(one)[0].ends_with("match") and shown_places(one)[3].ends_with("differ")
  }

  open_puzzle(tab, 1)
  expect shown_table(tab)[1] == "^v.." and tab.count(css(".flag")) == 0
  expect finish(tab) == "with 2 hints"
}

// A round trip would still pass if the order of the pairs or the symbols changed.
test "notes that are already in someone's browser read as they did" {
  tab = open_with_save(
    `{"entries":{"blossom-1":{"notes":["=...","....","....","....","....","....","....","...x","....","..=."]}}}`
  )
  open_pair(tab, :shopping, :cat)
  expect shown_places(tab) == ["", "", "(match)", "differ"] and tab.count(css(".flag")) == 3
}

test "a tab that fell behind keeps the other's notes, and its own hint" {
  tab = open_tab("/")
  tab.click("Hint")
  open_pair(tab, :well, :tea)
  miss_steps(tab, [pair_button(:well, :tea), place('A')])
  tab.click(place('B'))
  expect shown_places(tab) == ["match", "match", "", ""] and tab.is_visible("Which blind?")
  tab.click("Undo")
  expect shown_places(tab) == ["match", "", "", ""] and tab.is_disabled("Undo")
}

test "a tab that fell behind doesn't fill in from a note that has gone" {
  tab = open_tab("/")
  note(tab, :well, :tea, "=...")
  miss_steps(tab, ["Start over"])
  tab.click(fill_in_button)
  expect shown_table(tab) == first_givens and shown_places(tab)[0] == ""
}

test "notes that couldn't be saved stay, and can be undone" {
  tab = open_tab("/")
  tab.set_storage_full(true)
  note(tab, :well, :tea, "=x=.")
  tab.click("Undo")
  wait(1s)
  expect shown_places(tab) == ["match", "differ", "", ""]
}

// All the moves are at window A of well and tea, where well's blind is given as raised. So the note
// says what tea's has to be. Each counts presses: 1 is raised or match, and 2 lowered or differ.
data Spot { blind: Int = 0, note: Int = 0 }

type Move = press_blind | press_place | press_fill | undo | redo | start_over | ask

const moves: List<Move> = [
  :press_blind, :press_place, :press_place, :press_fill, :press_fill, :undo, :undo, :redo,
  :start_over, :ask, :ask,
]

data Player { stacks: Stacks<Spot> = Stacks {}, has_hint: Bool = false }

fn Spot.shown(self) -> Text {
  words = ["", "match", "differ"]
  if @note == 0 {
    return if @blind == 0 { "" } else { "({words[@blind]})" }
  }

  if @blind == 0 or @blind == @note { words[@note] } else { "!{words[@note]}" }
}

fn Player.make_move(edit self, tab: BrowserTab, move: Move, edit spot: Spot) {
  was = spot
  match move {
    :press_blind => {
      tab.click(blind(:tea, 'A'))
      spot.blind = (spot.blind + 1) % 3
    }
    :press_place => {
      tab.click(place('A'))
      spot.note = (spot.note + 1) % 3
    }
    :press_fill => {
      tab.press_in(fill_in_button, "enter")
      if spot.blind == 0 { spot.blind = spot.note }
    }
    :start_over => if spot != Spot {} {
      tab.click("Start over")
      spot = Spot {}
    }
    :undo => @stacks.undo(tab, edit spot)
    :redo => @stacks.redo(tab, edit spot)
    :ask => if not @has_hint {
      tab.click("Hint")
      @has_hint = true
    }
  }

  if spot != was and move is not :undo | :redo { @stacks.record(was) }
}

test "two tabs agree with a plain model of a blind, a note, the steps and the hints" {
  set_time_limit(120s)
  var play = TwoTabs("/", each(0..3), 5), players = [Player {}, Player {}]
  for tab in play.tabs { open_pair(tab, :well, :tea) }
  var spot = Spot {}, hints = 0, is_counted = false
  for _ in 0..60 {
    (played_in, move) = play.next_move(moves)
    (turn, was) = (play.turn, spot)
    players[turn].make_move(played_in, move, edit spot)
    wait(1s)

    if spot != was {
      players[1 - turn] = Player { has_hint: players[1 - turn].has_hint }
    }

    if spot.blind != was.blind {
      for edit player in players { player.has_hint = false }
      is_counted = false
    } else if move == :ask and not is_counted {
      is_counted = true
      hints += 1
    }

    for index, tab in play.tabs {
      expect pages.drawn_mark(tab, "#blind-tea-0") == [".", "^", "v"][spot.blind]
      expect shown_places(tab)[0] == spot.shown()
      expect tab.is_visible("Which blind?") == players[index].has_hint
      players[index].stacks.expect_buttons(tab)
      expect tab.is_disabled(fill_in_button) == (spot.note == 0 or spot.blind != 0)
    }

    expect saved_hints(played_in, address.first) == hints
  }
}
