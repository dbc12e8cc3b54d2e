// Undo, and other tabs on the same puzzle.
import test_tabs { BrowserTab, open_tab, wait }
import ./pages { blind, first_givens, guide_text, set_blinds, shown_table }
import ./random_play { Stacks, TwoTabs }
import ./stored { miss_steps }

with test_tabs

test "undo and redo go a blind at a time, and starting over can be undone" {
  tab = open_tab("/")
  expect tab.is_disabled("Undo") and tab.is_disabled("Start over")
  set_blinds(tab, [".v.^"])
  tab.click("Start over")
  expect shown_table(tab) == first_givens
  tab.click("Undo")
  tab.click("Undo")
  expect shown_table(tab)[0] == "^v.."
  tab.click("Redo")
  tab.reload()
  expect shown_table(tab)[0] == "^v.^"
}

test "undoing puts away a hint that leaned on the blind" {
  tab = open_tab("/")
  set_blinds(tab, [".v.."])
  tab.click("Hint")
  tab.click("Undo")
  expect tab.is_visible("Hint")
}

test "two tabs share a table, and neither can undo the other's work" {
  (one, other) = (open_tab("/"), open_tab("/"))
  one.click(blind(:well, 'B'))
  wait(1s)
  other.click(blind(:well, 'C'))
  wait(1s)
  one.click("Hint")
  wait(1s)
  expect shown_table(one)[0] == "^^^." and shown_table(other)[0] == "^^^."
  expect one.is_disabled("Undo") and other.is_enabled("Undo")
}

test "tabs that take turns with no pause lose no blind, on one puzzle or on two" {
  (one, other, elsewhere) = (open_tab("/"), open_tab("/"), open_tab("/?street=juniper&code=1"))
  one.click(blind(:well, 'B'))
  elsewhere.click(blind(:tea, 'G'))
  other.click(blind(:well, 'C'))
  one.click(blind(:well, 'D'))
  elsewhere.click(blind(:tea, 'A'))
  for tab in [one, other, elsewhere] { tab.reload() }
  expect shown_table(one)[0] == "^^^^" and shown_table(other)[0] == "^^^^"
  expect shown_table(elsewhere)[1] == "^.....^"
}

// Where well B is raised, these steps lower it and finish the row, as ^vv^.
fn finishing_the_row() -> List<Text> { ['B', 'C', 'C', 'D'].map(letter => blind(:well, letter)) }

fn tab_that_fell_behind() -> BrowserTab {
  tab = open_tab("/")
  tab.click(blind(:well, 'B'))
  miss_steps(tab, finishing_the_row())
  tab
}

test "a tab that fell behind doesn't erase the other's work with its next blind" {
  tab = tab_that_fell_behind()
  tab.click(blind(:tea, 'A'))
  tab.reload()
  expect shown_table(tab)[..2] == ["^vv^", "^v.."]
}

test "a tab that fell behind can't undo the other's work, or give a hint about its own old table" {
  tab = tab_that_fell_behind()
  pressed = each("Undo", "Hint")
  tab.click(pressed)
  wait(1s)
  expect shown_table(tab)[0] == "^vv^"
  expect guide_text(tab)
    .starts_with(if pressed == "Hint" { "You needn't ask" } else { "10 blinds to go." })
}

test "a tab that fell behind can't redo over the other's work" {
  tab = open_tab("/")
  set_blinds(tab, [".^^."])
  tab.click("Undo")
  miss_steps(tab, finishing_the_row())
  tab.click("Redo")
  expect shown_table(tab)[0] == "^vv^"
}

test "if a tab that fell behind starts over, undoing that brings back the other's work" {
  tab = tab_that_fell_behind()
  tab.click("Start over")
  expect shown_table(tab) == first_givens
  tab.click("Undo")
  expect shown_table(tab)[0] == "^vv^"
}

// With only the first row's three open blinds, steps often meet at the same one.
type Column = Int where 1 <= it <= 3
type Move = press(Column) | undo | redo | start_over | reload

const moves: List<Move> = [
  :press(1), :press(1), :press(2), :press(2), :press(3), :undo, :undo, :undo, :redo, :redo,
  :start_over, :reload,
]

fn pressed(row: Str, column: Column) -> Text {
  next = match row[column] {
    '.' => "^"
    '^' => "v"
    else => "."
  }

  "{row.first_bytes(column)}{next}{row.bytes[column + 1..].utf8_lossy()}"
}

// A hint is showing before each move, so the session's claim about hints is tried after each.
test "two tabs agree with a plain row and two stacks" {
  set_time_limit(120s)
  var play = TwoTabs("/", each(0..4), 6)
  var row = "^...", stacks = [Stacks<Text> {}, Stacks<Text> {}]
  for _ in 0..50 {
    for tab in play.tabs {
      if tab.is_visible("Hint") { tab.click("Hint") }
    }

    (tab, move) = play.next_move(moves)
    was = row
    match move {
      :press(column) => {
        tab.click(blind(:well, Char(u8('A' + column))))
        row = pressed(row, column)
      }
      :undo => stacks[play.turn].undo(tab, edit row)
      :redo => stacks[play.turn].redo(tab, edit row)
      :start_over => if row != "^..." {
        tab.click("Start over")
        row = "^..."
      }
      :reload => {
        tab.reload()
        stacks[play.turn] = Stacks {}
      }
    }

    if row != was {
      if move is not :undo | :redo { stacks[play.turn].record(was) }
      stacks[1 - play.turn] = Stacks {}
    }

    wait(1s)
    for index, one in play.tabs {
      expect shown_table(one) == [row] + first_givens[1..]
      expect one.is_visible("Hint") == (row != was or (move == :reload and index == play.turn))
      stacks[index].expect_buttons(one)
    }
  }
}
