import random
import test_tabs { css, open_tab, wait }
import ./pages {
  blind, cells_with, first_givens, remark, set_blinds, shown_table,
}

with test_tabs

// With only the first row's three open blinds, steps often meet at the same one.
type Column = Int where 1 <= it <= 3
type Move = press(Column) | press_elsewhere(Column) | undo | redo | start_over | reload

const moves: List<Move> = [
  :press(1), :press(2), :press(3), :press_elsewhere(1), :press_elsewhere(2), :undo, :undo, :undo,
  :redo, :redo, :start_over, :reload,
]

fn pressed(row: Str, column: Column) -> Text {
  next = match row[column] {
    '.' => "^"
    '^' => "v"
    else => "."
  }

  "{row.first_bytes(column)}{next}{row.bytes[column + 1..].utf8_lossy()}"
}

// A hint is showing before each move, so the session's claim about hints is tried after each.
test "two tabs agree with a plain row and two stacks" {
  set_time_limit(120s)
  (tab, other) = (open_tab("/"), open_tab("/"))
  var rng = random.new(each(0..4))
  var row = "^...", before = List<Text>(), after = List<Text>()
  for _ in 0..50 {
    move = moves[rng.below(moves.size)]
    if tab.is_visible("Hint") { tab.click("Hint") }
    was = row
    match move {
      :press(column) => {
        tab.click(blind(:well, Char(u8('A' + column))))
        row = pressed(row, column)
      }
      :press_elsewhere(column) => {
        other.click(blind(:well, Char(u8('A' + column))))
        row = pressed(row, column)
      }
      :undo => if before.pop() is some(earlier) {
        tab.click("Undo")
        after.push(replace(edit row, earlier))
      }
      :redo => if after.pop() is some(later) {
        tab.click("Redo")
        before.push(replace(edit row, later))
      }
      :start_over => if row != "^..." {
        tab.click("Start over")
        row = "^..."
      }
      :reload => tab.reload()
    }

    if move is :press_elsewhere(_) | :reload { before.clear() }
    if move is :press(_) | :start_over and row != was { before.push(was) }
    if move is not :undo | :redo and (row != was or move == :reload) { after.clear() }

    wait(1s)
    expect shown_table(tab) == [row] + first_givens[1..] and shown_table(other)[0] == row
    expect tab.is_enabled("Undo") != before.is_empty()
      and tab.is_enabled("Redo") != after.is_empty()
    expect tab.is_visible("Hint") == (row != was or move == :reload)
  }
}

test "a hint clears away a peek and a picked remark, and lights up a wrong blind" {
  tab = open_tab("/")
  set_blinds(tab, ["....", "....", "^..."])
  tab.click("Peek from Miss Pym's doorstep")
  tab.click(remark(2, 1))
  tab.click("Hint")
  expect tab.count(css(".plan")) == 1 and tab.count(css(".remark.lit")) == 0
  expect cells_with(tab, "target").is_empty()
  tab.click("Which blind?")
  expect cells_with(tab, "target") == ["shopping A"]
}

test "a peek keeps its own neighbor's remark lit, and not another's" {
  tab = open_tab("/")
  tab.click(remark(1, 1))
  tab.click("Peek from Mr. Okafor's doorstep")
  expect cells_with(tab, "counted") == ["well A", "well B", "tea A", "tea B"]
  tab.click("Next door")
  expect cells_with(tab, "counted").is_empty()
}
