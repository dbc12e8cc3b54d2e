import test_tabs { open_tab }
import ./pages { blind, first_givens, shown_table }

with test_tabs

test "the table starts with a few blinds, which can't be changed" {
  tab = open_tab("/")
  expect shown_table(tab) == first_givens
  tab.click("All is well, window A: raised, given")
  tab.right_click(blind(:tea, 'B'))
  tab.press_in(blind(:doctor, 'D'), "backspace")
  expect shown_table(tab) == first_givens
}

test "clicks raise, lower and clear a blind, and right clicks go the other way" {
  tab = open_tab("/")
  tab.click("Come for tea, window C: unknown")
  expect shown_table(tab)[1] == ".v^."
  tab.click("Come for tea, window C: raised")
  expect shown_table(tab)[1] == ".vv."
  tab.click("Come for tea, window C: lowered")
  expect shown_table(tab) == first_givens
  tab.right_click(blind(:tea, 'C'))
  expect shown_table(tab)[1] == ".vv."
}

test "the keys move around the table, stop at its edges, and set blinds" {
  tab = open_tab("/")
  tab.focus(blind(:well, 'A'))
  for key in ["left", "up", "right", "l", "down", "end", "right", "r", "down", "r", "backspace"] {
    tab.press(key)
  }

  expect tab.is_focused(blind(:shopping, 'D'))
  expect shown_table(tab) == ["^v..", ".v.^", "..v.", "..v.", "^v.^"]
}
