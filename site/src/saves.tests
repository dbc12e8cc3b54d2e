import test_tabs { open_tab, wait }
import ./pages { blind, fill_in, first_givens, shown_table }

with test_tabs

test "the table is still there after a reload" {
  tab = open_tab("/")
  fill_in(tab, [".v.^", "^..."])
  tab.reload()
  expect shown_table(tab) == ["^v.^", "^v..", "..v.", "..v.", "^v.^"]
}

test "undo and redo go a blind at a time, and starting over can be undone" {
  tab = open_tab("/")
  expect tab.is_disabled("Undo") and tab.is_disabled("Start over")
  fill_in(tab, [".v.^"])
  tab.click("Start over")
  expect shown_table(tab) == first_givens
  tab.click("Undo")
  tab.click("Undo")
  expect shown_table(tab)[0] == "^v.."
  tab.click("Redo")
  tab.reload()
  expect shown_table(tab)[0] == "^v.^"
}

test "undoing puts away a hint that leaned on the blind" {
  tab = open_tab("/")
  fill_in(tab, [".v.."])
  tab.click("Hint")
  tab.click("Undo")
  expect tab.is_visible("Hint")
}

test "two tabs share a table, and neither can undo the other's work" {
  (one, other) = (open_tab("/"), open_tab("/"))
  one.click(blind(:well, 'B'))
  wait(1s)
  other.click(blind(:well, 'C'))
  wait(1s)
  one.click("Hint")
  wait(1s)
  expect shown_table(one)[0] == "^^^." and shown_table(other)[0] == "^^^."
  expect one.is_disabled("Undo") and other.is_enabled("Undo")
}

test "the puzzle can be played when nothing can be read or saved" {
  tab = open_tab("/")
  tab.store(:local, "window-blinds", "\{\"entries\": 7")
  tab.reload()
  tab.set_storage_full(true)
  fill_in(tab, [".v.^"])
  tab.click("Hint")
  wait(1s)
  expect shown_table(tab)[0] == "^v.^" and tab.is_visible("Which blind?")
}
