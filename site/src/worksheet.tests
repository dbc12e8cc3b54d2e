// Undo, and other tabs on the same puzzle.
import test_tabs { BrowserTab, open_tab, wait }
import ./pages { blind, first_givens, guide_text, set_blinds, shown_table }
import ./stored { miss_steps }

with test_tabs

test "undo and redo go a blind at a time, and starting over can be undone" {
  tab = open_tab("/")
  expect tab.is_disabled("Undo") and tab.is_disabled("Start over")
  set_blinds(tab, [".v.^"])
  tab.click("Start over")
  expect shown_table(tab) == first_givens
  tab.click("Undo")
  tab.click("Undo")
  expect shown_table(tab)[0] == "^v.."
  tab.click("Redo")
  tab.reload()
  expect shown_table(tab)[0] == "^v.^"
}

test "undoing puts away a hint that leaned on the blind" {
  tab = open_tab("/")
  set_blinds(tab, [".v.."])
  tab.click("Hint")
  tab.click("Undo")
  expect tab.is_visible("Hint")
}

test "two tabs share a table, and neither can undo the other's work" {
  (one, other) = (open_tab("/"), open_tab("/"))
  one.click(blind(:well, 'B'))
  wait(1s)
  other.click(blind(:well, 'C'))
  wait(1s)
  one.click("Hint")
  wait(1s)
  expect shown_table(one)[0] == "^^^." and shown_table(other)[0] == "^^^."
  expect one.is_disabled("Undo") and other.is_enabled("Undo")
}

test "tabs that take turns with no pause lose no blind, on one puzzle or on two" {
  (one, other, elsewhere) = (open_tab("/"), open_tab("/"), open_tab("/?street=juniper&code=1"))
  one.click(blind(:well, 'B'))
  elsewhere.click(blind(:tea, 'G'))
  other.click(blind(:well, 'C'))
  one.click(blind(:well, 'D'))
  elsewhere.click(blind(:tea, 'A'))
  for tab in [one, other, elsewhere] { tab.reload() }
  expect shown_table(one)[0] == "^^^^" and shown_table(other)[0] == "^^^^"
  expect shown_table(elsewhere)[1] == "^.....^"
}

// Where well B is raised, these steps lower it and finish the row, as ^vv^.
fn finishing_the_row() -> List<Text> { ['B', 'C', 'C', 'D'].map(letter => blind(:well, letter)) }

fn tab_that_fell_behind() -> BrowserTab {
  tab = open_tab("/")
  tab.click(blind(:well, 'B'))
  miss_steps(tab, finishing_the_row())
  tab
}

test "a tab that fell behind doesn't erase the other's work with its next blind" {
  tab = tab_that_fell_behind()
  tab.click(blind(:tea, 'A'))
  tab.reload()
  expect shown_table(tab)[..2] == ["^vv^", "^v.."]
}

test "a tab that fell behind can't undo the other's work, or give a hint about its own old table" {
  tab = tab_that_fell_behind()
  pressed = each("Undo", "Hint")
  tab.click(pressed)
  wait(1s)
  expect shown_table(tab)[0] == "^vv^"
  expect guide_text(tab)
    .starts_with(if pressed == "Hint" { "You needn't ask" } else { "10 blinds to go." })
}

test "a tab that fell behind can't redo over the other's work" {
  tab = open_tab("/")
  set_blinds(tab, [".^^."])
  tab.click("Undo")
  miss_steps(tab, finishing_the_row())
  tab.click("Redo")
  expect shown_table(tab)[0] == "^vv^"
}

test "if a tab that fell behind starts over, undoing that brings back the other's work" {
  tab = tab_that_fell_behind()
  tab.click("Start over")
  expect shown_table(tab) == first_givens
  tab.click("Undo")
  expect shown_table(tab)[0] == "^vv^"
}
