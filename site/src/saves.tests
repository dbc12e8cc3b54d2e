import test_tabs { css, open_tab, wait }
import ./pages { first_givens, set_blinds, shown_table }
import ./stored { open_with_save, save_key }

with test_tabs

test "the table is still there after a reload" {
  tab = open_tab("/")
  set_blinds(tab, [".v.^", "^..."])
  tab.reload()
  expect shown_table(tab) == ["^v.^", "^v..", "..v.", "..v.", "^v.^"]
}

// A round trip would still pass if the keys or the symbols changed, and people's tables wouldn't.
test "a notebook that's already in someone's browser reads as it did" {
  tab = open_with_save(
    `{"entries":{"juniper-1":{"rows":[".v.^^.^","^v....^",".....^.","...v^..","v.^..v."],"hints":3,"was_solved":false},"maple-25":{"rows":[],"hints":0,"was_solved":true}},"latest":{"street":"juniper","number":1}}`
  )
  expect tab.address() == "/?street=juniper&code=1" and shown_table(tab)[1] == "^v....^"
  tab.click("Juniper Circle, No. 1")
  expect tab.name_of(css(".codes .is-solved")) == "Maple Crescent, No. 25, solved"
  expect tab.texts(css(".street .solved"))
    == ["0 of 25 solved", "0 of 25 solved", "1 of 25 solved", "0 of 25 solved"]
}

test "a save that can't be read opens as new, and its text is kept at the next save" {
  cut_short = `{"entries":{"blossom-1":{"rows":["^v`
  tab = open_with_save(cut_short)
  expect shown_table(tab) == first_givens and tab.stored(:local, save_key) == cut_short

  set_blinds(tab, [".v.."])
  tab.reload()
  expect shown_table(tab)[0] == "^v.." and tab.stored(:local, "window-blinds.unread") == cut_short
}

test "blinds that couldn't be saved stay in the table, and can be undone" {
  tab = open_tab("/")
  was_ever_saved = each(true, false)
  tab.set_storage_full(not was_ever_saved)
  set_blinds(tab, [".v.."])
  tab.set_storage_full(true)
  set_blinds(tab, ["..v^", "^..."])
  tab.click("Undo")
  wait(1s)
  expect shown_table(tab)[..2] == ["^vv^", ".v.."]
}

test "the puzzle can be played when nothing can be read or saved" {
  tab = open_tab("/")
  tab.store(:local, save_key, "\{\"entries\": 7")
  tab.reload()
  tab.set_storage_full(true)
  set_blinds(tab, [".v.^"])
  tab.click("Hint")
  wait(1s)
  expect shown_table(tab)[0] == "^v.^" and tab.is_visible("Which blind?")
}
