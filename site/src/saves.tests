import test_tabs { BrowserTab, css, open_blank_tab, open_tab, wait }
import ./pages { blind, first_givens, guide_text, set_blinds, shown_table }

with test_tabs

test "the table is still there after a reload" {
  tab = open_tab("/")
  set_blinds(tab, [".v.^", "^..."])
  tab.reload()
  expect shown_table(tab) == ["^v.^", "^v..", "..v.", "..v.", "^v.^"]
}

// A round trip would still pass if the keys or the symbols changed, and people's tables wouldn't.
test "a notebook that's already in someone's browser reads as it did" {
  tab = open_blank_tab()
  tab.store(
    :local,
    "window-blinds",
    `{"entries":{"juniper-1":{"rows":[".v.^^.^","^v....^",".....^.","...v^..","v.^..v."],"hints":3,"was_solved":false},"maple-25":{"rows":[],"hints":0,"was_solved":true}},"latest":{"street":"juniper","number":1}}`,
  )
  tab.visit("/")
  expect tab.address() == "/?street=juniper&code=1" and shown_table(tab)[1] == "^v....^"
  tab.click("Juniper Circle, No. 1")
  expect tab.name_of(css(".codes .is-solved")) == "Maple Crescent, No. 25, solved"
  expect tab.texts(css(".street .solved"))
    == ["0 of 25 solved", "0 of 25 solved", "1 of 25 solved", "0 of 25 solved"]
}

test "a save that can't be read opens as new, and its text is kept at the next save" {
  cut_short = `{"entries":{"blossom-1":{"rows":["^v`
  tab = open_blank_tab()
  tab.store(:local, "window-blinds", cut_short)
  tab.visit("/")
  expect shown_table(tab) == first_givens and tab.stored(:local, "window-blinds") == cut_short

  set_blinds(tab, [".v.."])
  tab.reload()
  expect shown_table(tab)[0] == "^v.." and tab.stored(:local, "window-blinds.unread") == cut_short
}

test "undo and redo go a blind at a time, and starting over can be undone" {
  tab = open_tab("/")
  expect tab.is_disabled("Undo") and tab.is_disabled("Start over")
  set_blinds(tab, [".v.^"])
  tab.click("Start over")
  expect shown_table(tab) == first_givens
  tab.click("Undo")
  tab.click("Undo")
  expect shown_table(tab)[0] == "^v.."
  tab.click("Redo")
  tab.reload()
  expect shown_table(tab)[0] == "^v.^"
}

test "undoing puts away a hint that leaned on the blind" {
  tab = open_tab("/")
  set_blinds(tab, [".v.."])
  tab.click("Hint")
  tab.click("Undo")
  expect tab.is_visible("Hint")
}

test "two tabs share a table, and neither can undo the other's work" {
  (one, other) = (open_tab("/"), open_tab("/"))
  one.click(blind(:well, 'B'))
  wait(1s)
  other.click(blind(:well, 'C'))
  wait(1s)
  one.click("Hint")
  wait(1s)
  expect shown_table(one)[0] == "^^^." and shown_table(other)[0] == "^^^."
  expect one.is_disabled("Undo") and other.is_enabled("Undo")
}

test "tabs that take turns with no pause lose no blind, on one puzzle or on two" {
  (one, other, elsewhere) = (open_tab("/"), open_tab("/"), open_tab("/?street=juniper&code=1"))
  one.click(blind(:well, 'B'))
  elsewhere.click(blind(:tea, 'G'))
  other.click(blind(:well, 'C'))
  one.click(blind(:well, 'D'))
  elsewhere.click(blind(:tea, 'A'))
  for tab in [one, other, elsewhere] { tab.reload() }
  expect shown_table(one)[0] == "^^^^" and shown_table(other)[0] == "^^^^"
  expect shown_table(elsewhere)[1] == "^.....^"
}

// A tab that's frozen, or that Back brings out of the cache, hasn't heard what was saved meanwhile.
// This one has raised B, and misses another tab's lowering it and finishing the row.
fn miss_a_save(tab: BrowserTab) {
  saved = tab.stored(:local, "window-blinds") else panic("the blind was saved")
  tab.store(:local, "window-blinds", saved.replace("^^..", "^vv^"), is_heard: false)
}

fn tab_that_fell_behind() -> BrowserTab {
  tab = open_tab("/")
  tab.click(blind(:well, 'B'))
  miss_a_save(tab)
  tab
}

test "a tab that fell behind doesn't erase the other's work with its next blind" {
  tab = tab_that_fell_behind()
  tab.click(blind(:tea, 'A'))
  tab.reload()
  expect shown_table(tab)[..2] == ["^vv^", "^v.."]
}

test "a tab that fell behind can't undo the other's work, or give a hint about its own old table" {
  tab = tab_that_fell_behind()
  pressed = each("Undo", "Hint")
  tab.click(pressed)
  wait(1s)
  expect shown_table(tab)[0] == "^vv^"
  expect guide_text(tab)
    .starts_with(if pressed == "Hint" { "You needn't ask" } else { "10 blinds to go." })
}

test "a tab that fell behind can't redo over the other's work" {
  tab = open_tab("/")
  set_blinds(tab, [".^^."])
  tab.click("Undo")
  miss_a_save(tab)
  tab.click("Redo")
  expect shown_table(tab)[0] == "^vv^"
}

test "if a tab that fell behind starts over, undoing that brings back the other's work" {
  tab = tab_that_fell_behind()
  tab.click("Start over")
  expect shown_table(tab) == first_givens
  tab.click("Undo")
  expect shown_table(tab)[0] == "^vv^"
}

test "blinds that couldn't be saved stay in the table, and can be undone" {
  tab = open_tab("/")
  was_ever_saved = each(true, false)
  tab.set_storage_full(not was_ever_saved)
  set_blinds(tab, [".v.."])
  tab.set_storage_full(true)
  set_blinds(tab, ["..v^", "^..."])
  tab.click("Undo")
  wait(1s)
  expect shown_table(tab)[..2] == ["^vv^", ".v.."]
}

test "the puzzle can be played when nothing can be read or saved" {
  tab = open_tab("/")
  tab.store(:local, "window-blinds", "\{\"entries\": 7")
  tab.reload()
  tab.set_storage_full(true)
  set_blinds(tab, [".v.^"])
  tab.click("Hint")
  wait(1s)
  expect shown_table(tab)[0] == "^v.^" and tab.is_visible("Which blind?")
}
