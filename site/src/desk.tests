// The shortcuts. The layout is tested in in_sight.tests.
import test_tabs { BrowserTab, css, open_tab }
import ./pages {
  blind, compared_rows, first_answer, first_givens, guide_text, remark, set_blinds, shown_table,
}

with test_tabs

test "the keys ask for hints, undo and redo" {
  tab = open_tab("/")
  for _ in 0..4 { tab.press("h") }
  expect shown_table(tab)[1] == "^v.."
  tab.press_in(blind(:well, 'B'), "ctrl+z")
  expect shown_table(tab) == first_givens
  tab.press("ctrl+shift+z")
  expect shown_table(tab)[1] == "^v.."
}

test "holding the hint key asks for one hint, and gives no blind away" {
  tab = open_tab("/")
  tab.key_down("h")
  for _ in 0..60 { tab.key_repeat("h") }
  tab.key_up("h")
  expect shown_table(tab) == first_givens and tab.is_visible("Which blind?")
  set_blinds(tab, first_answer)
  expect guide_text(tab).contains("with 1 hint.")
}

// There are steps to undo and to redo, and a hint, a remark and a peek to put away.
fn busy_tab(browser: Str) -> BrowserTab {
  tab = open_tab("/", browser: browser)
  set_blinds(tab, first_answer[..2])
  for _ in 0..3 { tab.click("Undo") }
  tab.click("Hint")
  tab.click(remark(1, 1))
  tab.click("Peek from Mr. Okafor's doorstep")
  tab
}

test "a shortcut that's held acts once, but undo and redo go on" {
  set_time_limit(120s)
  command = commands[each(0..commands.size)]
  shortcut = command.keys.replace("mod", "ctrl")
  keys = shortcut.split('+').list()
  (held, pressed) = (busy_tab("held"), busy_tab("pressed"))
  for key in keys { held.key_down(key) }
  for _ in 0..2 { held.key_repeat(keys[keys.size - 1]) }
  for key in keys { held.key_up(key) }

  presses = if command.id is :undo | :redo { 3 } else { 1 }
  for _ in 0..presses { pressed.press(shortcut) }
  expect held.screen() == pressed.screen()
}

test "Escape puts away the peek, then the remark with its pair, and then the hint" {
  tab = open_tab("/")
  tab.press("h")
  tab.click(remark(1, 1))
  tab.press("p")
  expect tab.is_visible("From Mr. Okafor's doorstep")
  tab.press("escape")
  expect tab.count(css(".plan")) == 1 and tab.count(css(".remark.lit")) == 1
  tab.press("escape")
  expect tab.count(css(".remark.lit")) == 0 and tab.is_visible("Which blind?")
  expect compared_rows(tab).is_empty()
  tab.press("escape")
  expect tab.is_visible("Hint")
}

test "the keys do nothing behind the help" {
  tab = open_tab("/")
  tab.press("?")
  expect tab.is_visible("When you're stuck")
  tab.press("h")
  tab.press("escape")
  expect tab.count(css("dialog")) == 0 and tab.is_visible("Hint")
}

test "the hint key costs nothing once the code is solved" {
  tab = open_tab("/")
  set_blinds(tab, first_answer)
  tab.press("h")
  expect guide_text(tab).contains("without a hint")
}

test "no run of presses breaks the page" {
  set_time_limit(120s)
  tab = open_tab(each("/", "/?street=juniper&code=3"))
  tab.run_random_steps(80)
}
