import test_tabs { BoundingBox, BrowserTab, css, open_blank_tab, open_tab, wait }
import ./pages {
  blind, compared_rows, fill_in_button, first_answer, first_givens, guide_text, is_inside,
  pair_button, place, remark, set_blinds, shown_places, shown_table,
}

with test_tabs

test "the keys ask for hints, undo and redo" {
  tab = open_tab("/")
  for _ in 0..4 { tab.press("h") }
  expect shown_table(tab)[1] == "^v.."
  tab.press_in(blind(:well, 'B'), "ctrl+z")
  expect shown_table(tab) == first_givens
  tab.press("ctrl+shift+z")
  expect shown_table(tab)[1] == "^v.."
}

test "holding the hint key asks for one hint, and gives no blind away" {
  tab = open_tab("/")
  tab.key_down("h")
  for _ in 0..60 { tab.key_repeat("h") }
  tab.key_up("h")
  expect shown_table(tab) == first_givens and tab.is_visible("Which blind?")
  set_blinds(tab, first_answer)
  expect guide_text(tab).contains("with 1 hint.")
}

// There are steps to undo and to redo, and a hint, a remark and a peek to put away.
fn busy_tab(browser: Str) -> BrowserTab {
  tab = open_tab("/", browser: browser)
  set_blinds(tab, first_answer[..2])
  for _ in 0..3 { tab.click("Undo") }
  tab.click("Hint")
  tab.click(remark(1, 1))
  tab.click("Peek from Mr. Okafor's doorstep")
  tab
}

test "a shortcut that's held acts once, but undo and redo go on" {
  set_time_limit(120s)
  command = commands[each(0..commands.size)]
  shortcut = command.keys.replace("mod", "ctrl")
  keys = shortcut.split('+').list()
  (held, pressed) = (busy_tab("held"), busy_tab("pressed"))
  for key in keys { held.key_down(key) }
  for _ in 0..2 { held.key_repeat(keys[keys.size - 1]) }
  for key in keys { held.key_up(key) }

  presses = if command.id is :undo | :redo { 3 } else { 1 }
  for _ in 0..presses { pressed.press(shortcut) }
  expect held.screen() == pressed.screen()
}

test "Escape puts away the peek, then the remark with its pair, and then the hint" {
  tab = open_tab("/")
  tab.press("h")
  tab.click(remark(1, 1))
  tab.press("p")
  expect tab.is_visible("From Mr. Okafor's doorstep")
  tab.press("escape")
  expect tab.count(css(".plan")) == 1 and tab.count(css(".remark.lit")) == 1
  tab.press("escape")
  expect tab.count(css(".remark.lit")) == 0 and tab.is_visible("Which blind?")
  expect compared_rows(tab).is_empty()
  tab.press("escape")
  expect tab.is_visible("Hint")
}

test "the keys do nothing behind the help" {
  tab = open_tab("/")
  tab.press("?")
  expect tab.is_visible("When you're stuck")
  tab.press("h")
  tab.press("escape")
  expect tab.count(css("dialog")) == 0 and tab.is_visible("Hint")
}

test "the hint key costs nothing once the code is solved" {
  tab = open_tab("/")
  set_blinds(tab, first_answer)
  tab.press("h")
  expect guide_text(tab).contains("without a hint")
}

test "no run of presses breaks the page" {
  set_time_limit(120s)
  tab = open_tab(each("/", "/?street=juniper&code=3"))
  tab.run_random_steps(80)
}

test "the widest house fits a small phone" {
  tab = open_tab("/?street=juniper&code=4")
  tab.resize(360, 740)
  tab.click(remark(1, 1))
  expect not tab.overflows_horizontally(css("html"))
    and not tab.overflows_horizontally(css(".house"))
  expect tab.bounding_box(blind(:cat, 'G')).width >= 32.0
}

test "in a narrow window, the arrows don't take the focus behind the guide" {
  tab = open_tab("/")
  tab.resize(390, 664)
  tab.focus(blind(:well, 'B'))
  for _ in 0..4 { tab.press("down") }
  wait(1s)
  expect tab.is_focused(blind(:doctor, 'B'))
  expect not tab.bounding_box(blind(:doctor, 'B')).overlaps(tab.bounding_box(css(".guide")))
}

fn focus_is_in_sight(tab: BrowserTab, height: Int) -> Bool {
  focused = tab.bounding_box(css(":focus"))
  0.0 < focused.y + focused.height / 2.0 < F64(height)
    and (tab.count(css(".guide :focus")) == 1
      or not focused.overlaps(tab.bounding_box(css(".guide"))))
}

test "wherever the keys take the focus, it's on the screen and clear of the guide" {
  set_time_limit(120s)
  (width, height) = each((320, 600), (390, 664), (520, 800), (760, 900), (640, 400), (1280, 650))
  tab = open_tab("/?street=juniper&code=13")
  tab.resize(width, height)

  // The fourth hint's reason makes the guide as tall as it gets.
  for _ in 0..15 { tab.press("h") }
  expect guide_text(tab).size > 280

  tab.focus(css(".choose"))
  while not tab.is_focused(css(".neighbor:last-child li:last-child .remark")) {
    is_above_last_row = tab.count(css("tbody tr:not(:last-child) :focus")) == 1
    tab.press(if is_above_last_row { "down" } else { "tab" })
    expect focus_is_in_sight(tab, height)
  }

  while not tab.is_focused(css(".choose")) {
    tab.press("shift+tab")
    expect focus_is_in_sight(tab, height)
  }
}

test "on a phone, the opening words and their button are whole, and hide no blind with the focus" {
  set_time_limit(120s)
  (width, height) = each((390, 664), (320, 600))
  tab = open_tab(each("/", "/?street=juniper&code=1"))
  tab.resize(width, height)
  guide = tab.bounding_box(css(".guide"))
  expect is_inside(guide, BoundingBox { x: 0.0, y: 0.0, width: F64(width), height: F64(height) })
  for part in [css(".guide p"), css(".hint")] {
    expect is_inside(tab.bounding_box(part), guide) and not tab.overflows_horizontally(part)
  }

  tab.focus(blind(:well, 'B'))
  for key in ["right", "down", "down", "down", "down", "end", "up", "up", "up", "up"] {
    expect focus_is_in_sight(tab, height)
    tab.press(key)
  }

  expect focus_is_in_sight(tab, height) and guide_text(tab).ends_with("tells you nothing.")
}

// The parts are the two rows, the places, and the remarks with their views.
fn expect_pair_in_sight(tab: BrowserTab, width: Int, remarks: Int) {
  room = BoundingBox {
    x: 0.0,
    y: 0.0,
    width: F64(width),
    height: tab.bounding_box(css(".guide")).y,
  }

  parts = tab.bounding_boxes(css(".compared, .place, tfoot tr:has(.tally)"))
  expect parts.size == 2 + 7 + remarks and parts.all(part => is_inside(part, room))
  expect not tab.overflows_horizontally(css("html"))
    and not tab.overflows_horizontally(css(".house"))
}

test "on a phone, all of an open pair is seen at once, lined up by window" {
  set_time_limit(120s)
  tab = open_blank_tab()
  tab.add_touch_screen()
  tab.visit("/?street=juniper&code=2")
  tab.resize(390, 664)
  expect tab.name_of(pair_button(:well, :cat)).ends_with("5 remarks")
  opener = each(pair_button(:well, :cat), remark(1, 2))
  tab.focus(opener)
  tab.tap(opener)
  wait(1s)
  expect_pair_in_sight(tab, 390, 5)
  expect focus_is_in_sight(tab, 664)
  expect tab.texts(css(".tally")) == ["1 differs", "1 differs", "2 differ", "2 differ", "2 differ"]

  for window in 0..7 {
    boxes = tab.bounding_boxes(css(":is(.compared, tfoot tr) > :nth-child({window + 2})"))
    expect boxes.size == 8 and boxes.all(box => box.x == boxes[0].x and box.width >= 32.0)
  }

  tab.tap(place('D'))
  expect shown_places(tab)[3] == "match"
  expect_pair_in_sight(tab, 390, 5)
}

test "on a phone, a hint brings its pair into sight, even with the guide at its tallest" {
  set_time_limit(120s)
  tab = open_tab("/?street=juniper&code=13")
  tab.resize(390, 664)
  for _ in 0..13 { tab.press("h") }
  tab.focus(remark(1, 1))
  for _ in 0..2 {
    tab.press("h")
    wait(1s)
    expect_pair_in_sight(tab, 390, tab.count(css(".remark.related")))
    expect focus_is_in_sight(tab, 664)
  }

  expect guide_text(tab).size > 280
}

test "on a phone, all of an open pair is seen while the guide says to try another" {
  set_time_limit(120s)
  tab = open_tab("/?street=juniper&code=2")
  tab.resize(390, 664)
  tab.press("h")
  tab.click(pair_button(:well, :cat))
  wait(1s)
  expect guide_text(tab).starts_with("Try another pair.")
  expect_pair_in_sight(tab, 390, 5)
  expect focus_is_in_sight(tab, 664)
}

fn press_until(tab: BrowserTab, key: Str, target: Str) {
  while not tab.is_focused(target) {
    tab.press(key)
    expect focus_is_in_sight(tab, 664)
  }
}

test "on a phone, the keys alone open a pair, make a note, fill in from it and close it" {
  set_time_limit(120s)
  tab = open_tab("/?street=juniper&code=2")
  tab.resize(390, 664)
  press_until(tab, "tab", pair_button(:well, :cat))
  for _ in 0..2 { tab.press("enter") }
  expect_pair_in_sight(tab, 390, 5)
  expect tab.count(css(".flag")) == 0

  press_until(tab, "tab", place('A'))
  for key in ["right", "d", "tab", "enter"] { tab.press(key) }
  expect shown_table(tab)[0] == ".^..vv."
    and tab.is_focused(fill_in_button)
    and tab.is_disabled(fill_in_button)

  press_until(tab, "shift+tab", "Close this pair")
  tab.press(each("enter", "escape"))
  expect compared_rows(tab).is_empty() and tab.is_focused(css("#notes"))
}

test "in a wide window, pressing a remark moves neither the page nor the focus" {
  tab = open_tab("/?street=juniper&code=2")
  tab.resize(each(900, 1280), 650)

  // The opening words are longer than a remark's, and the guide would shrink.
  tab.click(blind(:well, 'A'))
  tab.focus(remark(1, 2))
  before = tab.bounding_box(remark(1, 2))
  tab.press("enter")
  wait(1s)
  expect compared_rows(tab).size == 2 and tab.is_focused(remark(1, 2))
  expect tab.bounding_box(remark(1, 2)) == before
}
