// What's in sight, and where the focus goes. A case that names its screen and its steps belongs
// here. One that needs large text, or that sweeps many screens, belongs in a script in test/.
import test_tabs { css, role, wait }
import ./code { Message }
import ./pages {
  blind, cells_with, compared_rows, fill_in_button, first_givens, guide_text, pair_button, place,
  remark, set_blinds, shown_places, shown_table, views_on,
}
import ./screens { Screen, is_inside, open_screen }
import ./streets { Street }

with test_tabs

fn screen_at_tea_d(size: (Int, Int)) -> Screen {
  screen = open_screen("/", size)
  screen.tab_to(blind(:well, 'A'))
  for key in ["down", "right", "right", "right"] { screen.tab.press(key) }
  screen
}

// --- The table and the focus.

test "the widest house fits a small phone" {
  screen = open_screen("/?street=juniper&code=4", (360, 740))
  tab = screen.tab
  tab.click(remark(1, 1))
  expect not screen.scrolls_sideways()
  expect tab.bounding_box(blind(:cat, 'G')).width >= 32.0
}

test "in a narrow window, the arrows don't take the focus behind the guide" {
  screen = open_screen("/", (390, 664))
  tab = screen.tab
  tab.focus(blind(:well, 'B'))
  for _ in 0..4 { tab.press("down") }
  wait(1s)
  expect tab.is_focused(blind(:doctor, 'B')) and screen.shows_focus()
}

// At some widths the row of cards snaps back, and cuts this much off the side of the focus. That's
// one of README.md's limits.
table snap_back(width: Int) -> Int {
  520  => 19
  640  => 76
  760  => 16
  else => 0
}

test "wherever the keys take the focus, it's on the screen and clear of the guide" {
  set_time_limit(120s)
  size = each((320, 600), (390, 664), (520, 800), (760, 900), (640, 400), (1280, 650))
  screen = Screen { ..open_screen("/?street=juniper&code=13", size), overhang: snap_back(size.0) }
  tab = screen.tab

  // The fourth hint's reason makes the guide as tall as it gets.
  for _ in 0..15 { tab.press("h") }
  expect guide_text(tab).size > 280

  tab.focus(css(".choose"))
  while not tab.is_focused(css(".neighbor:last-child li:last-child .remark")) {
    is_above_last_row = tab.count(css("tbody tr:not(:last-child) :focus")) == 1
    tab.press(if is_above_last_row { "down" } else { "tab" })
    expect screen.shows_focus()
  }

  screen.tab_to(css(".choose"), key: "shift+tab")
}

test "on a phone, the opening words and their button are whole, and hide no blind with the focus" {
  set_time_limit(120s)
  size = each((390, 664), (320, 600))
  screen = open_screen(each("/", "/?street=juniper&code=1"), size)
  tab = screen.tab
  guide = tab.bounding_box(css(".guide"))
  expect screen.in_sight(".guide") == 1
  for part in [css(".guide p"), css(".hint")] {
    expect is_inside(tab.bounding_box(part), guide) and not tab.overflows_horizontally(part)
  }

  tab.focus(blind(:well, 'B'))
  for key in ["right", "down", "down", "down", "down", "end", "up", "up", "up", "up"] {
    expect screen.shows_focus()
    tab.press(key)
  }

  expect screen.shows_focus() and guide_text(tab).ends_with("tells you nothing.")
}

test "once the page is scrolled away from a blind, H leaves it there, but R shows the blind" {
  set_time_limit(120s)
  screen = screen_at_tea_d((390, 550))
  screen.tab.scroll_by(blind(:tea, 'D'), 0.0, 2000.0)
  screen.tab.press("h")
  expect screen.tab.is_visible("Which blind?") and not screen.shows_focus()
  screen.tab.press("r")
  expect shown_table(screen.tab)[1] == ".v.^" and screen.shows_focus()
}

// --- Pairs.

test "on a phone, all of an open pair is seen at once, lined up by window" {
  set_time_limit(120s)
  screen = open_screen("/?street=juniper&code=2", (390, 664), has_touch: true)
  tab = screen.tab
  expect tab.name_of(pair_button(:well, :cat)).ends_with("5 remarks")
  opener = each(pair_button(:well, :cat), remark(1, 2))
  tab.focus(opener)
  tab.tap(opener)
  wait(1s)
  screen.expect_whole_pair(5)
  expect screen.shows_focus()
  expect tab.texts(css(".tally")) == ["1 differs", "1 differs", "2 differ", "2 differ", "2 differ"]

  for window in 0..7 {
    boxes = tab.bounding_boxes(css(":is(.compared, tfoot tr) > :nth-child({window + 2})"))
    expect boxes.size == 8 and boxes.all(box => box.x == boxes[0].x and box.width >= 32.0)
  }

  tab.tap(place('D'))
  expect shown_places(tab)[3] == "match"
  screen.expect_whole_pair(5)
}

test "on a short phone, opening a pair shows all of it, down to the last remark" {
  set_time_limit(120s)
  screen = open_screen(
    "/?street=juniper&code=2",
    each((320, 600), (375, 553)),
    has_touch: each(false, true),
  )
  screen.press(pair_button(:well, :cat))
  screen.expect_whole_pair(5)
}

test "on a phone, all of an open pair is seen while the guide says to try another" {
  set_time_limit(120s)
  screen = open_screen("/?street=juniper&code=2", (390, 664))
  tab = screen.tab
  tab.press("h")
  tab.click(pair_button(:well, :cat))
  wait(1s)
  expect guide_text(tab).starts_with("Try another pair.")
  screen.expect_whole_pair(5)
  expect screen.shows_focus()
}

test "on a phone, the keys alone open a pair, make a note, fill in from it and close it" {
  set_time_limit(120s)
  screen = open_screen("/?street=juniper&code=2", (390, 664))
  tab = screen.tab
  screen.tab_to(pair_button(:well, :cat))
  for _ in 0..2 { tab.press("enter") }
  screen.expect_whole_pair(5)
  expect tab.count(css(".flag")) == 0

  screen.tab_to(place('A'))
  for key in ["right", "d", "tab", "enter"] { tab.press(key) }
  expect shown_table(tab)[0] == ".^..vv."
    and tab.is_focused(fill_in_button)
    and tab.is_disabled(fill_in_button)

  screen.tab_to("Close this pair", key: "shift+tab")
  tab.press(each("enter", "escape"))
  expect compared_rows(tab).is_empty() and tab.is_focused(css("#notes"))
}

test "in a wide window, pressing a remark moves neither the page nor the focus" {
  screen = open_screen("/?street=juniper&code=2", (each(900, 1280), 650))
  tab = screen.tab

  // The opening words are longer than a remark's, and the guide would shrink.
  tab.click(blind(:well, 'A'))
  tab.focus(remark(1, 2))
  before = tab.bounding_box(remark(1, 2))
  tab.press("enter")
  wait(1s)
  expect compared_rows(tab).size == 2 and tab.is_focused(remark(1, 2))
  expect tab.bounding_box(remark(1, 2)) == before
}

// --- Hints.

test "on a short phone, a hint shows its two rows with its words and its button" {
  set_time_limit(120s)
  screen = open_screen("/", each((375, 553), (320, 568), (360, 599)), has_touch: each(false, true))
  for button in ["Hint", "Which blind?"] { screen.press(button) }
  expect compared_rows(screen.tab) == ["All is well", "Come for tea"]
  expect cells_with(screen.tab, "target") == ["tea A"]
  expect screen.in_sight(".compared") == 2 and screen.shows_guide("Why?")

  screen.press("Why?")
  expect screen.in_sight(".compared") == 2 and screen.shows_guide("Raise it")
}

test "on a phone, a hint brings its pair into sight, even with the guide at its tallest" {
  set_time_limit(120s)
  screen = open_screen("/?street=juniper&code=13", (390, 664))
  tab = screen.tab
  for _ in 0..13 { tab.press("h") }
  tab.focus(remark(1, 1))
  for _ in 0..2 {
    tab.press("h")
    wait(1s)
    screen.expect_whole_pair(tab.count(css(".remark.related")))
    expect screen.shows_focus()
  }

  expect guide_text(tab).size > 280
}

test "on a phone, a hint about a wrong blind shows that blind, and opens no pair" {
  set_time_limit(120s)
  screen = open_screen("/", each((390, 664), (375, 553)), has_touch: each(false, true))
  screen.tab.press_in(blind(:cat, 'A'), "l")
  screen.tab.scroll_by(blind(:cat, 'A'), 0.0, -2000.0)
  expect screen.in_sight("h1") == 1

  for button in ["Hint", "Which blind?"] { screen.press(button) }
  expect guide_text(screen.tab) == "Window A isn't lowered for “Cat is out”."
  expect screen.in_sight(".target #blind-cat-0") == 1 and screen.shows_guide("Clear it")
  expect compared_rows(screen.tab).is_empty()
}

// --- Peeks and wins.

test "on the narrowest phone, a peek is 130 high, with all of its windows, words and buttons" {
  set_time_limit(120s)
  screen = open_screen("/?street=juniper&code=1", (320, 568), has_touch: true)
  tab = screen.tab
  speaker = each(0..5)
  screen.press("Peek from {Street.juniper.neighbors()[speaker].name}'s doorstep")
  for message in Message.all {
    screen.press(role(:tab, message.words))
    scene = tab.bounding_box(css(".scene"))
    expect scene.height >= 130.0

    frames = tab.bounding_boxes(css(".scene .frame"))
    expect frames.size == views_on(:juniper)[speaker].size
    expect frames.all(frame => is_inside(frame, scene))

    picture = tab.bounding_box(css(".picture"))
    parts = tab.bounding_boxes(css(".outlook :is(h2, .caption, button)"))
    expect parts.size == 2 + 2 + 5 and parts.all(part => is_inside(part, picture))
  }
}

test "in a narrow window, P shows the peek and the focus, and Escape goes back to the blind" {
  set_time_limit(120s)
  screen = screen_at_tea_d((683, 657))
  tab = screen.tab
  tab.press("p")
  expect tab.is_visible("From Mr. Okafor's doorstep")
  expect screen.in_sight(".outlook") == 1 and screen.shows_focus()

  // The blind is out of sight, so its keys leave it alone, even a doorstep later.
  for key in ["r", "p", "r", "escape"] { tab.press(key) }
  expect shown_table(tab) == first_givens and tab.count(css(".plan")) == 1
  expect tab.is_focused(blind(:tea, 'D')) and screen.shows_focus()
  tab.press("r")
  expect shown_table(tab)[1] == ".v.^"
}

test "in a narrow window, H puts a peek away, and gives the focus back to the blind" {
  set_time_limit(120s)
  screen = screen_at_tea_d((683, 657))
  tab = screen.tab
  expect screen.shows_focus()
  tab.press("p")
  expect tab.texts(css(".picture h2")) == ["From Mr. Okafor's doorstep"]
  expect tab.is_focused(css("#picture"))

  tab.press("h")
  expect tab.count(css(".plan")) == 1
  expect tab.is_focused(blind(:tea, 'D')) and screen.shows_focus()
  expect guide_text(tab) == "Ask Mr. Okafor, whose view is enough to force a blind."
}

test "in a wide window, P leaves the focus on its blind" {
  set_time_limit(120s)
  screen = screen_at_tea_d((1366, 768))
  for key in ["p", "r"] { screen.tab.press(key) }
  expect screen.tab.is_focused(blind(:tea, 'D')) and shown_table(screen.tab)[1] == ".v.^"
  expect screen.in_sight(".outlook") == 1 and screen.shows_focus()
}

test "on a phone, Escape goes back from a peek to the place, and its pair is still open" {
  set_time_limit(120s)
  screen = open_screen("/", each((390, 664), (750, 900)), has_touch: each(false, true))
  tab = screen.tab
  screen.press(pair_button(:well, :tea))
  screen.tab_to(place('A'))
  tab.press("p")
  expect screen.in_sight(".outlook") == 1 and screen.shows_focus()

  tab.press("escape")
  expect compared_rows(tab) == ["All is well", "Come for tea"]
  expect tab.is_focused(place('A')) and screen.shows_focus()
  tab.press("m")
  expect shown_places(tab)[0] == "match"
}

test "Escape leaves the focus alone if it has been moved out of the peek" {
  set_time_limit(120s)
  screen = screen_at_tea_d((683, 657))
  screen.tab.press("p")
  screen.tab_to(blind(:tea, 'D'))
  for key in ["down", "escape"] { screen.tab.press(key) }
  expect screen.tab.is_focused(blind(:shopping, 'D')) and screen.shows_focus()
}

test "on a phone, a win takes the focus, and undoing it gives the focus back to the last blind" {
  set_time_limit(120s)
  screen = open_screen("/", (390, 664))
  tab = screen.tab
  set_blinds(tab, [".vv^", "^.vv", "v^.v", "^^.v", "..^."])
  expect tab.texts(css(".picture h2")) == ["You can read Mrs. Wren's blinds!"]
  expect tab.is_focused(css("#picture"))

  tab.press("ctrl+z")
  expect tab.count(css(".plan")) == 1 and shown_table(tab)[4] == "^v.^"
  expect tab.is_focused(blind(:doctor, 'C')) and screen.shows_focus()
}
