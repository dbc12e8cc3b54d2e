// What's in sight on a small screen. test/in_sight.mjs tries many more screens and puzzles.
import test_tabs { BoundingBox, BrowserTab, css, open_blank_tab, role }
import ./code { Message }
import ./pages {
  blind, cells_with, compared_rows, first_givens, guide_text, is_inside, pair_button, place,
  set_blinds, shown_places, shown_table, views_on,
}
import ./streets { Street }

with test_tabs

data Screen { tab: BrowserTab, width: Int, height: Int, has_touch: Bool }

fn open_screen(address: Str, size: (Int, Int), has_touch: Bool) -> Screen {
  tab = open_blank_tab()
  if has_touch { tab.add_touch_screen() }
  tab.visit(address)
  tab.resize(size.0, size.1)
  Screen { tab, width: size.0, height: size.1, has_touch }
}

fn Screen.press(self, target: Str) {
  if @has_touch { @tab.tap(target) } else { @tab.click(target) }
}

// How many matches are wholly on the screen, and either clear of the guide or part of it.
fn Screen.in_sight(self, selector: Str) -> Int {
  whole = BoundingBox { x: 0.0, y: 0.0, width: F64(@width), height: F64(@height) }
  guide = @tab.bounding_box(css(".guide"))
  is_in_guide = @tab.count(css(".guide {selector}")) > 0
  @tab.bounding_boxes(css(selector))
    .count(box => is_inside(box, whole) and (is_in_guide or not box.overlaps(guide)))
}

fn Screen.shows_guide(self, button: Str) -> Bool {
  @in_sight("[role=status]") == 1 and @in_sight("#hint") == 1 and @tab.is_visible(button)
}

test "on a short phone, a hint shows its two rows with its words and its button" {
  set_time_limit(120s)
  screen = open_screen("/", each((375, 553), (320, 568), (360, 599)), each(false, true))
  for button in ["Hint", "Which blind?"] { screen.press(button) }
  expect compared_rows(screen.tab) == ["All is well", "Come for tea"]
  expect cells_with(screen.tab, "target") == ["tea A"]
  expect screen.in_sight(".compared") == 2 and screen.shows_guide("Why?")

  screen.press("Why?")
  expect screen.in_sight(".compared") == 2 and screen.shows_guide("Raise it")
}

test "on a short phone, opening a pair shows all of it, down to the last remark" {
  set_time_limit(120s)
  screen = open_screen("/?street=juniper&code=2", each((320, 600), (375, 553)), each(false, true))
  screen.press(pair_button(:well, :cat))
  expect screen.in_sight(".compared") == 2 and screen.in_sight(".place") == 7
  expect screen.in_sight("tr:has(.tally)") == 5
}

test "on a phone, a hint about a wrong blind shows that blind, and opens no pair" {
  set_time_limit(120s)
  screen = open_screen("/", each((390, 664), (375, 553)), each(false, true))
  screen.tab.press_in(blind(:cat, 'A'), "l")
  screen.tab.scroll_by(blind(:cat, 'A'), 0.0, -2000.0)
  expect screen.in_sight("h1") == 1

  for button in ["Hint", "Which blind?"] { screen.press(button) }
  expect guide_text(screen.tab) == "Window A isn't lowered for “Cat is out”."
  expect screen.in_sight(".target #blind-cat-0") == 1 and screen.shows_guide("Clear it")
  expect compared_rows(screen.tab).is_empty()
}

test "on the narrowest phone, a peek is 130 high, with all of its windows, words and buttons" {
  set_time_limit(120s)
  screen = open_screen("/?street=juniper&code=1", (320, 568), true)
  tab = screen.tab
  speaker = each(0..5)
  screen.press("Peek from {Street.juniper.neighbors()[speaker].name}'s doorstep")
  for message in Message.all {
    screen.press(role(:tab, message.words))
    scene = tab.bounding_box(css(".scene"))
    expect scene.height >= 130.0

    frames = tab.bounding_boxes(css(".scene .frame"))
    expect frames.size == views_on(:juniper)[speaker].size
    expect frames.all(frame => is_inside(frame, scene))

    picture = tab.bounding_box(css(".picture"))
    parts = tab.bounding_boxes(css(".outlook :is(h2, .caption, button)"))
    expect parts.size == 2 + 2 + 5 and parts.all(part => is_inside(part, picture))
  }
}

fn Screen.tab_to(self, target: Str) {
  while not @tab.is_focused(target) { @tab.press("tab") }
}

fn screen_at_tea_d(size: (Int, Int)) -> Screen {
  screen = open_screen("/", size, false)
  screen.tab_to(blind(:well, 'A'))
  for key in ["down", "right", "right", "right"] { screen.tab.press(key) }
  screen
}

test "in a narrow window, P shows the peek and the focus, and Escape goes back to the blind" {
  set_time_limit(120s)
  screen = screen_at_tea_d((683, 657))
  tab = screen.tab
  tab.press("p")
  expect tab.is_visible("From Mr. Okafor's doorstep")
  expect screen.in_sight(".outlook") == 1 and screen.in_sight(":focus") == 1

  // The blind is out of sight, so its keys leave it alone, even a doorstep later.
  for key in ["r", "p", "r", "escape"] { tab.press(key) }
  expect shown_table(tab) == first_givens and tab.count(css(".plan")) == 1
  expect tab.is_focused(blind(:tea, 'D')) and screen.in_sight(":focus") == 1
  tab.press("r")
  expect shown_table(tab)[1] == ".v.^"
}

test "in a wide window, P leaves the focus on its blind" {
  set_time_limit(120s)
  screen = screen_at_tea_d((1366, 768))
  for key in ["p", "r"] { screen.tab.press(key) }
  expect screen.tab.is_focused(blind(:tea, 'D')) and shown_table(screen.tab)[1] == ".v.^"
  expect screen.in_sight(".outlook") == 1 and screen.in_sight(":focus") == 1
}

test "on a phone, Escape goes back from a peek to the place, and its pair is still open" {
  set_time_limit(120s)
  screen = open_screen("/", each((390, 664), (750, 900)), each(false, true))
  tab = screen.tab
  screen.press(pair_button(:well, :tea))
  screen.tab_to(place('A'))
  tab.press("p")
  expect screen.in_sight(".outlook") == 1 and screen.in_sight(":focus") == 1

  tab.press("escape")
  expect compared_rows(tab) == ["All is well", "Come for tea"]
  expect tab.is_focused(place('A')) and screen.in_sight(":focus") == 1
  tab.press("m")
  expect shown_places(tab)[0] == "match"
}

test "Escape leaves the focus alone if it has been moved out of the peek" {
  set_time_limit(120s)
  screen = screen_at_tea_d((683, 657))
  screen.tab.press("p")
  screen.tab_to(blind(:tea, 'D'))
  for key in ["down", "escape"] { screen.tab.press(key) }
  expect screen.tab.is_focused(blind(:shopping, 'D')) and screen.in_sight(":focus") == 1
}

test "once the page is scrolled away from a blind, H leaves it there, but R shows the blind" {
  set_time_limit(120s)
  screen = screen_at_tea_d((390, 550))
  screen.tab.scroll_by(blind(:tea, 'D'), 0.0, 2000.0)
  screen.tab.press("h")
  expect screen.tab.is_visible("Which blind?") and screen.in_sight(":focus") == 0
  screen.tab.press("r")
  expect shown_table(screen.tab)[1] == ".v.^" and screen.in_sight(":focus") == 1
}

test "in a narrow window, H puts a peek away, and gives the focus back to the blind" {
  set_time_limit(120s)
  screen = screen_at_tea_d((683, 657))
  tab = screen.tab
  expect screen.in_sight(":focus") == 1
  tab.press("p")
  expect tab.texts(css(".picture h2")) == ["From Mr. Okafor's doorstep"]
  expect tab.is_focused(css("#picture"))

  tab.press("h")
  expect tab.count(css(".plan")) == 1
  expect tab.is_focused(blind(:tea, 'D')) and screen.in_sight(":focus") == 1
  expect guide_text(tab) == "Ask Mr. Okafor, whose view is enough to force a blind."
}

test "on a phone, a win takes the focus, and undoing it gives the focus back to the last blind" {
  set_time_limit(120s)
  screen = open_screen("/", (390, 664), false)
  tab = screen.tab
  set_blinds(tab, [".vv^", "^.vv", "v^.v", "^^.v", "..^."])
  expect tab.texts(css(".picture h2")) == ["You can read Mrs. Wren's blinds!"]
  expect tab.is_focused(css("#picture"))

  tab.press("ctrl+z")
  expect tab.count(css(".plan")) == 1 and shown_table(tab)[4] == "^v.^"
  expect tab.is_focused(blind(:doctor, 'C')) and screen.in_sight(":focus") == 1
}
