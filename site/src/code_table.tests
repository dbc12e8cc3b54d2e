import test_tabs { css, open_tab }
import ./code { Message }
import ./pages { blind, first_givens, shown_table }

with test_tabs

test "the table starts with a few blinds, which can't be changed" {
  tab = open_tab("/")
  expect shown_table(tab) == first_givens
  tab.click("All is well, window A: raised, given")
  tab.right_click(blind(:tea, 'B'))
  tab.press_in(blind(:doctor, 'D'), "backspace")
  expect shown_table(tab) == first_givens
}

test "clicks raise, lower and clear a blind, and right clicks go the other way" {
  tab = open_tab("/")
  tab.click("Come for tea, window C: unknown")
  expect shown_table(tab)[1] == ".v^."
  tab.click("Come for tea, window C: raised")
  expect shown_table(tab)[1] == ".vv."
  tab.click("Come for tea, window C: lowered")
  expect shown_table(tab) == first_givens
  tab.right_click(blind(:tea, 'C'))
  expect shown_table(tab)[1] == ".vv."
}

test "the keys move around the table, stop at its edges, and set blinds" {
  tab = open_tab("/")
  tab.focus(blind(:well, 'A'))
  for key in ["left", "up", "right", "l", "down", "end", "right", "r", "down", "r", "backspace"] {
    tab.press(key)
  }

  expect tab.is_focused(blind(:shopping, 'D'))
  expect shown_table(tab) == ["^v..", ".v.^", "..v.", "..v.", "^v.^"]
}

test "a blind's key works with Shift, and does nothing with Ctrl, Alt or Meta" {
  tab = open_tab("/")
  tab.resize(1366, 768)
  tab.focus(blind(:well, 'B'))
  for held in ["ctrl", "alt", "meta"] {
    tab.press("{held}+l")
    expect shown_table(tab) == first_givens
  }

  tab.press("shift+L")
  expect shown_table(tab)[0] == "^v.."
  tab.press("delete")
  expect shown_table(tab) == first_givens
}

test "Page Down and Page Up go to the ends of a column, and Home to the start of a row" {
  tab = open_tab("/")
  tab.resize(1366, 768)
  tab.focus(blind(:shopping, 'C'))
  tab.press("pagedown")
  expect tab.is_focused(blind(:doctor, 'C'))
  tab.press("home")
  expect tab.is_focused(blind(:doctor, 'A'))
  tab.press("pageup")
  expect tab.is_focused(blind(:well, 'A'))
}

test "the keys reach the far end of the widest house, whose blinds are named by their windows" {
  tab = open_tab("/?street=juniper&code=1")
  tab.focus(blind(:tea, 'A'))
  for key in ["end", "right", "r", "left", "l"] { tab.press(key) }
  expect shown_table(tab)[1] == ".....v^"
  expect tab.name_of(blind(:tea, 'F')) == "Come for tea, window F: lowered"
  expect tab.name_of(blind(:tea, 'G')) == "Come for tea, window G: raised"
}

test "the given blinds have flowers, and no others do" {
  tab = open_tab("/")
  tab.click(blind(:well, 'B'))
  for index, row in first_givens {
    for window, mark in row.bytes {
      flowers = css("#blind-{Message.all[index].name}-{window} .window-box")
      expect tab.count(flowers) == if mark == '.' { 0 } else { 1 }
    }
  }
}

// The other tests go by a blind's class, and it's the styles that roll it up.
test "a lowered blind covers its glass, and a raised one leaves it clear" {
  tab = open_tab("/")
  for (id, is_lowered) in [("#blind-doctor-0", false), ("#blind-doctor-1", true)] {
    glass = tab.bounding_box(css("{id} .glass"))
    for part in [".cloth", ".hem"] {
      box = tab.bounding_box(css("{id} {part}"))
      reach = (box.y + box.height - glass.y) / glass.height
      expect if is_lowered { reach > 0.8 } else { reach < 0.2 }
    }
  }
}
