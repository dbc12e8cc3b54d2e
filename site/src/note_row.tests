import test_tabs { css, open_tab }
import ./pages {
  blind, first_givens, guide_text, note, open_pair, pair_button, place, remark, set_blinds,
  shown_places, shown_table,
}

with test_tabs

test "a place goes round blank, match and differ, and a right click goes the other way" {
  tab = open_tab("/")
  open_pair(tab, :well, :tea)
  for expected in ["match", "differ", ""] {
    tab.click(place('A'))
    expect shown_places(tab) == [expected, "", "", ""] and shown_table(tab) == first_givens
  }

  tab.right_click(place('C'))
  expect shown_places(tab) == ["", "", "differ", ""]
}

test "the keys move along the places, stop at the ends, make notes and leave the blinds alone" {
  tab = open_tab("/?street=juniper&code=2")
  before = shown_table(tab)
  open_pair(tab, :well, :tea)
  tab.focus(place('A'))
  for key in [
    "left", "m", "right", "d", "r", "right", "enter", "right", "m", "delete", "l", "up", "end",
    "right", "space", "space",
  ] {
    tab.press(key)
  }

  expect shown_places(tab) == ["match", "differ", "match", "", "", "", "differ"]
  expect shown_table(tab) == before
  expect tab.count(css(".place[tabindex='0']")) == 1 and tab.is_focused(place('G'))
}

test "a place's key works with Shift, and does nothing with Ctrl, Alt or Meta" {
  tab = open_tab("/")
  tab.resize(1366, 768)
  open_pair(tab, :well, :tea)
  tab.focus(place('A'))
  for held in ["ctrl", "alt", "meta"] {
    tab.press("{held}+m")
    expect shown_places(tab) == ["", "", "", ""]
  }

  tab.press("shift+M")
  expect shown_places(tab) == ["match", "", "", ""]
}

test "Page Down and Page Up stay at a place, and Home goes to the first" {
  tab = open_tab("/")
  tab.resize(1366, 768)
  open_pair(tab, :well, :tea)
  tab.focus(place('C'))
  for key in ["pagedown", "pageup"] {
    tab.press(key)
    expect tab.is_focused(place('C'))
  }

  tab.press("home")
  expect tab.is_focused(place('A'))
}

test "a place that's settled still takes any note, which stays when the blinds change" {
  tab = open_tab("/")
  set_blinds(tab, ["....", "^..."])
  open_pair(tab, :well, :tea)
  expect shown_places(tab)[0] == "(match)"
  tab.click(place('A'))
  expect shown_places(tab)[0] == "match"
  tab.click(blind(:tea, 'A'))
  expect shown_places(tab)[0] == "!match" and guide_text(tab) == "Your notes clash at A."
  tab.click(blind(:tea, 'A'))
  expect shown_places(tab)[0] == "match" and shown_table(tab) == first_givens
}

test "a screen reader is told what each place and each pair has" {
  tab = open_tab("/")
  note(tab, :tea, :doctor, "=..x")
  expect tab.name_of(pair_button(:tea, :doctor))
    == "Come for tea and Get a doctor: 1 remark, has notes"
  set_blinds(tab, ["....", "...^"])
  expect ['A', 'B', 'C', 'D'].map(letter => tab.name_of(place(letter))) == [
    "Come for tea and Get a doctor, window A: match, noted",
    "Come for tea and Get a doctor, window B: match, worked out",
    "Come for tea and Get a doctor, window C: blank",
    "Come for tea and Get a doctor, window D: differ, noted, clashes",
  ]
  expect tab.name_of(pair_button(:tea, :doctor))
    == "Come for tea and Get a doctor: 1 remark, has notes that clash"
  expect tab.count(css(".pair .flag")) == 1
}

test "a picked remark's verdict and count heed the notes, and a peek doesn't" {
  tab = open_tab("/")
  verdict = css(".neighbor-1 li:first-child .verdict")
  tab.click(remark(2, 1))
  note(tab, :well, :shopping, ".x=.")
  expect tab.texts(verdict) == [""]
  expect guide_text(tab).ends_with("Your table has 1, at B, with D still to compare.")

  note(tab, :well, :shopping, "...=")
  expect tab.texts(verdict) == ["Your table disagrees."]
    and tab.count(css(".clashing, .is-clashing")) == 0
  expect guide_text(tab).starts_with("Your table disagrees with 1 remark.")

  note(tab, :well, :shopping, "...x")
  expect tab.texts(verdict) == ["Your table agrees."]
  tab.click("Peek from Miss Pym's doorstep")
  expect tab.name_of(css(".scene")) == "All is well: B unknown, C unknown and D unknown"
}

test "notes that make two messages the same bring no warning, and nothing is worked out from it" {
  tab = open_tab("/")
  note(tab, :well, :tea, "===.")
  expect shown_places(tab)[3] == ""
  note(tab, :well, :tea, "...=")
  expect tab.count(css(".twin")) == 0 and guide_text(tab).starts_with("13 blinds to go.")
}

test "the help explains the notes, their four looks and their keys" {
  tab = open_tab("/")
  tab.click("How to play")
  expect tab.texts(css(".help .note")).map(words => words.replace(" ", ""))
    == ["match", "differ", "differ", "!match"]
  for words in ["A note sets no blind until", "count for nothing", "M is match, D is differ"] {
    expect tab.has_text(css(".help"), words)
  }
}
