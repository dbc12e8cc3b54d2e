import test_tabs { css, open_tab, role, wait }
import ./pages { blind, cells_with, compared_rows, fill_in_button, pair_button, remark, set_blinds }

with test_tabs

test "all ten pairs are offered, each with its number of remarks" {
  tab = open_tab("/")
  expect tab.texts(css(".pair .count")).map(count => count.cut(' ').0).join("") == "1120001001"
  expect tab.name_of(pair_button(:well, :tea)) == "All is well and Come for tea: 1 remark"
  expect tab.name_of(pair_button(:well, :cat)) == "All is well and Cat is out: 2 remarks"
}

test "an open pair has its two rows, and each remark about it beside its speaker's view" {
  tab = open_tab("/")
  tab.click(pair_button(:well, :cat))
  expect compared_rows(tab) == ["All is well", "Cat is out"]
  expect tab.texts(css("tfoot .neighbor-1 :is(.tally, td)"))
    == ["2 differ", "", "sees B", "sees C", "sees D"]
  expect tab.texts(css("tfoot .neighbor-2 :is(.tally, td)"))
    == ["1 differs", "sees A", "sees B", "sees C", ""]
  expect tab.count(css(".tally")) == 2 and tab.count(css(".remark.related")) == 2

  set_blinds(tab, [".vv.", "....", "....", "^^.."])
  expect tab.count(css(".said.is-open")) == 1
    and tab.has_text(css("tfoot .neighbor-2"), "Your table agrees.")
}

test "any pair opens, stays open while blinds change, and closes in three ways" {
  tab = open_tab("/")
  for index, pair in code.pairs {
    button = pair_button(pair.first, pair.second)
    tab.click(button)
    tab.click(blind(:tea, 'A'))
    expect compared_rows(tab) == [pair.first.words, pair.second.words]
    expect tab.attribute(button, "aria-pressed") == "true"
    expect tab.count(css(".pair[aria-pressed=true]")) == 1
    match index % 3 {
      0 => tab.press("escape")
      1 => tab.click("Close this pair")
      else => tab.click(button)
    }

    expect compared_rows(tab).is_empty() and not tab.is_visible("Close this pair")
  }
}

test "a remark opens its pair, and is put away when that's closed or another is opened" {
  tab = open_tab("/")
  tab.click(remark(2, 3))
  expect compared_rows(tab) == ["Come for tea", "Get a doctor"]
  tab.click(each("Close this pair", pair_button(:well, :tea)))
  expect tab.count(css(".remark.lit")) == 0 and cells_with(tab, "counted").is_empty()
}

test "a hint opens its pair once it names the blind, and leaves it open" {
  tab = open_tab("/")
  tab.click(pair_button(:cat, :doctor))
  tab.click("Hint")
  expect compared_rows(tab) == ["Cat is out", "Get a doctor"]
  for label in ["Which blind?", "Why?", "Raise it"] {
    tab.click(label)
    expect compared_rows(tab) == ["All is well", "Come for tea"]
  }
}

test "with another pair open, a hint still points to its blind, and dims nothing" {
  tab = open_tab("/")
  tab.click("Hint")
  tab.click("Which blind?")
  tab.click(pair_button(:cat, :doctor))
  expect cells_with(tab, "target") == ["tea A"] and cells_with(tab, "counted").is_empty()
  expect tab.count(css("tbody .aside")) == 0 and tab.texts(css(".tally")) == ["2 differ"]

  tab.press("escape")
  expect tab.is_visible("Why?") and tab.texts(css(".tally")) == ["same"]
}

test "a hint about a wrong blind has no pair to open" {
  tab = open_tab("/")
  tab.click(blind(:shopping, 'A'))
  tab.click("Hint")
  tab.click("Which blind?")
  expect compared_rows(tab).is_empty() and cells_with(tab, "target") == ["shopping A"]
}

// A tip that's showing takes Escape for itself, so it has to go when its pair opens.
test "a pair's tip names its messages, and one Escape closes the pair that it opened" {
  tab = open_tab("/")
  (button, is_by_keys) = (pair_button(:well, :tea), each(true, false))
  if is_by_keys { tab.press_in(fill_in_button, "tab") } else { tab.hover(button) }
  wait(1s)
  expect tab.texts(role(:tooltip)) == ["All is well and Come for tea"]

  if is_by_keys { tab.press("enter") } else { tab.click(button) }
  wait(1s)
  expect compared_rows(tab).size == 2
  tab.press("escape")
  expect compared_rows(tab).is_empty()
}
