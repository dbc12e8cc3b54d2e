import test_tabs { css, open_tab }
import ./pages { cells_with, remark, set_blinds }

with test_tabs

test "a hint clears away a peek and a picked remark, and lights up a wrong blind" {
  tab = open_tab("/")
  set_blinds(tab, ["....", "....", "^..."])
  tab.click("Peek from Miss Pym's doorstep")
  tab.click(remark(2, 1))
  tab.click("Hint")
  expect tab.count(css(".plan")) == 1 and tab.count(css(".remark.lit")) == 0
  expect cells_with(tab, "target").is_empty()
  tab.click("Which blind?")
  expect cells_with(tab, "target") == ["shopping A"]
}

test "a peek keeps its own neighbor's remark lit, and not another's" {
  tab = open_tab("/")
  tab.click(remark(1, 1))
  tab.click("Peek from Mr. Okafor's doorstep")
  expect cells_with(tab, "counted") == ["well A", "well B", "tea A", "tea B"]
  tab.click("Next door")
  expect cells_with(tab, "counted").is_empty()
}
