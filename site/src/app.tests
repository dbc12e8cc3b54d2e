import test_tabs { css, open_tab }
import ./pages { blind, cells_with, shown_table }

test "the first deduction goes as README.md shows it" with test_tabs {
  tab = open_tab("/?street=blossom&code=1")
  tab.click(css(".neighbor-0 .remark", text: "All is well and Come for tea look the same."))
  expect cells_with(tab, "counted") == ["well A", "well B", "tea A", "tea B"]
  tab.click(blind(:tea, 'A'))
  for _ in 0..2 { tab.click(blind(:well, 'B')) }
  expect shown_table(tab)[..2] == ["^v..", "^v.."]
  expect tab.texts(css(".neighbor-0 .verdict")) == ["Your table agrees."]
}
