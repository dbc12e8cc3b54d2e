import test_tabs { css, open_tab }
import ./pages { first_answer, first_givens, remark, set_blinds, shown_table }

with test_tabs

test "another puzzle opens afresh, and Back returns to the table as it was left" {
  tab = open_tab("/?street=juniper&code=4")
  expect tab.title() == "Juniper Circle, No. 4 · A Code of Window Blinds"
  tab.click(css(".hint"))
  tab.click("Peek from Ms. Rossi's doorstep")
  tab.click(remark(5, 1))
  set_blinds(tab, ["..v"])
  left = shown_table(tab)

  tab.click("Juniper Circle, No. 4")
  tab.click("Blossom Close, No. 1, new")
  expect tab.address() == "/?street=blossom&code=1" and tab.count(css("dialog")) == 0
  expect shown_table(tab) == first_givens and tab.is_disabled("Undo")
  expect tab.count(css(".plan")) == 1 and tab.count(css(".counted")) == 0

  tab.back()
  expect shown_table(tab) == left
}

test "the list shows what's been begun and solved" {
  tab = open_tab("/")
  set_blinds(tab, first_answer)
  tab.click("Start over")
  tab.visit("/?street=maple&code=7")
  for _ in 0..4 { tab.click(css(".hint")) }
  tab.click("Maple Crescent, No. 7")
  expect tab.name_of(css(".codes .is-solved")) == "Blossom Close, No. 1, solved"
  expect tab.name_of(css(".codes .is-begun")) == "Maple Crescent, No. 7, begun"
  expect tab.texts(css(".street .solved"))
    == ["1 of 25 solved", "0 of 25 solved", "0 of 25 solved", "0 of 25 solved"]
}

test "each entry of the list links to its own puzzle" {
  tab = open_tab("/")
  tab.click("Blossom Close, No. 1")
  for street in Street.all {
    for number in 1..=25 {
      expect tab.name_of(css(".codes a[href='?street={street.name}&code={number}']"))
        == "{street.title}, No. {number}, new"
    }
  }
}

test "an address that names no puzzle opens the one that was last worked on" {
  tab = open_tab("/?street=linden&code=25")
  for _ in 0..4 { tab.click(css(".hint")) }
  tab.visit(each("/", "/?street=maple&code=26", "/?street=maple&code=0", "/?street=elm&code=1"))
  expect tab.address() == "/?street=linden&code=25" and tab.is_visible("Linden Green, No. 25")
}
