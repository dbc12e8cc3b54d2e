// A hint counts once for as long as its puzzle's table doesn't change.
import test_tabs { BrowserTab, css, open_tab }
import ./pages { fill_in, first_answer, guide_text }

with test_tabs

// Fills in the first puzzle's answer, and returns what the guide then says of the hints.
fn finish(tab: BrowserTab) -> Text {
  fill_in(tab, first_answer)
  words = guide_text(tab)
  rest = words.strip_prefix("You've worked out the whole code, ") else panic("it's solved")
  rest.cut('.').0
}

fn open_puzzle(tab: BrowserTab, number: Int) {
  tab.press("c")
  tab.click(css(".street:first-child .codes a:nth-child({number})"))
  expect tab.address() == "/?street=blossom&code={number}"
}

test "a hint that's asked for again after Escape, a reload or another puzzle counts once" {
  tab = open_tab("/")
  tab.click("Hint")
  tab.press("escape")
  tab.click("Hint")
  tab.reload()
  tab.click("Hint")
  open_puzzle(tab, 2)
  open_puzzle(tab, 1)
  tab.click("Hint")
  expect finish(tab) == "with 1 hint"
}
