import test_tabs { css, open_tab }
import ./pages { remark }

with test_tabs

test "the plan has a line from each doorstep to just the windows that it sees" {
  tab = open_tab("/")
  expect tab.texts(css(".plan .letter")) == ["A", "B", "C", "D"]

  // The four windows have their middles at 230, 290, 350 and 410.
  lines: List<(Int, List<Int>)> = [
    (154, [230, 290]),
    (324, [290, 350, 410]),
    (483, [230, 290, 350]),
  ]
  for speaker, (door, ends) in lines {
    expect tab.count(css(".sight.neighbor-{speaker} line")) == ends.size
    for end in ends {
      expect tab.count(css(".sight.neighbor-{speaker} line[x1='{door}'][x2='{end}']")) == 1
    }
  }
}

test "a neighbor's lines light up while they're pointed at, or their remark is picked" {
  tab = open_tab("/")
  expect tab.count(css(".sight.lit")) == 0
  tab.click(remark(3, 1))
  expect tab.count(css(".sight.lit")) == 1 and tab.count(css(".sight.lit.neighbor-2")) == 1
  tab.hover(css(".neighbor.neighbor-0 header"))
  expect tab.count(css(".sight.lit")) == 1 and tab.count(css(".sight.lit.neighbor-0")) == 1
  tab.hover(css("h1"))
  expect tab.count(css(".sight.lit.neighbor-2")) == 1
}
