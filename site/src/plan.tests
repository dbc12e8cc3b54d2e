import test_tabs { css, open_tab }
import ./streets { Street }
import ./pages { middle_of, remark, spelled_out, views_on }

with test_tabs

test "the plan has a line from each doorstep to just the windows that it sees" {
  tab = open_tab("/")
  expect tab.texts(css(".plan .letter")) == ["A", "B", "C", "D"]

  // The four windows have their middles at 230, 290, 350 and 410.
  lines: List<(Int, List<Int>)> = [
    (154, [230, 290]),
    (324, [290, 350, 410]),
    (483, [230, 290, 350]),
  ]
  for speaker, (door, ends) in lines {
    expect tab.count(css(".sight.neighbor-{speaker} line")) == ends.size
    for end in ends {
      expect tab.count(css(".sight.neighbor-{speaker} line[x1='{door}'][x2='{end}']")) == 1
    }
  }
}

test "on every street, the plan marks each view, and has the trees that make it" {
  street = Street.all[each(0..4)]
  tab = open_tab("/?street={street.name}&code=1")
  expect tab.texts(css(".plan .letter")).join("") == "ABCDEFG".first_bytes(street.width)
  for letter in "ABCDEFG".bytes[..street.width] {
    expect tab.texts(css(".plan .letter[x='{middle_of(letter, street)}']")) == ["{Char(letter)}"]
  }

  for speaker, view in views_on(street) {
    neighbor = street.neighbors()[speaker]
    (x, y) = (neighbor.door.x, neighbor.door.y)
    expect tab.name_of(css(".cottage.neighbor-{speaker}[transform='translate({x} {y})']"))
      == "{neighbor.name}'s house, which sees {spelled_out(view)}"
    expect tab.count(css(".sight.neighbor-{speaker} line")) == view.size
    for letter in view.bytes {
      middle = middle_of(letter, street)
      line = "line[x1='{x}'][y1='{y}'][x2='{middle}']"
      wedge = "polygon[points='{x},{y} {middle - 15},96 {middle + 15},96']"
      expect tab.count(css(".sight.neighbor-{speaker} {line}")) == 1
      expect tab.count(css(".sight.neighbor-{speaker} {wedge}")) == 1
    }
  }

  for tree in street.trees() {
    place = "translate({tree.x} {tree.y}) scale({tree.radius / 20.0} {tree.radius / 20.0})"
    expect tab.count(css(".plan .crown[transform='{place}']")) == 1
  }
}

test "a neighbor's lines light up while they're pointed at, or their remark is picked" {
  tab = open_tab("/")
  expect tab.count(css(".sight.lit")) == 0
  tab.click(remark(3, 1))
  expect tab.count(css(".sight.lit")) == 1 and tab.count(css(".sight.lit.neighbor-2")) == 1
  tab.hover(css(".neighbor.neighbor-0 header"))
  expect tab.count(css(".sight.lit")) == 1 and tab.count(css(".sight.lit.neighbor-0")) == 1
  tab.hover(css("h1"))
  expect tab.count(css(".sight.lit.neighbor-2")) == 1
  tab.hover(css(".cottage.neighbor-1 .chimney"))
  expect tab.count(css(".sight.lit")) == 1 and tab.count(css(".sight.lit.neighbor-1")) == 1
  tab.hover(css("h1"))
  expect tab.count(css(".sight.lit.neighbor-2")) == 1
}
