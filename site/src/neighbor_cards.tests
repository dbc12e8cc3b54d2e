import test_tabs { css, open_tab }
import ./address { Address }
import ./generator
import ./streets { Street }
import ./pages { blind, cells_with, remark, set_blinds, shown_table, spelled_out, views_on }

with test_tabs

test "each card says what its neighbor sees and says" {
  tab = open_tab("/")
  expect tab.texts(css(".neighbor h2")) == ["Mr. Okafor", "Miss Pym", "Dr. Rao"]
  expect tab.texts(css(".sees")) == ["sees A and B", "sees B, C and D", "sees A, B and C"]
  expect tab.texts(css(".neighbor-0 .words")) == ["All is well and Come for tea look the same."]
  expect tab.texts(css(".neighbor-2 .words")) == [
    "All is well and Cat is out differ by one blind.",
    "Cat is out and Get a doctor differ by two blinds.",
  ]
  expect tab.texts(css("tfoot .neighbor-1 td")) == ["", "sees B", "sees C", "sees D"]
}

test "on every street, the cards and the table's footer give each neighbor's view" {
  street = Street.all[each(0..4)]
  tab = open_tab("/?street={street.name}&code=1")
  letters = "ABCDEFG".bytes[..street.width]
  expect tab.texts(css("thead th")) == ["Window"] + letters.map(letter => "{Char(letter)}")
  expect tab.texts(css(".neighbor h2")) == street.neighbors().map(neighbor => neighbor.name)
  expect tab.texts(css(".sees")) == views_on(street).map(view => "sees {spelled_out(view)}")
  for speaker, view in views_on(street) {
    expect tab.has_text(css("tfoot .neighbor-{speaker} th"), street.neighbors()[speaker].name)
    expect tab.texts(css("tfoot .neighbor-{speaker} td"))
      == letters.map(letter => if view.has(letter) { "sees {Char(letter)}" } else { "" })
  }
}

test "a remark is ticked or crossed by the windows in view, and by no others" {
  tab = open_tab("/")
  verdict = css(".neighbor-0 .verdict")
  set_blinds(tab, ["..^^", "..vv"])
  expect tab.texts(verdict) == [""]
  set_blinds(tab, [".v..", "^..."])
  expect tab.texts(verdict) == ["Your table agrees."]
  tab.click(blind(:tea, 'A'))
  expect tab.texts(verdict) == ["Your table disagrees."]
}

test "on the longest street, each card's remarks are judged by the table that's drawn" {
  tab = open_tab("/?street=juniper&code=1")
  said = generator.generate(Address { street: :juniper, number: 1 }).remarks
  scribbles: List<Text> = ["^vv^^^^", "v^^vv^v", "^vv^v^^", "v^vv^^v", "v^^v^vv"]
  var seen = Set<Text>()
  for filled in 1..=5 {
    set_blinds(tab, scribbles[..filled])
    rows = shown_table(tab)
    expected = said.map(each_remark => verdict_on(each_remark, rows))
    expect tab.texts(css(".verdict")) == expected
    for verdict in expected { seen.add(verdict) }
  }

  expect seen.size == 3
}

fn verdict_on(said: Remark, rows: [Text]) -> Text {
  var found = 0, left = 0
  for letter in views_on(:juniper)[said.speaker].bytes {
    (first, second) =
      (rows[Int(said.pair.first)][letter - 'A'], rows[Int(said.pair.second)][letter - 'A'])
    if first == '.' or second == '.' { left += 1 } else if first != second { found += 1 }
  }

  if not (found <= said.count <= found + left) { return "Your table disagrees." }
  if left == 0 { "Your table agrees." } else { "" }
}

test "picking a remark lights the blinds that it counts, and shows who else speaks of that pair" {
  tab = open_tab("/")
  tab.click(remark(2, 2))
  expect cells_with(tab, "counted") == ["well B", "well C", "well D", "cat B", "cat C", "cat D"]
  expect tab.texts(css("tbody .aside th")) == ["Come for tea", "Out of milk", "Get a doctor"]
  expect tab.texts(css("tfoot .neighbor-1 .tally")) == ["2 differ"]
  expect tab.texts(css(".tally")) == ["2 differ", "1 differs"]
  tab.click(remark(2, 2))
  expect cells_with(tab, "counted").is_empty() and tab.count(css(".aside .blind")) == 0
  tab.click("Close this pair")
  expect tab.count(css(".tally")) == 0
  tab.click(remark(1, 1))
  expect tab.texts(css(".tally")) == ["same"]
}

test "two messages with the same blinds are marked in the table" {
  tab = open_tab("/")
  set_blinds(tab, [".v^^", "....", "....", "....", "..^."])
  expect tab.texts(css(".twin th")) == ["All is well", "Get a doctor"]
  set_blinds(tab, ["....", "....", "^^.^", "^^.^"])
  expect tab.texts(css(".twin th")) == ["All is well", "Out of milk", "Cat is out", "Get a doctor"]
}
