import test_tabs { css, open_tab }
import ./pages {
  blind, cells_with, first_answer, guide_text, note, remark, set_blinds, shown_places, shown_table,
}

with test_tabs

test "a hint names a neighbor, then the blind, then the reason, and then fills it in" {
  tab = open_tab("/")
  tab.click("Hint")
  expect guide_text(tab) == "Ask Mr. Okafor, whose view is enough to force a blind."
  expect tab.texts(css(".asked h2")) == ["Mr. Okafor"]
  expect cells_with(tab, "target").is_empty() and cells_with(tab, "counted").is_empty()

  tab.click("Which blind?")
  expect guide_text(tab)
    == "Compare “All is well” with “Come for tea”, as seen by Mr. Okafor. That settles window A for “Come for tea”."
  expect cells_with(tab, "target") == ["tea A"]

  tab.click("Why?")
  expect guide_text(tab)
    == "Mr. Okafor sees no difference in A and B. So window A matches, and is raised for “Come for tea”."
  tab.click("Raise it")
  expect shown_table(tab)[1] == "^v.." and tab.count(css(".asked")) == 0
}

test "when no one neighbor is enough, a hint names those whose views overlap" {
  tab = open_tab("/")
  set_blinds(tab, [".v..", "^..v"])
  tab.click("Hint")
  expect guide_text(tab)
    == "Ask Miss Pym and Dr. Rao. Their views overlap at B and C, and together they force a blind."
  expect tab.count(css(".sight.lit")) == 2 and tab.count(css(".sight.lit.neighbor-0")) == 0

  tab.click("Which blind?")
  tab.click("Why?")
  expect guide_text(tab)
    == "Miss Pym sees two differences in B, C and D. Dr. Rao sees one difference in A, B and C. Given your table, that can only mean B and D, or C and D. Either way, window A matches, and is raised for “Cat is out”."
}

// By hand: Mrs. Osei sees one more difference than Mr. Lund, so E differs. That's the one that
// Miss Vane sees, so C doesn't. A and B are seen by the first and the third, and not the second.
test "a hint that needs three neighbors names them, lights them up and quotes them all" {
  tab = open_tab("/?street=juniper&code=24")
  for _ in 0..4 { tab.click(css(".hint")) }
  expect shown_table(tab) == [".v^^..v", ".......", "^......", ".v^.v^.", "......."]

  // The first hint's pair is still open.
  tab.click("Hint")
  expect guide_text(tab)
    == "Try another pair. Ask Mr. Lund, Miss Vane and Mrs. Osei. Their views overlap at A, B, C and E, and together they force a blind."
  expect tab.texts(css(".asked h2")) == ["Mr. Lund", "Miss Vane", "Mrs. Osei"]
  expect [0, 1, 2, 3, 4].map(speaker => tab.count(css(".sight.lit.neighbor-{speaker}")))
    == [1, 1, 1, 0, 0]

  tab.click("Which blind?")
  expect guide_text(tab)
    == "Compare “All is well” with “Get a doctor”, as seen by Mr. Lund, Miss Vane and Mrs. Osei. That settles window C for “Get a doctor”."
  expect tab.count(css(".remark.lit")) == 3 and cells_with(tab, "target") == ["doctor C"]
  expect cells_with(tab, "counted").join(", ")
    == "well A, well B, well C, well D, well E, doctor A, doctor B, doctor C, doctor D, doctor E"

  // A fourth neighbor speaks of this pair too, and isn't needed.
  expect tab.count(css(".remark.related")) == 4
  expect tab.texts(css(".tally")) == ["1 differs", "1 differs", "2 differ", "1 differs"]

  tab.click("Why?")
  expect guide_text(tab)
    == "Mr. Lund sees one difference in A, B and C. Miss Vane sees one difference in C, D and E. Mrs. Osei sees two differences in A, B, C and E. Given your table, that can only mean A and E, or B and E. Either way, window C matches, and is raised for “Get a doctor”."
  tab.click("Raise it")
  expect shown_table(tab)[4] == "..^...."
}

test "a hint names nobody when it's enough that no two messages are the same" {
  tab = open_tab("/")
  set_blinds(tab, [".vv.", "^.vv"])
  tab.click("Hint")
  expect guide_text(tab)
    == "You needn't ask anyone. Remember that no two messages use the same blinds."
  tab.click("Which blind?")
  tab.click("Why?")
  expect guide_text(tab)
    == "The two messages match everywhere but D, and no two may be the same. So D is raised for “All is well”."
}

test "a hint points out a wrong blind that no remark has caught yet" {
  tab = open_tab("/")
  set_blinds(tab, ["....", "....", "^..."])
  expect guide_text(tab).starts_with("12 blinds to go.")
  tab.click("Hint")
  expect guide_text(tab)
    == "Before you ask anyone, check “Out of milk”. You have a blind wrong there."
  tab.click("Which blind?")
  expect guide_text(tab) == "Window A isn't raised for “Out of milk”."
  tab.click("Clear it")
  expect shown_table(tab)[2] == "..v."
}

test "a hint goes when the table changes, and the next one starts from the beginning" {
  tab = open_tab("/")
  tab.click("Hint")
  tab.click("Which blind?")
  tab.click(blind(:well, 'A'))
  expect cells_with(tab, "target") == ["tea A"]
  tab.click(blind(:tea, 'A'))
  expect cells_with(tab, "target").is_empty()
  tab.click("Hint")
  expect tab.is_visible("Which blind?")
  tab.click("Put the hint away")
  expect tab.is_visible("Hint")
}

test "the guide says when the table breaks a rule" {
  tab = open_tab("/")
  set_blinds(tab, ["....", "v.^."])
  expect guide_text(tab) == "Your table disagrees with 1 remark."
  set_blinds(tab, ["....", "^..^", "....", "....", "..^."])
  expect guide_text(tab)
    == "“Come for tea” and “Get a doctor” have the same blinds, and no two messages may."
}

test "a hint keeps its place when notes clash, and the clash comes ahead of a picked remark" {
  tab = open_tab("/")
  tab.resize(1366, 768)
  tab.click("Hint")
  note(tab, :tea, :doctor, ".x..")
  expect shown_places(tab)[1] == "!differ"
  expect guide_text(tab)
    == "Try another pair. Ask Mr. Okafor, whose view is enough to force a blind."

  tab.click("Put the hint away")
  expect guide_text(tab) == "Your notes clash at B."
  tab.click(remark(2, 3))
  expect guide_text(tab)
    == "Your notes clash at B. Miss Pym sees two differences in B, C and D. Your table has none, with C and D still to compare."
}

test "the hints alone finish the puzzle" {
  tab = open_tab("/")
  for _ in 0..13 * 4 { tab.click(css(".hint")) }
  expect shown_table(tab) == first_answer
}

test "a peek has the table to itself, and the hint's lights come back afterward" {
  tab = open_tab("/")
  tab.click("Hint")
  tab.click("Which blind?")
  tab.click("Peek from Dr. Rao's doorstep")
  expect cells_with(tab, "counted").is_empty()
  tab.click("Plan")
  expect cells_with(tab, "counted") == ["well A", "well B", "tea A", "tea B"]
}

test "the guide sets a picked remark beside what the table has" {
  tab = open_tab("/")
  expect guide_text(tab).starts_with("Mrs. Wren signals five messages")
  tab.click(remark(2, 3))
  sighting = "Miss Pym sees two differences in B, C and D."
  expect guide_text(tab) == "{sighting} Your table has none, with C and D still to compare."
  set_blinds(tab, ["....", "...v"])
  expect guide_text(tab) == "{sighting} Your table has 1, at D, with C still to compare."
  set_blinds(tab, ["....", "..^.", "....", "....", "..^."])
  expect guide_text(tab) == "Your table disagrees with 1 remark. {sighting} Your table has 1, at D."
}

test "a hint can find that a window differs, and lower its blind" {
  tab = open_tab("/")
  set_blinds(tab, [".v..", "^..."])
  for _ in 0..3 { tab.click(css(".hint")) }
  expect guide_text(tab)
    == "Miss Pym sees two differences in B, C and D. Given your table, that can only mean C and D. So window D differs, and is lowered for “Come for tea”."
  tab.click("Lower it")
  expect shown_table(tab)[1] == "^v.v"
}

test "the opening words and the help both say that silence means nothing" {
  warning = "The neighbors don't mention everything, so silence tells you nothing."
  tab = open_tab(each("/", "/?street=juniper&code=1"))
  expect guide_text(tab).ends_with("the windows that its speaker sees. {warning}")
  tab.click("How to play")
  expect tab.has_text(css(".help p"), "only the windows that its speaker sees. {warning} Press")
}
