import test_tabs { css, open_tab, role }
import ./pages { blind, cells_with, fill_in, remark, shown_scene }

with test_tabs

test "a peek shows the player's own blinds, at only the windows that the neighbor sees" {
  tab = open_tab("/")
  tab.click("Peek from Miss Pym's doorstep")
  expect shown_scene(tab) == " ..."
  expect tab.is_visible("Your table doesn't have B, C and D for “All is well” yet.")
  expect cells_with(tab, "unseen") == ["well A", "tea A", "shopping A", "cat A", "doctor A"]

  tab.click(role(:tab, "Get a doctor"))
  expect shown_scene(tab) == " v.^"
  expect tab.name_of(css(".scene")) == "Get a doctor: B lowered, C unknown and D raised"

  // The answer has this blind lowered, and the peek doesn't let on.
  tab.click(blind(:tea, 'C'))
  expect shown_scene(tab) == " v^."
}

test "a peek says which messages look alike from there" {
  tab = open_tab("/")
  tab.click("Mr. Okafor's house, which sees A and B")

  // Tea differs from the doctor at D, which he can't see.
  fill_in(tab, ["....", "^..v", "^^..", "....", "...."])
  expect tab.is_visible("So far, nothing else in your table looks like “Out of milk” from here.")
  tab.click(role(:tab, "Come for tea"))
  expect tab.is_visible("By your table, “Come for tea” looks just like “Get a doctor” from here.")
}

test "the player can walk to every doorstep, and back to the plan" {
  tab = open_tab("/")
  tab.press_in("Dr. Rao's house, which sees A, B and C", "enter")
  expect shown_scene(tab) == "^.. "
  tab.click("Next door")
  expect tab.is_visible("From Mr. Okafor's doorstep") and shown_scene(tab) == "^.  "
  tab.click(remark(2, 3))
  expect tab.is_visible("From Miss Pym's doorstep") and shown_scene(tab) == " v.."
  tab.click("Plan")
  expect tab.count(css(".plan")) == 1 and cells_with(tab, "unseen").is_empty()
}

// By hand, the tree at (272, 196) hides the front from 201.6 to 271.9 from Miss Pym's doorstep at
// (324, 350). That covers window A, which runs from 215 to 245.
test "a tree stands in front of just the stretch that it hides" {
  tab = open_tab("/")
  tab.click("Peek from Miss Pym's doorstep")
  expect tab.count(css(".scene .crown[transform^='translate(236.7'][transform*='scale(1.75']")) == 1
}
