import test_tabs { css, open_tab, role, wait }
import ./address { Address }
import ./code { Message }
import ./generator
import ./streets { Street }
import ./windows { Windows }
import ./pages { blind, first_answer, guide_text, set_blinds, shown_scene, shown_table }

with test_tabs

test "the right table wins, stays as it is, and leads on to the next code" {
  tab = open_tab("/")
  tab.click("Hint")
  set_blinds(tab, first_answer)
  expect guide_text(tab).starts_with("You've worked out the whole code, with 1 hint.")
  expect tab.count(css(".remark.is-kept")) == 6
  tab.press_in(blind(:cat, 'D'), "r")
  tab.reload()
  expect shown_table(tab) == first_answer and tab.is_visible("You can read Mrs. Wren's blinds!")
  tab.click("Next code")
  expect tab.address() == "/?street=blossom&code=2" and tab.is_visible("Hint")
}

test "a full table that suits every remark doesn't win if two messages are the same" {
  tab = open_tab("/")
  set_blinds(tab, ["^vv^", "^vvv", "^^vv", "^^vv", "^v^^"])
  expect tab.count(css(".remark.is-kept")) == 6 and tab.count(css(".won")) == 0
  set_blinds(tab, ["....", "....", "v..."])
  expect guide_text(tab).starts_with("You've worked out the whole code, without a hint.")
}

test "she runs through her signals and ends with tea, unless the player picks one" {
  tab = open_tab("/")
  set_blinds(tab, [".vv^", "^.vv", "v^.v", "^^.v", "..^."])
  wait(10s)
  expect shown_scene(tab) == "^vvv" and tab.has_text(css(".caption"), "The kettle's on.")
  tab.reload()
  tab.click(role(:tab, "Cat is out"))
  wait(10s)
  expect shown_scene(tab) == "^^vv"
}

test "the guide praises a win, and she has a reply for each signal that's picked" {
  tab = open_tab("/")
  tab.resize(1366, 768)
  set_blinds(tab, first_answer)
  expect guide_text(tab)
    == "You've worked out the whole code, without a hint. Of course, now that everyone knows it, she'll have to change it."

  for (message, caption) in [
    ("All is well", "“Nothing to report, dear. Isn't that nice?”"),
    ("Out of milk", "“A pint will do, if you're passing the shop.”"),
    ("Cat is out", "“Do look under your car before you drive off.”"),
    ("Get a doctor", "“Only practicing. But I'm glad that you'd know.”"),
  ] {
    tab.click(role(:tab, message))
    expect tab.texts(css(".caption")) == [caption]
  }
}

test "picking the signal that she's showing keeps it there" {
  tab = open_tab("/")
  set_blinds(tab, first_answer)
  tab.reload()
  wait(2s)
  expect shown_scene(tab) == "v^vv"
  tab.click(role(:tab, "Out of milk"))
  wait(10s)
  expect shown_scene(tab) == "v^vv"
}

test "whichever signal is picked stays, however far she has got" {
  set_time_limit(120s)
  tab = open_tab("/")
  set_blinds(tab, first_answer)
  for signals_shown in 0..Message.all.size {
    for index, message in Message.all {
      tab.reload()
      wait(1s + 1.8s * signals_shown)
      tab.click(role(:tab, message.words))
      wait(4s)
      expect shown_scene(tab) == first_answer[index]
    }

    // The Tab key lands on the one that's showing.
    tab.reload()
    wait(1s + 1.8s * signals_shown)
    tab.focus(css("[aria-selected=true]"))
    wait(4s)
    expect tab.is_focused(css("[aria-selected=true]"))
  }
}

fn row_of(raised: Windows, width: Size) -> Text {
  List.filled_by(width, window => if windows.has(raised, window) { "^" } else { "v" }).join("")
}

test "the last code of a street leads to the next street, and the very last leads nowhere" {
  (street, has_next) = each((Street.blossom, true), (Street.juniper, false))
  tab = open_tab("/?street={street.name}&code=25")
  answer = generator.generate(Address { street, number: 25 }).answer
  set_blinds(tab, answer.rows.map(row => row_of(row, street.width)))
  expect tab.is_visible("Next code") == has_next
  expect guide_text(tab).contains("Linden Green, where the house has 5 windows") == has_next
}

test "the hints alone solve the very last code, and the guide says that it's the last" {
  set_time_limit(120s)
  tab = open_tab("/?street=juniper&code=25")
  tab.resize(1366, 768)
  for _ in 0..27 * 4 { tab.click(css(".hint")) }
  expect guide_text(tab)
    == "You've worked out the whole code, with 27 hints. That's the last code on the last street."
}

test "the ending shows every window of each signal, on the widest house too" {
  tab = open_tab("/?street=juniper&code=2")
  rows = generator.generate(Address { street: :juniper, number: 2 }).answer.rows
    .map(row => row_of(row, 7))
  set_blinds(tab, rows)
  wait(10s)
  for index, message in Message.all {
    tab.click(role(:tab, message.words))
    expect shown_scene(tab) == rows[index]
  }

  // A peek still has its trees, and leads back to the ending, where she begins again.
  tab.click("Peek from Mr. Lund's doorstep")
  expect shown_scene(tab) == "{rows[4].first_bytes(3)}    "
  tab.click("Back")
  expect shown_scene(tab) == rows[0]
}
