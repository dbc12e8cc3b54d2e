// "Fill in from notes", on the first puzzle.
import test_tabs { css, open_tab }
import ./address { Address }
import ./generator
import ./notes { Place }
import ./pages {
  cells_with, compared_rows, fill_in_button, finish, first_answer, first_givens, guide_text, note,
  open_pair, pair_button, place, remark, set_blinds, shown_places, shown_table,
}
import ./code

with test_tabs

test "two notes keep a remark and force two blinds, which one Undo takes back" {
  tab = open_tab("/")
  verdict = css(".neighbor-0 .verdict")
  tab.click(remark(1, 1))
  expect compared_rows(tab) == ["All is well", "Come for tea"] and tab.is_disabled(fill_in_button)
  tab.click(place('A'))
  tab.click(place('B'))
  expect shown_table(tab) == first_givens and tab.texts(verdict) == ["Your table agrees."]

  tab.click(fill_in_button)
  expect shown_table(tab) == ["^v..", "^v..", "..v.", "..v.", "^v.^"]
    and tab.is_disabled(fill_in_button)
  tab.click("Undo")
  expect shown_table(tab) == first_givens and shown_places(tab) == ["match", "match", "", ""]
  tab.click("Undo")
  expect shown_places(tab) == ["match", "", "", ""] and tab.texts(verdict) == [""]
}

test "a chain of notes shows its result, and fills nothing in until it reaches a blind" {
  tab = open_tab("/")
  note(tab, :well, :cat, "...x")
  note(tab, :shopping, :cat, "...=")
  open_pair(tab, :well, :shopping)
  expect shown_places(tab) == ["", "", "", "(differ)"] and tab.is_disabled(fill_in_button)
  expect tab.name_of(pair_button(:well, :shopping)).ends_with("1 remark")

  note(tab, :well, :doctor, "...=")
  tab.click(fill_in_button)
  expect shown_table(tab) == ["^..^", ".v..", "..vv", "..vv", "^v.^"]
}

test "notes that clash are marked, and fill nothing in until they're mended" {
  tab = open_tab("/")
  note(tab, :well, :tea, "...x")
  note(tab, :tea, :shopping, "...x")
  note(tab, :well, :shopping, "...x")
  expect guide_text(tab) == "Your notes clash at D." and tab.count(css(".pair.clashing")) == 3
  for pair in [(code.Message.well, code.Message.tea), (:tea, :shopping), (:well, :shopping)] {
    open_pair(tab, pair.0, pair.1)
    expect shown_places(tab)[3] == "!differ" and tab.count(css(".clashing[aria-pressed=true]")) == 1
  }

  note(tab, :well, :shopping, "..=.")
  note(tab, :well, :cat, "..x.")
  expect guide_text(tab) == "Your notes clash at C and D."
  note(tab, :well, :tea, "=...")
  expect shown_places(tab) == ["match", "", "", "!differ"]
  tab.click(fill_in_button)
  expect shown_table(tab) == ["^...", "^v..", "..v.", "..v.", "^v.^"]

  note(tab, :well, :cat, "..-.")
  expect guide_text(tab) == "Your notes clash at D."
  tab.click(fill_in_button)
  expect shown_table(tab) == ["^.v.", "^v..", "..v.", "..v.", "^v.^"]
}

test "a false note isn't given away, and doesn't stand in the way of winning" {
  tab = open_tab("/")
  note(tab, :well, :shopping, "=...")
  expect tab.count(css(".clashing, .is-clashing, .is-broken, .danger")) == 0
  tab.click("Hint")
  expect guide_text(tab)
    == "Try another pair. Ask Mr. Okafor, whose view is enough to force a blind."

  tab.click(fill_in_button)
  expect shown_table(tab)[2] == "^.v."
  tab.click("Hint")
  tab.click("Which blind?")
  expect cells_with(tab, "target") == ["shopping A"]
  tab.click("Clear it")
  expect shown_table(tab) == first_givens and shown_places(tab)[0] == "match"

  expect finish(tab) == "with 2 hints" and shown_places(tab)[0] == "match"
  expect tab.count(css(".clashing, .is-clashing")) == 0 and tab.count(css(".remark.is-kept")) == 6
}

test "filling in can win, is no hint, and then the notes stay as they are" {
  tab = open_tab("/")
  set_blinds(tab, first_answer[..4])
  note(tab, :cat, :doctor, "..x.")
  tab.click(fill_in_button)
  expect guide_text(tab).starts_with("You've worked out the whole code, without a hint.")

  for key in ["enter", "m", "backspace"] { tab.press_in(place('C'), key) }
  tab.press_in(place('A'), "d")
  tab.reload()
  open_pair(tab, :cat, :doctor)
  expect shown_places(tab) == ["(match)", "(differ)", "differ", "(differ)"]
  expect tab.is_disabled(place('C')) and tab.is_disabled(fill_in_button)
}

test "pressing it while it's off is no step, and leaves a hint showing" {
  tab = open_tab("/")
  tab.click("Hint")
  tab.press_in(fill_in_button, "enter")
  expect tab.is_disabled("Undo") and tab.is_visible("Which blind?")
}

test "on the widest house, all seventy true notes keep every remark, and fill in the answer" {
  set_time_limit(120s)
  tab = open_tab("/?street=juniper&code=2")
  puzzle = generator.generate(Address { street: :juniper, number: 2 })
  for pair in code.pairs {
    signs = List.filled_by(
      7,
      window => if Place { pair, window }.truth_in(puzzle.answer) == :matching { "=" } else { "x" },
    )
    note(tab, pair.first, pair.second, signs.map(sign => Text(sign)).join(""))
  }

  tab.reload()
  expect tab.count(css(".flag")) == 10 and guide_text(tab).starts_with("25 blinds to go.")
  expect tab.count(css(".remark.is-kept")) == puzzle.remarks.size
  tab.click(fill_in_button)
  expect guide_text(tab).starts_with("You've worked out the whole code, without a hint.")
}
