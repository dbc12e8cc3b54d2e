// Helpers for the tests that open the page.
import test_tabs { BrowserTab, css }
import ./code { Message }
import ./streets { Street }

// --- What the page should show, worked out by hand.

// Most tests play the first puzzle, which was checked by hand against these remarks.
//   Mr. Okafor sees AB:  well = tea.
//   Miss Pym sees BCD:   well and shopping, well and cat, and tea and doctor all differ by two.
//   Dr. Rao sees ABC:    well and cat differ by one, and cat and doctor by two.
pub const first_givens: List<Text> = ["^...", ".v..", "..v.", "..v.", "^v.^"]
pub const first_answer: List<Text> = ["^vv^", "^vvv", "v^vv", "^^vv", "^v^^"]

// The windows that each neighbor sees.
pub fn views_on(street: Street) -> List<Text> {
  match street {
    :blossom => ["AB", "BCD", "ABC"]
    :linden => ["AB", "BCD", "ABC", "CDE"]
    :maple => ["ABF", "BCDE", "ABCF", "CEF", "DEF"]
    :juniper => ["ABC", "CDE", "ABCE", "ADEG", "ABFG"]
  }
}

// Turns "ABF" into "A, B and F".
pub fn spelled_out(view: Str) -> Text {
  letters = view.bytes.map(byte => "{Char(byte)}")
  "{letters[..letters.size - 1].join(", ")} and {letters[letters.size - 1]}"
}

// The windows are 60 apart, and the middle of the house is at 320.
pub fn middle_of(letter: u8, street: Street) -> Int {
  320 + (Int(letter) - 'A') * 60 - (street.width - 1) * 30
}

// --- The controls.

pub fn blind(message: Message, letter: Char) -> Text {
  css("#blind-{message.name}-{Int(letter) - 'A'}")
}

pub fn place(letter: Char) -> Text { css("#place-{Int(letter) - 'A'}") }

pub fn pair_button(first: Message, second: Message) -> Text {
  css("#pair-{first.name}-{second.name}")
}

// Both numbers count from 1, in the order of the cards and of the remarks on a card.
pub fn remark(card: Int, line: Int) -> Text {
  css(".neighbor:nth-child({card}) li:nth-child({line}) .remark")
}

pub const fill_in_button = "Fill in from notes"

// --- Reading the page.

// Reads the table from its drawings, a row at a time: ^ is raised, v is lowered and a dot unknown.
pub fn shown_table(tab: BrowserTab) -> List<Text> {
  var rows = List<Text>()
  for message in Message.all {
    var row = ""
    for window in 0..shown_width(tab) { row.add(drawn_mark(tab, "#blind-{message.name}-{window}")) }
    rows.push(row)
  }

  rows
}

// Reads the view of the house. A window that's hidden is a space.
pub fn shown_scene(tab: BrowserTab) -> Text {
  List.filled_by(shown_width(tab), window => "{drawn_mark(tab, ".scene .at-{window}")}").join("")
}

pub fn drawn_mark(tab: BrowserTab, selector: Str) -> Str {
  if tab.count(css("{selector} .is-raised")) == 1 { return "^" }
  if tab.count(css("{selector} .is-lowered")) == 1 { return "v" }
  if tab.count(css("{selector} .is-unknown")) == 1 { "." } else { " " }
}

fn shown_width(tab: BrowserTab) -> Size { tab.count(css("tbody tr:first-child .blind")) }

// Reads the open pair's places from their drawings. A result that's worked out is in parentheses,
// a note that clashes begins with !, and a blank is empty.
pub fn shown_places(tab: BrowserTab) -> List<Text> {
  var found = List<Text>()
  for window, words in tab.texts(css(".place .note")) {
    is_worked_out = tab.count(css("#place-{window} .is-worked_out")) == 1
    found.push(if is_worked_out { "({words})" } else { words.replace(" ", "") })
  }

  found
}

// Returns the names on the two rows that are being compared.
pub fn compared_rows(tab: BrowserTab) -> List<Text> { tab.texts(css(".compared th")) }

// Lists the blinds whose cells have a class, as in "tea B".
pub fn cells_with(tab: BrowserTab, class: Str) -> List<Text> {
  var found = List<Text>()
  for message in Message.all {
    for window in 0..8 {
      if tab.count(css("td.{class} #blind-{message.name}-{window}")) == 1 {
        found.push("{message.name} {Char(u8('A' + window))}")
      }
    }
  }

  found
}

pub fn guide_text(tab: BrowserTab) -> Text { tab.texts(css(".guide p")).join("") }

// --- Playing.

// Sets each blind that isn't a dot, by its key.
pub fn set_blinds(tab: BrowserTab, rows: [Text]) {
  for index, row in rows {
    for window, mark in row.bytes {
      if mark == '.' { continue }
      tab.press_in(
        blind(Message.all[index], Char(u8('A' + window))),
        if mark == '^' { "r" } else { "l" },
      )
    }
  }
}

pub fn open_pair(tab: BrowserTab, first: Message, second: Message) {
  button = pair_button(first, second)
  if tab.attribute(button, "aria-pressed") != "true" { tab.click(button) }
}

// Opens a pair, and goes along a row by the keys: = is match, x is differ, - clears and a dot
// skips.
pub fn note(tab: BrowserTab, first: Message, second: Message, row: Str) {
  open_pair(tab, first, second)
  for window, sign in row.bytes {
    key = match sign {
      '=' => "m"
      'x' => "d"
      '-' => "backspace"
      else => continue
    }

    tab.press_in(place(Char(u8('A' + window))), key)
  }
}

pub fn open_puzzle(tab: BrowserTab, number: Int) {
  tab.press("c")
  tab.click(css(".street:first-child .codes a:nth-child({number})"))
  expect tab.address() == "/?street=blossom&code={number}"
}

// Sets the first puzzle's answer, and returns what the guide then says of the hints.
pub fn finish(tab: BrowserTab) -> Text {
  set_blinds(tab, first_answer)
  words = guide_text(tab)
  rest = words.strip_prefix("You've worked out the whole code, ") else panic("it's solved")
  rest.cut('.').0
}
