import codec
import sha256
import test_tabs { css, open_tab }
import ./streets { Street }
import ./pages { shown_table, spelled_out, views_on }

fn every_address() -> List<Address> {
  var found: List<Address> = [Address { street: :blossom, number: 1 }]
  while found[found.size - 1].next() is some(next) { found.push(next) }
  found
}

test "each of the hundred puzzles is new, starts from a few blinds, and can be finished by hints" {
  set_time_limit(120s)
  var answers = Set<Code>()
  for address in every_address() {
    puzzle = generate(address)
    answers.add(puzzle.answer)
    expect puzzle.views == address.street.views()

    open = puzzle.givens.blinds().count(blind => puzzle.givens.mark(blind) == :unknown)
    expect address.street.width * 4 - 3 <= open < address.street.width * 4

    leads = hints.walk_through(puzzle.givens, puzzle.remarks)
    expect leads.size == open and leads.any(lead => lead.size() > 1)
    expect leads.all(lead => lead.evidence(puzzle.remarks).size == lead.size())
  }

  expect answers.size == 100
}

// People's saved tables are only marks, and would be nonsense on top of different puzzles.
test "the puzzles are the ones that people have saved their work on" {
  set_time_limit(120s)
  var numbers = List<u8>()
  for address in every_address() {
    puzzle = generate(address)
    numbers.extend(puzzle.answer.rows)
    numbers.extend(Message.all.map(message => puzzle.givens.known_in(message)))
    for remark in puzzle.remarks {
      numbers.extend([remark.view, u8(Int(remark.pair.first)), u8(Int(remark.pair.second))])
    }
  }

  expect codec.hex(sha256.sha256(numbers))[..16] == "ddd5bbb2541ee1f2"
}

// The tests above run as native code, and players get JavaScript. A puzzle has only one answer, so
// one that shows the same givens, views and remarks is the same puzzle.
test "the page makes the same hundred puzzles as native code does" with test_tabs {
  set_time_limit(120s)
  street = Street.all[each(0..4)]
  tab = open_tab("/")
  for number in 1..=address.codes_per_street {
    puzzle = generate(Address { street, number })
    tab.visit("/?street={street.name}&code={number}")
    expect tab.texts(css(".sees")) == views_on(street).map(view => "sees {spelled_out(view)}")
    expect shown_table(tab) == Message.all.map(message => row_of(puzzle.givens, message))
    for speaker in 0..puzzle.views.size {
      expect tab.texts(css(".neighbor-{speaker} .words"))
        == puzzle.remarks.filter(remark => remark.speaker == speaker).map(words_of)
    }
  }
}

fn row_of(givens: Board, message: Message) -> Text {
  marks = List.filled_by(givens.width, window => givens.mark(Blind { message, window }))
  marks
    .map(mark => if mark == :unknown { "." } else if mark == :raised { "^" } else { "v" })
    .join("")
}

fn words_of(remark: Remark) -> Text {
  likeness = ["look the same", "differ by one blind", "differ by two blinds"][remark.count]
  "{remark.pair.first.words} and {remark.pair.second.words} {likeness}."
}
