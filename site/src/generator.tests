import codec
import sha256

fn every_address() -> List<Address> {
  var found: List<Address> = [Address { street: :blossom, number: 1 }]
  while found[found.size - 1].next() is some(next) { found.push(next) }
  found
}

test "each of the hundred puzzles is new, starts from a few blinds, and can be finished by hints" {
  set_time_limit(120s)
  var answers = Set<Code>()
  for address in every_address() {
    puzzle = generate(address)
    answers.add(puzzle.answer)
    expect puzzle.views == address.street.views()

    open = puzzle.givens.blinds().count(blind => puzzle.givens.mark(blind) == :unknown)
    expect address.street.width * 4 - 3 <= open < address.street.width * 4

    leads = hints.walk_through(puzzle.givens, puzzle.remarks)
    expect leads.size == open and leads.any(lead => lead.size() > 1)
    expect leads.all(lead => lead.evidence(puzzle.remarks).size == lead.size())
  }

  expect answers.size == 100
}

// People's saved tables are only marks, and would be nonsense on top of different puzzles.
test "the puzzles are the ones that people have saved their work on" {
  set_time_limit(120s)
  var numbers = List<u8>()
  for address in every_address() {
    puzzle = generate(address)
    numbers.extend(puzzle.answer.rows)
    numbers.extend(Message.all.map(message => puzzle.givens.known_in(message)))
    for remark in puzzle.remarks {
      numbers.extend([remark.view, u8(Int(remark.pair.first)), u8(Int(remark.pair.second))])
    }
  }

  expect codec.hex(sha256.sha256(numbers))[..16] == "ddd5bbb2541ee1f2"
}
