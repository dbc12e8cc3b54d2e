import ./generator

const place = Address { street: :linden, number: 2 }
const sample = generator.generate(place)

test "a table reads back as it was saved" (moves: List<(Blind, Mark)>) {
  var game = Game(sample), book = Notebook {}
  for (blind, mark) in moves { game.mark(blind, mark) }
  book.record(place, game)
  expect json.decode<Notebook>(json.encode(book)).entry(place).resume(sample) == game
  expect book.entry(Address { street: :maple, number: 2 }) == Entry {}
}

test "an entry that was written by hand can't change a given blind" (rows: List<Text>) {
  game = Entry { rows: ["^^^^^^^^^^", "vvvvvvvvv"] + rows }.resume(sample)
  expect game.board.blinds()
    .all(blind => not game.is_given(blind) or game.board.mark(blind) == sample.givens.mark(blind))
}
