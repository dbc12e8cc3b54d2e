import ./generator

const here = Address { street: :linden, number: 2 }
const sample = generator.generate(here)

test "a table reads back as it was saved" (moves: List<(Blind, Mark)>, noted: List<(Place, Note)>) {
  var game = Game(sample), book = Notebook {}
  for (place, note) in noted { game.note(place, note) }
  for (blind, mark) in moves { game.mark(blind, mark) }
  book.record(here, game)
  expect json.decode<Notebook>(json.encode(book)).entry(here).resume(sample) == game
  expect book.entry(Address { street: :maple, number: 2 }) == Entry {}
}

test "an entry that was written by hand can't change a given blind" (rows: List<Text>) {
  game = Entry { rows: ["^^^^^^^^^^", "vvvvvvvvv"] + rows }.resume(sample)
  expect game.board.blinds()
    .all(blind => not game.is_given(blind) or game.board.mark(blind) == sample.givens.mark(blind))
}

const last_place = Place { pair: Pair { first: :cat, second: :doctor }, window: 4 }

test "a puzzle with only a note is begun, and is new again once that's cleared" {
  var game = Game(sample), book = Notebook {}
  game.note(last_place, :differing)
  book.record(here, game)
  expect book.entry(here).progress() == :begun
  expect book.entry(here).notes == List.filled(9, Text(".....")) + ["....x"]
  game.note(last_place, :blank)
  book.record(here, game)
  expect book.entry(here) == Entry {}
}

test "a solved puzzle keeps its notes" {
  var game = Game(sample), book = Notebook {}
  game.note(last_place, :matching)
  for blind in game.board.blinds() {
    game.mark(blind, board.mark_for(sample.answer.is_raised(blind)))
  }

  book.record(here, game)
  expect game.is_solved() and book.entry(here).resume(sample) == game
}

test "saved notes that make no sense, or are for windows that the house lacks, are left blank" {
  expect Entry { notes: ["?é^v=x=x=", ""] }.resume(sample).is_untouched()
}
