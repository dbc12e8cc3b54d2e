// What's kept between visits.
import json { Json }
import ./address { Address }
import ./board { Mark }
import ./code { Blind, Message }
import ./game { Game }
import ./puzzle { Puzzle }
import ./streets { Street }

// Only the player's marks are saved, since the puzzle can be made again from its address. A row has
// a character for each window. `was_solved` stays true if the player starts over. `is_hinted` says
// that a hint has been counted since the table last changed.
pub data Entry is Json {
  rows: List<Text> = [],
  hints: u32 = 0,
  was_solved: Bool = false,
  is_hinted: Bool = false,
}

pub type Progress = new | begun | solved

pub fn Entry.progress(self) -> Progress {
  if @was_solved { :solved } else if @rows.is_empty() { :new } else { :begun }
}

// `latest` is the puzzle that was last worked on.
pub data Notebook is Json { entries: Map<Text, Entry> = Map(), latest: Address = address.first }

table symbol(mark: Mark) -> u8 {
  :raised  => '^'
  :lowered => 'v'
  :unknown => '.'
}

fn key_of(address: Address) -> Text { "{address.street.name}-{address.number}" }

pub fn Notebook.entry(self, address: Address) -> Entry {
  @entries.get(key_of(address)) else Entry {}
}

pub fn Notebook.solved_on(self, street: Street) -> Int {
  var solved = 0
  for number in 1..=address.codes_per_street {
    if @entry(Address { street, number }).was_solved { solved += 1 }
  }

  solved
}

pub fn Notebook.record(edit self, address: Address, game: Game) {
  claim @entry(address).holds(game)
  claim @entry(address).hints == (old self).entry(address).hints
  claim @entry(address).was_solved == ((old self).entry(address).was_solved or game.is_solved())
  claim @entry(address).is_hinted
    == ((old self).entry(address).is_hinted and (old self).entry(address).holds(game))
  claim every other: Address { other == address or @entry(other) == (old self).entry(other) }
  claim @latest == address

  @latest = address
  edit entry = @entries.get_or_insert(key_of(address), Entry {})
  is_changed = game.board.blinds()
    .any(blind => not game.is_given(blind) and entry.mark(blind) != game.board.mark(blind))
  if is_changed { entry.is_hinted = false }
  entry.rows = if game.is_untouched() {
    []
  } else {
    Message.all.map(message => row_text(game, message))
  }

  if game.is_solved() { entry.was_solved = true }
}

// A hint counts once for as long as the table doesn't change.
pub fn Notebook.count_hint(edit self, address: Address) {
  spec before = (old self).entry(address)
  spec hints = if before.is_hinted { before.hints } else { before.hints.saturating_add(1) }
  claim @entry(address) == Entry { ..before, hints, is_hinted: true }
  claim @entry(address).hints >= before.hints
  claim every other: Address { other == address or @entry(other) == (old self).entry(other) }

  edit entry = @entries.get_or_insert(key_of(address), Entry {})
  if not entry.is_hinted { entry.hints = entry.hints.saturating_add(1) }
  entry.is_hinted = true
}

fn row_text(game: Game, message: Message) -> Text {
  claim result.size == game.board.width
  claim every window in 0..game.board.width {
    result[window] == symbol(game.board.mark(Blind { message, window }))
  }

  var text = ""
  for window in 0..game.board.width {
    text.push(symbol(game.board.mark(Blind { message, window })))
  }

  text
}

// Whatever in the entry makes no sense is left unknown.
fn Entry.mark(self, blind: Blind) -> Mark {
  row = @rows.get(Int(blind.message)) else return :unknown
  saved = row.bytes.get(blind.window) else return :unknown
  Mark.all.first_where(mark => symbol(mark) == saved) else :unknown
}

// Whether the entry has each blind that the player can change, as it is in the game.
spec fn Entry.holds(self, game: Game) -> Bool {
  every blind: Blind {
    blind.window >= game.board.width
      or game.is_given(blind)
      or @mark(blind) == game.board.mark(blind)
  }
}

// The givens are never overwritten.
pub fn Entry.resume(self, puzzle: Puzzle) -> Game {
  claim result.puzzle == puzzle and @holds(result)

  var game = Game(puzzle)
  blinds = game.board.blinds()
  for index, blind in blinds {
    invariant game.puzzle == puzzle
    invariant every done in blinds[..index] {
      game.is_given(done) or game.board.mark(done) == @mark(done)
    }

    game.mark(blind, @mark(blind))
  }

  game
}

// So a table that's recorded and then resumed has every blind as it was.
pub proof fn resumes_as_recorded(entry: Entry, game: Game) {
  require entry.holds(game)
  claim every blind: Blind {
    entry.resume(game.puzzle).board.mark(blind) == game.board.mark(blind)
  }
}

// These two let a claim speak of one step after another.
fn Notebook.after_hint(self, address: Address) -> Notebook {
  var book = copy self
  book.count_hint(address)
  book
}

fn Notebook.after_recording(self, address: Address, game: Game) -> Notebook {
  var book = copy self
  book.record(address, game)
  book
}

// Asking again about a table costs nothing, even if it has been recorded again meanwhile.
pub proof fn asking_again_is_free(book: Notebook, address: Address, game: Game) {
  require book.entry(address).holds(game)

  spec asked = book.after_hint(address)
  claim asked.after_hint(address).entry(address).hints == asked.entry(address).hints
  claim asked.after_recording(address, game).after_hint(address).entry(address).hints
    == asked.entry(address).hints
}

// The first hint after a change costs one, whichever table is recorded next, even the earlier one.
pub proof fn asking_after_a_change_counts(
  book: Notebook,
  address: Address,
  game: Game,
  next: Game,
) {
  require not book.entry(address).holds(game)
  require book.entry(address).hints < u32.max_value()

  spec changed = book.after_recording(address, game)
  claim changed.after_hint(address).entry(address).hints == book.entry(address).hints + 1
  claim changed.after_recording(address, next).after_hint(address).entry(address).hints
    == book.entry(address).hints + 1
}
