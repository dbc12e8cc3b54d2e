// What's kept between visits.
import json { Json }
import ./address { Address }
import ./board { Mark, Width }
import ./code { Blind, Message, Pair }
import ./game { Game }
import ./notes { Note, Notes, Place }
import ./puzzle { Puzzle }
import ./streets { Street }
import ./windows { Window }

// What the player has done on one puzzle. The puzzle itself can be made again from its address.
// `rows` has the blinds, in a row for each message, and `notes` has a row for each pair. A row has
// a symbol for each window.
// `was_solved` stays true if the player starts over. `is_hinted` says that a hint has been counted
// since a blind last changed.
pub data Entry is Json {
  rows: List<Text> = [],
  hints: u32 = 0,
  was_solved: Bool = false,
  is_hinted: Bool = false,
  notes: List<Text> = [],
}

pub type Progress = new | begun | solved

pub fn Entry.progress(self) -> Progress {
  if @was_solved { :solved } else if @rows.is_empty() and @notes.is_empty() { :new } else { :begun }
}

// `latest` is the puzzle that was last worked on.
pub data Notebook is Json { entries: Map<Text, Entry> = Map(), latest: Address = address.first }

// A symbol is ASCII, so that a row has one byte for each window.
type Symbol = u8 where it < 128

table mark_symbol(mark: Mark) -> Symbol {
  :raised  => '^'
  :lowered => 'v'
  :unknown => '.'
}

table note_symbol(note: Note) -> Symbol {
  :matching  => '='
  :differing => 'x'
  :blank     => '.'
}

fn key_of(address: Address) -> Text { "{address.street.name}-{address.number}" }

pub fn Notebook.entry(self, address: Address) -> Entry {
  @entries.get(key_of(address)) else Entry {}
}

pub fn Notebook.solved_on(self, street: Street) -> Int {
  var solved = 0
  for number in 1..=address.codes_per_street {
    if @entry(Address { street, number }).was_solved { solved += 1 }
  }

  solved
}

pub fn Notebook.record(edit self, address: Address, game: Game) {
  claim @entry(address).holds_blinds(game) and @entry(address).holds_notes(game)
  claim @entry(address).hints == (old self).entry(address).hints
  claim @entry(address).was_solved == ((old self).entry(address).was_solved or game.is_solved())
  claim @entry(address).is_hinted
    == ((old self).entry(address).is_hinted and (old self).entry(address).holds_blinds(game))
  claim every other: Address { other == address or @entry(other) == (old self).entry(other) }
  claim @latest == address

  @latest = address
  edit entry = @entries.get_or_insert(key_of(address), Entry {})
  is_changed = game.board.blinds()
    .any(blind => not game.is_given(blind) and entry.mark(blind) != game.board.mark(blind))
  prove is_changed == not entry.holds_blinds(game)
  if is_changed { entry.is_hinted = false }
  entry.rows = if game.board == game.puzzle.givens {
    []
  } else {
    Message.all.map(message => blinds_row(game, message))
  }

  entry.notes = if game.notes.is_empty() {
    []
  } else {
    code.pairs.map(pair => notes_row(game, pair))
  }

  if game.is_solved() { entry.was_solved = true }
}

// A hint counts once for as long as the blinds don't change.
pub fn Notebook.count_hint(edit self, address: Address) {
  spec before = (old self).entry(address)
  spec hints = if before.is_hinted { before.hints } else { before.hints.saturating_add(1) }
  claim @entry(address) == Entry { ..before, hints, is_hinted: true }
  claim @entry(address).hints >= before.hints
  claim every other: Address { other == address or @entry(other) == (old self).entry(other) }

  edit entry = @entries.get_or_insert(key_of(address), Entry {})
  if not entry.is_hinted { entry.hints = entry.hints.saturating_add(1) }
  entry.is_hinted = true
}

fn blinds_row(game: Game, message: Message) -> Text {
  claim result.size == game.board.width
  claim every window in 0..game.board.width {
    result[window] == mark_symbol(game.board.mark(Blind { message, window }))
  }

  write_row(game.board.width, window => mark_symbol(game.board.mark(Blind { message, window })))
}

fn notes_row(game: Game, pair: Pair) -> Text {
  claim result.size == game.board.width
  claim every window in 0..game.board.width {
    result[window] == note_symbol(game.notes.at(Place { pair, window }))
  }

  write_row(game.board.width, window => note_symbol(game.notes.at(Place { pair, window })))
}

fn write_row(width: Width, symbol_at: fn(Window) -> Symbol) -> Text {
  var text = ""
  for window in 0..width { text.push(symbol_at(window)) }
  text
}

fn read_symbol(rows: [Text], row: Int, window: Window) -> u8? { rows.get(row)?.bytes.get(window) }

// Whatever in the entry makes no sense is left unknown, or blank.
fn Entry.mark(self, blind: Blind) -> Mark {
  saved = read_symbol(@rows, Int(blind.message), blind.window)
  Mark.all.first_where(mark => saved == mark_symbol(mark)) else :unknown
}

fn Entry.note(self, place: Place) -> Note {
  saved = read_symbol(@notes, place.pair.index(), place.window)
  Note.all.first_where(note => saved == note_symbol(note)) else :blank
}

fn Entry.read_notes(self, width: Width) -> Notes {
  claim every place: Place {
    result.at(place) == if place.window < width { @note(place) } else { :blank }
  }

  var found = Notes()
  for pair in code.pairs {
    for window in 0..width {
      found.set(Place { pair, window }, @note(Place { pair, window }))
    }
  }

  found
}

// Whether the entry has each blind that the player can change, as it is in the game.
spec fn Entry.holds_blinds(self, game: Game) -> Bool {
  every blind: Blind {
    blind.window >= game.board.width
      or game.is_given(blind)
      or @mark(blind) == game.board.mark(blind)
  }
}

spec fn Entry.holds_notes(self, game: Game) -> Bool {
  every place: Place {
    place.window >= game.board.width or @note(place) == game.notes.at(place)
  }
}

// The givens are never overwritten.
pub fn Entry.resume(self, puzzle: Puzzle) -> Game {
  claim result.puzzle == puzzle and @holds_blinds(result) and @holds_notes(result)

  var game = Game(puzzle, notes: @read_notes(puzzle.givens.width))
  blinds = game.board.blinds()
  for index, blind in blinds {
    invariant game.puzzle == puzzle and @holds_notes(game)
    invariant every done in blinds[..index] {
      game.is_given(done) or game.board.mark(done) == @mark(done)
    }

    game.mark(blind, @mark(blind))
  }

  game
}

// So a table that's recorded and then resumed has every blind as it was.
pub proof fn blinds_resume_as_recorded(entry: Entry, game: Game) {
  require entry.holds_blinds(game)
  claim every blind: Blind {
    entry.resume(game.puzzle).board.mark(blind) == game.board.mark(blind)
  }
}

// It has every note as it was too, even if the puzzle is solved.
pub proof fn notes_resume_as_recorded(entry: Entry, game: Game) {
  require entry.holds_notes(game)
  claim every place: Place {
    place.window >= game.board.width
      or entry.resume(game.puzzle).notes.at(place) == game.notes.at(place)
  }
}

// These two let a claim speak of one step after another.
fn Notebook.after_hint(self, address: Address) -> Notebook {
  var book = copy self
  book.count_hint(address)
  book
}

fn Notebook.after_recording(self, address: Address, game: Game) -> Notebook {
  var book = copy self
  book.record(address, game)
  book
}

// Asking again about a table costs nothing, even if it has been recorded again meanwhile, with any
// notes at all.
pub proof fn asking_again_is_free(book: Notebook, address: Address, game: Game) {
  require book.entry(address).holds_blinds(game)

  spec asked = book.after_hint(address)
  claim asked.after_hint(address).entry(address).hints == asked.entry(address).hints
  claim asked.after_recording(address, game).after_hint(address).entry(address).hints
    == asked.entry(address).hints
}

// The first hint after a change costs one, whichever table is recorded next, even the earlier one.
pub proof fn asking_after_a_change_counts(
  book: Notebook,
  address: Address,
  game: Game,
  next: Game,
) {
  require not book.entry(address).holds_blinds(game)
  require book.entry(address).hints < u32.max_value()

  spec changed = book.after_recording(address, game)
  claim changed.after_hint(address).entry(address).hints == book.entry(address).hints + 1
  claim changed.after_recording(address, next).after_hint(address).entry(address).hints
    == book.entry(address).hints + 1
}
