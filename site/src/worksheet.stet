// The player's table and notes on one puzzle, with the steps that can be undone. It saves each
// change, and takes up those that other tabs make.
import extra/undo
import ./address { Address }
import ./board { Board, Mark }
import ./code { Blind }
import ./game { Game }
import ./generator
import ./notes { Note, Place }
import ./saves
import ./windows { Windows }

// `on.blinds_change` hears that a blind may have changed, in any tab. `on.win` hears that a step in
// this one has solved the puzzle.
pub helper worksheet(address: Address, on.blinds_change, on.win) {
  pub var game = saves.book.entry(address).resume(generator.generate(address))
  pub var history = undo.History<Game>.new()

  pub live entry = saves.book.entry(address)
  pub live is_solved = @game.is_solved()
  pub live worked = @game.workings()
  pub live can_fill_in = not @worked.to_fill().is_empty()

  // A solved puzzle's notes can't be mended, so nothing is said against them.
  pub live clashes: Windows = if @is_solved { 0 } else { @worked.clashes }

  task follow_other_tabs {
    restart on @entry

    catch_up()
  }

  // Takes up another tab's changes to this puzzle, which a save or an undo from here would erase. A
  // tab that was frozen hasn't heard of them, so whatever changes the table does this first.
  pub fn catch_up() {
    saves.read_again()

    // The blinds may have changed and changed back, which only this shows.
    if not @entry.is_hinted { on.blinds_change() }

    saved = @entry.resume(@game.puzzle)
    if saved == @game { return }
    if saved.board != @game.board { on.blinds_change() }
    @game = saved
    @history.clear()
  }

  pub fn mark(blind: Blind, mark: Mark) {
    catch_up()
    if @is_solved or @game.is_given(blind) or @game.board.mark(blind) == mark { return }
    take_step(game => game.mark(blind, mark))
  }

  pub fn note(place: Place, note: Note) {
    catch_up()
    if @is_solved or @game.notes.at(place) == note { return }
    take_step(game => game.note(place, note))
  }

  pub fn fill_in() {
    catch_up()
    if @can_fill_in { take_step(game => game.fill_in()) }
  }

  pub fn start_over() {
    catch_up()
    take_step(game => game.start_over())
  }

  fn take_step(change: fn(edit Game)) {
    before = @game.board
    @history.change(edit @game, change)
    after_change(before)
  }

  // Returns false if there's nothing to undo.
  pub fn step_back() -> Bool {
    catch_up()
    before = @game.board
    if not @history.undo(edit @game) { return false }
    after_change(before)
    true
  }

  pub fn step_forward() {
    catch_up()
    before = @game.board
    if @history.redo(edit @game) { after_change(before) }
  }

  fn after_change(before: Board) {
    if @game.board != before { on.blinds_change() }
    saves.record(address, @game)
    if @is_solved { on.win() }
  }
}
