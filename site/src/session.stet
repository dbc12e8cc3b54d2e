// The state of the puzzle that's open. It starts over whenever another one is opened.
import extra/undo
import ./address { Address }
import ./advice { Depth }
import ./board { Mark }
import ./code { Blind, Message, Pair }
import ./game { Game, Hint }
import ./generator
import ./hints { Lead }
import ./remarks { Remark, Speaker }
import ./saves
import ./windows { Windows }

pub helper session(address: Address) {
  pub live street = address.street
  pub live neighbors = address.street.neighbors()
  pub live entry = saves.book.entry(address)
  pub var game = saves.book.entry(address).resume(generator.generate(address))
  pub live is_solved = @game.is_solved()
  pub var history = undo.History<Game>.new()

  // If another tab changes this puzzle, undoing a step from here would erase its work.
  task follow_other_tabs {
    restart on @entry

    saved = @entry.resume(@game.puzzle)
    if saved == @game { return }
    @game = saved
    @history.clear()
    drop_hint()
  }

  // The remark that the player has picked, to see what it counts.
  pub var chosen: Remark? = none

  // A hint is about the table as it was when it was asked for, so any change puts it away.
  pub var hint: Hint? = none
  pub var depth = Depth.who
  live lead: Lead? = if @hint is some(:lead(lead)) { lead } else { none }
  live evidence: List<Remark> = @lead?.evidence(@game.puzzle.remarks) else []
  pub live asked: List<Speaker> = @evidence.map(remark => remark.speaker)
  pub live target: Blind? = if @depth == :who { none } else { @hint?.blind() }

  // The remarks whose blinds are lit up in the table, and the pair that they're all about.
  pub live lit: List<Remark> = if @chosen is some(remark) {
    [remark]
  } else if @depth == :who {
    []
  } else {
    @evidence
  }

  pub live pair: Pair? = if @chosen is some(remark) {
    remark.pair
  } else if @depth == :who {
    none
  } else {
    @lead?.step.pair
  }

  var pointed_at: Speaker? = none

  // The neighbors whose lines of sight are lit up on the plan.
  pub live speakers: List<Speaker> = match (@pointed_at, @chosen) {
    (some(speaker), _) => [speaker]
    (_, some(remark)) => [remark.speaker]
    else => @asked
  }

  pub fn point_at(speaker: Speaker?) { @pointed_at = speaker }

  // The neighbor whose doorstep the player is on, and the message that's shown from there.
  pub var peeker: Speaker? = none
  pub var shown = Message.well

  pub live in_view: Windows = if @peeker is some(speaker) {
    @game.puzzle.views[speaker]
  } else {
    @game.board.house()
  }

  pub fn peek_from(speaker: Speaker) {
    @peeker = speaker
    if @chosen?.speaker != speaker { @chosen = none }

    // A cottage that's replaced under the pointer never hears the pointer leave.
    @pointed_at = none
    Window.scroll_into_view("picture")
  }

  pub fn peek_next_door() { peek_from(((@peeker else -1) + 1) % @neighbors.size) }

  pub fn stop_peeking() { @peeker = none }

  pub fn show(message: Message) { @shown = message }

  pub fn choose(remark: Remark) {
    @chosen = if @chosen == remark { none } else { remark }
    if @peeker is not none { @peeker = remark.speaker }
    if not remark.pair.has(@shown) { @shown = remark.pair.first }
  }

  pub fn mark(blind: Blind, mark: Mark) {
    @shown = blind.message
    if @is_solved or @game.is_given(blind) or @game.board.mark(blind) == mark { return }
    @history.change(edit @game, game => game.mark(blind, mark))
    save()
    if @is_solved { celebrate() }
  }

  fn celebrate() {
    @chosen = none
    @peeker = none
    Window.scroll_into_view("picture")
  }

  pub fn start_over() {
    @history.change(edit @game, game => game.start_over())
    save()
  }

  pub fn step_back() {
    if @history.undo(edit @game) { save() }
  }

  pub fn step_forward() {
    if @history.redo(edit @game) { save() }
  }

  fn save() {
    drop_hint()
    saves.record(address, @game)
  }

  // Gives a hint, or the next part of the one that's showing, and at the end carries it out.
  pub fn ask() {
    if @is_solved { return }
    @chosen = none
    @peeker = none
    match (@hint, @depth) {
      (none, _) => {
        @hint = @game.hint()
        saves.count_hint(address)
      }
      (_, :who) => @depth = :which
      (some(:mistake(blind)), _) => mark(blind, :unknown)
      (_, :which) => @depth = :why
      (some(:lead(lead)), :why) => mark(lead.step.blind, board.mark_for(lead.step.is_raised))
    }
  }

  // Puts away one thing at a time, beginning with the one that's most in the way.
  pub fn dismiss() {
    if @peeker is not none {
      @peeker = none
    } else if @chosen is not none {
      @chosen = none
    } else {
      drop_hint()
    }
  }

  pub fn drop_hint() {
    @hint = none
    @depth = :who
  }
}
