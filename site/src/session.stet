// The state of the puzzle that's open. It starts over whenever another one is opened.
import ./address { Address }
import ./board { Mark }
import ./code { Blind, Message, Pair }
import ./framing
import ./picture { Subject }
import ./remarks { Remark, Speaker }
import ./saves
import ./spotlight { Spotlight }
import ./stages { Stage }
import ./windows { Windows }
import ./worksheet { worksheet }

pub helper session(address: Address) {
  pub live sheet = worksheet(address, on.blinds_change: drop_hint(), on.win: show_finale())
  pub live game = @sheet.game

  // A hint is about the blinds as they were when it was asked for, so changing one puts it away.
  // It's kept whichever pair is opened or closed afterward.
  pub var hint_stage: Stage? = none
  tested claim if @hint_stage?.hint is some(hint) { hint == @game.hint(open_pair: hint.pair()) }

  // The remark that the player has picked, to see what it counts.
  pub var chosen: Remark? = none

  // The two messages that the player is comparing.
  pub var open_pair: Pair? = none
  tested claim if @chosen is some(remark) { @open_pair == remark.pair }

  // The neighbor whose doorstep the player is on, and the message that's shown from there.
  pub var peeker: Speaker? = none
  pub var shown = Message.well

  var pointed_at: Speaker? = none

  pub live street = address.street
  pub live neighbors = address.street.neighbors()

  pub live subject: Subject = match @peeker {
    some(speaker) => :doorstep(speaker)
    none => if @sheet.is_solved { :finale } else { :plan }
  }

  pub live in_view: Windows = match @peeker {
    some(speaker) => @game.puzzle.views[speaker]
    none => @game.board.house()
  }

  pub live lit: Spotlight = match (@chosen, @hint_stage) {
    (some(remark), _) => spotlight.on_remark(remark)
    (_, some(stage)) if @peeker is none =>
      spotlight.on_hint(stage, @open_pair, @game.puzzle.remarks)
    else => spotlight.on_pair(@open_pair)
  }

  // The neighbors whom the hint names.
  pub live asked: List<Speaker> = match @hint_stage?.hint {
    some(:lead(lead)) => lead.evidence(@game.puzzle.remarks).map(remark => remark.speaker)
    else => []
  }

  // The neighbors whose lines of sight are lit up on the plan.
  pub live speakers: List<Speaker> = match (@pointed_at, @chosen) {
    (some(speaker), _) => [speaker]
    (_, some(remark)) => [remark.speaker]
    else => @asked
  }

  pub fn mark(blind: Blind, mark: Mark) {
    @shown = blind.message
    @sheet.mark(blind, mark)
  }

  pub fn step_back() {
    before = @subject
    if @sheet.step_back() { framing.follow(:undone(before)) }
  }

  fn show_finale() {
    clear_the_view()
    framing.follow(:won)
  }

  // Gives a hint, or the next part of the one that's showing, and at the end carries it out.
  pub fn ask() {
    @sheet.catch_up()
    if @sheet.is_solved { return }
    put_peek_away()
    clear_the_view()
    match stages.next_request(@hint_stage) {
      :new_hint => {
        @hint_stage = @game.hint(open_pair: @open_pair).map(hint => Stage { hint, depth: :who })
        saves.count_hint(address)
      }
      :tell_more(stage) => {
        @hint_stage = stage
        if stage.hint.pair() is some(pair) { open(pair) }
        framing.follow(:hint_told_more)
      }
      :carry_out(blind, new_mark) => mark(blind, new_mark)
    }
  }

  pub fn drop_hint() { @hint_stage = none }

  pub fn compare(pair: Pair) {
    // The count of hints is saved, so opening or closing a pair can't change it.
    claim never uses Storage

    open(pair)
    framing.follow(:pair_opened)
  }

  fn open(pair: Pair) {
    @open_pair = pair
    if @chosen?.pair != pair { @chosen = none }
  }

  pub fn stop_comparing() {
    claim never uses Storage

    @open_pair = none
    @chosen = none
  }

  pub fn choose(remark: Remark) {
    claim never uses Storage

    open(remark.pair)
    @chosen = if @chosen == remark { none } else { remark }
    if @peeker is not none { @peeker = remark.speaker }
    if not remark.pair.has(@shown) { @shown = remark.pair.first }
    framing.follow(:remark_picked)
  }

  pub fn point_at(speaker: Speaker?) { @pointed_at = speaker }

  pub fn peek_from(speaker: Speaker) {
    before = @subject
    @peeker = speaker
    if @chosen?.speaker != speaker { @chosen = none }

    // A cottage that's replaced under the pointer never hears the pointer leave.
    @pointed_at = none
    framing.follow(:peeked(before))
  }

  pub fn peek_next_door() { peek_from(((@peeker else -1) + 1) % @neighbors.size) }

  // This leaves the focus alone, which suits a press on one of the peek's own buttons.
  pub fn stop_peeking() { @peeker = none }

  // A player who has turned to something else may need the focus back from the picture.
  fn put_peek_away() {
    if @peeker is none { return }
    stop_peeking()
    framing.follow(:peek_put_away)
  }

  pub fn show(message: Message) { @shown = message }

  // Puts away one thing at a time, beginning with the one that's most in the way.
  pub fn dismiss() {
    claim never uses Storage

    if @peeker is not none {
      put_peek_away()
    } else if @open_pair is not none {
      stop_comparing()
    } else {
      drop_hint()
    }
  }

  fn clear_the_view() {
    @chosen = none
    stop_peeking()
    @pointed_at = none
  }
}
