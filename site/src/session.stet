// The state of the puzzle that's open. It starts over whenever another one is opened.
//
// The worksheet, the comparison and the viewpoint each keep their own part. This keeps the hint,
// and has whatever touches more than one part, or gives framing.stet a cue.
import ./address { Address }
import ./board { Mark }
import ./code { Blind, Pair }
import ./comparison { comparison }
import ./framing
import ./remarks { Remark, Speaker }
import ./saves
import ./spotlight { Spotlight }
import ./stages { Stage }
import ./viewpoint { viewpoint }
import ./worksheet { worksheet }

pub helper session(address: Address) {
  pub live sheet = worksheet(address, on.blinds_change: drop_hint(), on.win: show_finale())
  pub live comparing = comparison()
  pub live picture = viewpoint(@sheet)

  // A hint is about the blinds as they were when it was asked for, so changing one puts it away.
  // It's kept whichever pair is opened or closed afterward.
  pub var hint_stage: Stage? = none
  tested claim if @hint_stage?.hint is some(hint) { hint == @game.hint(open_pair: hint.pair()) }

  pub live game = @sheet.game
  pub live street = address.street
  pub live neighbors = address.street.neighbors()

  pub live lit: Spotlight = match (@comparing.chosen, @hint_stage) {
    (some(remark), _) => spotlight.on_remark(remark)
    (_, some(stage)) if @picture.peeker is none =>
      spotlight.on_hint(stage, @comparing.open_pair, @game.puzzle.remarks)
    else => spotlight.on_pair(@comparing.open_pair)
  }

  // The neighbors whom the hint names.
  pub live asked: List<Speaker> = match @hint_stage?.hint {
    some(:lead(lead)) => lead.evidence(@game.puzzle.remarks).map(remark => remark.speaker)
    else => []
  }

  // The neighbors whose lines of sight are lit up on the plan.
  pub live speakers: List<Speaker> = match (@picture.pointed_at, @comparing.chosen) {
    (some(speaker), _) => [speaker]
    (_, some(remark)) => [remark.speaker]
    else => @asked
  }

  pub fn mark(blind: Blind, mark: Mark) {
    @picture.show(blind.message)
    @sheet.mark(blind, mark)
  }

  pub fn step_back() {
    before = @picture.subject
    if @sheet.step_back() { framing.follow(:undone(from: before)) }
  }

  // A win ends a peek without putting it away, since the picture may have to keep the focus.
  fn show_finale() {
    @picture.stop_peeking()
    clear_the_lights()
    framing.follow(:won)
  }

  // Gives a hint, or the next part of the one that's showing, and at the end carries it out.
  pub fn ask() {
    @sheet.catch_up()
    if @sheet.is_solved { return }
    put_peek_away()
    clear_the_lights()
    match stages.next_request(@hint_stage) {
      :new_hint => {
        found = @game.hint(open_pair: @comparing.open_pair)
        @hint_stage = found.map(hint => Stage { hint, depth: :who })
        saves.count_hint(address)
      }
      :tell_more(stage) => {
        @hint_stage = stage
        if stage.hint.pair() is some(pair) { @comparing.open(pair) }
        framing.follow(:hint_told_more)
      }
      :carry_out(blind, new_mark) => mark(blind, new_mark)
    }
  }

  pub fn drop_hint() { @hint_stage = none }

  pub fn compare(pair: Pair) {
    // The count of hints is saved, so opening or closing a pair can't change it.
    claim never uses Storage

    @comparing.open(pair)
    framing.follow(:pair_opened)
  }

  pub fn choose(remark: Remark) {
    claim never uses Storage

    @comparing.choose(remark)
    @picture.turn_to(remark)
    framing.follow(:remark_picked)
  }

  pub fn peek_from(speaker: Speaker) {
    before = @picture.subject
    @picture.peek_from(speaker)
    if @comparing.chosen?.speaker != speaker { @comparing.drop_remark() }
    framing.follow(:peeked(from: before))
  }

  pub fn peek_next_door() { peek_from(((@picture.peeker else -1) + 1) % @neighbors.size) }

  // Puts away one thing at a time, beginning with the one that's most in the way.
  pub fn dismiss() {
    claim never uses Storage

    if @picture.peeker is not none {
      put_peek_away()
    } else if @comparing.open_pair is not none {
      @comparing.close()
    } else {
      drop_hint()
    }
  }

  // Escape and a hint turn to something else, so they also ask the picture for the focus back.
  fn put_peek_away() {
    if @picture.peeker is none { return }
    @picture.stop_peeking()
    framing.follow(:peek_put_away)
  }

  // Drops whatever would be lit up in place of a hint.
  fn clear_the_lights() {
    @comparing.drop_remark()
    @picture.point_at(none)
  }
}
