// The state of the puzzle that's open. It starts over whenever another one is opened.
import ./board { Mark }
import ./code { Blind, Message, Pair }
import ./game { Game }
import ./generator { Address }
import ./remarks { Remark, Speaker }
import ./windows { Windows }

pub helper session(address: Address) {
  pub live street = address.street
  pub var game = Game(generator.generate(address))

  pub live neighbors = address.street.neighbors()

  // The remark that the player has picked, to see what it counts.
  pub var chosen: Remark? = none

  // The remarks whose blinds are lit up in the table, which are all about one pair.
  pub live lit: List<Remark> = if @chosen is some(remark) { [remark] } else { [] }
  pub live pair: Pair? = @chosen?.pair

  var pointed_at: Speaker? = none

  // The neighbors whose lines of sight are lit up on the plan.
  pub live speakers: List<Speaker> = if @pointed_at is some(speaker) {
    [speaker]
  } else {
    @lit.map(remark => remark.speaker)
  }

  pub fn point_at(speaker: Speaker?) { @pointed_at = speaker }

  // The neighbor whose doorstep the player is on, and the message that's shown from there.
  pub var peeker: Speaker? = none
  pub var shown = Message.well

  pub live in_view: Windows = if @peeker is some(speaker) {
    @game.puzzle.views[speaker]
  } else {
    @game.board.house()
  }

  pub fn peek_from(speaker: Speaker) {
    @peeker = speaker
    if @chosen?.speaker != speaker { @chosen = none }

    // A cottage that's replaced under the pointer never hears the pointer leave.
    @pointed_at = none
    Window.scroll_into_view("picture")
  }

  pub fn stop_peeking() { @peeker = none }

  pub fn show(message: Message) { @shown = message }

  pub fn choose(remark: Remark) {
    @chosen = if @chosen == remark { none } else { remark }
    if @peeker is not none { @peeker = remark.speaker }
    if not remark.pair.has(@shown) { @shown = remark.pair.first }
  }

  pub fn mark(blind: Blind, mark: Mark) {
    @game.mark(blind, mark)
    @shown = blind.message
  }
}
