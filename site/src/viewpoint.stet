// Where the player is looking from, which decides what the picture beside the table shows.
import ./code { Message }
import ./remarks { Remark, Speaker }
import ./windows { Windows }
import ./worksheet { worksheet }

pub type Subject = plan | doorstep(Speaker) | finale

pub helper viewpoint(sheet: worksheet) {
  // The neighbor whose doorstep the player is on, and the message that the house is showing.
  pub var peeker: Speaker? = none
  pub var shown = Message.well

  // The neighbor whose card or cottage is under the pointer.
  pub var pointed_at: Speaker? = none

  pub live subject: Subject = match @peeker {
    some(speaker) => :doorstep(speaker)
    none => if sheet.is_solved { :finale } else { :plan }
  }

  pub live in_view: Windows = match @peeker {
    some(speaker) => sheet.game.puzzle.views[speaker]
    none => sheet.game.board.house()
  }

  pub fn show(message: Message) { @shown = message }

  pub fn point_at(speaker: Speaker?) { @pointed_at = speaker }

  pub fn peek_from(speaker: Speaker) {
    @peeker = speaker

    // A cottage that's replaced under the pointer never hears the pointer leave.
    @pointed_at = none
  }

  // A peek moves to the speaker's doorstep, and the house shows one of the remark's messages.
  pub fn turn_to(remark: Remark) {
    if @peeker is not none { @peeker = remark.speaker }
    if not remark.pair.has(@shown) { @shown = remark.pair.first }
  }

  // Every peek ends here. It leaves the focus alone, which suits a press on a peek's own button.
  pub fn stop_peeking() { @peeker = none }
}
