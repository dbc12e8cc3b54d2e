// What the guide says when there's no hint. It only uses what the player can see for themselves, so
// it gives nothing away.
import ./address { Address }
import ./game { Game }
import ./remarks { Remark }
import ./streets { Street }
import ./windows
import ./wording
import ./workings { Workings }

// The help says this too.
pub const about_silence = "The neighbors don't mention everything, so silence tells you nothing."

pub fn progress(game: Game, street: Street) -> Text {
  if game.is_untouched() {
    return "{street.resident} signals five messages with her blinds, no two alike. The ones with flowers are known. Press the others to raise or lower them, until every remark is true of the windows that its speaker sees. {about_silence}"
  }

  left = game.board.blinds().count(blind => game.board.mark(blind) == :unknown)
  "{left.with_noun("blind", "blinds")} to go. Press a remark to light up the blinds that it counts."
}

pub fn trouble(game: Game) -> Text? {
  worked = game.workings()
  if worked.clashes != 0 {
    return "Your notes clash at {wording.letters(worked.clashes)}."
  }

  if game.board.twins().first() is some(pair) {
    return "“{pair.first.words}” and “{pair.second.words}” have the same blinds, and no two messages may."
  }

  broken = game.puzzle.remarks.count(remark => worked.judge(remark) == :broken)
  if broken == 0 { return none }
  "Your table disagrees with {broken.with_noun("remark", "remarks")}."
}

// Sets what a neighbor counts beside what the table and the notes have.
pub fn standing(remark: Remark, worked: Workings, street: Street) -> Text {
  found = worked.windows_where(remark.pair, :differing) & remark.view
  open = worked.windows_where(remark.pair, :blank) & remark.view
  shown = if found == 0 { "none" } else { "{windows.count(found)}, at {wording.letters(found)}" }
  rest = if open == 0 { "" } else { ", with {wording.letters(open)} still to compare" }
  "{wording.sighting(remark, street)} Your table has {shown}{rest}."
}

pub fn congratulations(hints: Int, next: Address?) -> Text {
  help = if hints == 0 { "without a hint" } else { "with {hints.with_noun("hint", "hints")}" }
  outlook = match next {
    none => "That's the last code on the last street."
    some(address) if address.number == 1 =>
      "Word has reached {address.street.title}, where the house has {address.street.width} windows."
    else => "Of course, now that everyone knows it, she'll have to change it."
  }

  "You've worked out the whole code, {help}. {outlook}"
}
