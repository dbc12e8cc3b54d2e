// The line under the table, which says what to do next and gives the hints.
import icons { Icon }
import ./advice
import ./game { Game }
import ./session { session }
import ./streets { Street }

pub view Guide(play: session) {
  live trouble = trouble_in(play.game)

  <section class="guide" class.hinting={play.hint is not none} aria-label="Guide">
    <p role="status">
      if play.hint is some(hint) {
        {advice.advise(hint, play.depth, play.game, play.street)}
      } else if @trouble is some(trouble) {
        <span class="danger">{trouble}</span>
      } else {
        {introduction(play.street)}
      }
    </p>
    <div class="buttons">
      if play.hint is not none {
        <button class="ghost icon" aria-label="Put the hint away" on.click={play.drop_hint()}>
          <Icon name={icons.x}/>
        </button>
      }
      <button class="primary hint" disabled={play.game.is_solved()} on.click={play.ask()}>
        <Icon name={icons.lightbulb}/>{next_request(play)}
      </button>
    </div>
  </section>
}

fn introduction(street: Street) -> Text {
  "{street.resident} signals five messages with her blinds, no two alike. Each neighbor counts only the windows they can see. Press a window to raise or lower its blind, until every remark is true."
}

// Only says what the player could see for themselves, and so gives nothing away.
fn trouble_in(game: Game) -> Text? {
  if game.board.twins().first() is some(pair) {
    return "“{pair.first.words}” and “{pair.second.words}” have the same blinds, and no two messages may."
  }

  broken = game.puzzle.remarks.count(remark => game.board.judge(remark) == :broken)
  if broken == 0 { return none }
  "Your table disagrees with {broken.with_noun("remark", "remarks")}."
}

fn next_request(play: session) -> Str {
  match (play.hint, play.depth) {
    (none, _) => "Hint"
    (_, :who) => "Which blind?"
    (some(:mistake(_)), _) => "Clear it"
    (_, :which) => "Why?"
    (some(:lead(lead)), :why) => if lead.step.is_raised { "Raise it" } else { "Lower it" }
  }
}
