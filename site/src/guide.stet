// The line under the table, which says what to do next and gives the hints.
import icons { Icon }
import ./address { Address }
import ./advice
import ./game { Game }
import ./session { session }
import ./streets { Street }

pub view Guide(play: session, next: Address?) {
  live trouble = trouble_in(play.game)

  <section
    class="guide"
    class.hinting={play.hint is not none}
    class.won={play.is_solved}
    aria-label="Guide"
  >
    <p role="status">
      if play.is_solved {
        {congratulations(play.entry.hints, next)}
      } else if play.hint is some(hint) {
        {advice.advise(hint, play.depth, play.game, play.street)}
      } else if @trouble is some(trouble) {
        <span class="danger">{trouble}</span>
      } else {
        {introduction(play.street)}
      }
    </p>
    <div class="buttons">
      if play.hint is not none {
        <button class="ghost icon" aria-label="Put the hint away" on.click={play.drop_hint()}>
          <Icon name={icons.x}/>
        </button>
      }
      if not play.is_solved {
        <button class="primary hint" on.click={play.ask()}>
          <Icon name={icons.lightbulb}/>{next_request(play)}
        </button>
      } else if next is some(address) {
        <a class="button primary" href={address.link()}>
          "Next code"<Icon name={icons.arrow_right}/>
        </a>
      }
    </div>
  </section>
}

fn introduction(street: Street) -> Text {
  "{street.resident} signals five messages with her blinds, no two alike. Each neighbor counts only the windows they can see. Press a window to raise or lower its blind, until every remark is true."
}

fn congratulations(hints: Int, next: Address?) -> Text {
  help = if hints == 0 { "without a hint" } else { "with {hints.with_noun("hint", "hints")}" }
  outlook = match next {
    none => "That's the last code on the last street."
    some(address) if address.number == 1 =>
      "Word has reached {address.street.title}, where the house has {address.street.width} windows."
    else => "Of course, now that everyone knows it, she'll have to change it."
  }

  "You've worked out the whole code, {help}. {outlook}"
}

// Only says what the player could see for themselves, and so gives nothing away.
fn trouble_in(game: Game) -> Text? {
  if game.board.twins().first() is some(pair) {
    return "“{pair.first.words}” and “{pair.second.words}” have the same blinds, and no two messages may."
  }

  broken = game.puzzle.remarks.count(remark => game.board.judge(remark) == :broken)
  if broken == 0 { return none }
  "Your table disagrees with {broken.with_noun("remark", "remarks")}."
}

fn next_request(play: session) -> Str {
  match (play.hint, play.depth) {
    (none, _) => "Hint"
    (_, :who) => "Which blind?"
    (some(:mistake(_)), _) => "Clear it"
    (_, :which) => "Why?"
    (some(:lead(lead)), :why) => if lead.step.is_raised { "Raise it" } else { "Lower it" }
  }
}
