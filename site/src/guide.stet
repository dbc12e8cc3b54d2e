// The line under the table, which says what to do next and gives the hints.
import icons { Icon }
import ./address { Address }
import ./advice
import ./commentary
import ./session { session }
import ./stages

pub view Guide(play: session, next: Address?) {
  live trouble = commentary.trouble(play.game)

  <section
    class="guide"
    class.hinting={play.hint_stage is not none}
    class.won={play.sheet.is_solved}
    aria-label="Guide"
  >
    <p role="status">
      if play.sheet.is_solved {
        {commentary.congratulations(play.sheet.entry.hints, next)}
      } else if play.hint_stage is some(stage) {
        open_pair = play.comparing.open_pair
        {advice.advise(stage.hint, stage.depth, play.game, play.street, open_pair: open_pair)}
      } else if @trouble is some(trouble) {
        <span class="danger">{trouble}</span>
        if play.comparing.chosen is some(remark) {
          " {commentary.standing(remark, play.sheet.worked, play.street)}"
        }
      } else if play.comparing.chosen is some(remark) {
        {commentary.standing(remark, play.sheet.worked, play.street)}
      } else {
        {commentary.progress(play.game, play.street)}
      }
    </p>
    <div class="buttons">
      if play.hint_stage is not none {
        <button class="ghost icon" aria-label="Put the hint away" on.click={play.drop_hint()}>
          <Icon name={icons.x}/>
        </button>
      }
      if not play.sheet.is_solved {
        <button id="hint" class="primary hint" on.click={play.ask()}>
          <Icon name={icons.lightbulb}/>{stages.next_request(play.hint_stage).words()}
        </button>
      } else if next is some(address) {
        <a class="button primary" href={address.link()}>
          "Next code"<Icon name={icons.arrow_right}/>
        </a>
      }
    </div>
  </section>
}
