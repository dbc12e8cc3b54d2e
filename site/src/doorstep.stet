// A peek from a neighbor's doorstep. It shows the player's own table, and never the answer.
import icons { Icon }
import ./outlook { Outlook }
import ./portrait { Portrait }
import ./remarks { Speaker }
import ./scene { Scene }
import ./session { session }
import ./sight
import ./wording

pub view Doorstep(play: session, speaker: Speaker) {
  live neighbor = play.neighbors[speaker]
  live shadows = play.street.trees().map(tree => sight.shadow(tree, @neighbor.door))

  <Outlook class="neighbor-{speaker}" play={play} caption={caption(play)}>
    view heading() {
      <Portrait neighbor={@neighbor}/>
      <h2>"From {@neighbor.name}'s doorstep"</h2>
      <button class="ghost small" on.click={play.peek_next_door()}>
        <Icon name={icons.footprints}/>"Next door"
      </button>
      <button class="ghost small" on.click={play.stop_peeking()}>
        <Icon name={icons.map}/>
        if play.sheet.is_solved { "Back" } else { "Plan" }
      </button>
    }
    <Scene board={play.game.board} message={play.shown} seen={play.in_view} shadows={@shadows}/>
  </Outlook>
}

fn caption(play: session) -> Text {
  open = play.in_view & ~play.game.board.known_in(play.shown)
  if open != 0 {
    return "Your table doesn't have {wording.letters(open)} for “{play.shown.words}” yet."
  }

  pairs = play.game.board.lookalikes(play.in_view).filter(pair => pair.has(play.shown))
  if pairs.is_empty() {
    return "So far, nothing else in your table looks like “{play.shown.words}” from here."
  }

  others = wording.series(pairs.map(pair => "“{pair.other(play.shown).words}”"))
  "By your table, “{play.shown.words}” looks just like {others} from here."
}
