// A peek from a neighbor's doorstep. It shows the player's own table, and never the answer.
import icons { Icon }
import ./outlook { Outlook }
import ./portrait { Portrait }
import ./remarks { Speaker }
import ./scene { Scene }
import ./session { session }
import ./sight
import ./wording

pub view Doorstep(play: session, speaker: Speaker) {
  live neighbor = play.neighbors[speaker]
  live shadows = play.street.trees().map(tree => sight.shadow(tree, @neighbor.door))

  <Outlook class="neighbor-{speaker}" play={play} caption={caption(play)}>
    view heading() {
      <Portrait neighbor={@neighbor}/>
      <h2>"From {@neighbor.name}'s doorstep"</h2>
      <button class="ghost small" on.click={play.peek_next_door()}>
        <Icon name={icons.footprints}/>"Next door"
      </button>
      <button class="ghost small" on.click={play.picture.stop_peeking()}>
        <Icon name={icons.map}/>
        if play.sheet.is_solved { "Back" } else { "Plan" }
      </button>
    }
    <Scene
      board={play.game.board}
      message={play.picture.shown}
      seen={play.picture.in_view}
      shadows={@shadows}
    />
  </Outlook>
}

fn caption(play: session) -> Text {
  (shown, in_view) = (play.picture.shown, play.picture.in_view)
  open = in_view & ~play.game.board.known_in(shown)
  if open != 0 {
    return "Your table doesn't have {wording.letters(open)} for “{shown.words}” yet."
  }

  pairs = play.game.board.lookalikes(in_view).filter(pair => pair.has(shown))
  if pairs.is_empty() {
    return "So far, nothing else in your table looks like “{shown.words}” from here."
  }

  others = wording.series(pairs.map(pair => "“{pair.other(shown).words}”"))
  "By your table, “{shown.words}” looks just like {others} from here."
}
