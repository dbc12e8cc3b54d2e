// The row under the table, for the pair that's open.
import icons { Icon }
import ./labels { PairIcons }
import ./session { session }
import ./wording

pub view NoteRow(play: session) {
  live width = play.game.board.width

  // The row is always there, so that the page holds still and the focus has somewhere to go.
  <tr id="notes" class="notes" tabindex="-1">
    if play.open_pair is some(pair) {
      <th scope="row">
        <div>
          <span class="title">
            "Notes"<span class="sr-only">" on {wording.both(pair)}"</span><PairIcons pair={pair}/>
          </span>
          <button class="ghost icon" aria-label="Close this pair" on.click={play.stop_comparing()}>
            <Icon name={icons.x}/>
          </button>
        </div>
      </th>
      <td colspan={@width}></td>
    } else {
      <td class="invitation" colspan={@width + 1}>
        "Press a pair or a remark, to note where two messages match or differ."
      </td>
    }
  </tr>
}
