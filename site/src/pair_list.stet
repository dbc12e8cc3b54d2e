// The ten pairs of messages, any of which can be opened, and the button that uses all their notes.
import icons { Icon }
import ./code { Pair }
import ./labels { PairIcons }
import ./session { session }
import ./wording

pub view PairList(play: session) {
  <section class="pairs" aria-labelledby="pairs-title">
    <h2 id="pairs-title">"Compare two messages"</h2>
    // A button that was really disabled would lose the focus as soon as it was pressed.
    <button class="fill" aria-disabled={not play.sheet.can_fill_in} on.click={play.sheet.fill_in()}>
      <Icon name={icons.blinds}/>"Fill in from notes"
    </button>
    <ul>
      for index, pair in code.pairs key index { <li><PairButton play={play} pair={pair}/></li> }
    </ul>
  </section>
}

view PairButton(play: session, pair: Pair) {
  live is_open = play.comparing.open_pair == pair
  live said =
    play.game.puzzle.remarks.count(remark => remark.pair == pair).with_noun("remark", "remarks")
  live noted = play.game.notes.windows_of(pair)
  live is_clashing = (@noted & play.sheet.clashes) != 0
  live state = if @is_clashing {
    ", has notes that clash"
  } else if @noted != 0 {
    ", has notes"
  } else {
    ""
  }

  <button
    id="pair-{pair.first.name}-{pair.second.name}"
    class="plain pair"
    class.clashing={@is_clashing}
    aria-label="{wording.both(pair)}: {@said}{@state}"
    aria-pressed={@is_open}
    data-tip={wording.both(pair)}
    on.click={if @is_open { play.comparing.close() } else { play.compare(pair) }}
  >
    <span class="icons">
      <PairIcons pair={pair}/>
      if @noted != 0 {
        <Icon class="flag" name={if @is_clashing { icons.triangle_alert } else { icons.pencil }}/>
      }
    </span>
    <span class="count">{@said}</span>
  </button>
}
