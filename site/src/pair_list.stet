// The ten pairs of messages, any of which can be opened.
import ./code { Pair }
import ./labels { PairIcons }
import ./session { session }
import ./wording

pub view PairList(play: session) {
  <section class="pairs" aria-labelledby="pairs-title">
    <h2 id="pairs-title">"Compare two messages"</h2>
    <ul>
      for index, pair in code.pairs key index { <li><PairButton play={play} pair={pair}/></li> }
    </ul>
  </section>
}

view PairButton(play: session, pair: Pair) {
  live is_open = play.open_pair == pair
  live said =
    play.game.puzzle.remarks.count(remark => remark.pair == pair).with_noun("remark", "remarks")

  <button
    id="pair-{pair.first.name}-{pair.second.name}"
    class="plain pair"
    aria-label="{wording.both(pair)}: {@said}"
    aria-pressed={@is_open}
    data-tip={wording.both(pair)}
    on.click={if @is_open { play.stop_comparing() } else { play.compare(pair) }}
  >
    <span class="icons"><PairIcons pair={pair}/></span>
    <span class="count">{@said}</span>
  </button>
}
