// A card for each neighbor, with what they see and what they say.
import icons { Icon }
import ./labels { MessageName, VerdictMark }
import ./portrait { Portrait }
import ./remarks { Remark, Speaker }
import ./session { session }
import ./wording

pub view NeighborCards(play: session) {
  <section class="cards" aria-label="What the neighbors say">
    for speaker in 0..play.neighbors.size { <Card play={play} speaker={speaker}/> }
  </section>
}

view Card(play: session, speaker: Speaker) {
  live neighbor = play.neighbors[speaker]
  live is_peeking = play.picture.peeker == speaker

  <article class="neighbor neighbor-{speaker}" class.asked={play.asked.has(speaker)}>
    <header
      on.pointerenter={play.picture.point_at(speaker)}
      on.pointerleave={play.picture.point_at(none)}
    >
      <Portrait neighbor={@neighbor}/>
      <div>
        <h2>{@neighbor.name}</h2>
        <p class="sees">"sees {wording.letters(play.game.puzzle.views[speaker])}"</p>
      </div>
      <button
        class="ghost small peek"
        aria-label="Peek from {@neighbor.name}'s doorstep"
        aria-pressed={@is_peeking}
        on.click={if @is_peeking { play.picture.stop_peeking() } else { play.peek_from(speaker) }}
      >
        <Icon name={icons.eye}/>"Peek"
      </button>
    </header>
    <ul>
      for index, remark in play.game.puzzle.remarks key index {
        if remark.speaker == speaker { <li><RemarkButton play={play} remark={remark}/></li> }
      }
    </ul>
  </article>
}

view RemarkButton(play: session, remark: Remark) {
  live verdict = play.sheet.worked.judge(remark)

  <button
    class="plain remark is-{@verdict.name}"
    class.lit={play.lit.remarks.has(remark)}
    class.related={play.lit.lined_up == remark.pair}
    aria-pressed={play.comparing.chosen == remark}
    on.click={play.choose(remark)}
  >
    <span class="words">
      <MessageName message={remark.pair.first}/>
      " and "
      <MessageName message={remark.pair.second}/>
      " "
      <em>"{wording.likeness(remark.count)}."</em>
    </span>
    <span class="verdict"><VerdictMark verdict={@verdict}/></span>
  </button>
}
