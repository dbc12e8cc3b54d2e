// Lays out one puzzle.
import ./code_table { CodeTable }
import ./doorstep { Doorstep }
import ./generator { Address }
import ./guide { Guide }
import ./neighbor_cards { NeighborCards }
import ./plan { StreetPlan }
import ./session { session }

pub view Desk(address: Address) {
  live play = session(address)

  <main class="desk season-{address.street.season}">
    <header>
      <h1>"A Code of Window Blinds"</h1>
    </header>
    <section id="picture" class="picture" aria-label="The street" tabindex="-1">
      if @play.peeker is some(speaker) {
        <Doorstep play={@play} speaker={speaker}/>
      } else {
        <StreetPlan play={@play}/>
      }
    </section>
    <section class="table" aria-label="Your table"><CodeTable play={@play}/></section>
    <div class="guidance"><Guide play={@play}/></div>
    <div class="talk"><NeighborCards play={@play}/></div>
  </main>
}
