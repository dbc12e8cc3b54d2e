// Lays out one puzzle.
import ./code_table { CodeTable }
import ./generator { Address }
import ./neighbor_cards { NeighborCards }
import ./plan { StreetPlan }
import ./session { session }

pub view Desk(address: Address) {
  live play = session(address)

  <main class="desk season-{address.street.season}">
    <header>
      <h1>"A Code of Window Blinds"</h1>
    </header>
    <section class="picture" aria-label="The street"><StreetPlan play={@play}/></section>
    <section class="table" aria-label="Your table"><CodeTable play={@play}/></section>
    <div class="talk"><NeighborCards play={@play}/></div>
  </main>
}
