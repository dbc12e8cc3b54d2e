import ./code_table { CodeTable }
import ./generator { Address }
import ./neighbor_cards { NeighborCards }
import ./session { session }

view Page() {
  live play = session(Address { street: :blossom, number: 1 })

  <main>
    <h1>"A Code of Window Blinds"</h1>
    <CodeTable play={@play}/>
    <NeighborCards play={@play}/>
  </main>
}
